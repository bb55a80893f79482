// A plan that the other tests share.
import json
import ./plan { Plan }

const shop = `
  {
    "steps": [
      {"name": "cart", "target_ms": 200, "keep": {"cart": "cart.id"},
       "request": {"method": "POST", "path": "/carts", "body": {"shopper": "${visit}"}}},
      {"name": "add", "target_ms": 200, "pause_ms": 100,
       "request": {"method": "POST", "path": "/carts/${cart}/items",
                   "headers": {"x-shopper": "${visit}"}}},
      {"name": "checkout", "target_ms": 500, "keep": {"order": "id"},
       "request": {"method": "POST", "path": "/orders",
                   "body": {"cart": "${cart}", "shopper": "${visit}"}}}
    ],
    "cancel": {"method": "POST", "path": "/orders/${order}/cancel"},
    "visits_per_minute": {"min": 60, "start": 120, "max": 600},
    "level": {"warm_up_s": 2, "measure_s": 5},
    "timeout_ms": 2000
  }
  `

// Returns the plan's text, with each member of the JSON object `changes` in place of its own.
pub fn plan_text(changes: Str = `{}`) -> Text {
  var members = json.decode<Map<Text, json.RawJson>>(shop)
  for name, value in json.decode<Map<Text, json.RawJson>>(changes) { members[name] = value }
  json.encode(members)
}

pub fn sample_plan(changes: Str = `{}`) -> Plan { plan.parse(plan_text(changes)) }
