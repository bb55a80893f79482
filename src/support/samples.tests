// A plan that the other tests share, and the one way in which they vary it.
import json { RawJson }
import ../plan { Plan }

const shop = `
  {
    "steps": [
      {"name": "cart", "target_ms": 200, "keep": {"cart": "cart.id"},
       "request": {"method": "POST", "path": "/carts", "body": {"shopper": "${visit}"}}},
      {"name": "add", "target_ms": 200, "pause_ms": 100,
       "request": {"method": "POST", "path": "/carts/${cart}/items",
                   "headers": {"x-shopper": "${visit}"}}},
      {"name": "checkout", "target_ms": 500, "keep": {"order": "id"},
       "request": {"method": "POST", "path": "/orders",
                   "body": {"cart": "${cart}", "shopper": "${visit}"}}}
    ],
    "cancel": {"method": "POST", "path": "/orders/${order}/cancel"},
    "visits_per_minute": {"min": 60, "start": 120, "max": 600},
    "level": {"warm_up_s": 2, "measure_s": 5},
    "timeout_ms": 2000
  }
  `

pub fn plan_text(changes: Str = `{}`) -> Text { with_changes(shop, changes) }

pub fn sample_plan(changes: Str = `{}`) -> Plan { plan.parse(plan_text(changes)) }

// `changes` is a JSON object of new values, each under its place in the plan. A place is a member
// such as "level", or one inside it such as "level.measure_s" or "steps.add.request.path". A new
// step, such as "steps.login", goes just before the cart's.
pub fn with_changes(plan: Str, changes: Str) -> Text {
  var changed = json.decode<RawJson>(plan)
  for place, value in json.decode<Members>(changes) { changed = with_value(changed, place, value) }
  changed.json()
}

type Members = Map<Text, RawJson>

fn with_value(whole: RawJson, place: Str, value: RawJson) -> RawJson fails json.Error {
  (name, rest) = place.cut('.')
  if json.try_decode<List<RawJson>>(whole.text()) is some(listed) {
    var steps = listed
    if rest is some(inside) {
      at = position_of(name, steps)
      steps[at] = with_value(steps[at], inside, value)
    } else {
      steps.insert(position_of("cart", steps), value)
    }

    return json.encode_raw(steps)
  }

  var members = whole.decode<Members>()
  members[name] = match rest {
    some(inside) => with_value(members.get(name) else json.encode_raw(Members()), inside, value)
    none => value
  }

  json.encode_raw(members)
}

fn position_of(name: Str, steps: [RawJson]) -> Size {
  steps.find_where(step => json.parse(step.text()).at("name").text() == name)
    else panic("no step is named {name}")
}
