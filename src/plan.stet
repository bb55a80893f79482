// The plan file: what a shopper does, the targets, and the bounds of the search.
import json { Json }
import time
import ./search
import ./template

// Two names have a meaning of their own in templates.
pub const visit_name = "visit"  // an id that's different for each visit
pub const order_name = "order"  // the id of the order, which the step that keeps it has placed

// A day at the highest rate is as much as a timetable's arithmetic can hold.
pub type Period = time.Seconds where 0s <= it <= 24h, "must be from 0 to 86400 seconds"
pub type Millis = time.Milliseconds where it >= 0s, "can't be negative"
pub type Percent = Decimal(2) where 0 <= it <= 100, "must be from 0 to 100"
pub type Count = Int where it >= 1

type Status = u16 where 300 <= it <= 499, "must be from 300 to 499"
type RequestPath = Text where it.starts_with("/"), "must start with /"

pub data Request {
  method: Text = "GET",
  path: RequestPath,
  headers: Map<Text, Text> = Map(),
  body: json.RawJson? = none,
}

pub data Step {
  name: Text,
  sign_in: Bool = false,  // It's also run before canceling, and what it keeps is secret.
  pause_ms: Millis = 0s,  // how long the shopper thinks before this step
  request: Request,
  keep: Map<Text, Text> = Map(),  // each name, and the place in the reply that has its value
  target_ms: Millis,
}

pub data Targets { percentile: Percent = 95, max_error_percent: Percent = 1 }
  where percentile > 0 and max_error_percent < 100,
    "percentile must be above 0, and max_error_percent below 100"

pub data Level { warm_up_s: Period = 10s, measure_s: Period = 30s }
  where measure_s > 0s, "measure_s must be above 0"

// Past either of these, the worker isn't generating the load that the timetable asks for.
pub data Worker { max_lag_ms: Millis = 100ms, max_open_visits: Count = 10_000 }

pub type AbortScope = search | level

// Errors are heavy when this share of one step's requests fail, in a stretch that has at least this
// length and this many requests.
pub data HeavyErrors {
  percent: Percent = 50,
  over_s: Period = 2s,
  min_requests: Count = 10,
  abort: AbortScope = :search,
} where percent > 0, "percent must be above 0"

// After a rest, this many visits in a row have to meet every target before the next level.
pub data Recovery { rest_s: Period = 10s, healthy_visits: Count = 3, max_wait_s: Period = 120s }

pub data Plan {
  steps: List<Step>,
  cancel: Request? = none,                       // Without it, orders are only listed.
  already_canceled_statuses: List<Status> = [],  // what else, besides 2xx, means that it's done
  visits_per_minute: search.Bounds,
  targets: Targets = Targets {},
  level: Level = Level {},
  timeout_ms: Millis = 10s,
  worker: Worker = Worker {},
  heavy_errors: HeavyErrors = HeavyErrors {},
  recovery: Recovery = Recovery {},
}

pub Plan is Json

pub fn Step.places_order(self) -> Bool { @keep.has(order_name) }

// Returns the values that the step keeps from a reply's body, without any that it lacks.
pub fn Step.kept_from(self, body: [u8]) -> template.Values {
  claim every name, _ in result { @keep.has(name) }

  var kept: template.Values = Map()
  if @keep.is_empty() { return kept }  // The body may be large, and needn't be parsed.

  reply = json.parse(body) catch _ { return kept }
  for name, place in @keep {
    if template.value_at(reply, place) is some(value) { kept[name] = value }
  }

  kept
}

pub fn Plan.places_orders(self) -> Bool { @steps.any(step => step.places_order()) }

// The method and path that place an order, as they're written. This tells plans' orders apart.
pub fn Plan.checkout(self) -> Text? {
  step = try @steps.first_where(step => step.places_order())
  "{step.request.method} {step.request.path}"
}

// The mistake is in the plan, unless it's in the name of one of the accounts' columns.
pub data Invalid { message: Text, is_in_accounts: Bool = false }

// `columns` are the names that the accounts supply.
pub fn parse(source: [u8], columns: [Text] = []) -> Plan {
  plan = json.decode_strict<Plan>(source) catch e { fail Invalid { message: e.public_message() } }
  check_steps(plan)
  check_columns(plan, columns)
  check_names(plan, columns)
  plan
}

fn refuse(take message: Text) -> never { fail Invalid { message } }

fn check_steps(plan: Plan) {
  if plan.steps.is_empty() { refuse("there are no steps") }

  var seen = Set<Text>(), pauses = 0s, is_shopping = false
  for step in plan.steps {
    pauses += step.pause_ms
    if not seen.add(step.name) { refuse("two steps are named {step.name}") }
    if step.target_ms >= plan.timeout_ms {
      refuse("step {step.name}: target_ms must be below timeout_ms")
    }

    if step.sign_in and is_shopping { refuse("step {step.name}: sign-in steps must come first") }
    if step.sign_in and step.places_order() {
      refuse("step {step.name}: a sign-in step can't keep {order_name}")
    }

    is_shopping = not step.sign_in
  }

  // A warm-up lasts at least this long.
  if Period.of(pauses) is none { refuse("the steps' pauses add up to more than a day") }

  if plan.cancel is not none and not plan.places_orders() {
    refuse("there's a cancel, but no step keeps a value named {order_name}")
  }
}

fn check_columns(plan: Plan, columns: [Text]) {
  for column in columns {
    is_kept = plan.steps.any(step => step.keep.has(column))
    if is_kept or column == visit_name or column == order_name {
      reason = if is_kept { "a step keeps it" } else { "it has a meaning of its own" }
      fail Invalid {
        message: "a column can't be named {column}, as {reason}",
        is_in_accounts: true,
      }
    }
  }
}

// Checks that each request will have the values that it names.
fn check_names(plan: Plan, columns: [Text]) {
  var known = Set<Text>()
  known.add(visit_name)
  known.extend(columns)
  for step in plan.steps {
    if step.request.names().first_where(name => not known.has(name)) is some(name) {
      no_column = if columns.is_empty() { "" } else { " and no account has" }
      refuse("step {step.name} uses {name}, which no earlier step keeps{no_column}")
    }

    if step.places_order() and plan.cancel is some(cancel) { check_cancel(cancel, known) }
    for name, _ in step.keep {
      if not known.add(name) {
        refuse("step {step.name} keeps {name}, which already has a value")
      }
    }
  }
}

fn check_cancel(cancel: Request, known_before_order: Set<Text>) {
  names = cancel.names()
  if not names.has(order_name) { refuse("cancel doesn't use {order_name}") }
  for name in names {
    if name != order_name and not known_before_order.has(name) {
      refuse("cancel uses {name}, which isn't kept before the order is placed")
    }
  }
}

fn Request.names(self) -> List<Text> {
  var names = template.names_in(@path)
  for _, value in @headers { names.append(template.names_in(value)) }
  if @body is some(body) { names.append(template.names_in(body.text())) }
  names
}
