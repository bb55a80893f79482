import ./samples { plan_text, sample_plan }

fn refusal(text: Str) -> Text {
  _ = parse(text) catch e { return e.message }
  "accepted"
}

fn refusal_with(from: Str, to: Str) -> Text { refusal(plan_text().replace(from, to)) }

test "a plan is read, with defaults for what it leaves out" {
  plan = sample_plan()
  expect plan.steps.map(step => step.places_order()) == [false, false, true]
  expect plan.steps[1].pause_ms == 100ms and plan.level.measure_s == 5s
  expect plan.targets == Targets { percentile: 95, max_error_percent: 1 }
}

test "a request can only use values that it will have" {
  expect refusal_with(`/carts/${cart}`, `/carts/${order}`)
    == "step add uses order, which no earlier step keeps"
  expect refusal_with(`"x-shopper":"${visit}"`, `"x-shopper":"${who}"`)
    == "step add uses who, which no earlier step keeps"
  expect refusal_with(`"cart":"${cart}"`, `"cart":"${kart}"`)
    == "step checkout uses kart, which no earlier step keeps"
  expect refusal_with(`"order":"id"`, `"order":"id","cart":"id"`)
    == "step checkout keeps cart, which already has a value"
}

test "a cancel has to name the order that a step keeps" {
  expect refusal(plan_text(`{"cancel":null}`)) == "accepted"
  expect refusal_with(`"order":"id"`, `"order_id":"id"`)
    == "there's a cancel, but no step keeps a value named order"
  expect refusal_with(`${order}/cancel`, "cancel-all") == "cancel doesn't use order"
  expect refusal_with(`${order}/cancel`, `${order}/${receipt}`)
    == "cancel uses receipt, which isn't kept before the order is placed"
}

test "mistakes are refused with their place" {
  expect refusal(plan_text(`{"steps":[]}`)) == "there are no steps"
  expect refusal_with(`"name":"add"`, `"name":"cart"`) == "two steps are named cart"
  expect refusal(plan_text(`{"timeout_ms":500}`))
    == "step checkout: target_ms must be below timeout_ms"
  expect refusal_with(`"start":120`, `"start":601`)
    == `"visits_per_minute": start must be between min and max`
  expect refusal_with(`"measure_s":5`, `"measure_s":0`) == `"level": measure_s must be above 0`
  expect refusal_with(`"/carts"`, `"carts"`) == `"steps[0].request.path": must start with /`
  expect refusal_with("warm_up_s", "warmup_s").contains("warmup_s")
}

fn refusal_signing_in(steps: [Str]) -> Text {
  var text = plan_text()
  for step in steps {
    text = text.replace("\"name\":\"{step}\"", "\"sign_in\":true,\"name\":\"{step}\"")
  }

  refusal(text)
}

test "sign-in steps come first, and can't keep the order" {
  expect refusal_signing_in(["cart", "add"]) == "accepted"
  expect refusal_signing_in(["add"]) == "step add: sign-in steps must come first"
  expect refusal_signing_in(["cart", "add", "checkout"])
    == "step checkout: a sign-in step can't keep order"
}
