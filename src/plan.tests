import ./support/samples { plan_text, sample_plan }

// Why the sample plan is refused with these changes.
fn refusal(changes: Str) -> Text {
  _ = parse(plan_text(changes)) catch Invalid(e) { return e.message }
  "accepted"
}

test "a plan is read, with defaults for what it leaves out" {
  plan = sample_plan()
  expect plan.steps.map(step => step.places_order()) == [false, false, true]
  expect plan.steps[1].pause_ms == 100ms and plan.level.measure_s == 5s
  expect plan.targets == Targets { percentile: 95, max_error_percent: 1 }
}

test "a request can only use values that it will have" {
  expect refusal(`{"steps.add.request.path": "/carts/${order}/items"}`)
    == "step add uses order, which no earlier step keeps"
  expect refusal(`{"steps.add.request.headers.x-shopper": "${who}"}`)
    == "step add uses who, which no earlier step keeps"
  expect refusal(`{"steps.checkout.request.body.cart": "${kart}"}`)
    == "step checkout uses kart, which no earlier step keeps"
  expect refusal(`{"steps.checkout.keep.cart": "id"}`)
    == "step checkout keeps cart, which already has a value"
}

test "a cancel has to name the order that a step keeps" {
  expect refusal(`{"cancel": null}`) == "accepted"
  expect refusal(`{"steps.checkout.keep": {"order_id": "id"}}`)
    == "there's a cancel, but no step keeps a value named order"
  expect refusal(`{"cancel.path": "/orders/cancel-all"}`) == "cancel doesn't use order"
  expect refusal(`{"cancel.path": "/orders/${order}/${receipt}"}`)
    == "cancel uses receipt, which isn't kept before the order is placed"
}

test "mistakes are refused with their place" {
  expect refusal(`{"steps": []}`) == "there are no steps"
  expect refusal(`{"steps.add.name": "cart"}`) == "two steps are named cart"
  expect refusal(`{"timeout_ms": 500}`) == "step checkout: target_ms must be below timeout_ms"
  expect refusal(`{"visits_per_minute.start": 601}`)
    == `"visits_per_minute": start must be between min and max`
  expect refusal(`{"level.measure_s": 0}`) == `"level": measure_s must be above 0`
  expect refusal(`{"steps.cart.request.path": "carts"}`)
    == `"steps[0].request.path": must start with /`
  expect refusal(`{"level": {"warmup_s": 2, "measure_s": 5}}`).contains("warmup_s")
}

fn refusal_signing_in(steps: [Text]) -> Text {
  refusal(json.encode(Map.of(steps, step => ("steps.{step}.sign_in", true))))
}

test "sign-in steps come first, and can't keep the order" {
  expect refusal_signing_in(["cart", "add"]) == "accepted"
  expect refusal_signing_in(["add"]) == "step add: sign-in steps must come first"
  expect refusal_signing_in(["cart", "add", "checkout"])
    == "step checkout: a sign-in step can't keep order"
}
