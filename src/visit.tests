import system { FakeDisk }
import web { Http }
import ./journal/journal { Journal }
import ./support/samples { sample_plan }

with Fs, Disk, FileInfo, FileControl = FakeDisk.new()

// Runs a visit whose first request has this result. Returns how it ended, and what it measured.
fn visit_that_gets(take sent: SendResult) -> (Ending, List<statistics.Outcome>) {
  plan = sample_plan()
  store = Store("http://store.example", plan.timeout_ms)
  Http.send.answer_next(:ok(sent))
  with Orders = Journal.open("orders") {
    var outcomes = List<statistics.Outcome>()
    shoppers = Shoppers { plan, store, accounts: Accounts.empty(), run_id: "run" }
    ending = shoppers.visit("1", none, Clock.monotonic(), event => {
      if event is :ended(sample) { outcomes.push(sample.outcome) }
    })

    (ending, outcomes)
  }
}

test "a request that the worker can't send isn't the store's error" {
  reason: web.NotSent = each(:too_many, :denied, :tls_unavailable)
  expect visit_that_gets(:not_sent(reason)) is (:unsent(_), [])
}

test "running out of time is a timeout, wherever the request had got to" {
  sent: SendResult = each(
    :not_sent(:timed_out),
    :timed_out,
    :truncated(200, :timed_out),
    :truncated(200, :stalled),
    :truncated(500, :out_of_time),
  )
  expect visit_that_gets(sent) is (:failed(0, "timed out"), [:timeout])
}

test "a store that refuses, hangs up or answers badly has made an error" {
  sent: SendResult = each(
    :not_sent(:refused(:not_listening)),
    :not_sent(:peer_closed),
    :lost(:no_response),
    :truncated(200, :ended_early),
    :response(web.Response { status: 302, body: copy `{"cart": {"id": 1}}`.bytes }),
    :response(web.Response { status: 200, body: copy `{"cart": {}}`.bytes }),
  )
  expect visit_that_gets(sent) is (:failed(0, _), [:error])
}
