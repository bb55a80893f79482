// These tests run a level on a worker whose replies take time to read.
import sim
import system { FakeDisk }
import web { Http }
import ./accounts { Accounts }
import ./journal/journal { Journal, Orders }
import ./support/samples { sample_plan }

with Fs, Disk, FileInfo, FileControl = FakeDisk.new()

// The store answers after `store_time`. The worker then reads the reply in pieces of 1 ms, between
// which its other tasks run, so requests still leave on time.
data CostlyReplies { store_time: Duration, pieces: Int }

CostlyReplies is Http {
  fn send(self, _url: Url, _via: web.Route, _request: web.Request) -> Http.send {
    if tasks.sleep(@store_time) is not :woke { return :canceled }
    for _ in 0..@pieces {
      Timer.block_core(1ms)
      if tasks.sleep(0s) is not :woke { return :canceled }
    }

    :ok(:response(web.Response { status: 200 }))
  }

  forward send_listed,
    send_public,
    count_try,
    new_call,
    read,
    write,
    finish,
    close,
    socket_headers,
    accept_socket,
    run_socket,
    receive,
    send_message,
    unsent_bytes,
    wait_until_sent,
    close_socket,
    wait_to_retry
}

const only_browse = `
  {"steps": [{"name": "browse", "target_ms": 200, "request": {"path": "/"}}],
   "cancel": null,
   "level": {"warm_up_s": 1, "measure_s": 2}}
  `

// A visit is due every 50 ms.
fn verdict_with(replies: CostlyReplies) -> Verdict {
  sim.set_max_delay(0ms)
  (plan, accounts) = (sample_plan(only_browse), Accounts.empty())
  store = Store("http://store.example", plan.timeout_ms)
  with Orders = Journal.open("orders"), Lender = pool.Pool(accounts), Http = replies {
    run_level(Shoppers { plan, store, accounts, run_id: "run" }, 1, 1200).verdict
  }
}

type UpTo100 = Int where 0 <= it <= 100
type UpTo40 = Int where 0 <= it <= 40

test "however long its replies take to read, a quick store isn't blamed" (
  store_ms: UpTo100,
  pieces: UpTo100,
) {
  verdict = verdict_with(CostlyReplies { store_time: 1ms * store_ms, pieces })
  expect verdict is :passed | :not_generated(_)
  if pieces < 50 { expect verdict is :passed }
  if pieces >= 55 { expect verdict == :not_generated(:too_busy) }
}

test "a slow store is blamed while the worker has time to spare" (excess_ms: u8, pieces: UpTo40) {
  expect verdict_with(CostlyReplies { store_time: 201ms + 1ms * excess_ms, pieces }) == :missed(0)
}
