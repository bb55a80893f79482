import system { FakeDisk }

with Fs, Disk, FileInfo, FileControl = FakeDisk.new()

fn entry(visit: Str, state: orders.State) -> Entry { Entry { state, store: "http://test", visit } }

test "what was noted is there for the next run, with or without a rewrite" {
  with Orders = Journal.open("orders") {
    expect Orders.note(entry("a", :placed)) and Orders.note(entry("b", :placed))
    if each(false, true) { rewrite("orders") }
    expect Orders.note(entry("a", :cleared)) and Orders.note(entry("c", :unconfirmed))
  }

  _ = Journal.open("orders")
  expect io.read_text("orders/cleanup.jsonl")
    == entry("b", :placed).line() + entry("c", :unconfirmed).line()
}

test "two runs can't share a folder" {
  _first = Journal.open("orders")
  expect Journal.open("orders") fails io.Error { reason: :busy, .. }
}
