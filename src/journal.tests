import system { FakeDisk }

with Fs, Disk, FileInfo, FileControl = FakeDisk.new()

fn entry(visit: Str, state: orders.State) -> Entry { Entry { state, store: "http://test", visit } }

test "what was noted is there for the next run, with or without a rewrite" {
  with Orders = Journal.open("orders") {
    expect Orders.note(entry("a", :placed)) and Orders.note(entry("b", :placed))
    if each(false, true) { rewrite("orders") }
    expect Orders.note(entry("a", :cleared)) and Orders.note(entry("c", :unconfirmed))
  }

  _ = Journal.open("orders")
  expect io.read_text("orders/cleanup.jsonl")
    == entry("b", :placed).line() + entry("c", :unconfirmed).line()
}

fn saved_visits() -> List<Text> { Book.parse(io.read("orders/cleanup.jsonl")).entries.keys() }

test "after a failed write, no entry is accepted until a rewrite has saved them all" {
  with Orders = Journal.open("orders") {
    Disk.write_at.answer_next(:failed(:full))
    expect not Orders.note(entry("a", :placed)) and not Orders.note(entry("b", :placed))
    expect Orders.failure() is not none

    rewrite("orders")
    expect Orders.failure() is none and Orders.note(entry("c", :placed))
    expect saved_visits() == ["a", "b", "c"]
  }
}

test "a rewrite that fails at any point is reported, and loses no entry that's accepted" {
  with Orders = Journal.open("orders") {
    expect Orders.note(entry("a", :placed))
    Fs.failing_calls = [each(0..20)]
    rewrite("orders")
    Fs.failing_calls = []

    // The file that was open may have been replaced by now.
    is_accepted = Orders.note(entry("b", :placed))
    expect is_accepted == (Orders.failure() is none)
    expect saved_visits().join(" ") == if is_accepted { "a b" } else { "a" }
  }
}

type Edit =
  | replace(List<u8>)
  | replace_with_copy
  | rewrite_in_place(List<u8>)
  | shorten_by(u8)
  | add(List<u8>)
  | move_away
  | delete
  | delete_folder

fn Edit.apply(self) {
  path = list_path("orders")
  contents = io.read(path) catch io.Error { reason: :missing, .. } { return }
  match self {
    :replace(other) => io.save(path, other)
    :replace_with_copy => io.save(path, contents)
    :rewrite_in_place(other) => {
      file = io.open_to_write(path)
      file.resize(0)
      file.add(other)
    }
    :shorten_by(size) => io.open_to_write(path).resize(max(contents.size - size, 0))
    :add(more) => io.open_to_write(path).add(more)
    :move_away => io.rename(path, "orders/moved")
    :delete => io.remove(path)
    :delete_folder => io.remove_tree("orders")
  }
}

type Visit = a | b | c

test "whatever is done to the file, it has the whole list once anything is noted" (
  rounds: List<(List<Edit>, Visit, orders.State)>,
) {
  io.make_folders("orders")
  io.save(list_path("orders"), entry("old", :unconfirmed).line() + "torn\n")
  with Orders = Journal.open("orders") {
    for (edits, visit, state) in rounds {
      for change in edits { change.apply() }
      expect Orders.note(entry(visit.name, state))
      expect Book.parse(io.read(list_path("orders"))) == Orders.book()
    }

    expect saved_visits().has("old") and Orders.book().damaged_lines.size == 1
  }
}

test "a rewritten list outlasts a power cut" {
  with Orders = Journal.open("orders") {
    expect Orders.note(entry("a", :placed))
    rewrite("orders")
  }

  Disk.restart(each(0..9))
  expect saved_visits() == ["a"]
}

test "two runs can't share a folder" {
  _first = Journal.open("orders")
  expect Journal.open("orders") fails io.Error { reason: :busy, .. }
}
