import system { FakeDisk }

with Fs, Disk, FileInfo, FileControl = FakeDisk.new()

fn entry(visit: Str, state: orders.State) -> Entry { Entry { state, store: "http://test", visit } }

test "what was noted is there for the next run, with or without a rewrite" {
  with Orders = Journal.open("orders") {
    expect note(entry("a", :placed)) and note(entry("b", :placed))
    if each(false, true) { expect rewrite() }
    expect note(entry("a", :cleared)) and note(entry("c", :unconfirmed))
  }

  _ = Journal.open("orders")
  expect io.read_text("orders/cleanup.jsonl")
    == entry("b", :placed).line() + entry("c", :unconfirmed).line()
}

fn saved_visits() -> List<Text> { Book.parse(io.read("orders/cleanup.jsonl")).entries.keys() }

test "after a failed write, no entry is accepted until a rewrite has saved them all" {
  with Orders = Journal.open("orders") {
    Disk.write_at.answer_next(:failed(:full))
    expect not note(entry("a", :placed)) and not note(entry("b", :placed))
    expect Orders.failure() is not none

    expect rewrite()
    expect Orders.failure() is none and note(entry("c", :placed))
    expect saved_visits() == ["a", "b", "c"]
  }
}

test "a rewrite that fails at any point is reported, and loses no entry that's accepted" {
  with Orders = Journal.open("orders") {
    expect note(entry("a", :placed))
    Fs.failing_calls = [each(0..20)]
    _ = rewrite()
    Fs.failing_calls = []

    // The file that was open may have been replaced by now.
    is_accepted = note(entry("b", :placed))
    expect is_accepted == (Orders.failure() is none)
    expect saved_visits().join(" ") == if is_accepted { "a b" } else { "a" }
  }
}

test "an order is listed even when no file descriptor is free" {
  with Orders = Journal.open("orders") {
    expect note(entry("a", :unconfirmed))
    FileInfo.stat.answer_next(:failed(:too_many))
    expect note(entry("a", :placed)) and Orders.failure() is none
    expect io.read_text(list_path("orders")).ends_with(entry("a", :placed).line())
  }
}

type Edit =
  | replace(List<u8>)
  | replace_with_copy
  | rewrite_in_place(List<u8>)
  | shorten_by(u8)
  | add(List<u8>)
  | move_away
  | delete
  | delete_folder

fn Edit.apply(self) {
  path = list_path("orders")
  contents = io.read(path) catch io.Error { reason: :missing, .. } { return }
  match self {
    :replace(other) => io.save(path, other)
    :replace_with_copy => io.save(path, contents)
    :rewrite_in_place(other) => {
      file = io.open_to_write(path)
      file.resize(0)
      file.add(other)
    }
    :shorten_by(size) => io.open_to_write(path).resize(max(contents.size - size, 0))
    :add(more) => io.open_to_write(path).add(more)
    :move_away => io.rename(path, "orders/moved")
    :delete => io.remove(path)
    :delete_folder => io.remove_tree("orders")
  }
}

type Visit = a | b | c

test "whatever is done to the file, it has the whole list once anything is noted" (
  rounds: List<(List<Edit>, Visit, orders.State)>,
) {
  io.make_folders("orders")
  io.save(list_path("orders"), entry("old", :unconfirmed).line() + "torn\n")
  with Orders = Journal.open("orders") {
    for (edits, visit, state) in rounds {
      for change in edits { change.apply() }
      expect note(entry(visit.name, state))
      expect Book.parse(io.read(list_path("orders"))) == Orders.book()
    }

    expect saved_visits().has("old") and Orders.book().damaged_lines.size == 1
  }
}

test "a lack of descriptors to check the file with neither stops the list nor hides an edit" (
  rounds: List<(Edit?, Bool, Visit, orders.State)>,
) {
  with Orders = Journal.open("orders") {
    var is_moved = false
    for (change, is_exhausted, visit, state) in rounds {
      if change is some(made) { made.apply() }
      if is_exhausted { FileInfo.stat.answer_next(:failed(:too_many)) }
      expect note(entry(visit.name, state)) and Orders.failure() is none

      // Only its name shows that a file was moved, and looking that up takes a descriptor.
      is_moved = is_exhausted and (is_moved or change is some(:move_away))
      if not is_moved {
        expect Book.parse(io.read(list_path("orders"))) == Orders.book()
      }
    }
  }
}

test "an edit that keeps the file's size is undone too" {
  with Orders = Journal.open("orders") {
    expect note(entry("a", :placed))
    Fs.time += 1_000_000_000
    io.open_to_write(list_path("orders")).write_at(0, "#")
    expect note(entry("b", :placed)) and saved_visits() == ["a", "b"]
  }
}

test "a file that's emptied just after it was checked isn't left with a gap" {
  with Orders = Journal.open("orders") {
    expect note(entry("a", :placed))
    _ = io.stat(list_path("orders"))
    checked = FileInfo.stat.calls.last()?.result else panic("no stat")
    Edit.rewrite_in_place([]).apply()
    FileInfo.stat.answer_next(checked)
    expect note(entry("b", :placed)) and saved_visits() == ["a", "b"]
  }
}

test "entries that are noted while an edit is being undone are saved too, even by canceled tasks" {
  is_canceled = each(false, true)
  with Orders = Journal.open("orders") {
    Edit.delete.apply()
    simulate(only: [], () => tasks.each_index(4, visit => {
      if is_canceled { tasks.cancel_siblings() }
      expect note(entry("{visit}", :placed)) and Orders.book().entries.has("{visit}")
    }))

    expect Book.parse(io.read(list_path("orders"))) == Orders.book()
  }
}

test "if an edit can't be undone, that's reported and no entry is accepted" {
  with Orders = Journal.open("orders") {
    expect note(entry("a", :placed))
    each(Edit.delete, Edit.delete_folder).apply()
    Fs.failing_calls = [each(0..30)]
    accepted = tasks.map(["b", "c"], visit => note(entry(visit, :placed)))
    Fs.failing_calls = []

    expect accepted.has(false) == (Orders.failure() is not none)
    for position, visit in ["b", "c"] {
      if accepted[position] { expect saved_visits().has("a") and saved_visits().has(visit) }
    }
  }
}

test "with no descriptor to undo an edit, no entry is accepted until a rewrite" {
  with Orders = Journal.open("orders") {
    expect note(entry("a", :placed))
    Edit.delete.apply()
    for _ in 0..2 { FileInfo.stat.answer_next(:failed(:too_many)) }
    expect not note(entry("b", :placed)) and Orders.failure() is not none
    expect rewrite() and saved_visits() == ["a", "b"]
  }
}

test "a deleted folder goes to one run, whichever makes it again first" {
  with Orders = Journal.open("orders") {
    Edit.delete_folder.apply()
    if each(true, false) {
      expect note(entry("a", :placed))
      expect Journal.open("orders") fails io.Error { reason: :busy, .. }
    } else {
      _second = Journal.open("orders")
      expect not note(entry("a", :placed)) and saved_visits().is_empty()
    }
  }
}

test "a rewritten list outlasts a power cut" {
  with Orders = Journal.open("orders") {
    expect note(entry("a", :placed))
    expect rewrite()
  }

  Disk.restart(each(0..9))
  expect saved_visits() == ["a"]
}

test "two runs can't share a folder" {
  _first = Journal.open("orders")
  expect Journal.open("orders") fails io.Error { reason: :busy, .. }
}
