table Visit | id: Str {
  a         | "run1-a"
  b         | "run1-b"
  c         | "run2-c"
}

fn entry(visit: Visit, state: State, store: Str = "http://test") -> Entry {
  Entry { state, store, visit: visit.id, values: Map.of_pairs([("order", json.encode_raw(17))]) }
}

expect entry(:a, :placed).line()
  == `{"state":"placed","store":"http://test","visit":"run1-a","values":{"order":17}}` + "\n"

test "each visit's last line decides, before and after the list is rewritten" (
  changes: List<(Visit, State)>,
) {
  book = Book.parse(changes.map(((visit, state)) => entry(visit, state).line()).join(""))
  for visit in Visit.all {
    last = changes.last_where(change => change.0 == visit)?.1 else :cleared
    expect (book.entries.get(visit.id)?.state else :cleared) == last
  }

  expect Book.parse(book.contents()) == book
}

test "a torn line is kept, and doesn't undo the lines before it" {
  whole = entry(:a, :placed).line()
  cleared = entry(:a, :cleared).line()
  torn = cleared[..each(1..cleared.size - 1)]
  expect Book.parse(whole + torn).contents() == "{whole}{torn}\n".bytes
}

test "only this store's placed orders can be canceled" {
  var book = Book {}
  book.apply(entry(:a, :placed))
  book.apply(each(entry(:b, :unconfirmed), entry(:b, :placed, store: "http://other")))
  book.apply(entry(:c, :placed))
  expect book.cancelable("http://test", :all) == [entry(:a, :placed), entry(:c, :placed)]
  expect book.cancelable("http://test", :only("run2")) == [entry(:c, :placed)]
}
