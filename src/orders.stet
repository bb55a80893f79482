// The cleanup list: the test orders that may still be open in a store. It's saved as JSON Lines,
// and a later line about a visit replaces an earlier one.
import json { Json }
import ./template { Values }

// - unconfirmed: The order was asked for, and the store hasn't said whether it was placed.
// - placed: The store gave the order's id.
// - cleared: The order was refused, or has been canceled.
pub type State = unconfirmed | placed | cleared

// A visit places at most one order. `values` has what it had kept by then, such as its cart, but no
// secret. `account` is the id of its account, if it had one. `checkout` is its plan's, and older
// lists don't have it.
pub data Entry {
  state: State,
  store: Text,
  visit: Text,
  account: Text? = none,
  checkout: Text? = none,
  values: Values = Map(),
}

pub Entry is Json { is_saved = true }

pub fn Entry.line(self) -> Text { "{json.encode(self)}\n" }

pub type Book {
  pub readonly entries: Map<Text, Entry> = Map(),  // by visit
  // A line that a crash tore may still name an order, so it's kept for a person to read.
  pub readonly damaged_lines: List<List<u8>> = [],
}

pub fn Book.parse(saved: [u8]) -> Book {
  var book = Book {}
  for line in saved.split('\n') {
    if json.try_decode<Entry>(line.utf8() else "") is some(entry) {
      book.apply(entry)
    } else if not line.trim().is_empty() {
      book.damaged_lines.push(copy line)
    }
  }

  book
}

pub fn Book.apply(edit self, take entry: Entry) {
  // An order is listed unless it's cleared, and no other visit's order is touched.
  claim @entries.has((old entry).visit) == ((old entry).state is not :cleared)
  claim every visit: Text {
    if visit != (old entry).visit { identical(@entries.get(visit), (old @entries).get(visit)) }
  }

  if entry.state is :cleared {
    _ = @entries.swap_remove(entry.visit)
  } else {
    @entries[entry.visit] = entry
  }
}

pub fn Book.contents(self) -> List<u8> {
  var contents = List<u8>()
  for _, entry in @entries { contents.extend(entry.line()) }
  for line in @damaged_lines { contents.extend(concat([line, "\n"])) }
  contents
}

pub fn Book.is_empty(self) -> Bool {
  claim result == (@entries.size + @damaged_lines.size == 0)

  @entries.is_empty() and @damaged_lines.is_empty()
}

// Which runs' orders are meant. A run's id begins the id of each of its visits.
pub type Runs = all | only(run_id: Str)

pub spec fn is_from(entry: Entry, runs: Runs) -> Bool {
  if runs is :only(run_id) { entry.visit.starts_with(run_id) }
}

// Returns the orders to cancel at this store, of these runs.
pub fn Book.cancelable(self, store: Str, runs: Runs) -> List<Entry> {
  // The same id at another store, or in an error's body, may be somebody else's order.
  claim every entry in result { entry.store == store and entry.state is :placed }
  claim every entry in result { is_from(entry, runs) }
  claim every entry in result {
    any _, listed in @entries { identical(listed, entry) }
  }

  // None is left out.
  claim every _, listed in @entries {
    if listed.state is :placed and listed.store == store and is_from(listed, runs) {
      any entry in result { identical(entry, listed) }
    }
  }

  @entries.values().filter(entry => {
    entry.state is :placed and entry.store == store and runs.include(entry.visit)
  })
}

fn Runs.include(self, visit: Str) -> Bool {
  match self {
    :all => true
    :only(run_id) => visit.starts_with(run_id)
  }
}
