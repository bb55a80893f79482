// Writes and reads the cleanup list on the simulated disk.
import json
import server/scenarios { Peers, peer_address, read_file, wait, write_file }
import /src/orders { Entry }
import /src/template { text_of }
import ./fake_store { FakeStore }

with scenarios
with Peers = FakeStore {}

pub const list = "test-orders/cleanup.jsonl"

// The line for an order of an earlier run.
pub fn listed(
  order: Str,
  state: orders.State = :placed,
  store: Text? = none,
  account: Text? = none,
  checkout: Text? = none,
) -> Text {
  values: Map<Text, json.RawJson> = Map.of_pairs([("order", json.encode_raw(order))])
  Entry {
    state,
    store: store else peer_address("store"),
    visit: "old-{order}",
    account,
    checkout,
    values,
  }.line()
}

// Lists this many placed orders, and returns their ids.
pub fn list_orders(count: Size) -> List<Text> {
  ids = List.filled_by(count, order => "{order}")
  write_file(list, ids.map(order => listed(order)).join(""))
  ids
}

// Lists an open order for each of these owners.
pub fn list_orders_of(owners: [Text]) {
  var lines = ""
  for order, owner in owners {
    Peers.open_orders.add("{order}")
    Peers.members.order_owners["{order}"] = owner
    lines.add(listed("{order}", account: owner))
  }

  write_file(list, lines)
}

pub fn listed_entries() -> List<Entry> {
  orders.Book.parse(read_file(list) else "").entries.values()
}

pub fn expect_open_orders_listed() {
  wait(1m)  // A checkout may take effect long after it was sent.
  listed_carts = listed_entries().filter_map(entry => entry.values.get("cart").map(text_of))
  for order in Peers.open_orders { expect listed_carts.has(Peers.order_carts[order]) }
}
