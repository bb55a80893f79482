// Lends each account to one visit at a time, since a store keeps one cart for each customer.
import ./accounts { Accounts }

pub shared port Lender = Pool { can_lend, lend, take_back, take_all_back }

// An account is given by its id. In a run with no accounts, each visit is lent none.
pub type Pool {
  free: Deque<Text>,  // The one that's been free longest is first.
  lent: Set<Text>,
}
  claim every position in 0..@free.size { not @lent.has(@free[position]) }
  claim every later in 0..@free.size {
    every earlier in 0..later { @free[earlier] != @free[later] }
  }

pub fn Pool.new(accounts: Accounts) -> Pool { Pool { free: Deque.of(accounts.ids()), lent: Set() } }

fn Pool.can_lend(self) -> Bool { not @free.is_empty() or @lent.is_empty() }

fn Pool.lend(edit self) -> Text? {
  // An account isn't lent again until it has been taken back.
  claim if result is some(id) { not (old @lent).has(id) }
  claim every id: Text { @lent.has(id) == ((old @lent).has(id) or result == id) }

  if @free.is_empty() and not @lent.is_empty() { panic("no account is free") }
  id = try @free.pop_front()
  prove id == (old @free)[0]
  prove every position in 0..@free.size { @free[position] == (old @free)[position + 1] }

  @lent.add(id)
  id
}

fn Pool.take_back(edit self, account: Text?) {
  claim every id: Text { @lent.has(id) == ((old @lent).has(id) and account != id) }

  id = account else return
  if not @lent.swap_remove(id) { panic("only an account that was lent is taken back") }
  @free.push_back(id)
}

// No visit may be open.
fn Pool.take_all_back(edit self) {
  for id in @lent.keys() { @take_back(id) }
}
