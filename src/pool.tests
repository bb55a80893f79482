test "the account that's been free longest is lent, at first in the file's order" {
  var pool = Pool(accounts.parse("id\nc\na\nb"))
  expect pool.lend() == "c" and pool.lend() == "a"
  pool.take_back("a")
  pool.take_back("c")
  expect pool.lend() == "b" and pool.lend() == "a" and pool.lend() == "c"
  expect not pool.can_lend()

  pool.take_all_back()
  expect pool.free.size == 3
}

test "a run with no accounts never runs out" {
  var pool = Pool(Accounts.empty())
  expect pool.lend() is none and pool.can_lend()
}
