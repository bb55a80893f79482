// Returns which request trips the breaker, of a thousand that end this far apart.
fn trips_at(gap: Duration, is_failure: fn(Int) -> Bool) -> Int? {
  var breaker = Breaker()
  for request in 0..1000 {
    if breaker.add(HeavyErrors {}, gap * request, is_failure(request)) { return request }
  }

  none
}

test "it needs both enough time and enough requests" {
  expect trips_at(10ms, _ => true) == 200
  expect trips_at(1m, _ => true) == 9
}

test "half of the requests is heavy, and a third or a short burst isn't" {
  expect trips_at(1s, request => request % 2 == 0) == 9
  expect trips_at(1s, request => request % 3 == 0) is none
  expect trips_at(10ms, request => request < 50) is none
}

test "a long healthy start doesn't hide heavy errors" {
  expect trips_at(1s, request => request >= 900) == 909
}
