// Runs a whole search against a store that passes every rate up to its capacity.
fn search_store(bounds: Bounds, capacity: Int) -> (List<Attempt>, Finish) {
  var attempts = List<Attempt>()
  loop {
    match next_move(bounds, attempts) {
      :run(rate) => attempts.push(Attempt { rate, passed: rate <= capacity })
      :finish(reason) => return (attempts, reason)
    }
  }
}

fn rates_tried(bounds: Bounds, capacity: Int) -> (List<Int>, Finish) {
  (attempts, reason) = search_store(bounds, capacity)
  (attempts.map(attempt => Int(attempt.rate)), reason)
}

const usual = Bounds { min: 20, start: 100, max: 400 }

expect rates_tried(usual, 200) == ([100, 150, 225, 187, 206, 196, 201], :narrowed)
expect rates_tried(usual, 30) == ([100, 50, 25, 37, 31, 28, 29, 30], :narrowed)
expect rates_tried(usual, 999) == ([100, 150, 225, 338, 400], :passed_at_max)
expect rates_tried(usual, 19) == ([100, 50, 25, 20], :failed_at_min)
expect rates_tried(Bounds { ..usual, max_levels: 2 }, 200) == ([100, 150], :out_of_levels)
expect rates_tried(Bounds { min: 7, start: 7, max: 7 }, 7) == ([7], :passed_at_max)

test "with enough levels, it finds the exact capacity" (start: Rate, capacity: Rate) {
  bounds = Bounds { start, max: 60_000_000, precision_percent: 0, max_levels: 100 }
  expect best_rate(search_store(bounds, capacity).0) == capacity
}
