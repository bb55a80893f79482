// Judges whether the worker has time to spare. Without it, replies wait to be read, and that looks
// just like a slow store.
import runtime

// The worker is too busy if it's idle for less than this share of this period.
const period = 1s
const min_idle_percent = 10

// How long the worker has had nothing to do, in all. Unlike its CPU time, this also shows a worker
// that's only given part of a core.
pub fn idle_time() -> Duration {
  1us * (runtime.read(:idle_micros) else panic("the native runtime counts its idle time"))
}

data Reading { at: Duration, idle_time: Duration }

// The first reading is the latest that's a period old, if any is.
pub type Workload { readings: Deque<Reading> = Deque() }

pub fn Workload.new() -> Workload { Workload {} }

pub fn Workload.add(edit self, now: Duration, idle: Duration) {
  @readings.push_back(Reading { at: now, idle_time: idle })
  while @readings.get(1) is some(second) and now - second.at >= period { _ = @readings.pop_front() }
}

pub fn Workload.is_too_busy(self) -> Bool {
  (some(first), some(last)) = (@readings.first(), @readings.last()) else return false
  elapsed = last.at - first.at
  elapsed >= period and (last.idle_time - first.idle_time) * 100 < elapsed * min_idle_percent
}
