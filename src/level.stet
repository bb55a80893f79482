// Runs one level of load: a task for each visit, started on the timetable.
import queue { Queue }
import tasks
import ./search { Rate }
import ./statistics { StepSummary }
import ./tally { Tally, Verdict }
import ./timetable { Timetable }
import ./visit { Shoppers, sleep_until }

pub data Level { rate: Rate, verdict: Verdict, steps: List<StepSummary> }

shared port Meter = Tally {
  begin_visit,
  end_visit,
  note_lag,
  note_fault,
  record,
  is_over,
  verdict,
  summary,
}

const level_is_over = tasks.Notify.new()

// The timetable's task hands visits to new tasks through a queue. If it fills, they start late.
const handover_size = 1024

pub fn run_level(shoppers: Shoppers, number: Int, rate: Rate) -> Level {
  timetable = Timetable(shoppers.plan, rate)
  with Meter = Tally(shoppers.plan, timetable) {
    tasks.cancel_when(
      () => generate(shoppers, number, timetable),
      () => { _ = level_is_over.wait_until(() => Meter.is_over()) },
    )
    Level { rate, verdict: Meter.verdict(), steps: Meter.summary() }
  }
}

fn generate(shoppers: Shoppers, number: Int, timetable: Timetable) {
  start = Clock.monotonic()

  // Visits that are open when a level ends are cut short, which the verdict takes into account.
  Queue<(Size, MonotonicTime)>.new(handover_size).feed_workers(
    max_tasks: tasks.unlimited,
    launch => follow_timetable(timetable, start, launch),
    ((visit, due)) => run_visit(shoppers, "{number}-{visit}", visit, due, start),
  ) catch queue.Unfinished(_) {}
}

fn follow_timetable(
  timetable: Timetable,
  start: MonotonicTime,
  launch: fn(take (Size, MonotonicTime)) -> Bool,
) {
  var visit: Size = 0
  while timetable.offset(visit) is some(offset) {
    due = start + offset
    if not sleep_until(due) or not tasks.yield_now() { return }

    Meter.note_lag(Clock.monotonic() - due)
    if Meter.is_over() or not Meter.begin_visit() { return level_is_over.wake_all() }
    if not launch((visit, due)) { return }
    visit += 1
  }
}

fn run_visit(shoppers: Shoppers, name: Str, visit: Size, due: MonotonicTime, start: MonotonicTime) {
  ending = shoppers.visit(name, due, event => match event {
    :leaving(lag) => Meter.note_lag(lag)
    :ended(sample) => Meter.record(visit, sample, Clock.monotonic() - start)
  })

  match ending {
    :completed | :failed(_, _) => Meter.end_visit(visit)
    :unsent(reason) => Meter.note_fault(:unsent(reason))
    :interrupted => {}
  }

  if Meter.is_over() { level_is_over.wake_all() }
}
