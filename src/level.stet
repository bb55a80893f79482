// Runs one level of load: a task for each visit, started on the timetable.
import queue { Queue }
import tasks
import ./pool { Lender }
import ./search { Rate }
import ./statistics { StepSummary }
import ./store { Store }
import ./tally { Tally, Verdict }
import ./timetable { Timetable }
import ./visit as visits { Shoppers, read_clock, sleep_until }
import ./workload { idle_time }

pub data Level { rate: Rate, verdict: Verdict, steps: List<StepSummary> }

shared port Meter = Tally {
  begin_visit,
  end_visit,
  note_lag,
  begin_request,
  note_unsent,
  note_idle_time,
  record,
  is_over,
  verdict,
  summary,
}

const level_is_over = tasks.Notify.new()

// The timetable's task hands visits to new tasks through a queue. If it fills, they start late.
const handover_size = 1024

data Handover { visit: Size, account: Text?, due: MonotonicTime }

pub fn run_level(shoppers: Shoppers, number: Int, rate: Rate) -> Level {
  // The rate and the verdict that are reported are those of the load that was run.
  claim result.rate == rate
  claim before follow_timetable(timetable, _, _) { timetable == Timetable(shoppers.plan, rate) }
  claim before Tally.new(plan, timetable) {
    identical(plan, shoppers.plan) and timetable == Timetable(shoppers.plan, rate)
  }

  claim last Tally.verdict returned verdict and result.verdict == verdict

  timetable = Timetable(shoppers.plan, rate)
  with Meter = Tally(shoppers.plan, timetable) {
    tasks.cancel_when(
      () => generate(shoppers, number, timetable),
      () => { _ = level_is_over.wait_until(() => Meter.is_over()) },
    )
    Level { rate, verdict: Meter.verdict(), steps: Meter.summary() }
  }
}

fn generate(shoppers: Shoppers, number: Int, timetable: Timetable) {
  start = read_clock()

  // Visits that are open when a level ends are cut short, which the verdict takes into account.
  Queue<Handover>.new(handover_size).feed_workers(
    max_tasks: tasks.unlimited,
    launch => follow_timetable(timetable, start, launch),
    next => run_visit(shoppers, "{number}-{next.visit}", next.visit, next.account, next.due, start),
  ) catch queue.Unfinished(_) {}

  // A visit that was still in the queue never ran, so it hasn't given its account back.
  Lender.take_all_back()
}

fn follow_timetable(timetable: Timetable, start: MonotonicTime, launch: fn(take Handover) -> Bool) {
  // Visits are handed over in order, with none left out, each after a wait for its own due time.
  // None starts once the level is over, as it is after heavy errors.
  claim before hand_over(visit, _, due, _) {
    visit == hand_over.calls.size
      and timetable.offset(visit) is some(offset)
      and due == start + offset
      and last sleep_until(until) returned true
      and until == due
      and Meter.note_lag.calls.size == visit + 1
      and last Meter.is_over returned false
      and Meter.is_over.calls.size == visit + 1
      and last Meter.begin_visit returned true
      and Meter.begin_visit.calls.size == visit + 1
  } except [launch]  // The visits' own tasks sleep too.

  // Each has an account that was lent for it alone, and the level is told if there's none.
  claim before hand_over(visit, account, _, _) {
    last Lender.lend returned lent and lent == account and Lender.lend.calls.size == visit + 1
  } except [launch]

  claim before Meter.begin_visit(_, has_account) {
    last Lender.can_lend returned can_lend and has_account == can_lend
  } except [launch]

  var visit: Size = 0
  while timetable.offset(visit) is some(offset) {
    due = start + offset
    if not sleep_until(due) or not tasks.yield_now() { return }

    now = read_clock()
    Meter.note_lag(now - due)
    if Meter.is_over() or not Meter.begin_visit(now - start, Lender.can_lend()) {
      return level_is_over.wake_all()
    }

    if not hand_over(visit, Lender.lend(), due, launch) { return }
    visit += 1
  }
}

// A claim can name this call, where it can't name `launch`.
fn hand_over(
  visit: Size,
  account: Text?,
  due: MonotonicTime,
  launch: fn(take Handover) -> Bool,
) -> Bool {
  launch(Handover { visit, account, due })
}

fn run_visit(
  shoppers: Shoppers,
  name: Str,
  visit: Size,
  account: Text?,
  due: MonotonicTime,
  start: MonotonicTime,
) {
  // Just before each request, the level is told how long ago it was due.
  claim before Store.send(_, _, _) {
    Meter.note_lag.calls.size == Store.send.calls.size + 1
      and last sleep_until(step_due) returned true
      and last read_clock returned now
      and last Meter.note_lag(lag) returned _
      and lag == now - step_due
  }

  // It's then open, under its own step and due time.
  claim before Store.send(_, _, _) { Meter.begin_request.calls.size == Store.send.calls.size + 1 }
  claim before Meter.begin_request(open_visit, step, due_into_level) {
    open_visit == visit
      and step == Meter.record.calls.size
      and last sleep_until(step_due) returned true
      and due_into_level == step_due - start
  }

  // A request's delay runs from when it was due to when it ended.
  claim before Meter.record(recorded_visit, sample, _) {
    recorded_visit == visit
      and last sleep_until(step_due) returned true
      and last Shoppers.send(_, _, _, _, _) returned (_, ended)
      and sample.delay == ended - step_due
  }

  // Each request that succeeds, fails or times out is recorded as that, under its own step.
  claim before Meter.record(_, sample, _) {
    sample.step == Meter.record.calls.size
      and last visits.classify returned kind
      and (kind is :ok and sample.outcome is :ok
        or kind is :failed(outcome, _) and sample.outcome == outcome)
  }

  claim before Meter.end_visit(ended_visit) {
    ended_visit == visit and Meter.record.calls.size == Shoppers.send.calls.size
  }

  // Heavy errors and setbacks are timed by when requests end.
  claim before Meter.record(_, _, into_level) {
    last read_clock returned now and into_level == now - start
  }

  // Each is judged by how busy the worker was as it ended.
  claim before Meter.record(_, _, into_level) {
    Meter.note_idle_time.calls.size == Meter.record.calls.size + 1
      and last idle_time returned idle
      and last Meter.note_idle_time(noted, at) returned _
      and noted == idle
      and at == into_level
  }

  // A request that couldn't be sent spoils the level.
  claim after Shoppers.visit returned :unsent(_) { Meter.note_unsent called }
  claim before Shoppers.visit(_, _, _, visit_start, _) { visit_start == due }

  // The account is held until the visit ends, however it ends.
  claim before Shoppers.visit(_, _, used, _, _) { used == account }
  claim before Lender.take_back(returned_account) {
    returned_account == account and Shoppers.visit returned _
  }

  claim Lender.take_back.calls.size == 1

  ending = shoppers.visit(name, account, due, event => match event {
    :leaving(step, step_due) => {
      Meter.begin_request(visit, step, step_due - start)
      Meter.note_lag(read_clock() - step_due)
    }
    :exchanged(_, _, _) => {}
    :ended(sample) => {
      now = read_clock() - start
      Meter.note_idle_time(idle_time(), now)
      Meter.record(visit, sample, now)
    }
  })

  Lender.take_back(account)
  match ending {
    // A checkout is waited for even once the load has stopped, but then it can't finish the level.
    :completed | :failed(_, _) if tasks.is_canceled() => {}
    :completed | :failed(_, _) => Meter.end_visit(visit, read_clock() - start)
    :unsent(unsent) => Meter.note_unsent(visit, unsent, read_clock() - start)
    :interrupted => {}
  }

  if Meter.is_over() { level_is_over.wake_all() }
}
