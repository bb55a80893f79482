// Words what the command prints.
import unicode
import ./cleanup { Progress }
import ./conductor { Findings, Stop }
import ./level { Level }
import ./orders { Book }
import ./plan { Plan }
import ./tally { Shortfall, Verdict }
import ./transcript { Exchange }

fn rate_text(rate: Int) -> Text { "{rate.with_noun("visit", "visits")} a minute" }

// Rounds up, so that a delay that misses its target never looks as if it met it.
fn delay_text(delay: Duration) -> Text { "{delay.round_up(1ms).ms()} ms" }

pub fn level_summary(plan: Plan, number: Int, level: Level) -> Text {
  percentile = "p{plan.targets.percentile.text().without_trailing_zeros()}"
  var rows: List<List<Text>> = [
    ["  step", "requests", "failed", "timed out", "median", "longest", percentile, "target"],
  ]
  for position, summary in level.steps {
    step = plan.steps[position]
    counts = [summary.requests, summary.failed, summary.timeouts].map(count => "{count}")
    delays: List<Text> = match summary.delays {
      some(seen) => [seen.median, seen.longest, seen.at_percentile].map(delay => delay_text(delay))
      none => ["-", "-", "-"]
    }

    rows.push(["  {step.name}"] + counts + delays + [delay_text(step.target_ms)])
  }

  table_text = unicode.format_table(rows, [:left] + List.filled(7, unicode.Align.right))
  "Level {number}, {rate_text(level.rate)}: {verdict_text(plan, level.verdict)}\n{table_text}"
}

fn verdict_text(plan: Plan, verdict: Verdict) -> Text {
  match verdict {
    :passed => "passed"
    :missed(step) => "missed its targets, first at {plan.steps[step].name}"
    :heavy_errors(step) => "aborted on heavy errors at {plan.steps[step].name}"
    :not_generated(shortfall) =>
      "not generated in full, as {shortfall_text(shortfall)}{overdue_text(plan, shortfall)}"
  }
}

fn shortfall_text(shortfall: Shortfall) -> Text {
  match shortfall {
    :late(lag) => "the worker fell {delay_text(lag)} behind"
    :unsent(reason) | :exhausted(reason, _) => "a request couldn't be sent ({reason})"
    :crowded(_) => "the worker reached max_open_visits"
    :no_account(_) => "no account was free"
    :too_busy => "the worker was too busy"
    :unfinished => "it was cut short"
  }
}

fn overdue_text(plan: Plan, shortfall: Shortfall) -> Text {
  overdue = shortfall.overdue() else return ""
  requests = overdue.requests.with_noun("request", "requests")
  ", with {requests} overdue, most at {plan.steps[overdue.most_at].name}"
}

pub fn conclusion(plan: Plan, findings: Findings) -> Text {
  var lines: List<Text> = [stop_text(findings.stop)]
  lines.push(match findings.best_passing_rate() {
    some(best) => "Best passing rate: {rate_text(best)}"
    none => "Best passing rate: none"
  })

  lines.push(match findings.first_to_suffer() {
    some((rate, step)) => "First step to suffer: {plan.steps[step].name}, at {rate_text(rate)}"
    none => "First step to suffer: none seen"
  })

  failures = findings.levels.filter(level => level.verdict is not :passed)
  if failures.min_by(level => level.rate) is some(lowest)
      and lowest.verdict is :not_generated(shortfall) {
    rate = rate_text(lowest.rate)
    lines.push(match shortfall.overdue() {
      some(overdue) => {
        step = plan.steps[overdue.most_at].name
        "The store may be the limit: {step} had overdue requests at {rate}."
      }
      none => "The store may serve more: {rate} wasn't generated in full."
    })
  }

  if not plan.places_orders() {
    lines.push("No step keeps an order, so no orders were tracked.")
  }

  lines.join("\n")
}

fn stop_text(stop: Stop) -> Text {
  match stop {
    :finished(:narrowed) => "The search has narrowed to the plan's precision."
    :finished(:passed_at_max) => "The plan's highest rate passed, so the store may serve more."
    :finished(:failed_at_min) => "Even the plan's lowest rate didn't pass."
    :finished(:out_of_levels) => "The search used all of its levels before it had narrowed."
    :trial_failed(failure) => {
      shown = failure.exchange.map(exchange_text) else ""
      "Aborted: the trial visit failed at {failure.reason}{shown}"
    }
    :cannot_cancel => "Aborted: the trial visit's order couldn't be canceled."
    :no_recovery(reason) => "Aborted: the store didn't recover, and last failed at {reason}"
    :heavy_errors => "Aborted on heavy errors."
    :list_failed => "Aborted: the cleanup list couldn't be written."
    :interrupted => "Interrupted."
  }
}

fn exchange_text(exchange: Exchange) -> Text {
  request = "\n  Request: {exchange.method} {exchange.path}"
  if exchange.reply is some(reply) { "{request}\n  Reply: {reply}" } else { request }
}

// `failure` says why the list couldn't be saved, and then it's printed in full.
pub fn cleanup_summary(
  progress: Progress,
  skipped: Int,
  locked_out: Int,
  left: Book,
  list_name: Str,
  failure: Text?,
) -> Text {
  var lines: List<Text> = ["Canceled {progress.canceled.with_noun("test order", "test orders")}."]
  if skipped > 0 {
    lines.push("Skipped {skipped.with_noun("order", "orders")} that another plan placed.")
  }

  if locked_out > 0 {
    lines.push("Couldn't sign in for {locked_out.with_noun("order", "orders")}.")
  }

  if progress.has_doubts() {
    lines.push("No cancel has worked, so already_canceled_statuses wasn't believed.")
  }

  if failure is some(reason) { lines.push("The cleanup list couldn't be saved: {reason}") }
  if left.is_empty() { return (lines + ["Nothing is left to clean up."]).join("\n") }

  lines.push(
    if failure is none { "Left for cleanup, in {list_name}:" } else { "Left for cleanup:" }
  )
  placed = left.entries.count((_, entry) => entry.state is :placed)
  unconfirmed = left.entries.size - placed
  damaged = left.damaged_lines.size
  if placed > 0 { lines.push("  {placed} placed and not canceled") }
  if unconfirmed > 0 {
    lines.push("  {unconfirmed} unconfirmed, to look up in the store")
  }

  if damaged > 0 { lines.push("  {damaged} on damaged lines, to read by hand") }
  if failure is not none { lines.push(left.contents().utf8_lossy().trim_end()) }
  lines.join("\n")
}
