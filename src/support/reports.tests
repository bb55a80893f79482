// Reads what the command printed, and has the lines that several tests expect.
import server/scenarios { CommandResult }
import ./lists { list }

pub fn lines_with(run: CommandResult, prefix: Str) -> List<Text> {
  run.stdout.lines().filter_map(line => if line.starts_with(prefix) { Text(line) } else { none })
}

// The numbers in the first row about a step: its requests, failures and timeouts, and then the
// median, the longest, the percentile and the target in milliseconds.
pub fn row(run: CommandResult, step: Str) -> List<Int> {
  line = run.stdout.lines().first_where(line => line.starts_with("  {step} ")) else panic("no row")
  line.words().filter_map(word => word.to_int())
}

pub const not_believed = "No cancel has worked, so already_canceled_statuses wasn't believed.\n"

// What `cleanup` ends with when it has canceled nothing, and leaves one kind of line on the list.
pub fn nothing_canceled(left: Str, reason: Str = "") -> CommandResult {
  CommandResult {
    exit_code: 4,
    stdout: "Canceled 0 test orders.\n{reason}Left for cleanup, in {list}:\n  {left}\n",
  }
}

pub const not_generated = "Level 1, 1,200 visits a minute: not generated in full, as"
pub const crowded = "{not_generated} the worker reached max_open_visits"

pub const may_serve_more =
  "The store may serve more: 1,200 visits a minute wasn't generated in full."

pub fn may_be_the_limit(step: Str) -> Text {
  "The store may be the limit: {step} had overdue requests at 1,200 visits a minute."
}

pub fn expect_shortfall(run: CommandResult, level_line: Str, hint: Str) {
  expect lines_with(run, "Level") == [level_line] and lines_with(run, "The store") == [hint]
  expect run.stdout.contains("Best passing rate: none\nFirst step to suffer: none seen\n")
}
