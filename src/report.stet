// Words what the command prints.
import ./orders { Book }

// `failure` says why the list couldn't be saved, and then it's printed in full.
pub fn cleanup_summary(canceled: Int, left: Book, list_name: Str, failure: Text?) -> Text {
  var lines: List<Text> = ["Canceled {canceled.with_noun("test order", "test orders")}."]
  if failure is some(reason) { lines.push("The cleanup list couldn't be saved: {reason}") }
  if left.is_empty() { return (lines + ["Nothing is left to clean up."]).join("\n") }

  lines.push(
    if failure is none { "Left for cleanup, in {list_name}:" } else { "Left for cleanup:" }
  )
  placed = left.entries.count((_, entry) => entry.state is :placed)
  unconfirmed = left.entries.size - placed
  damaged = left.damaged_lines.size
  if placed > 0 { lines.push("  {placed} placed and not canceled") }
  if unconfirmed > 0 {
    lines.push("  {unconfirmed} unconfirmed, to look up in the store")
  }

  if damaged > 0 { lines.push("  {damaged} on damaged lines, to read by hand") }
  if failure is not none { lines.push(left.contents().utf8_lossy().trim_end()) }
  lines.join("\n")
}
