import ./support/samples { sample_plan }
import ./search { Rate }
import ./tally { Overdue }

// The conclusion of a search with these levels, without the line that says why it ended.
fn concluded(verdicts: [(Rate, Verdict)]) -> Text {
  levels = verdicts.map(((rate, verdict)) => Level { rate, verdict, steps: [] })
  conclusion(sample_plan(), Findings { levels, stop: :interrupted }).trim_prefix("Interrupted.\n")
}

test "the step is taken from the lowest rate at which the store failed, whenever that was run" {
  expect concluded([
    (400, :heavy_errors(0)),
    (200, :passed),
    (300, :missed(2)),
    (250, :not_generated(:crowded(none))),
    (350, :missed(1)),
    (100, :passed),
  ]) == """
    Best passing rate: 200 visits a minute
    First step to suffer: checkout, at 300 visits a minute
    The store may serve more: 250 visits a minute wasn't generated in full.
    """
}

test "the worker isn't called the limit if the store failed at a lower rate" {
  expect concluded([(400, :not_generated(:crowded(none))), (200, :heavy_errors(1))])
    == "Best passing rate: none\nFirst step to suffer: add, at 200 visits a minute"
}

test "overdue requests only change the conclusion at the lowest rate that didn't pass" {
  hung = Verdict.not_generated(:crowded(Overdue { requests: 3, most_at: 1 }))
  full = Verdict.not_generated(:crowded(none))
  expect concluded([(400, full), (200, hung), (100, :passed)]).lines().last()
    == "The store may be the limit: add had overdue requests at 200 visits a minute."
  expect concluded([(400, hung), (200, full)]).lines().last()
    == "The store may serve more: 200 visits a minute wasn't generated in full."
  expect not concluded([(400, hung), (200, :missed(2))]).contains("The store may")
}

test "a worker that was too busy is the limit, and no step is blamed" {
  verdict = Verdict.not_generated(:too_busy)
  expect verdict_text(sample_plan(), verdict) == "not generated in full, as the worker was too busy"
  expect concluded([(400, verdict)]) == """
    Best passing rate: none
    First step to suffer: none seen
    The store may serve more: 400 visits a minute wasn't generated in full.
    """
}

expect concluded([]) == "Best passing rate: none\nFirst step to suffer: none seen"
expect delay_text(200ms) == "200 ms" and delay_text(200ms + 1us) == "201 ms"
