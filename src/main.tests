// The command's options, and the reasons that it can't start. What it then does is tested in
// end_to_end/, and the lines about a failed trial in transcript.tests.
import server/scenarios { CommandResult, Peers, read_file, run_command, write_file }
import ./support/fake_members { accounts_csv }
import ./support/fake_store { FakeStore }
import ./support/harness {
  command_line, run_capacity, search_with, signing_in, with_members, with_one_level, with_plan,
}
import ./support/lists { list, listed }
import ./support/samples { plan_text }

with scenarios
with Peers = FakeStore {}

test "--orders chooses the list" {
  with_plan(() => {
    Peers.open_orders.extend(["1", "2"])
    write_file(list, listed("1"))
    write_file("other/cleanup.jsonl", listed("2"))
    expect run_command("{command_line("cleanup")} --orders other").exit_code == 0
    expect Peers.open_orders == Set.of(["1"]) and read_file(list) == listed("1")
  })
}

test "the report names the list that --orders chose, and a slash may end the store's address" {
  with_plan(() => {
    write_file(list, listed("1", :unconfirmed))
    write_file("spring/cleanup.jsonl", listed("2", checkout: "POST /preorders"))
    expect run_command("{command_line("cleanup")}/ --orders spring") == CommandResult {
      exit_code: 4,
      stdout: """
        Canceled 0 test orders.
        Skipped 1 order that another plan placed.
        Left for cleanup, in spring/cleanup.jsonl:
          1 placed and not canceled

        """,
    }
  })
}

test "a second run can't use the same list at the same time" {
  with_one_level(() => {
    first = search_with(3s, _ => {
      expect run_capacity(each("search", "cleanup"))
        == CommandResult { exit_code: 2, stderr: "capacity: another run is using test-orders\n" }
    })

    expect first.exit_code == 0 and Peers.open_orders.is_empty()
  })
}

test "a bad plan or address is refused" {
  with_plan(`{"steps": []}`, () => {
    expect run_capacity("cleanup")
      == CommandResult { exit_code: 2, stderr: "capacity: plan.json: there are no steps\n" }

    write_file("plan.json", plan_text())
    expect run_command("cleanup plan.json --store {each("ftp://a", "http://a/?b=c")}").exit_code
      == 2
  })
}

test "a search is refused, with the reason, for a target at the timeout or a query in the address" {
  (changes, query, reason) =
    each((`{"timeout_ms": 200}`, "", "timeout_ms"), (`{}`, "/?shop=test", "query"))
  with_plan(changes, () => {
    run = run_command("{command_line("search")}{query}")
    expect run.exit_code == 2 and run.stdout == "" and run.stderr.contains(reason)
  })
}

test "a mistake in the accounts is refused, with the file's name" {
  (source, message) = each(
    ("email,password\nann,a\nbob,b\nann,c\n", "accounts.csv: line 4 repeats the id ann"),
    ("email,password\nann,a\nbob,b\ncy\n", "accounts.csv: line 4 has 1 cell, and the header has 2"),
    (
      "email,visit\nann,a\n",
      "accounts.csv: a column can't be named visit, as it has a meaning of its own",
    ),
    ("order\nann\n", "accounts.csv: a column can't be named order, as a step keeps it"),
    ("email,token\nann,a\n", "accounts.csv: a column can't be named token, as a step keeps it"),
    (
      "email\nann\n",
      "plan.json: step login uses password, which no earlier step keeps and no account has",
    ),
  )
  with_members([], () => {
    write_file("accounts.csv", source)
    expect run_capacity(each("search", "cleanup"))
      == CommandResult { exit_code: 2, stderr: "capacity: {message}\n" }
  })
}

test "accounts that can't be read, or that the plan needs and doesn't get, are refused" {
  (option, message) = each(
    ("--accounts missing.csv", "missing.csv: no such file"),
    ("--accounts accounts.csv", "accounts.csv: "),
    ("", "plan.json: step login uses email"),
  )
  with_plan(signing_in, () => {
    write_file("accounts.csv", concat([accounts_csv(["ann"]), [u8(0xe9)], ",a,b"]))
    run = run_command("{command_line("search")} {option}".trim())
    expect run.exit_code == 2 and run.stderr.starts_with("capacity: {message}")
  })
}
