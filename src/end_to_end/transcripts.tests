// All that the command prints for some typical runs.
import server/scenarios { CommandResult, run_command, write_file }
import ../main { with_tool }
import ./helpers { expect_book_refusal, expect_refusal, on_book }

const march_postings = """
  system hq
  system france under hq
  system lyon under france
  system paris under france
  system germany under hq
  system luxembourg under hq
  post lyon 3100.00 EUR Amélie Roux
  post paris -45.5 EUR Luc Martin
  post germany 4050.00 EUR Jonas Weber
  """

// March's scenario with these steps, which are separated by semicolons.
fn march(steps: Str) -> Text { "{march_postings}\n{steps.replace("; ", "\n")}\n" }

test "an override that agrees with the outcome needs no repair" with scenarios {
  outage = "wait for hq; cut france; crash hq"
  input = march("{outage}; force france commit; force luxembourg abort; wait 10; recover")
  expected = """
    tick 5: france is cut off from its parent
    tick 5: hq crashes
    tick 5: an operator forces commit at france
    tick 5: 'force luxembourg' does nothing: it isn't stuck (dropped out)
    tick 15: contact returns everywhere
    tick 22: the run has settled

    Outcome: committed
      hq          committed
      france      committed, as forced at france
      lyon        committed, as forced at france
      paris       committed, as forced at france
      germany     committed
      luxembourg  dropped out

    Postings to repair: 0. Open reports: 0. Cleared: 0.

    """

  with_tool(() => {
    write_file("march.txt", input)
    expect run_command("march.txt") == CommandResult { stdout: expected }
  })
}

test "two operators disagree, and one of the reports is cleared" with scenarios {
  outage = "wait for hq; cut france; force lyon commit; force france abort; wait 10"
  input = march("{outage}; report; recover; crash hq; clear paris; restart hq; clear france")
  expected = """
    tick 5: france is cut off from its parent
    tick 5: an operator forces commit at lyon
    tick 5: an operator forces abort at france

    Outcome: committed
      hq          committed                     (passing the outcome down)
      france      aborted, as forced at france  (waiting for the outcome)
      lyon        committed, as forced at lyon  (waiting for the outcome)
      paris       aborted, as forced at france  (waiting for the outcome)
      germany     committed
      luxembourg  dropped out

    Postings to repair: 0. Open reports: 0. Cleared: 0. The run hasn't settled, so more may come.

    tick 15: contact returns everywhere
    tick 20: the run has settled
    tick 20: hq crashes
    tick 20: 'clear paris' does nothing: the root is down
    tick 20: hq restarts
    tick 20: an operator clears the report on france

    Outcome: committed
      hq          committed
      france      aborted, as forced at france
      lyon        committed, as forced at lyon
      paris       aborted, as forced at france
      germany     committed
      luxembourg  dropped out

    An operator forced abort at france, but the run committed. Make these postings:
      paris  Luc Martin  -45.5  EUR

    Postings to repair: 1. Open reports: 1. Cleared: 1.

    """

  with_tool(() => {
    expect run_command("", input) == CommandResult { exit_code: 1, stdout: expected }
  })
}

test "a system that's cut off after it has voted is stuck past the deadline" with scenarios {
  input = march("cut germany; wait for france; cut lyon; wait 100")
  expected = """
    tick 0: germany is cut off from its parent
    tick 4: lyon is cut off from its parent
    tick 64: hq times out and aborts
    tick 64: germany times out and aborts

    Outcome: aborted
      hq          aborted
      france      aborted
      lyon        stuck        (waiting for the outcome)
      paris       aborted
      germany     aborted
      luxembourg  dropped out

    Postings to repair: 0. Open reports: 0. Cleared: 0. The run hasn't settled, so more may come.

    """

  with_tool(() => {
    expect run_command("-", input) == CommandResult { exit_code: 3, stdout: expected }
  })
}

test "--trace shows a report and its receipt" with scenarios {
  input = """
    system hq
    system france under hq
    system luxembourg under hq
    post france 3100.00 EUR Amélie Roux
    wait for hq
    force france abort
    recover

    """

  expected = """
    tick 2:   hq -> france: prepare
    tick 2:   hq -> luxembourg: prepare
    tick 3:   france -> hq: vote yes
    tick 3:   luxembourg -> hq: vote unchanged
    tick 3: an operator forces abort at france
    tick 3: contact returns everywhere
    tick 4:   hq -> france: commit
    tick 5:   france -> hq: report on france
    tick 5:   france -> hq: commit received
    tick 6:   hq -> france: receipt for the report on france
    tick 6:   france -> hq: report on france
    tick 6: the run has settled

    Outcome: committed
      hq          committed
      france      aborted, as forced at france
      luxembourg  dropped out

    An operator forced abort at france, but the run committed. Make these postings:
      france  Amélie Roux  3100.00  EUR

    Postings to repair: 1. Open reports: 1. Cleared: 0.

    """

  with_tool(() => {
    expect run_command("--trace", input) == CommandResult { exit_code: 1, stdout: expected }
  })
}

test "an amount with a decimal comma is refused" with scenarios {
  with_tool(
    () => expect_refusal("", "295,65", march("post germany 295,65 EUR Jonas Weber; recover"))
  )
}

test "a settled run gains no repairs, even if all of its own were cleared" with scenarios {
  input = march("wait for hq; force germany abort; recover; clear germany")
  replay = march("wait for hq; force germany abort; force lyon abort; recover")
  expected = """
    tick 5: an operator forces abort at germany
    tick 5: contact returns everywhere
    tick 8: the run has settled
    tick 8: an operator clears the report on germany

    Outcome: committed
      hq          committed
      france      committed
      lyon        committed
      paris       committed
      germany     aborted, as forced at germany
      luxembourg  dropped out

    Postings to repair: 0. Open reports: 0. Cleared: 1.

    Book: 0 open, 1 cleared.

    """

  with_tool(() => {
    expect on_book("--run 2027-03", input) == CommandResult { stdout: expected }
    expect_book_refusal("--run 2027-03", "lyon", replay)
    expect on_book("--list") == CommandResult { stdout: "Book: 0 open, 1 cleared.\n" }
  })
}
