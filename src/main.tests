// These tests play scenarios without a book, through the real main on a simulated machine. The
// other tests of the whole command are in end_to_end/.
import random
import server/scenarios { CommandResult, run_command }
import ./end_to_end/samples { firm, random_script }

const example: [u8] = embed "../examples/forced-commit.txt"

// This isn't with the other helpers, since only this file can name main.
pub fn with_tool(scene: fn()) { scenarios.run(main, autostart: false, scene) }

// Plays steps, which are separated by semicolons, on the sample firm.
fn play(steps: Str) -> CommandResult {
  run_command("", input: "{firm}\n{steps.replace(";", "\n")}")
}

// The employees whose postings are listed for repair.
fn listed(run: CommandResult) -> Text {
  run.stdout.lines()
    .filter(line => line.ends_with(" EUR"))
    .filter_map(line => line.words().get(1))
    .join(" ")
}

test "the README's example" with scenarios {
  expected = """
    tick 0: germany is cut off from its parent
    tick 4: france is cut off from its parent
    tick 4: germany rejects the run
    tick 4: an operator forces commit at france
    tick 14: contact returns everywhere
    tick 22: the run has settled

    Outcome: aborted
      hq          aborted
      france      committed, as forced at france
      fr-pension  committed, as forced at france
      fr-tax      dropped out
      germany     aborted
      luxembourg  dropped out

    An operator forced commit at france, but the run aborted. Reverse these postings:
      france      Amélie Roux  3100.00  EUR
      fr-pension  Amélie Roux   248.00  EUR

    Postings to repair: 2. Open reports: 2. Cleared: 0.

    """

  with_tool(() => {
    expect run_command("", input: example) == CommandResult { exit_code: 1, stdout: expected }
  })
}

test "failures alone leave nothing to repair" with scenarios {
  (steps, outcome) = each(
    ("", "committed"),
    ("wait for hq; crash hq; cut lyon; wait 100", "committed"),
    ("wait for france; crash france; wait 9", "committed"),
    ("wait for france; crash hq", "aborted"),
    ("cut lyon; wait 100", "aborted"),
    ("reject paris", "aborted"),
  )

  with_tool(() => {
    run = play("{steps}; recover")
    expect run.exit_code == 0 and run.stdout.count(outcome) == 6
  })
}

test "exactly the postings that ended the wrong way are listed" with scenarios {
  (steps, employees) = each(
    ("force france commit; wait 9", ""),
    ("force france abort; wait 9", "Fay Lea Paul"),
    ("force lyon abort", "Lea"),
    // Paris hears the real outcome before it hears of the override.
    ("cut paris; force france abort; wait 9; reconnect france; wait 9", "Fay Lea"),
    // Two operators disagree, and the one in Lyon is right.
    ("force lyon commit; force france abort; wait 9", "Fay Paul"),
    ("force france abort; wait 2; crash france; crash lyon; crash hq", "Fay Lea Paul"),
  )

  with_tool(() => {
    run = play("wait for hq; cut france; {steps}; recover")
    expect listed(run) == employees
    expect run.exit_code == if employees == "" { 0 } else { 1 }
  })
}

test "each override has its own list, in the order of the systems and not of the reports"
    with scenarios {
  expected = """
    An operator forced abort at france, but the run committed. Make these postings:
      france  Fay   10  EUR
      paris   Paul  30  EUR

    An operator forced abort at lyon, but the run committed. Make these postings:
      lyon  Lea  20  EUR

    An operator forced abort at germany, but the run committed. Make these postings:
      germany  Gus  40  EUR

    Postings to repair: 4. Open reports: 4. Cleared: 0.

    """

  overrides = "force germany abort; force lyon abort; force france abort"
  with_tool(() => {
    expect play("wait for hq; {overrides}; recover").stdout.ends_with(expected)
  })
}

test "a report crosses systems that have lost all memory of the run" with scenarios {
  with_tool(() => {
    run = play("wait for lyon; crash france; crash hq; force lyon commit; recover")
    expect listed(run) == "Lea" and run.stdout.contains("Reverse these postings")
  })
}

test "a report outlasts crashes, and goes only when it's cleared" with scenarios {
  damage = "wait for hq; cut france; force france abort; wait 9; clear lyon; recover"
  with_tool(() => {
    expect listed(play("{damage}; crash hq; clear lyon; wait 500; recover")) == "Fay Lea Paul"
    expect listed(play("{damage}; clear lyon; crash hq; recover")) == "Fay Paul"
    expect play("{damage}; clear lyon; clear paris; clear france").exit_code == 0
  })
}

test "an action that can't be taken says why" with scenarios {
  (steps, line) = each(
    ("force lyon commit", "'force lyon' does nothing: it isn't stuck (yet to vote)"),
    ("wait for lyon; crash lyon; force lyon abort", "'force lyon' does nothing: it's down"),
    ("wait for lyon; reject lyon", "'reject lyon' does nothing: it has already voted"),
    ("cut lyon; wait 99; reject lyon", "'reject lyon' does nothing: it has already aborted"),
    ("clear lyon", "'clear lyon' does nothing: the root has no open report on it"),
  )

  with_tool(() => { expect play(steps).stdout.contains(line) })
}

test "a run that hasn't settled exits with 3, and bad input with 2" with scenarios {
  with_tool(() => {
    expect play("wait for hq; cut france; force france abort; wait 99").exit_code == 3
    expect play("wait") == CommandResult {
      exit_code: 2,
      stderr: "forced-commit: line 10: expected wait TICKS, or wait for SYSTEM\n",
    }

    expect run_command("x")
      == CommandResult { exit_code: 2, stderr: "forced-commit: \"x\": no such file or folder\n" }
  })
}

test "--trace shows each message, and an unchanged system hears no outcome" with scenarios {
  input = "system a\nsystem b under a\nsystem c under a\npost b 1 EUR Ana\nwait for a\ncut b\nwait 1\nrecover"
  expected = """
    tick 2:   a -> b: prepare
    tick 2:   a -> c: prepare
    tick 3:   b -> a: vote yes
    tick 3:   c -> a: vote unchanged
    tick 3: b is cut off from its parent
    tick 4:   a -> b: commit (lost)
    tick 4: contact returns everywhere
    tick 6:   a -> b: commit
    tick 6:   b -> a: what's the outcome?
    tick 7:   b -> a: commit received
    tick 7:   a -> b: commit
    tick 7: the run has settled
    """

  with_tool(() => {
    expect run_command("--trace", input: input).stdout.cut_text("\n\n").0 == expected
  })
}

test "each --seed gives a storm of its own, and 1 is the default" with scenarios {
  with_tool(() => {
    input = "{firm}\nstorm 99"
    seeds: List<Int> = [1, -1, 0, 2]
    logs = seeds.map(seed => run_command("--seed {seed}", input: input).stdout)
    expect Set.of(logs).size == 4 and run_command("", input: input).stdout == logs[0]
  })
}

test "report shows the list as it stands, and isn't repeated at the end" with scenarios {
  with_tool(() => {
    run = play("wait for hq; force germany abort; report; recover; report")
    expect run.stdout.lines().filter(line => line.starts_with("Postings")) == [
      "Postings to repair: 0. Open reports: 0. Cleared: 0. The run hasn't settled, so more may come.",
      "Postings to repair: 1. Open reports: 1. Cleared: 0.",
    ]
  })
}

// The layout and the parser aren't proved, so this reads only what went in and what was printed.
test "a clerk is told to reverse or make just the postings that ended wrongly" (seed: u32)
    with scenarios {
  with_tool(() => {
    var rng = random.new(seed), remedies = Set<Text>()
    for _ in 0..150 {
      script = random_script(edit rng)
      to_clear = rng.below(script.rows.size)
      run = run_command("--seed {rng.below(1000)}", input: "{script.text}clear s{to_clear}")
      paragraphs = run.stdout.split_text("\n\n").list()
      states = paragraphs[1].lines().map(line => line.replace(",", "").words().list()[1] + "")
      remedy = if states[0] == "committed" { "Make" } else { "Reverse" }

      var expected = List<Text>(), reports = 0, cleared = 0
      for id, state in states[1..] {
        if state == states[0] or state == "dropped" { continue }
        if id == to_clear { cleared += 1 } else { reports += 1 }
        if id != to_clear { expected.extend(script.rows[id]) }
      }

      var printed = List<Text>()
      for paragraph in paragraphs[2..paragraphs.size - 1] {
        lines = paragraph.lines()
        expect lines[0].ends_with("but the run {states[0]}. {remedy} these postings:")
        printed.append(lines[1..].map(line => line.words().list().join(" ")))
        remedies.add(remedy)
      }

      printed.retain(row => not row.ends_with("(no postings of its own)"))
      expect printed.sorted() == expected.sorted()
      expect paragraphs.last()
        == "Postings to repair: {expected.size}. Open reports: {reports}. Cleared: {cleared}.\n"
      expect run.exit_code == if reports == 0 { 0 } else { 1 }
    }

    expect remedies.size == 2  // Overrides were wrong in both directions.
  })
}
