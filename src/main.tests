// These tests run the real main on a simulated machine.
import random
import server/scenarios { CommandResult, read_file_bytes, run_command, write_file }
import ./end_to_end/helpers { expect_book_refusal, expect_refusal, on_book, printing }
import ./end_to_end/samples { february, february_settled, firm, january, random_script, storm }

const example: [u8] = embed "../examples/forced-commit.txt"

pub fn with_tool(scene: fn()) { scenarios.run(main, autostart: false, scene) }

// Plays steps, which are separated by semicolons, on the firm above.
fn play(steps: Str) -> CommandResult {
  run_command("", input: "{firm}\n{steps.replace(";", "\n")}")
}

// The employees whose postings are listed for repair.
fn listed(run: CommandResult) -> Text {
  run.stdout.lines()
    .filter(line => line.ends_with(" EUR"))
    .filter_map(line => line.words().get(1))
    .join(" ")
}

test "the README's example" with scenarios {
  expected = """
    tick 0: germany is cut off from its parent
    tick 4: france is cut off from its parent
    tick 4: germany rejects the run
    tick 4: an operator forces commit at france
    tick 14: contact returns everywhere
    tick 22: the run has settled

    Outcome: aborted
      hq          aborted
      france      committed, as forced at france
      fr-pension  committed, as forced at france
      fr-tax      dropped out
      germany     aborted
      luxembourg  dropped out

    An operator forced commit at france, but the run aborted. Reverse these postings:
      france      Amélie Roux  3100.00  EUR
      fr-pension  Amélie Roux   248.00  EUR

    Postings to repair: 2. Open reports: 2. Cleared: 0.

    """

  with_tool(() => {
    expect run_command("", input: example) == CommandResult { exit_code: 1, stdout: expected }
  })
}

test "failures alone leave nothing to repair" with scenarios {
  (steps, outcome) = each(
    ("", "committed"),
    ("wait for hq; crash hq; cut lyon; wait 100", "committed"),
    ("wait for france; crash france; wait 9", "committed"),
    ("wait for france; crash hq", "aborted"),
    ("cut lyon; wait 100", "aborted"),
    ("reject paris", "aborted"),
  )

  with_tool(() => {
    run = play("{steps}; recover")
    expect run.exit_code == 0 and run.stdout.count(outcome) == 6
  })
}

test "exactly the postings that ended the wrong way are listed" with scenarios {
  (steps, employees) = each(
    ("force france commit; wait 9", ""),
    ("force france abort; wait 9", "Fay Lea Paul"),
    ("force lyon abort", "Lea"),
    // Paris hears the real outcome before it hears of the override.
    ("cut paris; force france abort; wait 9; reconnect france; wait 9", "Fay Lea"),
    // Two operators disagree, and the one in Lyon is right.
    ("force lyon commit; force france abort; wait 9", "Fay Paul"),
    ("force france abort; wait 2; crash france; crash lyon; crash hq", "Fay Lea Paul"),
  )

  with_tool(() => {
    run = play("wait for hq; cut france; {steps}; recover")
    expect listed(run) == employees
    expect run.exit_code == if employees == "" { 0 } else { 1 }
  })
}

test "each override has its own list, in the order of the systems and not of the reports"
    with scenarios {
  expected = """
    An operator forced abort at france, but the run committed. Make these postings:
      france  Fay   10  EUR
      paris   Paul  30  EUR

    An operator forced abort at lyon, but the run committed. Make these postings:
      lyon  Lea  20  EUR

    An operator forced abort at germany, but the run committed. Make these postings:
      germany  Gus  40  EUR

    Postings to repair: 4. Open reports: 4. Cleared: 0.

    """

  overrides = "force germany abort; force lyon abort; force france abort"
  with_tool(() => {
    expect play("wait for hq; {overrides}; recover").stdout.ends_with(expected)
  })
}

test "a report crosses systems that have lost all memory of the run" with scenarios {
  with_tool(() => {
    run = play("wait for lyon; crash france; crash hq; force lyon commit; recover")
    expect listed(run) == "Lea" and run.stdout.contains("Reverse these postings")
  })
}

test "a report outlasts crashes, and goes only when it's cleared" with scenarios {
  damage = "wait for hq; cut france; force france abort; wait 9; clear lyon; recover"
  with_tool(() => {
    expect listed(play("{damage}; crash hq; clear lyon; wait 500; recover")) == "Fay Lea Paul"
    expect listed(play("{damage}; clear lyon; crash hq; recover")) == "Fay Paul"
    expect play("{damage}; clear lyon; clear paris; clear france").exit_code == 0
  })
}

test "an action that can't be taken says why" with scenarios {
  (steps, line) = each(
    ("force lyon commit", "'force lyon' does nothing: it isn't stuck (yet to vote)"),
    ("wait for lyon; crash lyon; force lyon abort", "'force lyon' does nothing: it's down"),
    ("wait for lyon; reject lyon", "'reject lyon' does nothing: it has already voted"),
    ("cut lyon; wait 99; reject lyon", "'reject lyon' does nothing: it has already aborted"),
    ("clear lyon", "'clear lyon' does nothing: the root has no open report on it"),
  )

  with_tool(() => { expect play(steps).stdout.contains(line) })
}

test "a run that hasn't settled exits with 3, and bad input with 2" with scenarios {
  with_tool(() => {
    expect play("wait for hq; cut france; force france abort; wait 99").exit_code == 3
    expect play("wait") == CommandResult {
      exit_code: 2,
      stderr: "forced-commit: line 10: expected wait TICKS, or wait for SYSTEM\n",
    }

    expect run_command("x")
      == CommandResult { exit_code: 2, stderr: "forced-commit: \"x\": no such file or folder\n" }
  })
}

test "--trace shows each message, and an unchanged system hears no outcome" with scenarios {
  input = "system a\nsystem b under a\nsystem c under a\npost b 1 EUR Ana\nwait for a\ncut b\nwait 1\nrecover"
  expected = """
    tick 2:   a -> b: prepare
    tick 2:   a -> c: prepare
    tick 3:   b -> a: vote yes
    tick 3:   c -> a: vote unchanged
    tick 3: b is cut off from its parent
    tick 4:   a -> b: commit (lost)
    tick 4: contact returns everywhere
    tick 6:   a -> b: commit
    tick 6:   b -> a: what's the outcome?
    tick 7:   b -> a: commit received
    tick 7:   a -> b: commit
    tick 7: the run has settled
    """

  with_tool(() => {
    expect run_command("--trace", input: input).stdout.cut_text("\n\n").0 == expected
  })
}

test "each --seed gives a storm of its own, and 1 is the default" with scenarios {
  with_tool(() => {
    input = "{firm}\nstorm 99"
    seeds: List<Int> = [1, -1, 0, 2]
    logs = seeds.map(seed => run_command("--seed {seed}", input: input).stdout)
    expect Set.of(logs).size == 4 and run_command("", input: input).stdout == logs[0]
  })
}

test "report shows the list as it stands, and isn't repeated at the end" with scenarios {
  with_tool(() => {
    run = play("wait for hq; force germany abort; report; recover; report")
    expect run.stdout.lines().filter(line => line.starts_with("Postings")) == [
      "Postings to repair: 0. Open reports: 0. Cleared: 0. The run hasn't settled, so more may come.",
      "Postings to repair: 1. Open reports: 1. Cleared: 0.",
    ]
  })
}

// The layout and the parser aren't proved, so this reads only what went in and what was printed.
test "a clerk is told to reverse or make just the postings that ended wrongly" (seed: u32)
    with scenarios {
  with_tool(() => {
    var rng = random.new(seed), remedies = Set<Text>()
    for _ in 0..150 {
      script = random_script(edit rng)
      to_clear = rng.below(script.rows.size)
      run = run_command("--seed {rng.below(1000)}", input: "{script.text}clear s{to_clear}")
      paragraphs = run.stdout.split_text("\n\n").list()
      states = paragraphs[1].lines().map(line => line.replace(",", "").words().list()[1] + "")
      remedy = if states[0] == "committed" { "Make" } else { "Reverse" }

      var expected = List<Text>(), reports = 0, cleared = 0
      for id, state in states[1..] {
        if state == states[0] or state == "dropped" { continue }
        if id == to_clear { cleared += 1 } else { reports += 1 }
        if id != to_clear { expected.extend(script.rows[id]) }
      }

      var printed = List<Text>()
      for paragraph in paragraphs[2..paragraphs.size - 1] {
        lines = paragraph.lines()
        expect lines[0].ends_with("but the run {states[0]}. {remedy} these postings:")
        printed.append(lines[1..].map(line => line.words().list().join(" ")))
        remedies.add(remedy)
      }

      printed.retain(row => not row.ends_with("(no postings of its own)"))
      expect printed.sorted() == expected.sorted()
      expect paragraphs.last()
        == "Postings to repair: {expected.size}. Open reports: {reports}. Cleared: {cleared}.\n"
      expect run.exit_code == if reports == 0 { 0 } else { 1 }
    }

    expect remedies.size == 2  // Overrides were wrong in both directions.
  })
}

test "a book is kept over two months" with scenarios {
  with_tool(() => {
    expect on_book("--run 2027-01", january) == printing("january", 1)
    expect on_book("--run 2027-02", february) == printing("february", 3)
    expect on_book("--list") == printing("list", 3)
    expect on_book("--clear 1,4-6,5 --note 'Journal 88, March payslip'") == CommandResult {
      stdout: "Run 2027-02 hasn't settled, so more may come.\nBook: 4 open, 4 cleared.\n",
    }

    expect_book_refusal("--clear 3,6 --note 'Journal 89'", "repair 6 is already cleared")
    expect_book_refusal("--run 2027-01", "2027-01", february_settled)
    expect on_book("--run 2027-02", february_settled) == printing("february-settled", 1)
    expect on_book("--history") == printing("history", 0)
  })
}

test "a replay that leaves out an override is refused, and the right one finishes the run"
    with scenarios {
  wrong = february_settled.replace("force germany abort\n", "")
  with_tool(() => {
    _ = on_book("--run 2027-02", february)
    expect_book_refusal("--run 2027-02", "run 2027-02", wrong)
    expect_book_refusal("--run 2027-02 --seed 5", "seed 1", february_settled)
    plain = run_command("", february_settled)
    expect on_book("--run 2027-02 --seed 1", february_settled)
      == CommandResult { ..plain, stdout: "{plain.stdout}\nBook: 3 open, 3 cleared.\n" }
  })
}

test "a run is finished after a rename, by a scenario that's laid out differently" with scenarios {
  postings = "post swiss 75.00 CHF Eve\u{2028}\npost swiss 12.00 CHF Luc Martin #4711\n"
  entered = february.utf8_lossy().replace("wait for", "{postings}wait for")
  respaced = entered.replace("cut swiss", "cut   swiss").replace("wait 20", "report\n\nwait 20")
  finished = "# Germany is back.\n{respaced}recover\n"
  ending = "\nRun 2027-02 hasn't settled, so more may come.\nBook: 6 open, 0 cleared.\n"
  with_tool(() => {
    expect on_book("--run 2027-02", entered)
      == CommandResult { exit_code: 3, stdout: run_command("", entered).stdout + ending }
    expect on_book("--rename 'Eve\u{2028}' --to 'Eve Keller'")
      == CommandResult { stdout: "Repairs renamed: 1.\n{ending}" }
    expect on_book("--run 2027-02 --seed 1", finished) == CommandResult {
      exit_code: 1,
      stdout: "{run_command("", finished).stdout}\nBook: 8 open, 0 cleared.\n",
    }
  })
}

test "a replay that forgets its storm's seed is refused, and is told the seed" with scenarios {
  stopped = storm.utf8_lossy().replace("storm 30\nrecover", "storm 12")
  with_tool(() => {
    expect on_book("--run mar --seed 2", stopped).exit_code == 3
    expect_book_refusal("--run mar", "seed 2", "{stopped}recover")
    expect on_book("--run mar --seed 2", "{stopped}recover").exit_code == 1
    expect on_book("--list").stdout.ends_with("Net: 295.65 EUR\n\nBook: 1 open, 0 cleared.\n")
  })
}

test "--run prints and exits as it would without a book, before the ending" with scenarios {
  with_tool(() => {
    options = each("", "--seed 3 --trace", "-")
    plain = run_command(options, "{firm}\nstorm 30\nrecover")
    entered = on_book("--run jan {options}", "{firm}\nstorm 30\nrecover")
    expect entered.exit_code == plain.exit_code
    expect entered.stdout.starts_with("{plain.stdout}\nBook: ")
  })
}

test "unsettled runs are named in the order in which they were first entered" with scenarios {
  with_tool(() => {
    for name in ["may", "feb", "apr"] { _ = on_book("--run {name}", firm) }
    expect on_book("--run feb", "{firm}\nrecover").exit_code == 0
    expect on_book("--run feb", firm).exit_code == 3
    expect on_book("--run may", firm).stdout.lines().last_items(4) == [
      "",
      "Run may hasn't settled, so more may come.",
      "Run apr hasn't settled, so more may come.",
      "Book: 0 open, 0 cleared.",
    ]
  })
}

test "a wrong mix of options is refused, whether or not there's a book" with scenarios {
  cases: List<(Text, Text)> = [
    ("--book book", "--book needs"),
    ("--run feb", "--book"),
    ("--book book --run ''", "one word"),
    ("--book book --run 'feb 2027'", "one word"),
    ("--book book --run feb --run mar", "twice"),
    ("--book book --run feb missing.txt", "no such file"),
    ("--list", "--book"),
    ("--book book --list --run feb", "exactly one"),
    ("--book book --list --list", "--list was given twice"),
    ("--book book --list -", "only --run"),
    ("--book book --list --seed 1", "only --run"),
    ("--book book --list --trace", "only --run"),
    ("--clear 1 --note paid", "--book"),
    ("--note paid", "--clear"),
    ("--book book --run feb --note paid", "--clear"),
    ("--book book --clear 1", "--note"),
    ("--book book --clear 1 --note ''", "blank"),
    ("--book book --clear 1 --note ' \t\u{a0}'", "blank"),
    ("--book book --clear 1 --note 'paid\n'", "one line"),
    ("--book book --clear 1 --note 'a\rb'", "one line"),
    ("--book book --clear 1 --note 'a\u{2028}b'", "one line"),
    ("--book book --clear 1 --clear 2 --note paid", "twice"),
    ("--book book --clear 1 --note paid --list", "exactly one"),
    ("--book book --clear 1 2 --note paid", "only --run"),
    ("--history", "--book"),
    ("--book book --history --list", "exactly one"),
    ("--book book --history --seed 1", "only --run"),
    ("--rename 'Luc Martin' --to Luc", "--book"),
    ("--to Luc", "--to needs --rename"),
    ("--book book --list --to Luc", "--to needs --rename"),
    ("--book book --rename 'Luc Martin'", "--rename needs --to"),
    ("--book book --rename Luc --rename 'Luc Martin' --to Luc", "twice"),
    ("--book book --rename 'Luc Martin' --to Luc --to Luc", "twice"),
    ("--book book --rename 'Luc Martin' --to Luc --run feb", "exactly one"),
    ("--book book --rename 'Luc Martin' --to Luc --clear 1 --note paid", "exactly one"),
    ("--book book --rename 'Luc Martin' --to Luc --note typo", "--clear"),
    ("--book book --rename 'Luc Martin' --to Luc --trace", "only --run"),
    ("--book book --rename 'Luc Martin' --to Luc Marten", "only --run"),
  ]

  has_book = each(false, true)
  with_tool(() => {
    if has_book { _ = on_book("--run jan", january) }
    for (arguments, reason) in cases { expect_refusal(arguments, reason) }
    expect_book_refusal("--run feb", "line 1", "nonsense")
  })
}

test "each option that --help lists is refused if it's given twice with a book" with scenarios {
  with_tool(() => {
    _ = on_book("--run jan", january)
    usages = run_command("--help").stdout.lines().filter(line => line.starts_with("  --"))
    expect usages.size >= 10
    for usage in usages {
      (option, value) = usage.trim().cut_text("  ").0.cut(' ')
      given: Text = if value is none { option } else { "{option} 1" }
      expect_refusal("{given} --book book {given}", "{option} was given twice")
    }

    expect run_command("--trace --seed 2 --trace --seed 3", storm)
      == run_command("--trace --seed 3", storm)
  })
}

test "a book that can't be saved exits with 101" with scenarios {
  with_tool(() => {
    run = run_command("--book nowhere/book --run jan", january)
    expect run.exit_code == 101 and run.stdout == "" and run.stderr.contains("couldn't be saved")
  })
}

test "a missing book is refused, and so is a file that isn't a whole one" with scenarios {
  commands: List<Text> = ["--list", "--history", "--clear 1 --note paid", "--rename a --to b"]
  with_tool(() => {
    for command in commands { expect_book_refusal("{command}", "there's no book") }
    _ = on_book("--run jan", january)
    whole = read_file_bytes("book") else panic("it was created")
    for size in [0, whole.size / 2, whole.size - 1] {
      write_file("book", whole[..size])
      expect_book_refusal("--run feb", "isn't a whole")
      for command in commands { expect_book_refusal("{command}", "isn't a whole") }
    }
  })
}

test "--list exits with 0 only if every run has settled and nothing is open" with scenarios {
  with_tool(() => {
    _ = on_book("--run dec", "{firm}\nrecover")
    expect on_book("--list") == CommandResult { stdout: "Book: 0 open, 0 cleared.\n" }
    _ = on_book("--run jan", january)
    expect on_book("--list").exit_code == 1
    _ = on_book("--run jan", concat([january, "clear france\nclear fr-pension"]))
    expect on_book("--list") == CommandResult { stdout: "Book: 0 open, 4 cleared.\n" }
    _ = on_book("--run feb", firm)
    expect on_book("--list").exit_code == 3
  })
}

test "repairs are numbered by override, and listed under exactly their employee's name"
    with scenarios {
  postings = "{"post hq 1 EUR Hal\npost france 1 EUR fay\n".repeat(7)}post lyon 5 CHF Fay"
  steps = "wait for hq\nforce lyon abort\nforce france abort\nrecover\nclear paris"
  expected = """
    Fay
       1  jan  france  make  10  EUR  forced at france
      11  jan  lyon    make   5  CHF  forced at lyon
      Net: 5 CHF
      Net: 10 EUR

    fay
    """

  with_tool(() => {
    _ = on_book("--run jan", "{firm}\n{postings}\n{steps}")
    expect on_book("--list").stdout.starts_with(expected)
  })
}

test "one unknown number refuses the whole of a --clear" with scenarios {
  cases: List<(Text, Text)> = [
    ("1,5", "no repair 5"),
    ("1,0", "no repair 0"),
    ("0-2", "no repair 0"),
    ("7-8", "no repair 7"),
    ("1-9223372036854775807", "no repair 5, which is in the range 1-9223372036854775807"),
    ("1,99999999999999999999", "99999999999999999999"),
    ("1,4-2", "4-2"),
  ]

  with_tool(() => {
    _ = on_book("--run jan", january)
    for (numbers, reason) in cases { expect_book_refusal("--clear {numbers} --note paid", reason) }

    expect on_book("--clear 1-4 --note paid")
      == CommandResult { stdout: "Book: 0 open, 4 cleared.\n" }
  })
}

test "a repair keeps its first note, though a replay clears its report" with scenarios {
  expected = """
    Amélie Roux
      1  jan  france  reverse  3100.00  EUR  forced at france  cleared in the scenario

    Luc Martin
      2  jan  france  reverse  45.5  EUR  forced at france  cleared in the scenario
      3  jan  france  reverse  45.5  EUR  forced at france  -45.5  "reçu"

    Book: 1 open, 3 cleared.

    """

  with_tool(() => {
    _ = on_book("--run jan", january)
    expect on_book("--history") == CommandResult { stdout: "Book: 4 open, 0 cleared.\n" }
    _ = on_book(`--clear 3 --note '-45.5  "reçu"'`)
    _ = on_book("--run jan", concat([january, "clear france"]))
    _ = on_book("--run jan", january)
    expect on_book("--history") == CommandResult { stdout: expected }
  })
}
