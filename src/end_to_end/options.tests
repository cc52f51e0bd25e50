// Command lines that are refused.
import server/scenarios { run_command, write_file }
import ../main { with_tool }
import ./helpers { expect_book_refusal, expect_refusal, on_book }
import ./samples { january, storm }

test "a wrong mix of options is refused, whether or not there's a book" with scenarios {
  cases: List<(Text, Text)> = [
    ("--book book", "--book needs"),
    ("--run feb", "--book"),
    ("--book book --run ''", "one word"),
    ("--book book --run 'feb 2027'", "one word"),
    ("--book book --run feb --run mar", "twice"),
    ("--book book --run feb missing.txt", "no such file"),
    ("--list", "--book"),
    ("--book book --list --run feb", "exactly one"),
    ("--book book --list --list", "--list was given twice"),
    ("--book book --list -", "only --run"),
    ("--book book --list --seed 1", "only --run"),
    ("--book book --list --trace", "only --run"),
    ("--clear 1 --note paid", "--book"),
    ("--note paid", "--clear"),
    ("--book book --run feb --note paid", "--clear"),
    ("--book book --clear 1", "--note"),
    ("--book book --clear 1 --note ''", "blank"),
    ("--book book --clear 1 --note ' \t\u{a0}'", "blank"),
    ("--book book --clear 1 --note 'paid\n'", "one line"),
    ("--book book --clear 1 --note 'a\rb'", "one line"),
    ("--book book --clear 1 --note 'a\u{2028}b'", "one line"),
    ("--book book --clear 1 --clear 2 --note paid", "twice"),
    ("--book book --clear 1 --note paid --list", "exactly one"),
    ("--book book --clear 1 2 --note paid", "only --run"),
    ("--history", "--book"),
    ("--book book --history --list", "exactly one"),
    ("--book book --history --seed 1", "only --run"),
    ("--rename 'Luc Martin' --to Luc", "--book"),
    ("--to Luc", "--to needs --rename"),
    ("--book book --list --to Luc", "--to needs --rename"),
    ("--book book --rename 'Luc Martin'", "--rename needs --to"),
    ("--book book --rename Luc --rename 'Luc Martin' --to Luc", "twice"),
    ("--book book --rename 'Luc Martin' --to Luc --to Luc", "twice"),
    ("--book book --rename 'Luc Martin' --to Luc --run feb", "exactly one"),
    ("--book book --rename 'Luc Martin' --to Luc --clear 1 --note paid", "exactly one"),
    ("--book book --rename 'Luc Martin' --to Luc --note typo", "--clear"),
    ("--book book --rename 'Luc Martin' --to Luc --trace", "only --run"),
    ("--book book --rename 'Luc Martin' --to Luc Marten", "only --run"),
  ]

  has_book = each(false, true)
  with_tool(() => {
    if has_book { _ = on_book("--run jan", january) }
    for (arguments, reason) in cases { expect_refusal(arguments, reason) }
    expect_book_refusal("--run feb", "line 1", "nonsense")
  })
}

test "each option that --help lists is refused if it's given twice with a book" with scenarios {
  with_tool(() => {
    _ = on_book("--run jan", january)
    usages = run_command("--help").stdout.lines().filter(line => line.starts_with("  --"))
    expect usages.size >= 10
    for usage in usages {
      (option, value) = usage.trim().cut_text("  ").0.cut(' ')
      given: Text = if value is none { option } else { "{option} 1" }
      expect_refusal("{given} --book book {given}", "{option} was given twice")
    }

    expect run_command("--trace --seed 2 --trace --seed 3", storm)
      == run_command("--trace --seed 3", storm)
  })
}

// The cases are in the order of the checks, and each also has a fault that's found later.
test "of two faults in a command, the same one is always reported" with scenarios {
  cases: List<(Text, Text)> = [
    ("--book book --list --list --run 'a b'", "--list was given twice"),
    ("--run 'a b' --clear 1", "a run's name has to be one word"),
    ("--clear x --note ''", "the note has to be one line"),
    ("--clear x --note paid --rename Luc", "'x' isn't a repair's number"),
    ("--rename Luc --list", "--rename needs --to"),
    ("--list --history", "need --book"),
    ("--book book --list --history --trace", "--book needs exactly one"),
    ("--book book --list missing.txt", "only --run takes"),
    ("--book damaged --run feb missing.txt", "no such file"),
    ("--book damaged --run \u{200b}", "isn't a whole repair book"),
    ("--book book --run \u{200b}", "the value of --run has nothing visible"),
    ("--book nowhere/book --run feb", "line 2: an employee's name can't have #"),
  ]

  with_tool(() => {
    write_file("damaged", "")
    for (arguments, reason) in cases {
      expect_refusal(arguments, reason, "system hq\npost hq 1 EUR Ana # pension")
    }
  })
}
