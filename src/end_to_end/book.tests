// Entering and replaying runs, and listing and clearing their repairs.
import server/scenarios { CommandResult, read_file_bytes, run_command, write_file }
import ../main { with_tool }
import ./helpers { expect_book_refusal, on_book, printing }
import ./samples { february, february_settled, firm, january, storm }

const current_layout: [u8] = embed "../../test/book/current-layout.book"

test "a book is kept over two months" with scenarios {
  with_tool(() => {
    expect on_book("--run 2027-01", january) == printing("january", 1)
    expect on_book("--run 2027-02", february) == printing("february", 3)
    expect on_book("--list") == printing("list", 3)
    expect on_book("--clear 1,4-6,5 --note 'Journal 88, March payslip'") == CommandResult {
      stdout: "Run 2027-02 hasn't settled, so more may come.\nBook: 4 open, 4 cleared.\n",
    }

    expect_book_refusal("--clear 3,6 --note 'Journal 89'", "repair 6 is already cleared")
    expect_book_refusal("--run 2027-01", "2027-01", february_settled)
    expect on_book("--run 2027-02", february_settled) == printing("february-settled", 1)
    expect on_book("--history") == printing("history", 0)
  })
}

test "--run prints and exits as it would without a book, before the ending" with scenarios {
  with_tool(() => {
    options = each("", "--seed 3 --trace", "-")
    plain = run_command(options, "{firm}\nstorm 30\nrecover")
    entered = on_book("--run jan {options}", "{firm}\nstorm 30\nrecover")
    expect entered.exit_code == plain.exit_code
    expect entered.stdout.starts_with("{plain.stdout}\nBook: ")
  })
}

test "a replay that leaves out an override is refused, and the right one finishes the run"
    with scenarios {
  wrong = february_settled.replace("force germany abort\n", "")
  with_tool(() => {
    _ = on_book("--run 2027-02", february)
    expect_book_refusal("--run 2027-02", "run 2027-02", wrong)
    expect_book_refusal("--run 2027-02 --seed 5", "seed 1", february_settled)
    plain = run_command("", february_settled)
    expect on_book("--run 2027-02 --seed 1", february_settled)
      == CommandResult { ..plain, stdout: "{plain.stdout}\nBook: 3 open, 3 cleared.\n" }
  })
}

test "a run is finished after a rename, by a scenario that's laid out differently" with scenarios {
  postings = "post swiss 75.00 CHF Eve\u{2028}\npost swiss 12.00 CHF Luc Martin #4711\n"
  entered = february.utf8_lossy().replace("wait for", "{postings}wait for")
  respaced = entered.replace("cut swiss", "cut   swiss").replace("wait 20", "report\n\nwait 20")
  finished = "# Germany is back.\n{respaced}recover\n"
  ending = "\nRun 2027-02 hasn't settled, so more may come.\nBook: 6 open, 0 cleared.\n"
  with_tool(() => {
    expect on_book("--run 2027-02", entered)
      == CommandResult { exit_code: 3, stdout: run_command("", entered).stdout + ending }
    expect on_book("--rename 'Eve\u{2028}' --to 'Eve Keller'")
      == CommandResult { stdout: "Repairs renamed: 1.\n{ending}" }
    expect on_book("--run 2027-02 --seed 1", finished) == CommandResult {
      exit_code: 1,
      stdout: "{run_command("", finished).stdout}\nBook: 8 open, 0 cleared.\n",
    }
  })
}

test "a replay that forgets its storm's seed is refused, and is told the seed" with scenarios {
  stopped = storm.utf8_lossy().replace("storm 30\nrecover", "storm 12")
  with_tool(() => {
    expect on_book("--run mar --seed 2", stopped).exit_code == 3
    expect_book_refusal("--run mar", "seed 2", "{stopped}recover")
    expect on_book("--run mar --seed 2", "{stopped}recover").exit_code == 1
    expect on_book("--list").stdout.ends_with("Net: 295.65 EUR\n\nBook: 1 open, 0 cleared.\n")
  })
}

test "unsettled runs are named in the order in which they were first entered" with scenarios {
  with_tool(() => {
    for name in ["may", "feb", "apr"] { _ = on_book("--run {name}", firm) }
    expect on_book("--run feb", "{firm}\nrecover").exit_code == 0
    expect on_book("--run feb", firm).exit_code == 3
    expect on_book("--run may", firm).stdout.lines().last_items(4) == [
      "",
      "Run may hasn't settled, so more may come.",
      "Run apr hasn't settled, so more may come.",
      "Book: 0 open, 0 cleared.",
    ]
  })
}

test "--list exits with 0 only if every run has settled and nothing is open" with scenarios {
  with_tool(() => {
    _ = on_book("--run dec", "{firm}\nrecover")
    expect on_book("--list") == CommandResult { stdout: "Book: 0 open, 0 cleared.\n" }
    _ = on_book("--run jan", january)
    expect on_book("--list").exit_code == 1
    _ = on_book("--run jan", concat([january, "clear france\nclear fr-pension"]))
    expect on_book("--list") == CommandResult { stdout: "Book: 0 open, 4 cleared.\n" }
    _ = on_book("--run feb", firm)
    expect on_book("--list").exit_code == 3
  })
}

test "repairs are numbered by override, and listed under exactly their employee's name"
    with scenarios {
  postings = "{"post hq 1 EUR Hal\npost france 1 EUR fay\n".repeat(7)}post lyon 5 CHF Fay"
  steps = "wait for hq\nforce lyon abort\nforce france abort\nrecover\nclear paris"
  expected = """
    Fay
       1  jan  france  make  10  EUR  forced at france
      11  jan  lyon    make   5  CHF  forced at lyon
      Net: 5 CHF
      Net: 10 EUR

    fay
    """

  with_tool(() => {
    _ = on_book("--run jan", "{firm}\n{postings}\n{steps}")
    expect on_book("--list").stdout.starts_with(expected)
  })
}

test "one unknown number refuses the whole of a --clear" with scenarios {
  cases: List<(Text, Text)> = [
    ("1,5", "no repair 5"),
    ("1,0", "no repair 0"),
    ("0-2", "no repair 0"),
    ("7-8", "no repair 7"),
    ("1-9223372036854775807", "no repair 5, which is in the range 1-9223372036854775807"),
    ("1,99999999999999999999", "99999999999999999999"),
    ("1,4-2", "4-2"),
  ]

  with_tool(() => {
    _ = on_book("--run jan", january)
    for (numbers, reason) in cases { expect_book_refusal("--clear {numbers} --note paid", reason) }

    expect on_book("--clear 1-4 --note paid")
      == CommandResult { stdout: "Book: 0 open, 4 cleared.\n" }
  })
}

test "a repair keeps its first note, though a replay clears its report" with scenarios {
  expected = """
    Amélie Roux
      1  jan  france  reverse  3100.00  EUR  forced at france  cleared in the scenario

    Luc Martin
      2  jan  france  reverse  45.5  EUR  forced at france  cleared in the scenario
      3  jan  france  reverse  45.5  EUR  forced at france  -45.5  "reçu"

    Book: 1 open, 3 cleared.

    """

  with_tool(() => {
    _ = on_book("--run jan", january)
    expect on_book("--history") == CommandResult { stdout: "Book: 4 open, 0 cleared.\n" }
    _ = on_book(`--clear 3 --note '-45.5  "reçu"'`)
    _ = on_book("--run jan", concat([january, "clear france"]))
    _ = on_book("--run jan", january)
    expect on_book("--history") == CommandResult { stdout: expected }
  })
}

test "a book that can't be saved exits with 101" with scenarios {
  with_tool(() => {
    run = run_command("--book nowhere/book --run jan", january)
    expect run.exit_code == 101 and run.stdout == "" and run.stderr.contains("couldn't be saved")
  })
}

test "a missing book is refused, and so is a file that isn't a whole one" with scenarios {
  commands: List<Text> = ["--list", "--history", "--clear 1 --note paid", "--rename a --to b"]
  with_tool(() => {
    for command in commands { expect_book_refusal("{command}", "there's no book") }
    _ = on_book("--run jan", january)
    whole = read_file_bytes("book") else panic("it was created")
    for size in [0, whole.size / 2, whole.size - 1] {
      write_file("book", whole[..size])
      expect_book_refusal("--run feb", "isn't a whole")
      for command in commands { expect_book_refusal("{command}", "isn't a whole") }
    }
  })
}

// The book has a settled run, an unsettled one, notes and corrected names.
test "the form in which a book is saved doesn't change by accident" with scenarios {
  with_tool(() => {
    _ = on_book("--run 2027-01", january)
    _ = on_book("--run 2027-02", february)
    _ = on_book("--clear 1,4 --note paid")
    _ = on_book("--rename 'Luc Martin' --to Luc")
    expect read_file_bytes("book") == current_layout
  })
}
