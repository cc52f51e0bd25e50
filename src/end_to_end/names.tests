// Renames, and the names and notes that are odd or refused.
import system
import server/scenarios { CommandResult }
import ../main { with_tool }
import ./helpers { expect_book_refusal, expect_refusal, in_latin1, on_book, printing }
import ./samples { february, firm, january, storm }

const misspelled_january: [u8] = embed "../../test/book/misspelled-january.txt"
const misspelled_february: [u8] = embed "../../test/book/misspelled-february.txt"

// Spaces, line breaks, controls and invisible marks, and what a command line treats specially.
const awkward =
  "E -=#\t\r\u{0}\u{b}\u{c}\u{1b}\u{85}\u{a0}\u{200b}\u{2028}\u{feff}\u{fffd}\u{10fefc}"

// The characters that show nothing, as ranges of code points, apart from the NUL.
const unreadable: List<(u32, u32)> = [
  (0x01, 0x20),
  (0x7f, 0xa0),
  (0x1680, 0x1680),
  (0x2000, 0x200f),
  (0x2028, 0x2029),
  (0x202f, 0x202f),
  (0x205f, 0x2060),
  (0x3000, 0x3000),
  (0xfeff, 0xfeff),
]

// A scenario whose only repair is for this employee.
fn one_repair_for(employee: Str) -> Text {
  "system a\nsystem b under a\npost b 1 EUR {employee}\nwait for a\nforce b abort\nrecover"
}

test "three spellings of a name become one employee" with scenarios {
  ending = "Book: 6 open, 1 cleared.\n"
  with_tool(() => {
    expect on_book("--run 2027-01", misspelled_january) == printing("misspelled-january", 1)
    expect on_book("--run 2027-02", misspelled_february) == printing("misspelled-february", 1)
    expect on_book("--clear 4 --note 'Journal 90'") == CommandResult { stdout: ending }
    expect on_book("--rename 'Amelie Roux' --to 'ROUX Amélie'")
      == CommandResult { stdout: "Repairs renamed: 3.\n\n{ending}" }
    expect_book_refusal("--rename 'Amelie Roux' --to 'Amélie Roux'", "Amelie Roux")
    expect on_book("--rename 'ROUX Amélie' --to ' Amélie  Roux '")
      == CommandResult { stdout: "Repairs renamed: 4.\n\n{ending}" }
    expect on_book("--list") == printing("renamed-list", 1)
    expect on_book("--history") == printing("renamed-history", 0)
  })
}

test "a rename refuses a name that's blank, has a line break or is the same as the other"
    with scenarios {
  bad_names: List<Text> = [
    "",
    " \t\u{a0}",
    "Luc\nMartin",
    "Luc Martin\r",
    "\u{c}Luc Martin",
    "Luc\u{2028}Martin",
  ]
  with_tool(() => {
    _ = on_book("--run jan", january)
    for name in bad_names {
      expect_book_refusal("--rename '{name}' --to Luc", "one line, and not blank")
      expect_book_refusal("--rename 'Luc Martin' --to '{name}'", "one line, and not blank")
    }

    expect_book_refusal("--rename ' Luc Martin' --to 'Luc  Martin'", "both 'Luc Martin'")
  })
}

test "a rename reads both of its names as a scenario does" with scenarios {
  name =
    each(" Ana \t Diaz ", "Ana\tDiaz", "Ana\u{a0}Diaz", "Fay\u{a0}", "山田\u{3000}花子", "-Ana")
  ending = "Run feb hasn't settled, so more may come.\nBook: 4 open, 0 cleared.\n"
  with_tool(() => {
    steps = "wait for hq\nforce france abort\nrecover"
    _ = on_book("--run jan", "{firm}\npost lyon 1 EUR {name}\n{steps}")
    _ = on_book("--run feb", firm)
    expect on_book("--rename Fay '--to={name}'")
      == CommandResult { stdout: "Repairs renamed: 1.\n\n{ending}" }
    expect on_book("'--rename={name}' --to Fay")
      == CommandResult { stdout: "Repairs renamed: 2.\n\n{ending}" }
  })
}

test "a name that's only a no-break space, or ends in a line break, can be corrected"
    with scenarios {
  name = each("Eve\u{2028}", "\u{a0}")
  with_tool(() => {
    expect on_book("--run jan", one_repair_for(name)).exit_code == 1
    expect on_book("--rename '{name}' --to 'Eve Keller'")
      == CommandResult { stdout: "Repairs renamed: 1.\n\nBook: 1 open, 0 cleared.\n" }
  })
}

test "any name that the book takes can be typed, and so corrected" with scenarios {
  first = each(awkward.char_list())
  with_tool(() => {
    for run, second in awkward.char_list() {
      name = "{first}{second}"
      if on_book("--run m{run}", one_repair_for(name)).exit_code == 2 { continue }
      expect not name.has(0)
      typed = system.decode_file_name(name.trim())
      expect on_book("'--rename={typed}' --to Eve").stdout.starts_with("Repairs renamed: 1.\n")
    }
  })
}

test "a comment after a posting is refused, with or without a book" with scenarios {
  commented = january.replace("-248.00 EUR Amélie Roux", "-248.00 EUR Amélie Roux # pension")
  has_book = each(false, true)
  with_tool(() => {
    if has_book { _ = on_book("--run feb", february) }
    expect_refusal("", "line 11: ", commented)
    expect_book_refusal("--run jan", "line 11: ", commented)
  })
}

test "a comment after any line is refused there, and is never read as part of it" with scenarios {
  comment = each(" # pension", "\t#\tsee #4711", " #", " #\r")
  lines = each(january, storm).utf8_lossy().lines()
  with_tool(() => {
    for at, line in lines {
      if line.is_empty() or line.starts_with("#") { continue }
      text = "{lines[..at + 1].join("\n")}{comment}\n{lines[at + 1..].join("\n")}"
      expect_refusal("", "line {at + 1}: ", text)
    }
  })
}

test "a name with a NUL is refused, with or without a book" with scenarios {
  arguments = each("", "--book book --run jan")
  with_tool(() => expect_refusal(arguments, "line 3: ", one_repair_for("Eve\u{0}Keller")))
}

test "a new name or a note that can't be read is refused" with scenarios {
  with_tool(() => {
    _ = on_book("--run jan", january)
    expect_book_refusal("--rename 'Luc Martin' --to \u{200b}", "--to")
    expect_book_refusal("--clear 1 --note '\u{feff} \u{200b}'", "--note")
    expect_refusal(in_latin1("--book book --rename 'Luc Martin' --to Müller"), "--to isn't UTF-8")
  })
}

test "whatever is typed into the book is UTF-8, and has something to read" with scenarios {
  (rest, option) = each(("", "--run"), ("--clear 1", "--note"), ("--rename 'Luc Martin'", "--to"))
  readable = each("\u{200b}é\u{feff}", "\u{1}!", "\u{2010}", "\u{2061}", "\u{fffd}", "\u{10fefc}")
  not_utf8: List<List<u8>> = [['M', 0xfc], [0xc3], [0xc0, 0xaf], [0xed, 0xa0, 0x80]]
  command = "{rest} {option}"
  with_tool(() => {
    _ = on_book("--run jan", january)
    for (first, last) in unreadable {
      for code in first..=last {
        char = Char.of(code) else panic("none is a surrogate")
        expect_book_refusal("{command} '{char}\u{200e}{char}'", "")
      }
    }

    for value in not_utf8 {
      expect_book_refusal("{command} {system.decode_file_name(value)}", "{option} isn't UTF-8")
    }

    expect on_book("{command} {system.decode_file_name(readable)}", january).stderr == ""
  })
}
