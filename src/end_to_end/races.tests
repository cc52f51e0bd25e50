// Commands that run at the same time, or are cut short.
import server/scenarios { check_all_or_nothing, check_concurrent }
import ../main { with_tool }
import ./helpers { on_book }
import ./samples { february, february_settled, january }

const book_reads: List<Text> = ["--book book --list", "--book book --history"]

// Each --run among these plays February.
const book_changes: List<Text> = [
  "--book book --run feb",
  "--book book --run mar",
  "--book book --clear 1-2 --note first",
  "--book book --clear 2-3 --note second",
  "--book book --clear 4 --note third",
]

test "two commands at once act as if one ran after the other" with scenarios {
  (first, second) = (each(book_changes), each(book_changes + book_reads))
  with_tool(() => {
    _ = on_book("--run jan", january)
    check_concurrent(
      first,
      second,
      book_reads,
      first_input: february,
      second_input: february_settled,
    )
  })
}

test "a rename and another command at once act as if one ran after the other" with scenarios {
  rename = "--book book --rename 'Luc Martin' --to 'Amélie Roux'"
  other = each(
    "--run feb",
    "--clear 2-3 --note paid",
    "--list",
    "--rename 'Luc Martin' --to Luc",
    "--rename 'Amélie Roux' --to 'Luc Martin'",
  )

  with_tool(() => {
    _ = on_book("--run jan", january)
    check_concurrent(rename, "--book book {other}", book_reads, second_input: february)
  })
}

test "two runs that create the book at once are both kept" with scenarios {
  (first, second) = ("--book book --run jan", "--book book --run feb")
  with_tool(() => {
    check_concurrent(first, second, book_reads, first_input: january, second_input: february)
  })
}

test "a kill, a power cut or a failing disk leaves the old book or the new one" with scenarios {
  (has_book, command) = each(
    (false, "--run feb"),
    (true, "--run feb"),
    (true, "--clear 1,3 --note paid"),
    (true, "--rename 'Luc Martin' --to 'Amélie Roux'"),
  )

  with_tool(() => {
    if has_book { _ = on_book("--run feb", february) }
    check_all_or_nothing("--book book {command}", february_settled, book_reads)
  })
}
