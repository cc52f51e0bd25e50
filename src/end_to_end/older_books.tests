// Books that earlier builds of this program saved.
import server/scenarios { CommandResult, write_file }
import ../main { with_tool }
import ./helpers { expect_book_refusal, in_latin1, on_book, printing }
import ./samples { february, february_settled, firm, january }

// The two months' book just after its --clear, as it was saved before names could be corrected.
const first_layout: [u8] = embed "../../test/book/first-layout.book"

// A book from before odd names were refused. It has `odd_names` as jan, with Fay, Lea and Paul
// renamed to Latin-1 Müller and Möller, and U+200B. It has `firm` as U+200B and as Latin-1 März.
const odd_names_book: [u8] = embed "../../test/book/odd-names.book"

const odd_names = """
  {firm}
  post lyon 1 EUR Lea # pension
  post germany 2 EUR Gus\u{0}
  wait for hq
  cut germany
  force france abort
  force germany abort
  wait 20
  """

test "a book that a clerk already keeps goes on working" with scenarios {
  with_tool(() => {
    write_file("book", first_layout)
    expect on_book("--run 2027-02", february_settled) == printing("february-settled", 1)
    expect on_book("--history") == printing("history", 0)
    expect on_book("--rename 'Luc Martin' --to Luc")
      == CommandResult { stdout: "Repairs renamed: 4.\n\nBook: 4 open, 6 cleared.\n" }
    expect on_book("--run 2027-02", february_settled) == printing("february-settled", 1)
  })
}

test "an older book's unsettled run is judged by its repairs, until a play of it is accepted"
    with scenarios {
  longer = february.replace("wait 20", "wait 40")
  with_tool(() => {
    write_file("book", first_layout)
    expect_book_refusal("--run 2027-02", "would now have different ones", january)
    expect on_book("--run 2027-02 --seed 5", longer).exit_code == 3
    expect_book_refusal("--run 2027-02", "seed 5", longer)
    expect_book_refusal("--run 2027-02 --seed 5", "'wait 40'", february_settled)
    expect on_book("--run 2027-02 --seed 5", concat([longer, "recover"])).exit_code == 1
  })
}

test "an older book's runs can be finished and replayed, whatever names they have" with scenarios {
  with_tool(() => {
    write_file("book", odd_names_book)
    for _ in 0..2 {
      expect on_book("--run jan", "{odd_names}\nrecover").exit_code == 1
      expect on_book("--run \u{200b}", "{firm}\nrecover").exit_code == 0
      expect on_book(in_latin1("--run März"), "{firm}\nrecover").exit_code == 0
      expect on_book("--history") == CommandResult { stdout: "Book: 6 open, 0 cleared.\n" }
    }
  })
}

test "every name in an older book can be corrected, even one that a replay adds" with scenarios {
  names: List<Text> = [
    in_latin1("Müller"),
    in_latin1("Möller"),
    "Lea # pension",
    "\u{200b}",
    "Gus",
    "Gus\u{fffd}",
  ]
  with_tool(() => {
    write_file("book", odd_names_book)
    _ = on_book("--run jan", "{odd_names}\nrecover")
    for name in names {
      expect on_book("--rename '{name}' --to Eve").stdout.starts_with("Repairs renamed: 1.\n")
    }

    expect on_book("--list").stdout.contains("Net: 103 EUR")
  })
}
