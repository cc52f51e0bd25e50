// Each word, such as lyon:Lea, is one posting's system and its employee.
fn run_of(name: Str, postings: Str, is_settled: Bool = false, cleared: [Text] = []) -> Run {
  repairs = postings.words().map(word => {
    (system, employee) = word.cut(':')
    posting = Posting { employee: employee else "Ana", amount: "45.5", currency: "EUR" }
    Repair { run: name, system, forced: :commit, forced_at: "france", posting }
  })

  Run { name, is_settled, repairs, cleared_systems: Set.of(cleared) }
}

fn Book.outline(self) -> Text {
  @repairs.map(repair => "{repair.run}/{repair.system}").join(" ")
}

test "a replay adds only the systems that are new to its run" {
  var book = Book()
  book.enter(run_of("jan", "lyon lyon"))
  book.enter(run_of("feb", "lyon"))
  book.enter(run_of("jan", "paris lyon lyon"))
  book.enter(run_of("jan", "lyon lyon paris"))
  expect book.outline() == "jan/lyon jan/lyon feb/lyon jan/paris"
}

test "a replay can't drop, add or reorder an entered system's postings" {
  var book = Book()
  book.enter(run_of("jan", "lyon:Lea lyon:Luc"))
  before = copy book
  postings = each("", "lyon:Lea", "lyon:Luc lyon:Lea", "lyon:Lea lyon:Luc lyon:Luc")
  expect book.enter(run_of("jan", "paris {postings}", true, ["lyon"])) fails Refusal { .. }
  expect book == before
}

test "a replay can't change an override, or how an amount is written" {
  var book = Book()
  run = run_of("jan", "lyon")
  book.enter(run)
  was = run.repairs[0]
  changed = each(
    Repair { ..was, forced: :abort },
    Repair { ..was, forced_at: "lyon" },
    Repair { ..was, posting: Posting { ..was.posting, amount: "45.50" } },
    Repair { ..was, posting: Posting { ..was.posting, currency: "CHF" } },
  )

  expect book.enter(Run { ..run, repairs: [changed] }) fails Refusal {
    reason: "run jan was entered with repairs at lyon, but would now have different ones",
  }
}

test "a settled run stays settled, and gains no repairs" {
  var book = Book()
  postings = each("", "lyon")
  book.enter(run_of("jan", postings, is_settled: true))
  book.enter(run_of("jan", postings, is_settled: false))
  expect book.runs["jan"]
  expect book.enter(run_of("jan", "{postings} paris")) fails Refusal {
    reason: "run jan had settled, but would now gain repairs at paris",
  }
}

test "a scenario clears a system in its own run only, and a replay doesn't open it again" {
  var book = Book()
  book.enter(run_of("jan", "lyon"))
  book.enter(run_of("feb", "lyon paris"))
  book.enter(run_of("feb", "lyon paris nice", cleared: ["lyon", "nice"]))
  book.enter(run_of("feb", "lyon paris nice"))
  expect book.notes.keys() == [2, 4] and book.notes[2] == "cleared in the scenario"
}
