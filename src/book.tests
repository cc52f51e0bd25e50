import ./payroll { Posting }
import ./refusals { Refusal }

fn waiting(waits: [Size]) -> Play {
  Play { seed: 1, systems: [], steps: waits.map(ticks => :wait(ticks)) }
}

// Each word, such as lyon:Lea, is one posting's system and its employee.
fn run_of(name: Str, postings: Str, is_settled: Bool = false, cleared: [Text] = []) -> Run {
  repairs = postings.words().map(word => {
    (system, employee) = word.cut(':')
    posting = Posting { employee: employee else "Ana", amount: "45.5", currency: "EUR" }
    Repair { run: name, system, forced: :commit, forced_at: "france", posting }
  })

  Run { name, play: waiting([]), is_settled, repairs, cleared_systems: Set.of(cleared) }
}

fn Book.outline(self) -> Text {
  @repairs.map(repair => "{repair.run}/{repair.system}").join(" ")
}

test "a replay adds only the systems that are new to its run" {
  var book = Book()
  book.enter(run_of("jan", "lyon lyon"))
  book.enter(run_of("feb", "lyon"))
  book.enter(run_of("jan", "paris lyon lyon"))
  book.enter(run_of("jan", "lyon lyon paris"))
  expect book.outline() == "jan/lyon jan/lyon feb/lyon jan/paris"
}

test "a replay can't drop, add or reorder an entered system's postings" {
  var book = Book()
  book.enter(run_of("jan", "lyon:Lea lyon:Luc"))
  before = copy book
  postings = each("", "lyon:Lea", "lyon:Luc lyon:Lea", "lyon:Lea lyon:Luc lyon:Luc")
  expect book.enter(run_of("jan", "paris {postings}", true, ["lyon"])) fails Refusal { .. }
  expect book == before
}

test "a replay can't change an override, or how an amount is written" {
  var book = Book()
  run = run_of("jan", "lyon")
  book.enter(run)
  was = run.repairs[0]
  changed = each(
    Repair { ..was, forced: :abort },
    Repair { ..was, forced_at: "lyon" },
    Repair { ..was, posting: Posting { ..was.posting, amount: "45.50" } },
    Repair { ..was, posting: Posting { ..was.posting, currency: "CHF" } },
  )

  expect book.enter(Run { ..run, repairs: [changed] }) fails Refusal {
    reason: "run jan was entered with repairs at lyon, but would now have different ones",
  }
}

test "a replay has to continue its own run's last accepted play, until the run has settled" {
  var book = Book()
  run = run_of("jan", "")
  book.enter(Run { ..run, play: waiting([1]) })
  book.enter(Run { ..run, play: waiting([1, 2]) })
  book.enter(run_of("feb", ""))
  before = copy book
  expect book.enter(Run { ..run, play: waiting([1, 3]), is_settled: true }) fails Refusal {
    reason: "run jan was entered with 'wait 2' as step 2, but now has 'wait 3'",
  }

  expect book == before
  book.enter(Run { ..run, play: waiting([1, 2, 3]), is_settled: true })
  book.enter(Run { ..run, play: waiting([4]) })
  book.enter(Run { ..run, play: waiting([5]) })
}

test "a run keeps its last play only while it's unsettled" {
  var book = Book()
  expect book.state_of("jan") is :not_entered
  run = Run { ..run_of("jan", ""), play: waiting([1]) }
  book.enter(run)
  expect book.state_of("jan") is :unsettled(some(last)) and last == run.play
  expect book.unsettled_runs() == ["jan"]
  book.enter(Run { ..run, is_settled: true })
  expect book.state_of("jan") is :settled and book.unsettled_runs().is_empty()
}

test "a settled run stays settled, and gains no repairs" {
  var book = Book()
  postings = each("", "lyon")
  book.enter(run_of("jan", postings, is_settled: true))
  book.enter(run_of("jan", postings, is_settled: false))
  expect book.state_of("jan") is :settled
  expect book.enter(run_of("jan", "{postings} paris")) fails Refusal {
    reason: "run jan had settled, but would now gain repairs at paris",
  }
}

test "a scenario clears a system in its own run only, and a replay doesn't open it again" {
  var book = Book()
  book.enter(run_of("jan", "lyon"))
  book.enter(run_of("feb", "lyon paris"))
  book.enter(run_of("feb", "lyon paris nice", cleared: ["lyon", "nice"]))
  book.enter(run_of("feb", "lyon paris nice"))
  expect book.notes.keys() == [2, 4] and book.notes[2] == "cleared in the scenario"
}

fn Book.employees(self) -> Text { @numbers().map(number => @employee(number)).join(" ") }

test "a rename moves just the repairs under that whole name, open or cleared, in any run" {
  var book = Book()
  book.enter(run_of("jan", "lyon:Lea lyon:lea paris:Leah", cleared: ["lyon"]))
  book.enter(run_of("feb", "lyon:Léa paris:Lea"))
  expect book.rename("Lea", "Léa") == 2
  expect book.employees() == "Léa lea Leah Léa Léa"
}

test "names that were merged are corrected again as one, even back to the first spelling" {
  var book = Book()
  book.enter(run_of("jan", "lyon:Lea lyon:Léa lyon:Luc"))
  _ = book.rename("Lea", "Léa")
  name = each("Leah", "Lea")
  expect book.rename("Léa", name) == 2
  expect book.employees() == "{name} {name} Luc"
}

test "a name that was given up can go to another employee" {
  var book = Book()
  book.enter(run_of("jan", "lyon:Lea lyon:Luc"))
  _ = book.rename("Lea", "Léa")
  _ = book.rename("Luc", "Lea")
  expect book.employees() == "Léa Lea"
}

test "a rename is refused if the names are the same, or no repair is under the old one now" {
  var book = Book()
  book.enter(run_of("jan", "lyon:Lea"))
  _ = book.rename("Lea", "Léa")
  before = copy book
  expect book.rename("Léa", "Léa") fails Refusal { .. }
  expect book.rename("Lea", "Luc") fails Refusal { reason: "no repair is under 'Lea'" }
  expect book == before
}

test "a replay is compared with the names that were reported, and undoes no rename" {
  var book = Book()
  book.enter(run_of("jan", "lyon:Lea"))
  _ = book.rename("Lea", "Léa")
  before = copy book
  book.enter(run_of("jan", "lyon:Lea"))
  expect book.enter(run_of("jan", "lyon:Léa")) fails Refusal { .. }
  expect book == before
}

test "repairs that arrive after a rename keep their spelling, in a new run or a replay" {
  var book = Book()
  book.enter(run_of("jan", "lyon:Lea"))
  _ = book.rename("Lea", "Léa")
  book.enter(run_of("feb", "lyon:Lea"))
  book.enter(run_of("jan", "paris:Lea lyon:Lea"))
  expect book.employees() == "Léa Lea Lea"
}
