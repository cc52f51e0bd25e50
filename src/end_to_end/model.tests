// Compares the book with a model that's kept from what the command prints. The model shares no
// code with the program.
import big { Integer }
import random
import system
import server/scenarios { CommandResult, run_command }
import ../main { with_tool }
import ./helpers { on_book }
import ./samples { random_script }

// A row of what a scenario prints. Its details are its remedy, amount and override.
data Reported { run: Text, system: Text, employee: Text, details: Text }

data ModelRepair {
  reported: Reported,
  employee: Text,      // the name that it's under now
  note: Text? = none,  // none while it's open
}

type ModelBook {
  repairs: List<ModelRepair> = [],
  settled: Set<Text> = Set(),
  scenarios: Map<Text, Text> = Map(),  // the last that was accepted for each run
}

// Takes a scenario, and its result without a book. Returns false if it should be refused.
fn ModelBook.enter(edit self, run: Str, text: Str, plain: CommandResult) -> Bool {
  if not @settled.has(run) and @scenarios.get(run) is some(last) and not text.starts_with(last) {
    return false
  }

  rows = printed_repairs(run, plain.stdout)
  had = @repairs.map(repair => repair.reported).filter(row => row.run == run)
  for old_one in had {
    now = rows.filter(row => row.system == old_one.system)
    if now != had.filter(row => row.system == old_one.system) { return false }
  }

  if @settled.has(run) and rows.size > had.size { return false }
  added = rows.filter(row => not had.has(row))
  @repairs.append(added.map(row => ModelRepair { reported: row, employee: row.employee }))
  if plain.exit_code != 3 { @settled.add(run) }
  @scenarios[run] = text
  true
}

// Clears the run's open repairs at each system whose report was cleared in this log of events.
fn ModelBook.clear_as_logged(edit self, run: Str, log: Str) {
  for edit repair in @repairs {
    is_cleared = log.contains("clears the report on {repair.reported.system}\n")
    if is_cleared and repair.reported.run == run and repair.note is none {
      repair.note = "cleared in the scenario"
    }
  }
}

// Returns false if it should be refused.
fn ModelBook.clear(edit self, number: Int, note: Str) -> Bool {
  edit repair = @repairs.get(number - 1) else return false
  if repair.note is not none { return false }
  repair.note = note
  true
}

// Returns how many repairs move, which is 0 if it should be refused.
fn ModelBook.rename(edit self, old_name: Str, new_name: Str) -> Int {
  var moved = 0
  for edit repair in @repairs {
    if repair.employee == old_name and repair.employee != new_name {
      repair.employee = new_name
      moved += 1
    }
  }

  moved
}

fn ModelBook.expect_printed(self) {
  var open = List<Text>(), cleared = List<Text>()
  for index, repair in @repairs {
    reported = repair.reported
    row = "{repair.employee}: {index + 1} {reported.run} {reported.system} {reported.details}"
    if repair.note is some(note) { cleared.push("{row} {note}") } else { open.push(row) }
  }

  expect printed_rows("--list") == open.sorted()
  expect printed_rows("--history") == cleared.sorted()
}

// Reads the repairs off what a scenario prints without a book.
fn printed_repairs(run: Str, output: Str) -> List<Reported> {
  var found = List<Reported>()
  for paragraph in output.split_text("\n\n") {
    if not paragraph.starts_with("An operator forced") { continue }
    lines = paragraph.lines()
    remedy = if lines[0].contains("Reverse") { "reverse" } else { "make" }
    at = lines[0].words().list()[5].trim_suffix(",")
    for row in lines[1..].filter(line => not line.contains("no postings")) {
      words = row.words().list()
      found.push(Reported {
        run,
        system: words[0],
        employee: words[1..words.size - 2].join(" "),
        details: "{remedy} {words.last_items(2).join(" ")} forced at {at}",
      })
    }
  }

  found
}

// The rows that a command prints, each after its employee and without its padding.
fn printed_rows(command: Str) -> List<Text> {
  var rows = List<Text>(), employee = ""
  for line in on_book(command).stdout.lines() {
    if not line.starts_with(" ") { employee = line }
    if line.contains("forced at") { rows.push("{employee}: {line.words().list().join(" ")}") }
  }

  rows.sorted()
}

// The sum of the nets in --list. In a random script, all of a currency's amounts have the same
// number of decimals.
fn printed_total(currency: Str) -> Integer {
  var total = Integer.from_int(0)
  for line in on_book("--list").stdout.lines() {
    if line.words().list() is ["Net:", net, code] and code == currency {
      units = Integer.parse_decimal(net.replace(".", ""), system.no_limit) else panic("not a net")
      total = total.add(units)
    }
  }

  total
}

fn rename_at_random(edit model: ModelBook, edit rng: random.Rng) {
  names: List<Text> = ["Ana", "Zoé van der Berg", "山田 花子", "Zoé"]
  (old_name, new_name) = (names[rng.below(4)], names[rng.below(4)])
  before = (printed_total("CHF"), printed_total("EUR"))
  moved = model.rename(old_name, new_name)
  run = on_book("--rename '{old_name}' --to '{new_name}'")
  expect run.exit_code == if moved > 0 { 0 } else { 2 }
  if moved > 0 {
    expect run.stdout.starts_with("Repairs renamed: {moved}.\n\n")
  }

  expect (printed_total("CHF"), printed_total("EUR")) == before
  model.expect_printed()
}

fn clear_at_random(edit model: ModelBook, edit rng: random.Rng, note: Str) {
  number = 1 + rng.below(model.repairs.size + 1)
  is_cleared = model.clear(number, note)
  expect on_book("--clear {number} --note {note}").exit_code == if is_cleared { 0 } else { 2 }
}

// Drops a line, swaps it with the next or changes a digit in it. Some slips are harmless.
fn with_slip(text: Str, edit rng: random.Rng) -> Text {
  var lines: List<Text> = text.lines().map(line => "{line}\n")
  at = rng.below(lines.size)
  match rng.below(3) {
    0 => lines[at] = ""
    1 => lines.swap(at, (at + 1) % lines.size)
    else => lines[at] = lines[at].replace("{rng.below(3)}", "{rng.below(3)}")
  }

  lines.join("")
}

// Each month's storm is played again and again, and stopped at different points.
test "the book agrees with a model that's kept from the printed lists" (seed: u32) with scenarios {
  with_tool(() => {
    var rng = random.new(seed), model = ModelBook {}
    for month in 0..12 {
      script = random_script(edit rng)
      for _ in 0..4 {
        ending = if rng.below(3) == 0 { "recover" } else { "wait {rng.below(20)}" }
        (text, to_clear) =
          (script.text.replace("recover", ending), "s{rng.below(script.rows.size)}")
        plain = run_command("--seed {month}", text)
        input = "{text}clear {to_clear}\n"
        is_entered = model.enter("m{month}", input, plain)
        run = on_book("--run m{month} --seed {month}", input)
        expect (run.exit_code != 2) == is_entered
        model.clear_as_logged("m{month}", run.stdout)
        if rng.below(3) == 0 { rename_at_random(edit model, edit rng) }
      }

      clear_at_random(edit model, edit rng, "n{month}")
      model.expect_printed()
    }
  })
}

// The model only hears of the first scenario and seed, with the steps that accepted replays added.
test "no slip in a replay rewrites a run, and recover always finishes it" (seed: u32)
    with scenarios {
  with_tool(() => {
    var rng = random.new(seed), model = ModelBook {}
    for month in 0..12 {
      var meant = random_script(edit rng).text.replace("recover\n", "")
      var accepted = copy meant
      for round in 0..=4 {
        if model.settled.has("m{month}") { break }
        added: Text = if round == 4 { "recover\n" } else { "lose {round}%\nstorm {rng.below(9)}\n" }
        var typed = copy accepted, typed_seed = month
        if 0 < round < 4 {
          if rng.below(2) == 0 { typed = with_slip(accepted, edit rng) }
          if rng.below(4) == 0 { typed_seed = 1 }
        }

        run = on_book("--run m{month} --seed {typed_seed}", typed + added)
        if run.exit_code == 2 and (typed != accepted or typed_seed != month) { continue }
        accepted = typed + added
        meant += added
        plain = run_command("--seed {month}", meant)
        expect run.exit_code == plain.exit_code and run.stdout.starts_with(plain.stdout)
        expect model.enter("m{month}", meant, plain)
        if rng.below(4) == 0 { rename_at_random(edit model, edit rng) }
        if rng.below(4) == 0 { clear_at_random(edit model, edit rng, "n{month}") }
      }

      expect model.settled.has("m{month}")
      model.expect_printed()
    }
  })
}
