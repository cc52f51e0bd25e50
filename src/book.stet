// The repair book: the postings that ended the wrong way in each run, and which have been cleared.
import bytes { Bytes }
import ./messages { Decision }
import ./payroll { Posting }
import ./ranges { Range, numbers_in }

// Systems go by name, since their positions may differ from one scenario to the next.
pub data Repair { run: Text, system: Text, forced: Decision, forced_at: Text, posting: Posting }

// What had reached the root by the end of one play of a run.
pub data Run { name: Text, is_settled: Bool, repairs: List<Repair>, cleared_systems: Set<Text> }
  where repairs.all(repair => repair.run == name)

// Why a command is refused.
pub data Refusal { reason: Text }

pub type Book {
  // Whether each run has settled, in the order in which they were entered.
  pub readonly runs: Map<Text, Bool>,
  // A repair's number is its position here, from 1.
  pub readonly repairs: List<Repair>,
  // The note of each cleared repair, by its number.
  pub readonly notes: Map<Int, Text>,
}

pub Book is Bytes { is_saved = true }

pub fn Book.new() -> Book { Book { runs: Map(), repairs: [], notes: Map() } }

pub fn Book.repair(self, number: Int) -> read Repair { @repairs[number - 1] }

pub fn Book.open_numbers(self) -> List<Int> { @numbers().filter(number => not @notes.has(number)) }

pub fn Book.cleared_numbers(self) -> List<Int> { @numbers().filter(number => @notes.has(number)) }

fn Book.numbers(self) -> List<Int> { List.filled_by(@repairs.size, index => index + 1) }

// Adds the repairs of the systems that are new to this run, and clears what its scenario cleared.
pub fn Book.enter(edit self, run: Run) {
  added = @new_repairs(run)
  had_settled = @runs.get(run.name) == true
  if had_settled and added.first() is some(repair) {
    refuse("run {run.name} had settled, but would now gain repairs at {repair.system}")
  }

  @runs[run.name] = had_settled or run.is_settled
  @repairs.append(added)
  for index, repair in @repairs {
    is_cleared = repair.run == run.name and run.cleared_systems.has(repair.system)
    if is_cleared and not @notes.has(index + 1) { @notes[index + 1] = "cleared in the scenario" }
  }
}

// Fails unless each system that was entered for this run has the same repairs as it had then.
fn Book.new_repairs(self, run: Run) -> List<Repair> {
  entered = @repairs.filter(repair => repair.run == run.name).group_by(repair => repair.system)
  reported = run.repairs.group_by(repair => repair.system)
  for system, repairs in entered {
    if reported.get(system) != repairs {
      change = if reported.has(system) { "different ones" } else { "none" }
      refuse("run {run.name} was entered with repairs at {system}, but would now have {change}")
    }
  }

  run.repairs.filter(repair => not entered.has(repair.system))
}

// Clears all of these repairs, or none if any of them isn't open.
pub fn Book.clear(edit self, chosen: [Range], note: Str) {
  for range in chosen {
    if range.first == 0 or range.last > @repairs.size { refuse(@why_unknown(range)) }
  }

  numbers = numbers_in(chosen)
  for number in numbers {
    if @notes.has(number) { refuse("repair {number} is already cleared") }
  }

  for number in numbers { @notes[number] = note }
}

fn Book.why_unknown(self, range: Range) -> Text {
  unknown = if 1 <= range.first <= @repairs.size { @repairs.size + 1 } else { range.first }
  if range.first == range.last { return "there's no repair {unknown}" }
  "there's no repair {unknown}, which is in the range {range.first}-{range.last}"
}

pub fn refuse(take reason: Text) -> never { fail Refusal { reason } }
