// The repair book: the postings that ended the wrong way in each run, and which have been cleared.
import bytes { Bytes }
import ./plays { Play }
import ./ranges { Range, covers, numbers_in }
import ./refusals { refuse }
import ./repairs { Repair, Run }

// An unsettled run has no last play if it was entered by an older build, which didn't keep one.
pub type RunState = not_entered | unsettled(last_play: read Play?) | settled

// These fields are what's saved. A run's state is spread over two of them, and `state_of` reads it.
pub type Book {
  // Whether each run has settled, in the order in which they were entered.
  runs: Map<Text, Bool>,
  // A repair's number is its position here, from 1.
  pub readonly repairs: List<Repair>,
  // The note of each cleared repair, by its number.
  pub readonly notes: Map<Int, Text>,
  // The employee of each renamed repair, by its number. Its posting keeps the name that was
  // reported, since that's what a replay is compared with.
  corrected_names: Map<Int, Text> = Map(),
  // The last accepted play of each run that hasn't settled.
  last_plays: Map<Text, Play> = Map(),
}
  // Otherwise a new repair could start out cleared or renamed.
  claim every number, _ in @notes { 1 <= number <= @repairs.size }
  claim every number, _ in @corrected_names { 1 <= number <= @repairs.size }
  claim every name, _ in @last_plays { @runs.get(name) == false }
  claim every method { is_later(old self, self) }

spec fn has_settled(book: Book, run: Str) -> Bool { book.runs.get(run) == true }

pub spec fn is_unsettled(book: Book, run: Str) -> Bool { book.runs.get(run) == false }

// Each repair has kept its number, each cleared one its note, and each settled run is still
// settled. An unsettled run's play has only been continued.
pub spec fn is_later(was: Book, now: Book) -> Bool {
  was.repairs.is_prefix_of(now.repairs)
    and (every number, note in was.notes { now.notes.get(number) == note })
    and (every name, is_settled in was.runs {
      has_settled(now, name) or (not is_settled and is_unsettled(now, name))
    })
    and (every name, play in was.last_plays {
      has_settled(now, name)
        or (now.last_plays.get(name) is some(last) and plays.continues(play, last))
    })
}

pub spec fn is_open(book: Book, number: Int) -> Bool {
  1 <= number <= book.repairs.size and not book.notes.has(number)
}

spec fn repairs_at(repairs: [Repair], run: Text, system: Text) -> [Repair] {
  repairs.filter(repair => repair.run == run).filter(repair => repair.system == system)
}

spec fn continues_last_play(book: Book, run: Run) -> Bool {
  if book.last_plays.get(run.name) is some(last) { plays.continues(last, run.play) }
}

// A replay changes no system that was entered, and adds none to a run that had settled.
spec fn agrees_at(book: Book, run: Run, system: Text) -> Bool {
  entered = repairs_at(book.repairs, run.name, system)
  entered == repairs_at(run.repairs, run.name, system)
    or (entered.is_empty() and not has_settled(book, run.name))
}

pub Book is Bytes { is_saved = true }

pub fn Book.new() -> Book { Book { runs: Map(), repairs: [], notes: Map() } }

pub fn Book.state_of(self, run: Str) -> RunState {
  claim (result is :settled) == has_settled(self, run)
  claim (result is :unsettled(_)) == is_unsettled(self, run)

  is_settled = @runs.get(run) else return :not_entered
  if is_settled { :settled } else { :unsettled(@last_plays.get(run)) }
}

// In the order in which they were first entered.
pub fn Book.unsettled_runs(self) -> List<Text> {
  claim every run: Text { result.has(run) == is_unsettled(self, run) }

  @runs.keys().filter(run => @state_of(run) is :unsettled(_))
}

pub fn Book.repair(self, number: Int) -> read Repair { @repairs[number - 1] }

// The name that a repair is under now.
pub fn Book.employee(self, number: Int) -> Str {
  @corrected_names.get(number) else @repair(number).posting.employee
}

pub fn Book.open_numbers(self) -> List<Int> {
  claim every number: Int { result.has(number) == is_open(self, number) }

  @numbers().filter(number => not @notes.has(number))
}

pub fn Book.cleared_numbers(self) -> List<Int> { @numbers().filter(number => @notes.has(number)) }

fn Book.numbers(self) -> List<Int> { List.filled_by(@repairs.size, index => index + 1) }

// Adds the repairs of the systems that are new to this run, and clears what its scenario cleared.
pub fn Book.enter(edit self, run: Run) {
  claim succeeds
    == (continues_last_play(old self, run)
      and every system: Text { agrees_at(old self, run, system) })
  claim if fails { identical(self, old self) }

  // However often it's played, the run has each reported repair once, and no other.
  claim if succeeds {
    every system: Text {
      repairs_at(@repairs, run.name, system) == repairs_at(run.repairs, run.name, system)
    }
  }

  claim every repair in @repairs[(old @repairs).size..] { repair.run == run.name }
  claim if succeeds {
    every name: Text {
      was = (old @runs).get(name)
      @runs.get(name) == if name == run.name { some(run.is_settled or was == true) } else { was }
    }
  }

  // The next replay has to continue this play, unless the run has settled.
  claim if succeeds {
    every name: Text {
      if name != run.name {
        @last_plays.get(name) == (old @last_plays).get(name)
      } else {
        has_settled(self, name) or @last_plays.get(name) == run.play
      }
    }
  }

  // It clears just the open repairs whose reports the scenario cleared.
  claim if succeeds {
    every index, repair in @repairs {
      if not (old @notes).has(index + 1) {
        if repair.run == run.name and run.cleared_systems.has(repair.system) {
          @notes.get(index + 1) == "cleared in the scenario"
        } else {
          is_open(self, index + 1)
        }
      }
    }
  }

  // An earlier rename isn't undone, and doesn't apply to the new repairs.
  claim every index, repair in @repairs {
    if index < (old @repairs).size {
      @employee(index + 1) == (old self).employee(index + 1)
    } else {
      @employee(index + 1) == repair.posting.employee
    }
  }

  added = @judge(run)
  @record_state(run)
  @repairs.append(added)
  @clear_as_in_scenario(run)
}

// Returns the repairs that this play adds, or refuses it if it would rewrite its run.
fn Book.judge(self, run: Run) -> List<Repair> {
  state = @state_of(run.name)
  if state is :unsettled(some(last)) and plays.difference(last, run.play) is some(change) {
    refuse("run {run.name} was entered with {change}")
  }

  added = @new_repairs(run)
  if state is :settled and added.first() is some(repair) {
    prove not agrees_at(self, run, repair.system)
    refuse("run {run.name} had settled, but would now gain repairs at {repair.system}")
  }

  added
}

// A run that has settled stays settled, even if a replay of it stops early.
fn Book.record_state(edit self, run: Run) {
  proved require continues_last_play(self, run)

  is_settled = run.is_settled or @state_of(run.name) is :settled
  @runs[run.name] = is_settled
  if is_settled { _ = @last_plays.swap_remove(run.name) } else { @last_plays[run.name] = run.play }
}

fn Book.clear_as_in_scenario(edit self, run: Run) {
  for index, repair in @repairs {
    invariant every number: Int {
      if 1 <= number <= index
          and not (old @notes).has(number)
          and run.clears(@repairs[number - 1]) {
        @notes.get(number) == "cleared in the scenario"
      } else {
        @notes.get(number) == (old @notes).get(number)
      }
    }

    if run.clears(repair) and not @notes.has(index + 1) {
      @notes[index + 1] = "cleared in the scenario"
    }
  }
}

// Fails unless each system that was entered for this run has the same repairs as it had then.
fn Book.new_repairs(self, run: Run) -> List<Repair> {
  claim fails == any system: Text {
    had = repairs_at(@repairs, run.name, system)
    not had.is_empty() and had != repairs_at(run.repairs, run.name, system)
  }

  claim if succeeds {
    every repair in result { repair.run == run.name }
  }

  claim if succeeds {
    every system: Text {
      is_new = repairs_at(@repairs, run.name, system).is_empty()
      repairs_at(result, run.name, system)
        == if is_new { repairs_at(run.repairs, run.name, system) } else { [] }
    }
  }

  entered = by_system(@repairs, run.name)
  reported = by_system(run.repairs, run.name)
  for system, repairs in entered {
    if reported.get(system) != repairs {
      change = if reported.has(system) { "different ones" } else { "none" }
      refuse("run {run.name} was entered with repairs at {system}, but would now have {change}")
    }
  }

  added = run.repairs.filter(repair => not entered.has(repair.system))
  prove every system: Text {
    repairs_at(added, run.name, system)
      == if entered.has(system) { [] } else { repairs_at(run.repairs, run.name, system) }
  } by {
    keeps_whole_systems(run.repairs, run.name, system, entered)
  }

  added
}

proof fn keeps_whole_systems(
  repairs: [Repair],
  run: Text,
  system: Text,
  left_out: Map<Text, List<Repair>>,
) {
  decreases repairs.size
  claim repairs_at(repairs.filter(repair => not left_out.has(repair.system)), run, system)
    == if left_out.has(system) { [] } else { repairs_at(repairs, run, system) }

  if not repairs.is_empty() {
    keeps_whole_systems(repairs[..repairs.size - 1], run, system, left_out)
  }
}

fn by_system(repairs: [Repair], run: Text) -> Map<Text, List<Repair>> {
  claim every system: Text {
    own = repairs_at(repairs, run, system)
    if own.is_empty() { not result.has(system) } else { result.get(system) == own }
  }

  repairs.filter(repair => repair.run == run).group_by(repair => repair.system)
}

// Clears all of these repairs, or none if any of them isn't open.
pub fn Book.clear(edit self, chosen: [Range], note: Str) {
  claim succeeds == every number: Int { not covers(chosen, number) or is_open(old self, number) }
  claim if fails { identical(self, old self) }
  claim identical(self, Book { ..old self, notes: @notes })
  claim if succeeds {
    every number: Int {
      if covers(chosen, number) {
        @notes.get(number) == note
      } else {
        @notes.get(number) == (old @notes).get(number)
      }
    }
  }

  for range in chosen {
    prove covers(chosen, range.first) and covers(chosen, range.last)
    if range.first == 0 or range.last > @repairs.size { refuse(@why_unknown(range)) }
  }

  numbers = numbers_in(chosen)
  for number in numbers {
    if @notes.has(number) { refuse("repair {number} is already cleared") }
  }

  for done, number in numbers {
    invariant every other: Int {
      if numbers[..done].has(other) {
        @notes.get(other) == note
      } else {
        @notes.get(other) == (old @notes).get(other)
      }
    }

    @notes[number] = note
  }
}

fn Book.why_unknown(self, range: Range) -> Text {
  unknown = if 1 <= range.first <= @repairs.size { @repairs.size + 1 } else { range.first }
  if range.first == range.last { return "there's no repair {unknown}" }
  "there's no repair {unknown}, which is in the range {range.first}-{range.last}"
}

// Moves every repair that's under one name to another, and returns how many there were.
pub fn Book.rename(edit self, old_name: Str, new_name: Str) -> Int {
  spec was = old self
  spec under_old =
    range_list(1, was.repairs.size + 1).count(number => was.employee(number) == old_name)
  claim succeeds == (old_name != new_name and under_old > 0)
  claim if fails { identical(self, old self) }
  claim if succeeds { result == under_old }
  claim if succeeds {
    every number in 1..=@repairs.size {
      name = was.employee(number)
      @employee(number) == if name == old_name { new_name } else { name }
    }
  }

  // No money changes, nothing is opened or cleared, and a replay is judged as it was before.
  claim identical(self, Book { ..old self, corrected_names: @corrected_names })

  if old_name == new_name { refuse("the old and new names are both '{old_name}'") }
  numbers = @numbers().filter(number => @employee(number) == old_name)
  prove every number in 1..=@repairs.size {
    numbers.has(number) == (was.employee(number) == old_name)
  } by {
    prove @numbers()[number - 1] == number
  }

  if numbers.is_empty() { refuse("no repair is under '{old_name}'") }
  for done, number in numbers {
    invariant every other: Int {
      if numbers[..done].has(other) {
        @corrected_names.get(other) == new_name
      } else {
        @corrected_names.get(other) == was.corrected_names.get(other)
      }
    }

    @corrected_names[number] = new_name
  }

  numbers.size
}
