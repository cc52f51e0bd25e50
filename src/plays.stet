// Tells whether one play of a run carries on from where another stopped.
import ./payroll { Posting, System }
import ./scenario { Scenario, Step }

// All that decides what happens in a run.
pub data Play { seed: Int, systems: List<System>, steps: List<Step> }

pub fn Play.new(scenario: Scenario, seed: Int) -> Play {
  steps = scenario.steps.filter(step => step is not :report)
  Play { seed, systems: scenario.tree.systems, steps }
}

pub spec fn continues(was: Play, now: Play) -> Bool {
  now.seed == was.seed and now.systems == was.systems and was.steps.is_prefix_of(now.steps)
}

// The first thing that the replay changes, in words that can follow "it was entered with".
pub fn difference(was: Play, now: Play) -> Text? {
  claim (result is none) == continues(was, now)

  if now.seed != was.seed { return "seed {was.seed}, but now has seed {now.seed}" }
  if first_difference(was.systems, now.systems) is some(id) {
    return system_difference(was, now, id)
  }

  at = try first_difference(was.steps, now.steps)
  step = try was.steps.get(at)  // Otherwise the replay only adds steps.
  contrast("step {at + 1}", was.step_line(step), now.steps.get(at).map(new => now.step_line(new)))
}

// If one list begins with the other, they differ where the shorter ends.
fn first_difference<T: Equal>(was: [T], now: [T]) -> Size? {
  shared = min(was.size, now.size)
  for at in 0..shared {
    if was[at] != now[at] { return at }
  }

  if was.size == now.size { none } else { shared }
}

fn system_difference(was: Play, now: Play, id: Size) -> Text {
  if was.systems.get(id) is some(had)
      and now.systems.get(id) is some(has)
      and had.name == has.name
      and first_difference(had.postings, has.postings) is some(at) {
    return contrast(
      "posting {at + 1} of {had.name}",
      had.postings.get(at).map(posting => posting_words(posting)),
      has.postings.get(at).map(posting => posting_words(posting)),
    )
  }

  contrast("system {id + 1}", was.system_words(id), now.system_words(id))
}

fn contrast(place: Str, had: Text?, has: Text?) -> Text {
  "{quoted(had)} as {place}, but now has {quoted(has)}"
}

fn quoted(words: Text?) -> Text {
  if words is some(text) { "'{text}'" } else { "nothing" }
}

fn posting_words(posting: Posting) -> Text {
  "{posting.amount} {posting.currency} {posting.employee}"
}

fn Play.system_words(self, id: Size) -> Text? {
  system = try @systems.get(id)
  parent = system.parent else return system.name
  "{system.name} under {@systems[parent].name}"
}

fn Play.step_line(self, step: Step) -> Text {
  match step {
    :act(id, :force(decision)) => "force {@systems[id].name} {decision}"
    :act(id, action) => "{action} {@systems[id].name}"
    :wait(ticks) => "wait {ticks}"
    :wait_for(id) => "wait for {@systems[id].name}"
    :set_fault(fault, percent) => "{fault} {percent}%"
    :storm(ticks) => "storm {ticks}"
    :recover => "recover"
    :report => "report"
  }
}
