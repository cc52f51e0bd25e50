// Reads a scenario: a tree of systems with their postings, and then what happens to them.
// README.md describes the format.
import unicode
import ./amounts { is_amount }
import ./messages { Decision }
import ./names { is_line_break }
import ./payroll { Posting, SystemId, Tree, root }
import ./refusals { Refusal, refuse }

// Something that's done to one system, or to the link above it.
pub type Action = cut | reconnect | crash | restart | reject | clear | force(Decision)

pub type Percent = Int where 0 <= it <= 100

// What may happen to a message on a link that's up.
pub type Fault = lose | delay | duplicate

pub type Step =
  | act(SystemId, Action)
  | wait(ticks: Size)
  | wait_for(SystemId)  // until it has voted
  | set_fault(Fault, Percent)
  | storm(ticks: Size)  // random crashes, cuts and overrides
  | recover
  | report

pub data Scenario {
  tree: Tree,
  steps: List<Step>,
  // The first mistake in an employee's name. It's left to the caller, since older builds took such
  // names, and the runs that they entered can still be replayed.
  bad_name: Refusal?,
}

type Parser {
  tree: Tree? = none,
  ids: Map<Text, SystemId> = Map(),
  steps: List<Step> = [],
  bad_name: Refusal? = none,
}

// How each kind of line is written, by its first word.
const usages: Map<Text, Text> = Map.of_pairs([
  ("system", "system NAME, or system NAME under PARENT"),
  ("post", "post SYSTEM AMOUNT CURRENCY EMPLOYEE"),
  ("wait", "wait TICKS, or wait for SYSTEM"),
  ("cut", "cut SYSTEM"),
  ("reconnect", "reconnect SYSTEM"),
  ("crash", "crash SYSTEM"),
  ("restart", "restart SYSTEM"),
  ("reject", "reject SYSTEM"),
  ("clear", "clear SYSTEM"),
  ("force", "force SYSTEM commit, or force SYSTEM abort"),
  ("lose", "lose PERCENT%"),
  ("delay", "delay PERCENT%"),
  ("duplicate", "duplicate PERCENT%"),
  ("storm", "storm TICKS"),
  ("recover", "recover"),
  ("report", "report"),
])

pub fn parse(text: Str) -> Scenario {
  var parser = Parser {}
  for index, line in text.trim_prefix("\u{feff}").lines() {
    parser.read_line(line, index + 1) catch e { fail at_line(index + 1, e.reason) }
  }

  Parser { tree: some(tree), steps, bad_name, .. } =
    take parser else fail at_line(1, "a scenario needs at least one system")

  Scenario { tree, steps, bad_name }
}

fn at_line(line_number: Int, problem: Str) -> Refusal {
  Refusal { reason: "line {line_number}: {problem}" }
}

fn Parser.read_line(edit self, line: Str, line_number: Int) {
  // An editor may show this as two lines, and a comment or a name would swallow the second.
  if unicode.trim(line).chars.any(is_line_break) { refuse("a line has to end with LF or CR LF") }
  if line.is_blank() or line.trim().starts_with("#") { return }
  words = line.words().list()
  match words {
    ["system", name] => @add_root(name)
    ["system", name, "under", parent] => @add_subsystem(name, @find(parent))
    ["post", system, amount, currency, _, ..] => {
      @add_posting(@find(system), parse_posting(amount, currency, names.employee(words[4..])))
      if @bad_name is none and names.problem_with_employee(words[4..]) is some(problem) {
        @bad_name = at_line(line_number, problem)
      }
    }
    else => @steps.push(@parse_step(words))
  }
}

fn Parser.parse_step(self, words: [Str]) -> Step {
  match words {
    ["wait", "for", system] => :wait_for(@find(system))
    ["wait", ticks] => :wait(parse_ticks(ticks))
    ["cut", system] => :act(@find_link(system), :cut)
    ["reconnect", system] => :act(@find_link(system), :reconnect)
    ["crash", system] => :act(@find(system), :crash)
    ["restart", system] => :act(@find(system), :restart)
    ["reject", system] => :act(@find(system), :reject)
    ["clear", system] => :act(@find(system), :clear)
    ["force", system, "commit"] => :act(@find(system), :force(:commit))
    ["force", system, "abort"] => :act(@find(system), :force(:abort))
    ["lose", share] => :set_fault(:lose, parse_percent(share))
    ["delay", share] => :set_fault(:delay, parse_percent(share))
    ["duplicate", share] => :set_fault(:duplicate, parse_percent(share))
    ["storm", ticks] => :storm(parse_ticks(ticks))
    ["recover"] => :recover
    ["report"] => :report
    else => {
      usage = usages.get(words[0]) else {
        refuse("'{words[0]}' isn't one of: {usages.keys().join(", ")}")
      }

      refuse("expected {usage}")
    }
  }
}

fn Parser.add_root(edit self, name: Str) {
  if @tree is not none {
    refuse("there's already a root, so write: system {name} under PARENT")
  }

  @tree = Tree.new(name)
  @ids[name] = root
}

fn Parser.add_subsystem(edit self, name: Str, parent: SystemId) {
  @refuse_after_steps()
  if @ids.has(name) { refuse("there's already a system called '{name}'") }
  edit tree = @tree else panic("the parent was found")
  @ids[name] = tree.add_system(name, parent)
}

fn Parser.add_posting(edit self, system: SystemId, take posting: Posting) {
  @refuse_after_steps()
  edit tree = @tree else panic("the system was found")
  tree.add_posting(system, posting)
}

fn Parser.refuse_after_steps(self) {
  if not @steps.is_empty() {
    refuse("systems and postings have to come before the first step")
  }
}

fn Parser.find(self, name: Str) -> SystemId {
  @ids.get(name) else refuse("no system called '{name}' is declared above this line")
}

fn Parser.find_link(self, name: Str) -> SystemId {
  id = @find(name)
  if id == root {
    refuse("'{name}' is the root, which has no link to a parent")
  }

  id
}

fn parse_posting(amount: Str, currency: Str, take employee: Text) -> Posting {
  if not is_amount(amount) { refuse("'{amount}' isn't an amount, such as 3100.50") }

  if currency.size != 3 or not currency.bytes.all(letter => letter is 'A'..='Z') {
    refuse("'{currency}' isn't a currency code, such as EUR")
  }

  Posting { employee, amount, currency }
}

fn parse_ticks(word: Str) -> Size {
  if word.to_int() is some(number) and Size.of(number) is some(ticks) { return ticks }
  refuse("'{word}' isn't a number of ticks")
}

fn parse_percent(word: Str) -> Percent {
  if word.strip_suffix("%")?.to_int() is some(number) and Percent.of(number) is some(percent) {
    return percent
  }

  refuse("'{word}' isn't a share from 0% to 100%")
}
