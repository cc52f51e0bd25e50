const sample = """
  # Two systems.
  system hq
  system france under hq

  post france -12.50 EUR Amélie  Roux #4711
  wait for france
  cut france
  force france abort
  wait 3
  recover
  """

test "a scenario gives a tree and its steps" {
  scenario = parse(each(sample, "\u{feff}" + sample.replace("\n", "\r\n")))
  expect scenario.tree.systems.map(system => system.parent) == [none, 0]
  expect scenario.tree.systems[1].postings
    == [Posting { employee: "Amélie Roux #4711", amount: "-12.50", currency: "EUR" }]
  expect scenario.steps
    == [:wait_for(1), :act(1, :cut), :act(1, :force(:abort)), :wait(3), :recover]
}

fn mistake_of(text: Str) -> Text {
  _ = parse(text) catch e { return e.reason }
  "nothing"
}

// What's wrong with these lines, after one that declares the root.
fn mistake_in(lines: Str) -> Text { mistake_of("system hq\n{lines}") }

test "each mistake is named, with its line" {
  expect parse("# empty") fails Refusal { reason: "line 1: a scenario needs at least one system" }
  expect mistake_in("system b") == "line 2: there's already a root, so write: system b under PARENT"
  expect mistake_in("system hq under hq") == "line 2: there's already a system called 'hq'"
  expect mistake_in("system b under b")
    == "line 2: no system called 'b' is declared above this line"
  expect mistake_in("post hq 1,5 EUR Ana") == "line 2: '1,5' isn't an amount, such as 3100.50"
  expect mistake_in("post hq --1 EUR Ana") == "line 2: '--1' isn't an amount, such as 3100.50"
  expect mistake_in("post hq 1. EUR Ana") == "line 2: '1.' isn't an amount, such as 3100.50"
  expect mistake_in("post hq 1 Ana Roux") == "line 2: 'Ana' isn't a currency code, such as EUR"
  expect mistake_in("post hq 1 EUR") == "line 2: expected post SYSTEM AMOUNT CURRENCY EMPLOYEE"
  expect mistake_in("wait 1\n\npost hq 1 EUR Ana")
    == "line 4: systems and postings have to come before the first step"
  expect mistake_in("wait -1") == "line 2: '-1' isn't a number of ticks"
  expect mistake_in("lose 101%") == "line 2: '101%' isn't a share from 0% to 100%"
  expect mistake_in("cut hq") == "line 2: 'hq' is the root, which has no link to a parent"
  expect mistake_in("force hq on") == "line 2: expected force SYSTEM commit, or force SYSTEM abort"
  expect mistake_in("frob").starts_with("line 2: 'frob' isn't one of: system, post, wait")
}

test "a name is bad if # is a word of it, and the first such line is given" {
  text = "system #\npost # 1 EUR {each("Luc Martin #4711", "C# Ltd", "Luc\u{a0}# 4")}\n"
  expect parse(text).bad_name is none
  posting = "post # 1 EUR {each("#", "# Luc", "Luc # 4711")}\n"
  expect parse(text + posting + posting).bad_name?.reason.starts_with("line 3: ") == true
}

test "a stray carriage return doesn't hide a posting" {
  first = each("post hq 1 EUR Ana", "# Bob's wages")
  expect mistake_in("{first}\rpost hq 2 EUR Bob") == "line 2: a line has to end with LF or CR LF"
}

// These are all of Unicode's line breaks, apart from LF and CR LF.
test "what an editor shows as two lines is never read as one" {
  line_break = each("\r", "\u{b}", "\u{c}", "\u{85}", "\u{2028}", "\u{2029}")
  lines = sample.lines().filter(line => not line.is_empty())
  at = each(1..lines.size)
  (above, below) = (lines[..at].join("\n"), lines[at..].join("\n"))
  expect mistake_of("{above}{line_break}{below}") == "line {at}: a line has to end with LF or CR LF"

  // On a line of its own, it hides nothing.
  expect parse("{above}\n{line_break}\n{below}") == parse(sample)
}

test "damaged text is read or refused, and never panics" (position: u16, new_byte: u8?) {
  var input = copy sample.bytes
  index = Int(position) % input.size
  if new_byte is some(byte) { input[index] = byte } else { input.truncate(index) }
  _ = parse(input.utf8_lossy()) catch _ { return }
}
