import system { FakeDisk }
import ./payroll { Posting }
import ./plays { Play }
import ./repairs { Repair, Run }

with Fs, Disk, FileInfo, FileControl = FakeDisk.new()

fn enter(path: Path, name: Str, may_create: Bool = true) -> Book {
  posting = Posting { employee: "Amélie Roux", amount: "-45.50", currency: "EUR" }
  repair = Repair { run: name, system: "lyon", forced: :abort, forced_at: "france", posting }
  play = Play { seed: 1, systems: [], steps: [:wait(20)] }
  run = Run {
    name,
    play,
    is_settled: false,
    repairs: [repair],
    cleared_systems: Set.of([repair.system]),
  }

  update(path, may_create, (edit latest) => latest.enter(run)).0
}

test "a book reads back as it was saved" {
  _ = enter("book", "jan")
  saved = enter("book", "feb", may_create: false)
  expect read("book") == saved and saved.repairs.size == 2
}

test "a book that's cut short, added to or changed anywhere isn't one" {
  whole = encode(enter("book", "jan"))
  expect decode(whole + [0]) is none
  for at in 0..whole.size {
    var changed = copy whole
    changed[at] ^= 1
    expect decode(whole[..at]) is none and decode(changed) is none
  }
}

test "a file that isn't a book is refused, and left alone" {
  contents = each("", "system hq\n")
  io.save("book", contents)
  expect read("book") fails Refusal { reason: "'book' isn't a whole repair book" }
  expect enter("book", "jan") fails Refusal { .. }
  expect io.read_text("book") == contents
}

test "a missing book or a folder is refused, and nothing is created" {
  io.make_folders("folder")
  expect read("book") fails Refusal { reason: "there's no book at 'book'" }
  expect enter("book", "jan", may_create: false) fails Refusal { .. }
  expect enter("nowhere/book", "jan", may_create: false) fails Refusal { .. }
  expect enter("folder", "jan") fails Refusal { .. }
  expect io.list_names(".") == ["folder"]
}

test "a book that can't be saved stays as it was" {
  before = enter("book", "jan")
  expect enter("nowhere/book", "jan") fails NotSaved { .. }
  Fs.free_bytes = 0
  expect enter("book", "feb") fails NotSaved { .. }
  expect read("book") == before
}
