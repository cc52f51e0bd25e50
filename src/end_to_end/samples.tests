// The scenarios that several files of end-to-end tests play.
import random

pub const firm = """
  system hq
  system france under hq
  system lyon under france
  system paris under france
  system germany under hq
  post france 10 EUR Fay
  post lyon 20 EUR Lea
  post paris 30 EUR Paul
  post germany 40 EUR Gus
  """

pub const january: [u8] = embed "../../examples/january.txt"
pub const february: [u8] = embed "../../examples/february.txt"
pub const february_settled = concat([february, "recover\nclear swiss\n"])
pub const storm: [u8] = embed "../../examples/storm.txt"

// A scenario's text, and the words of the rows that each system's postings should have.
pub data Script { text: Text, rows: List<List<Text>> }

// Up to eight systems, put through a storm. There are few employees and amounts, so that postings
// often repeat, and their widths differ.
pub fn random_script(edit rng: random.Rng) -> Script {
  employees: List<Text> = ["Ana", "Zoé van der Berg", "山田 花子"]
  amounts: List<Text> = ["0 CHF", "-1234567890123456789012.50 EUR"]
  size = 2 + rng.below(7)
  var text = "system s0\n", rows = List.filled(size, List<Text>())
  for id in 1..size { text.add("system s{id} under s{rng.below(id)}\n") }
  for _ in 0..rng.below(2 * size) {
    id = rng.below(size)
    (employee, amount) = (employees[rng.below(3)], amounts[rng.below(2)])
    text.add("post s{id} {amount} {employee}\n")
    rows[id].push("s{id} {employee} {amount}")
  }

  text.add("lose 10%\ndelay 20%\nduplicate 20%\nstorm {rng.below(60)}\nrecover\n")
  Script { text, rows }
}
