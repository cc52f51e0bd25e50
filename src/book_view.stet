// Shows the book to a clerk.
import unicode
import ./amounts { Amount }
import ./book { Book }
import ./messages { Decision }
import ./repairs { Repair }
import ./summary { indented_table }

// A repair's number, run, system, remedy and amount.
const columns: List<unicode.Align> = [:right, :left, :left, :left, :right]

table remedy(forced: Decision) -> Str {
  :commit => "reverse"
  :abort  => "make"
}

pub fn list(book: Book) -> List<Text> {
  by_employee(book, book.open_numbers(), numbers => rows(book, numbers) + nets(book, numbers))
}

pub fn history(book: Book) -> List<Text> {
  by_employee(book, book.cleared_numbers(), numbers => rows(book, numbers))
}

// Adds what every command on the book ends with.
pub fn with_ending(take lines: List<Text>, book: Book) -> List<Text> {
  claim (old lines).is_prefix_of(result)

  if not lines.is_empty() { lines.push("") }
  for name in book.unsettled_runs() { lines.push("Run {name} hasn't settled, so more may come.") }
  lines.push("Book: {book.open_numbers().size} open, {book.cleared_numbers().size} cleared.")
  lines
}

// A paragraph for each employee who has some of these repairs.
fn by_employee(book: Book, numbers: [Int], lines_for: fn([Int]) -> List<Text>) -> List<Text> {
  var lines = List<Text>()
  for employee, own in numbers.group_by(number => book.employee(number)) {
    if not lines.is_empty() { lines.push("") }
    lines.push(employee)
    lines.append(lines_for(own))
  }

  lines
}

fn rows(book: Book, numbers: [Int]) -> List<Text> {
  indented_table(numbers.map(number => cells(book, number)), columns)
}

fn cells(book: Book, number: Int) -> List<Text> {
  Repair { run, system, forced, forced_at, posting } = book.repair(number)
  var row: List<Text> = ["{number}", run, system, remedy(forced), posting.amount, posting.currency]
  row.push("forced at {forced_at}")
  if book.notes.get(number) is some(note) { row.push(note) }
  row
}

fn nets(book: Book, numbers: [Int]) -> List<Text> {
  by_currency = numbers.group_by(number => book.repair(number).posting.currency)
  by_currency.keys().sorted().map(currency => {
    to_make = amounts_forced(book, by_currency[currency], :abort)
    to_reverse = amounts_forced(book, by_currency[currency], :commit)
    "  Net: {amounts.net(to_make, to_reverse)} {currency}"
  })
}

fn amounts_forced(book: Book, numbers: [Int], forced: Decision) -> List<Amount> {
  numbers
    .filter(number => book.repair(number).forced == forced)
    .map(number => book.repair(number).posting.amount)
}
