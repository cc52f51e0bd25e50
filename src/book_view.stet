// Shows the book to a clerk.
import ./book { Book }

// Adds what every command on the book ends with.
pub fn with_ending(take lines: List<Text>, book: Book) -> List<Text> {
  if not lines.is_empty() { lines.push("") }
  for name, is_settled in book.runs {
    if not is_settled { lines.push("Run {name} hasn't settled, so more may come.") }
  }

  lines.push("Book: {book.open_count()} open, {book.notes.size} cleared.")
  lines
}
