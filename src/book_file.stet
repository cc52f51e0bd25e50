// Keeps the book in a file. The file begins with a checksum of the rest, so that damage can't pass
// for another amount or a shorter book.
import bytes
import crc
import io
import ./book { Book }
import ./refusals { Refusal, refuse }

pub data NotSaved { cause: io.Error }

pub fn read(path: Path, may_create: Bool = false) -> Book {
  saved = contents_of(path) catch e { refuse("the book can't be read: {e}") }
  book_in(saved, path, may_create)
}

fn contents_of(path: Path) -> List<u8>? {
  stat = try io.stat(path)
  if stat.kind != :file { fail io.error(path, :not_file) }  // A pipe or a device may never end.
  io.read(path)
}

// Saves all of the change or none of it, while other commands wait. Returns the book as it was
// saved, and what the change returned.
pub fn update<T>(
  path: Path,
  may_create: Bool,
  change: pure fn(edit Book) -> T fails Refusal,
) -> (Book, T) {
  var changed: (Book, T)? = none
  io.update(path, saved => {
    var latest = book_in(saved, path, may_create)
    answer = change(edit latest)
    contents = encode(latest)
    changed = (latest, answer)
    contents
  }) catch io.Error(cause) {
    // If it failed before the change was tried, as in a missing folder, a refusal still comes
    // first.
    if changed is none {
      var unsaved = read(path, may_create)
      _ = change(edit unsaved)
    }

    fail NotSaved { cause }
  }

  changed else panic("an update that succeeds has made its change")
}

fn book_in(saved: [u8]?, path: Path, may_create: Bool) -> Book {
  contents = saved else {
    if may_create { return Book() }
    refuse("there's no book at '{path.display()}'")
  }

  decode(contents) else refuse("'{path.display()}' isn't a whole repair book")
}

fn encode(kept: Book) -> List<u8> {
  claim decode(result) == kept

  body = bytes.encode(kept)
  concat([crc.crc32(0, body).be_bytes(), body])
}

fn decode(contents: [u8]) -> Book? {
  checksum = try contents.be32(0)
  body = contents[4..]
  if checksum != crc.crc32(0, body) { return none }
  bytes.try_decode<Book>(body)
}
