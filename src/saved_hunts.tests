// Writes and reopens hunts without a disk, for the tests of the hunt's file.
import ./fixtures { book_of, named }
import ./logbook { Change, Entry, Logbook }
import ./records { heading, line, record_of }
import ./replay
import ./torn_ends { intact_size }

pub fn entry(landmark: Size) -> Entry { Entry { landmark, bearing: 225, accuracy: 20 } }

// The log that the changes make, and its file. Any that it doesn't allow are left out.
pub fn hunt(names: [Text], changes: [Change]) -> (Logbook, Text) {
  var book = book_of(names), text = Text(heading)
  for change in changes {
    if not book.allows(change) { continue }
    text.add(line(record_of(book, change)))
    book.apply(change)
  }

  (book, text)
}

pub fn reopen(names: [Text], contents: [u8]) -> Logbook {
  replay.restore(named(names), contents[..intact_size(contents)])
}

// Why the file doesn't open with these names.
pub fn problem(names: [Text], contents: [u8]) -> Text {
  _ = reopen(names, contents) catch e { return e.message }
  "none"
}
