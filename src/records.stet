// The format of a saved hunt: a heading, and then a line of JSON for each change, oldest first.
import json { Json }
import ./logbook { Change, Entry, Logbook }

pub const heading = "foxlog hunt, format 1\n"

type Degrees = Decimal(1)
type SavedBearing = Degrees where 0 <= it <= 359.9
type SavedAccuracy = Degrees where 0.1 <= it <= 180
type Number = Int where 1 <= it

// The landmark is named, since the list may be edited between runs.
pub data Saved { number: Number, landmark: Text, bearing: SavedBearing, accuracy: SavedAccuracy }
pub data Struck { number: Number }

pub type Record = add(Saved) | strike(Struck) | correct(Saved) | undo

pub Record is Json {
  tag = :member("change")
  is_saved = true
}

// Says why the hunt can't be resumed.
pub data InvalidHunt { message: Text }

fn saved(book: Logbook, index: Size, entry: Entry) -> Saved {
  Saved {
    number: index + 1,
    landmark: book.landmarks[entry.landmark].name,
    bearing: Degrees.units(entry.bearing),
    accuracy: Degrees.units(entry.accuracy),
  }
}

// `book` is the log before the change.
pub fn record_of(book: Logbook, change: Change) -> Record {
  match change {
    :add(entry) => :add(saved(book, book.entries.size, entry))
    :strike(index) => :strike(Struck { number: index + 1 })
    :correct(index, entry) => :correct(saved(book, index, entry))
    :undo => :undo
  }
}

pub fn line(record: Record) -> Text { "{json.encode(record)}\n" }

fn read_line(text: [u8]) -> Record? {
  json.decode_saved<Record>(text) catch _ { none }
}

// The heading is line 1.
pub fn nonsense_at(record_index: Size) -> InvalidHunt {
  InvalidHunt { message: "line {record_index + 2} makes no sense" }
}

// `contents` is the intact part of the file.
pub fn parse(contents: [u8]) -> List<Record> {
  if contents.is_empty() or contents == heading.bytes { return [] }
  body = contents.strip_prefix(heading) else fail InvalidHunt { message: "it isn't a hunt log" }
  var records = List<Record>()
  for text in (body.strip_suffix("\n") else body).split('\n') {
    records.push(read_line(text) else fail nonsense_at(records.size))
  }

  records
}

fn entry_of(book: Logbook, bearing: Saved) -> Entry? {
  // It's from the landmark with that very name, and never from a similar one.
  claim if result is some(entry) {
    book.landmarks[entry.landmark].name == bearing.landmark
  } else {
    every landmark in book.landmarks { landmark.name != bearing.landmark }
  }

  Entry {
    landmark: try book.landmarks.find_where(landmark => landmark.name == bearing.landmark),
    bearing: bearing.bearing.units,
    accuracy: bearing.accuracy.units,
  }
}

pub fn change_of(book: Logbook, record: Record) -> Change? {
  match record {
    :add(bearing) if bearing.number != book.entries.size + 1 => none
    :add(bearing) => :add(try entry_of(book, bearing))
    :strike(struck) => :strike(try Size.of(struck.number - 1))
    :correct(bearing) => :correct(try Size.of(bearing.number - 1), try entry_of(book, bearing))
    :undo => :undo
  }
}

// A line reads back as the record that it was written from.
pub proof fn line_reads_back(record: Record) {
  claim read_line(json.encode(record).bytes) == record
  claim not json.encode(record).bytes.has('\n')
}

// Given the same landmarks and the same log, a record gives back the change that it was made from.
pub proof fn record_gives_its_change(book: Logbook, change: Change) {
  require book.allows(change)
  require every later in 0..book.landmarks.size {
    every earlier in 0..later { book.landmarks[earlier].name != book.landmarks[later].name }
  }

  claim change_of(book, record_of(book, change)) == change
}
