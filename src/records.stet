// The text of a saved hunt: a heading, and then a line of JSON for each change, oldest first.
import json { Json }
import ./landmarks { Landmark }
import ./logbook { Change, Entry, Logbook, StillNeeded }

pub const heading = "foxlog hunt, format 1\n"

type Degrees = Decimal(1)
type SavedBearing = Degrees where 0 <= it <= 359.9
type SavedAccuracy = Degrees where 0.1 <= it <= 180
type Number = Int where 1 <= it

// The landmark is named, since the list may be edited between runs.
pub data Saved { number: Number, landmark: Text, bearing: SavedBearing, accuracy: SavedAccuracy }
pub data Struck { number: Number }

pub type Record = add(Saved) | strike(Struck) | correct(Saved) | undo

pub Record is Json {
  tag = :member("change")
  is_saved = true
}

// Says why the hunt can't be resumed.
pub data InvalidHunt { message: Text }

fn saved(book: Logbook, index: Size, entry: Entry) -> Saved {
  Saved {
    number: index + 1,
    landmark: book.landmarks[entry.landmark].name,
    bearing: Degrees.units(entry.bearing),
    accuracy: Degrees.units(entry.accuracy),
  }
}

// `book` is the log before the change.
pub fn record_of(book: Logbook, change: Change) -> Record {
  match change {
    :add(entry) => :add(saved(book, book.entries.size, entry))
    :strike(index) => :strike(Struck { number: index + 1 })
    :correct(index, entry) => :correct(saved(book, index, entry))
    :undo => :undo
  }
}

pub fn line(record: Record) -> Text { "{json.encode(record)}\n" }

fn read_line(text: [u8]) -> Record? {
  json.decode_saved<Record>(text) catch _ { none }
}

fn entry_of(book: Logbook, bearing: Saved) -> Entry? {
  // It's from the landmark with that very name, and never from a similar one.
  claim if result is some(entry) {
    book.landmarks[entry.landmark].name == bearing.landmark
  } else {
    every landmark in book.landmarks { landmark.name != bearing.landmark }
  }

  Entry {
    landmark: try book.landmarks.find_where(landmark => landmark.name == bearing.landmark),
    bearing: bearing.bearing.units,
    accuracy: bearing.accuracy.units,
  }
}

fn change_of(book: Logbook, record: Record) -> Change? {
  match record {
    :add(bearing) if bearing.number != book.entries.size + 1 => none
    :add(bearing) => :add(try entry_of(book, bearing))
    :strike(struck) => :strike(try Size.of(struck.number - 1))
    :correct(bearing) => :correct(try Size.of(bearing.number - 1), try entry_of(book, bearing))
    :undo => :undo
  }
}

// A line reads back as the record that it was written from.
pub proof fn line_reads_back(record: Record) {
  claim read_line(json.encode(record).bytes) == record
  claim not json.encode(record).bytes.has('\n')
}

// Given the same landmarks and the same log, a record gives back the change that it was made from.
pub proof fn record_gives_its_change(book: Logbook, change: Change) {
  require book.allows(change)
  require every later in 0..book.landmarks.size {
    every earlier in 0..later { book.landmarks[earlier].name != book.landmarks[later].name }
  }

  claim change_of(book, record_of(book, change)) == change
}

// The heading is line 1.
fn nonsense_at(record_index: Size) -> InvalidHunt {
  InvalidHunt { message: "line {record_index + 2} makes no sense" }
}

fn replay(known: [Landmark], records: [Record]) -> Logbook {
  var book = Logbook(known)
  for index, record in records {
    change = change_of(book, record) else fail nonsense_at(index)
    if not book.allows(change) { fail nonsense_at(index) }
    book.apply(change)
  }

  book
}

fn names_in(records: [Record]) -> List<Text> {
  var names = Set<Text>()
  for record in records {
    if record is :add(bearing) | :correct(bearing) { _ = names.add(bearing.landmark) }
  }

  names.keys()
}

fn not_undone(records: [Record]) -> List<Record> {
  var standing = List<Record>()
  for record in records {
    if record is :undo { _ = standing.pop() } else { standing.push(record) }
  }

  standing
}

fn restore(known: [Landmark], records: [Record]) -> Logbook {
  // Every line has to make sense, even one that was undone and whose landmark has gone since. So
  // they're all tried on the file's own names first.
  _ = replay(names_in(records).map(name => Landmark { name, east: 0.0, north: 0.0 }), records)

  standing = not_undone(records)
  gone = names_in(standing).filter(name => not known.any(landmark => landmark.name == name))
  if not gone.is_empty() {
    fail InvalidHunt { message: "{StillNeeded { names: gone }}" }
  }

  replay(known, standing)
}

fn is_torn_heading(contents: [u8]) -> Bool {
  if contents.size > heading.size or contents == heading.bytes { return false }
  for at, byte in contents {
    if byte != 0 and byte != heading[at] { return false }
  }

  true
}

// It needn't make sense as a record, and an editor may have saved it in another encoding.
fn is_complete_json(text: [u8]) -> Bool {
  any_json = json.Options { allow_duplicates: true, keep_deeper_raw: true }
  _ = json.parse_with(text.utf8_lossy(), any_json) catch _ { return false }
  true
}

// How much of the file is left without what a crash tore. Each line is synced before the next is
// written, so only the last can be torn: it stops short, or has zeros where the disk lost a part.
// Complete JSON that lacks its newline is kept, since an editor may have dropped that.
pub fn intact_size(contents: [u8]) -> Size {
  claim result <= contents.size

  if contents.is_empty() or is_torn_heading(contents) { return 0 }
  start = (contents[..contents.size - 1].find_last('\n') else return contents.size) + 1
  last = contents[start..]
  is_torn = last.has(0) or (not last.ends_with("\n") and not is_complete_json(last))
  if is_torn { start } else { contents.size }
}

// Says what's being dropped, so that the operator can enter it again.
pub fn torn_notice(intact: [u8], torn: [u8]) -> Text {
  number = intact.count(byte => byte == '\n') + 1
  unit = if torn.size == 1 { "byte" } else { "bytes" }
  var printable = ""
  for char in torn.utf8_lossy().chars {
    if not char.is_unsafe_to_print() and char != '\u{fffd}' { printable.push_char(char) }
  }

  notice = "line {number} is torn, so dropping {torn.size} {unit}"
  if printable.is_empty() { notice } else { "{notice}: {printable}" }
}

// What an intact file needs before a record can be added.
pub fn missing_end(contents: [u8]) -> Text {
  if contents.is_empty() { heading } else if contents.ends_with("\n") { "" } else { "\n" }
}

// `contents` is the intact part of the file.
pub fn read(known: [Landmark], contents: [u8]) -> Logbook {
  if contents.is_empty() or contents == heading.bytes { return Logbook(known) }
  body = contents.strip_prefix(heading) else fail InvalidHunt { message: "it isn't a hunt log" }
  var records = List<Record>()
  for text in (body.strip_suffix("\n") else body).split('\n') {
    records.push(read_line(text) else fail nonsense_at(records.size))
  }

  restore(known, records)
}
