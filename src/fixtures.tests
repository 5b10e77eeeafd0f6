// The landmarks and logs that tests start from.
import ./calls
import ./landmarks { Landmark }
import ./logbook { Logbook }
import ./session

// This is example/landmarks.csv.
pub const example = """
  name,east,north
  Water Tower,431200,5618400
  North Car Park,430100,5622300
  South Car Park,432900,5617100
  Old Mill,434600,5621500
  St Anne's Church,428700,5619600
  Radio Mast,433800,5623400
  """

pub const example_landmarks: List<Landmark> = landmarks.parse(example)

// Each row is a name, an east and a north, with commas between them.
pub fn placed(rows: [Text]) -> List<Landmark> {
  landmarks.parse("name,east,north\n{rows.join("\n")}")
}

// These are all at (0, 0), for tests in which only the names matter.
pub fn named(names: [Text]) -> List<Landmark> {
  names.map(name => Landmark { name, east: 0.0, north: 0.0 })
}

// Adds the line's bearing, without saving it or working out a fix.
pub fn enter(edit book: Logbook, line: Str) { book.apply(:add(book.entry_for(calls.parse(line)))) }

pub fn log_of(known: [Landmark], lines: [Text]) -> Logbook {
  var book = Logbook(known)
  for line in lines { enter(edit book, line) }
  book
}

pub fn example_log(lines: [Text]) -> Logbook { log_of(example_landmarks, lines) }

// An empty log, whose landmarks have these names.
pub fn book_of(names: [Text]) -> Logbook { Logbook(named(names)) }

// What the line is answered with. It mustn't be refused.
pub fn answer(edit book: Logbook, line: Str) -> Text {
  match session.respond(edit book, line) {
    :show(text) => text
    :refuse(why) => panic("{line} was refused: {why}")
    :nothing => panic("the line is blank")
  }
}
