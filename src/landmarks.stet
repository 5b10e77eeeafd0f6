// The list of landmarks: reading it, and picking one by part of its name.
import csv
import printf
import text_search
import unicode
import extra/fuzzy

// Metres on the map's grid. The range holds any grid on Earth, and keeps the sums finite.
pub type Coordinate = F64 where -1e8 <= it <= 1e8, "has to be within 100,000,000 metres of 0"

pub data Landmark { name: Text, east: Coordinate, north: Coordinate }

Landmark is csv.Csv

// Says what's wrong with the file.
pub data InvalidList { message: Text }

// An index is a place in the list. The rivals in `several` come best first.
pub type Pick = one(Size) | several(List<Size>) | no_match

fn tidy_spaces(text: Str) -> Text { unicode.words(text).list().join(" ") }

// Reads CSV with the columns name, east and north.
pub fn parse(text: Str) -> List<Landmark> {
  var landmarks = csv.decode<Landmark>(text, ',', csv.RecordOptions { trim_cells: true }) catch e {
    fail InvalidList { message: "{e}" }
  }

  if landmarks.is_empty() { fail InvalidList { message: "it lists no landmarks" } }

  var keys = Set<Text>()
  for index, edit landmark in landmarks {
    // Names are printed, so they mustn't be able to control the terminal.
    landmark.name = printf.replace_control_chars(tidy_spaces(landmark.name))
    if landmark.name.is_empty() {
      fail InvalidList { message: "landmark {index + 1} has no name" }
    }

    if not keys.add(unicode.name_key(landmark.name)) {
      fail InvalidList { message: "\"{landmark.name}\" is listed twice" }
    }
  }

  landmarks
}

// Returns the landmarks whose names have the typed letters in order, best first.
pub fn matches(landmarks: [Landmark], fragment: Str) -> List<Size> {
  names = landmarks.map(landmark => text_search.fold(landmark.name))
  fuzzy.query(text_search.fold(tidy_spaces(fragment))).best_match_indexes(names, names.size)
}

fn has_every_word(name: Str, fragment: Str) -> Bool {
  folded = text_search.fold(name)
  text_search.fold(tidy_spaces(fragment)).words().all(word => folded.contains(word))
}

// A whole name comes first, then names with each typed word unbroken, and then scattered letters.
// A better fuzzy score alone never decides, since a wrong landmark would quietly spoil the fix.
pub fn pick(landmarks: [Landmark], fragment: Str) -> Pick {
  key = unicode.name_key(tidy_spaces(fragment))
  if landmarks.find_where(landmark => unicode.name_key(landmark.name) == key) is some(index) {
    return :one(index)
  }

  // A stray accent by itself would match every name.
  if text_search.fold(key).is_blank() { return :no_match }

  scattered = matches(landmarks, fragment)
  unbroken = scattered.filter(index => has_every_word(landmarks[index].name, fragment))
  closest = if unbroken.is_empty() { scattered } else { unbroken }
  match closest {
    [] => :no_match
    [index] => :one(index)
    else => :several(closest)
  }
}
