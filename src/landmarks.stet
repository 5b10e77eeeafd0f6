// The list of landmarks, as it's read from CSV.
import csv
import printf
import unicode

// Metres on the map's grid. The range holds any grid on Earth, and keeps the sums finite.
pub type Coordinate = F64 where -1e8 <= it <= 1e8, "has to be within 100,000,000 metres of 0"

pub data Landmark { name: Text, east: Coordinate, north: Coordinate }

Landmark is csv.Csv

// Says what's wrong with the file.
pub data InvalidList { message: Text }

pub fn tidy_spaces(text: Str) -> Text { unicode.words(text).list().join(" ") }

// Reads CSV with the columns name, east and north.
pub fn parse(text: Str) -> List<Landmark> {
  var landmarks = csv.decode<Landmark>(text, ',', csv.RecordOptions { trim_cells: true }) catch e {
    fail InvalidList { message: "{e}" }
  }

  if landmarks.is_empty() { fail InvalidList { message: "it lists no landmarks" } }

  var keys = Set<Text>()
  for index, edit landmark in landmarks {
    // Names are printed, so they mustn't be able to control the terminal.
    landmark.name = printf.replace_control_chars(tidy_spaces(landmark.name))
    if landmark.name.is_empty() {
      fail InvalidList { message: "landmark {index + 1} has no name" }
    }

    if not keys.add(unicode.name_key(landmark.name)) {
      fail InvalidList { message: "\"{landmark.name}\" is listed twice" }
    }
  }

  landmarks
}
