import ./fixtures { answer, book_of, example_landmarks, log_of, named }
import ./logbook { Entry }
import ./session { respond }

const numbered_names: List<Text> = ["Junction 14", "Gate 3 North", "Old Mill"]

test "a number in the name isn't taken for the bearing when the accuracy is forgotten" {
  var book = book_of(numbered_names)
  (line, number) = each(("Junction 14 95", 14), ("junc 14 95", 14), ("gate 3 120", 3))
  expect respond(edit book, line) is :refuse(why)
    and why.contains("the accuracy may be missing")
    and why.ends_with("type it as {number}.0")
  expect book.entries.is_empty()
}

test "a landmark with a number in its name can still call in that bearing" {
  var book = book_of(numbered_names)
  (line, logged) = each(
    ("junction 14 14 3", "Junction 14 14.0°"),
    ("junction 14.0 3", "Junction 14 14.0°"),
    ("mill 14 3", "Old Mill 14.0°"),
    ("junction 14 95 3", "Junction 14 95.0°"),
  )
  expect respond(edit book, line) is :show(text) and text.starts_with("#1 {logged} ±3.0°\n")
}

test "however a name is typed, a line is refused without its accuracy, and logged with it" {
  name = each("Junction 14", "Gate 3 North", "Km 14.5", "A14 Exit 140", "Bay 2, Row 7", "Pier 14D")
  words = name.lower_ascii().replace(",", "").words().map(word => Text(word))
  bits = each(1..1 << words.size)
  typed = List
    .filled_by(words.size, index => index)
    .filter(index => (bits >> index) % 2 == 1)
    .map(index => words[index])
  degrees = each(3, 7, 14, 95, 140)

  var book = book_of([name])
  expect respond(edit book, "{typed.join(" ")} {degrees}") is :refuse(_)
  expect book.entries.is_empty()

  // A whole number of degrees is taken as it is, unless it could be the rest of the name.
  is_doubtful = words.has("{degrees}") and not typed.has("{degrees}")
  expect (respond(edit book, "{typed.join(" ")} {degrees} 5") is :refuse(_)) == is_doubtful
  if is_doubtful { _ = respond(edit book, "{typed.join(" ")} {degrees}.0 5") }
  expect book.entries == [Entry { landmark: 0, bearing: degrees * 10, accuracy: 50 }]
}

test "the bearing is looked for in every name that fits, and not just the one that's picked" {
  rival = each("Junction 14", "Junior Section 14")
  var book = book_of(["Junction", rival, "Gate 95"])
  expect respond(edit book, "Junction 14 95") == :refuse(
    "14 is part of the name \"{rival}\", so the accuracy may be missing. If the bearing is 14, type it as 14.0"
  )
  expect book.entries.is_empty()

  for line in ["junction 14.0 95", "junction 95 3", "junction 14 14 3"] {
    _ = respond(edit book, line)
  }

  expect book.entries == [
    Entry { landmark: 0, bearing: 140, accuracy: 950 },
    Entry { landmark: 0, bearing: 950, accuracy: 30 },
    Entry { landmark: 1, bearing: 140, accuracy: 30 },
  ]
}

test "a name's leading zeros count in looking for a forgotten accuracy" {
  var book = log_of(example_landmarks + named(["Post 07", "Mast 12"]), [])
  expect respond(edit book, "post 07 95") is :refuse(why)
    and why.contains("the accuracy may be missing")
  expect answer(edit book, "post 7 95").starts_with("#1 Post 07 7.0° ±95.0°\n")
}

test "a number in brackets or after # is a word of its name, and one after a letter isn't" {
  var book = book_of(["Gate (7)", "Pier #9", "Bay [4]", "Exit A14"])
  expect respond(edit book, each("gate 7 95", "pier 9 95", "bay 4 95")) is :refuse(why)
    and why.contains("the accuracy may be missing")
  expect answer(edit book, "exit 14 95").starts_with("#1 Exit A14 14.0° ±95.0°\n")
}

test "a correction is refused if its bearing could be the rest of a name" {
  var book = book_of(["Junction", "Junction 14"])
  _ = answer(edit book, "junction 20 2")
  expect respond(edit book, "correct 1 Junction 14 95") is :refuse(why)
    and why.contains("the accuracy may be missing")
}

test "the bearing that a refusal offers isn't in the name too" {
  var book = book_of(["Km 14.5"])
  expect respond(edit book, "km 14.5 3") == :refuse(
    "14.5 is part of the name \"Km 14.5\", so the accuracy may be missing. If the bearing is 14.5, type it as 14.50"
  )
  expect respond(edit book, "km 14.50 3") is :show(text) and text.starts_with("#1 Km 14.5 14.5°")
}

test "a refusal names the best fit that has the bearing, and offers one that no fit has" {
  var book = book_of(["Kiln Mead 14.0", "Kiln Meadow 14", "Km 14"])
  expect respond(edit book, "km 14 3") == :refuse(
    "14 is part of the name \"Km 14\", so the accuracy may be missing. If the bearing is 14, type it as 14.00"
  )
}
