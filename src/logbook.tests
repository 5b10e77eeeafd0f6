import ./fixtures { enter, log_of, named, placed }

const known: List<Landmark> = placed(["Water Tower,100,0", "North Park,0,700", "South Park,0,-90"])

test "bearings from two landmarks give their crossing" {
  var book = Logbook(known)
  enter(edit book, "tower 360 2")
  expect book.solve() is :too_few

  enter(edit book, "north 90 3")
  expect book.entries == [
    Entry { landmark: 0, bearing: 0, accuracy: 20 },
    Entry { landmark: 1, bearing: 900, accuracy: 30 },
  ]
  expect book.solve() is :solved(solution)
    and (solution.fix.position - vec2(100.0, 700.0)).length() < 1e-6
}

test "a bearing from an unknown or doubtful landmark isn't logged" {
  var book = Logbook(known)
  expect enter(edit book, "mill 10 2") fails NotPicked { rivals: [], .. }
  expect enter(edit book, "park 10 2") fails NotPicked { rivals: ["North Park", "South Park"], .. }

  expect book.entries.is_empty()
}

test "a bearing follows its landmark's name into a new list, and so does one that undo restores" {
  var book = log_of(known, ["tower 360 2", "south 10 3"])
  book.apply(:correct(1, book.entry_for(calls.parse("north 90 3"))))

  edited = placed(["South Park,0,-90", "Water Tower,250,0", "Mill,0,0", "North Park,0,700"])
  var moved = book.with_landmarks(edited)
  expect moved.solve() is :solved(solution)
    and (solution.fix.position - vec2(250.0, 700.0)).length() < 1e-6

  moved.apply(:undo)
  expect moved.entries == [
    Entry { landmark: 1, bearing: 0, accuracy: 20 },
    Entry { landmark: 0, bearing: 100, accuracy: 30 },
  ]
}

test "a new list has to have the very name of each bearing, even if it's struck or corrected" {
  var book = log_of(known, ["tower 360 2", "tower 0 2", "south 10 3"])
  book.apply(each(Change.strike(2), Change.correct(2, book.entry_for(calls.parse("north 90 3")))))

  edited = named(["water tower", "North Park", "South Park Gate"])
  expect book.with_landmarks(edited) fails StillNeeded { names: ["Water Tower", "South Park"] }
}
