fn new_book() -> Logbook {
  Logbook(landmarks.parse("name,east,north\nWater Tower,100,0\nNorth Park,0,700\nSouth Park,0,-90"))
}

fn Logbook.enter(edit self, call: calls.Call) { @apply(:add(@entry_for(call))) }

test "bearings from two landmarks give their crossing" {
  var book = new_book()
  book.enter(calls.parse("tower 360 2"))
  expect book.solve() is :too_few

  book.enter(calls.parse("north 90 3"))
  expect book.entries == [
    Entry { landmark: 0, bearing: 0, accuracy: 20 },
    Entry { landmark: 1, bearing: 900, accuracy: 30 },
  ]
  expect book.solve() is :solved(solution)
    and (solution.fix.position - vec2(100.0, 700.0)).length() < 1e-6
}

test "a bearing from an unknown or doubtful landmark isn't logged" {
  var book = new_book()
  expect book.enter(calls.parse("mill 10 2")) fails NotPicked { rivals: [], .. }
  expect book.enter(calls.parse("park 10 2")) fails NotPicked {
    rivals: ["North Park", "South Park"],
    ..,
  }

  expect book.entries.is_empty()
}

test "a bearing follows its landmark's name into a new list, and so does one that undo restores" {
  var book = new_book()
  for line in ["tower 360 2", "south 10 3"] { book.enter(calls.parse(line)) }
  book.apply(:correct(1, book.entry_for(calls.parse("north 90 3"))))

  rows = "South Park,0,-90\nWater Tower,250,0\nMill,0,0\nNorth Park,0,700"
  var moved = book.with_landmarks(landmarks.parse("name,east,north\n{rows}"))
  expect moved.solve() is :solved(solution)
    and (solution.fix.position - vec2(250.0, 700.0)).length() < 1e-6

  moved.apply(:undo)
  expect moved.entries == [
    Entry { landmark: 1, bearing: 0, accuracy: 20 },
    Entry { landmark: 0, bearing: 100, accuracy: 30 },
  ]
}

test "a new list has to have the very name of each bearing, even if it's struck or corrected" {
  var book = new_book()
  for line in ["tower 360 2", "tower 0 2", "south 10 3"] { book.enter(calls.parse(line)) }
  book.apply(each(Change.strike(2), Change.correct(2, book.entry_for(calls.parse("north 90 3")))))

  known = landmarks.parse("name,east,north\nwater tower,0,0\nNorth Park,0,0\nSouth Park Gate,0,0")
  expect book.with_landmarks(known) fails StillNeeded { names: ["Water Tower", "South Park"] }
}
