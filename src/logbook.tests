fn new_book() -> Logbook {
  Logbook(landmarks.parse("name,east,north\nWater Tower,100,0\nNorth Park,0,700\nSouth Park,0,-90"))
}

fn Logbook.enter(edit self, call: calls.Call) { @apply(:add(@entry_for(call))) }

test "bearings from two landmarks give their crossing" {
  var book = new_book()
  book.enter(calls.parse("tower 360 2"))
  expect book.solve() is :too_few

  book.enter(calls.parse("north 90 3"))
  expect book.entries == [
    Entry { landmark: 0, bearing: 0, accuracy: 20 },
    Entry { landmark: 1, bearing: 900, accuracy: 30 },
  ]
  expect book.solve() is :solved(solution)
    and (solution.fix.position - vec2(100.0, 700.0)).length() < 1e-6
}

test "a bearing from an unknown or doubtful landmark isn't logged" {
  var book = new_book()
  expect book.enter(calls.parse("mill 10 2")) fails NotPicked { rivals: [], .. }
  expect book.enter(calls.parse("park 10 2")) fails NotPicked {
    rivals: ["North Park", "South Park"],
    ..,
  }

  expect book.entries.is_empty()
}
