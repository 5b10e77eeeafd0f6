import ./calls
import ./landmarks

// These all look at (0, 0) on the bearings 0°, 90°, 225° and 180°.
const places = "name,east,north\nSouth,0,-1000\nWest,-3000,0\nMill,1000,1000\nNorth,0,1000"

fn status_after(lines: [Str]) -> Text {
  var book = Logbook(landmarks.parse(places))
  for line in lines { book.enter(calls.parse(line)) }
  status(book)
}

test "a fix comes with its ellipse" {
  expect status_after(["south 0 0.5", "west 90 1"]) == """
    Fix: 0 E, 0 N, from 2 of 2 bearings
    Ellipse (1σ): ±52 m along 0°/180°, ±8.7 m across
    Set aside: none
    """
}

test "a refusal says why" {
  expect status_after(["south 0 2"]) == "No fix: it takes at least two bearings."
  expect status_after(["south 0 2", "west 270 2"])
    == "No fix: the bearings don't agree on a crossing ahead of two landmarks."
}

test "each bearing that's set aside is named, with its reason" {
  expect status_after(["mill 45 2", "south 0 2", "west 90 1", "north 30 2"]) == """
    Fix: 0 E, 0 N, from 2 of 4 bearings
    Ellipse (1σ): ±52 m along 0°/180°, ±35 m across
    Set aside: #1 Mill 45.0° ±2.0° points away from the fix, and misses the ellipse by 27.8σ (limit 3σ)
    Set aside: #4 North 30.0° ±2.0° points away from the fix, and misses the ellipse by 27.2σ (limit 3σ)
    """
}

test "a miss just over the limit is shown as over it" {
  expect status_after(["south 0 0.1", "west 90 0.1", "north 186.2 2"]).lines()[2]
    == "Set aside: #3 North 186.2° ±2.0° misses the ellipse by 3.1σ (limit 3σ)"
}

test "a close call is pointed out" {
  expect status_after(["south 0 2", "west 90 1", "west 100 1"]).lines()[3].starts_with("Close call")
}

test "a bearing that passes while it's out, and misses once it's in, stays out" {
  rows = "A,200,-1000\nB,500,-1000\nC,-100,-400\nD,-300,600"
  var book = Logbook(landmarks.parse("name,east,north\n{rows}"))
  for line in ["a 340 3", "b 315 5", "c 305 1", "d 170 5"] { book.enter(calls.parse(line)) }

  rays = book.entries.map(logged => book.ray(logged))
  expect stansfield.locate(rays) is some(with_it) and with_it.miss(rays[2]) > 3.0
  expect status(book).lines()[2]
    == "Set aside: #3 C 305.0° ±1.0° wavers: it passes this ellipse, but goes over the limit as the fix is reworked"
}
