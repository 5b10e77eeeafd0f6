import random
import ./fixtures { enter, example_landmarks, example_log, log_of, placed }
import ./hunts { degrees_to, example_fox, is_facing_away, place_of }

pub const poor = "Poor fix: these bearings hardly give a distance, so ask for one from the side."
pub const points_away = "points away from the fix, so ask the team to check it"
pub const wavers = "wavers: it passes this ellipse, but spoils the fix once it's let in"

// These all look at (0, 0) on the bearings 0°, 90°, 225° and 180°.
const places: List<Text> = ["South,0,-1000", "West,-3000,0", "Mill,1000,1000", "North,0,1000"]

pub fn status_after(lines: [Text]) -> Text { status(log_of(placed(places), lines)) }

// The first line of the report, after these bearings from the example's landmarks.
pub fn fix_line(lines: [Text]) -> Text { status(example_log(lines)).lines()[0] }

pub fn example_fix(lines: [Text]) -> Fix {
  :solved(solution) = example_log(lines).solve() else panic("these bearings have a fix")
  solution.fix
}

// The numbers in a printed line, in order.
fn numbers_in(line: Str) -> List<F64> {
  spaced = line.chars.map(c => if c is '0'..='9' | '.' | '-' { "{c}" } else { " " }).join("")
  spaced.words().filter_map(word => word.to_float())
}

// The report has a fix within this many metres of the place, from these bearings.
pub fn is_fix_near(text: Str, place: (F64, F64), metres: F64, from: Str) -> Bool {
  line = text.lines()[0]
  numbers_in(line) is [east, north, _, _]
    and (east - place.0).hypot(north - place.1) <= metres
    and line.ends_with("from {from} bearings")
}

// The lines after the fix and its ellipse.
pub fn remarks(text: Str) -> Text { text.lines()[2..].join("\n") }

// A log of bearings on a fox among the example's landmarks, of which about one in four is wild.
fn drawn_log(edit rng: random.Rng) -> Logbook {
  var book = example_log([])
  fox = example_fox(edit rng)
  for _ in 0..rng.between(2, 12) {
    team = copy book.landmarks[rng.below(6)]
    accuracy = [0.1, 2.0, 5.0, 15.0][rng.below(4)]
    error = if rng.below(4) == 0 { 360.0 * rng.float() } else { accuracy * rng.normal() }
    degrees = degrees_to(place_of(team), fox) + error
    enter(edit book, "{team.name} {degrees.to_fixed(1)} {accuracy}")
  }

  book
}

// The fix and its ellipse.

test "a fix comes with its ellipse" {
  expect status_after(["south 0 0.5", "west 90 1"]) == """
    Fix: 0 E, 0 N, from 2 of 2 bearings
    Ellipse (1σ): ±52 m along 0°/180°, ±8.7 m across
    Set aside: none
    """
}

test "a fix west and south of the grid's origin keeps its signs" {
  book = log_of(placed(["A,-250.4,-2000", "B,-2000,-70.6"]), ["a 0 2", "b 90 2"])
  expect status(book).lines()[0] == "Fix: -250 E, -71 N, from 2 of 2 bearings"
}

test "a report with no fix says why" {
  expect status_after(["south 0 2"]) == "No fix: it takes at least two bearings."
  expect status_after(["south 0 2", "west 270 2"])
    == "No fix: the bearings don't agree on a crossing ahead of two landmarks."
}

test "the printed numbers are the solution's, but for rounding" {
  var rng = random.new(1), misses_read = 0
  var books = List.filled_by(1000, _ => drawn_log(edit rng))

  // #3 wavers.
  books.push(example_log(["church 119 3", "tower 95 5", "north 147 5", "mill 231 2"]))
  for book in books {
    :solved(solution) = book.solve() else continue
    text = status(book)
    lines = text.lines()
    fix = solution.fix
    set_aside = lines.filter(line => line.starts_with("Set aside: #"))

    [east, north, used, logged] = numbers_in(lines[0]) else panic("four numbers")
    expect east.is_near(fix.position.x, 0.5) and north.is_near(fix.position.y, 0.5)
    expect logged == F64(book.entries.size) and used == logged - F64(set_aside.size)

    [_, along, heading, opposite, across] = numbers_in(lines[1]) else panic("five numbers")
    expect along.is_near(fix.ellipse().semi_major, if along < 10.0 { 0.05 } else { 0.5 })
    expect across.is_near(fix.ellipse().semi_minor, if across < 10.0 { 0.05 } else { 0.5 })
    expect 0.0 <= heading < 180.0 and opposite == heading + 180.0
    expect [heading, heading - 180.0].any(end => end.is_near(fix.ellipse().heading, 0.5))

    for index, each_entry in book.entries {
      miss = fix.miss(book.ray(each_entry))
      is_away = is_facing_away(book.ray(each_entry), fix)
      line = set_aside.first_where(each_line => each_line.contains("#{index + 1} ")) else {
        expect miss <= 3.0 and not is_away
        continue
      }

      expect line.contains(" points away ") == is_away
      if miss <= 3.0 {
        expect if is_away { line.ends_with(points_away) } else { line.contains(" wavers: ") }
        continue
      }

      [_, bearing, accuracy, sigmas, limit] = numbers_in(line) else panic("five numbers")
      expect bearing == F64(each_entry.bearing) / 10.0
      expect accuracy == F64(each_entry.accuracy) / 10.0
      expect limit == 3.0 and sigmas > limit and sigmas.is_near(miss + 0.05, 0.0501)
      misses_read += 1
    }
  }

  expect misses_read >= 1000
}

// What's set aside.

test "each bearing that's set aside is named, with its reason" {
  expect status_after(["mill 45 2", "south 0 2", "west 90 1", "north 30 2"]) == """
    Fix: 0 E, 0 N, from 2 of 4 bearings
    Ellipse (1σ): ±52 m along 0°/180°, ±35 m across
    Set aside: #1 Mill 45.0° ±2.0° points away from the fix, and misses the ellipse by 27.8σ (limit 3σ)
    Set aside: #4 North 30.0° ±2.0° points away from the fix, and misses the ellipse by 27.2σ (limit 3σ)
    """
}

test "a miss just over the limit is shown as over it" {
  expect status_after(["south 0 0.1", "west 90 0.1", "north 186.2 2"]).lines()[2]
    == "Set aside: #3 North 186.2° ±2.0° misses the ellipse by 3.1σ (limit 3σ)"
}

test "a close call is pointed out" {
  expect status_after(["south 0 2", "west 90 1", "west 100 1"]).lines()[3].starts_with("Close call")
}

// Poor fixes.

test "a fix that hardly has a distance is printed, and called poor until a bearing gives one" {
  lines: List<Text> = ["church 118 2", "tower 295 5", "mast 222 5"]
  before = status(example_log(lines[..2]))
  expect is_fix_near(before, (429_223.0, 5_619_322.0), 2.0, "2 of 2")
  expect before.contains("±13136 m along") and remarks(before) == "Set aside: none\n{poor}"

  after = status(example_log(lines))
  expect is_fix_near(after, (429_806.0, 5_619_016.0), 2.0, "3 of 3")
  expect remarks(after) == "Set aside: none"

  expect status(example_log(["tower 0 2", "south 359.9 2"])).ends_with(poor)
}

test "a distant landmark whose bearing is set aside doesn't save a fix from being poor" {
  known = example_landmarks + placed(["Far Hill,500000,5619000"])
  book = log_of(known, ["church 118 2", "tower 295 5", "hill 90 2"])
  expect status(book).contains("±13136 m along") and status(book).ends_with(poor)
}

test "a poor fix is told after a close call" {
  lines = status(example_log(["church 58 5", "south 55 2", "south 6 10"])).lines()
  expect lines[lines.size - 2].starts_with("Close call") and lines[lines.size - 1] == poor
}

test "a fix is called poor just when it's longer than the range to the furthest landmark in use" {
  var rng = random.new(2), poor_fixes = 0
  for _ in 0..3000 {
    book = drawn_log(edit rng)
    :solved(solution) = book.solve() else continue
    var furthest_used = 0.0
    for index, logged in book.entries {
      team = book.landmarks[logged.landmark]
      range = (solution.fix.position - place_of(team)).length()
      if solution.used[index] { furthest_used = max(furthest_used, range) }
    }

    along = solution.fix.ellipse().semi_major
    expect status(book).ends_with(poor) == (along > furthest_used)
    if along > furthest_used { poor_fixes += 1 }
  }

  expect poor_fixes >= 30
}
