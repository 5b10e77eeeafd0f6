import random
import vectors { vec2 }
import ./fixtures { enter, example_landmarks, example_log, log_of, placed }
import ./hunts { degrees_to, ellipses_to, example_fox, is_facing_away, place_of }
import ./stansfield

// These all look at (0, 0) on the bearings 0°, 90°, 225° and 180°.
const places: List<Text> = ["South,0,-1000", "West,-3000,0", "Mill,1000,1000", "North,0,1000"]

fn status_after(lines: [Text]) -> Text { status(log_of(placed(places), lines)) }

fn fix_line(lines: [Text]) -> Text { status(example_log(lines)).lines()[0] }

fn example_fix(lines: [Text]) -> Fix {
  :solved(solution) = example_log(lines).solve() else panic("these bearings have a fix")
  solution.fix
}

test "a fix comes with its ellipse" {
  expect status_after(["south 0 0.5", "west 90 1"]) == """
    Fix: 0 E, 0 N, from 2 of 2 bearings
    Ellipse (1σ): ±52 m along 0°/180°, ±8.7 m across
    Set aside: none
    """
}

test "a refusal says why" {
  expect status_after(["south 0 2"]) == "No fix: it takes at least two bearings."
  expect status_after(["south 0 2", "west 270 2"])
    == "No fix: the bearings don't agree on a crossing ahead of two landmarks."
}

test "each bearing that's set aside is named, with its reason" {
  expect status_after(["mill 45 2", "south 0 2", "west 90 1", "north 30 2"]) == """
    Fix: 0 E, 0 N, from 2 of 4 bearings
    Ellipse (1σ): ±52 m along 0°/180°, ±35 m across
    Set aside: #1 Mill 45.0° ±2.0° points away from the fix, and misses the ellipse by 27.8σ (limit 3σ)
    Set aside: #4 North 30.0° ±2.0° points away from the fix, and misses the ellipse by 27.2σ (limit 3σ)
    """
}

test "a miss just over the limit is shown as over it" {
  expect status_after(["south 0 0.1", "west 90 0.1", "north 186.2 2"]).lines()[2]
    == "Set aside: #3 North 186.2° ±2.0° misses the ellipse by 3.1σ (limit 3σ)"
}

test "a close call is pointed out" {
  expect status_after(["south 0 2", "west 90 1", "west 100 1"]).lines()[3].starts_with("Close call")
}

test "a bearing that passes while it's out, and misses once it's in, stays out" {
  book = example_log(["church 119 3", "tower 95 5", "north 147 5", "mill 231 2"])
  rays = book.entries.map(logged => book.ray(logged))
  expect stansfield.locate(rays) is some(with_it) and with_it.miss(rays[2]) > 3.0
  expect status(book).lines()[2] == "Set aside: #3 North Car Park 147.0° ±5.0° {wavers}"
}

test "one bearing that wavers doesn't keep out another that would pass once it's in" {
  book = example_log([
    "south 323 10", "north 181 5", "church 164 5", "south 52 15",
    "tower 280 15", "church 280 3", "church 291 15",
  ])
  expect status(book) == """
    Fix: 428700 E, 5619600 N, from 5 of 7 bearings
    Ellipse (1σ): ±2115 m along 102°/282°, ±181 m across
    Set aside: #2 North Car Park 181.0° ±5.0° {wavers}
    Set aside: #4 South Car Park 52.0° ±15.0° {points_away}
    """
}

test "in a close call, a choice with no waverer beats earlier bearings that have one" {
  text = status(example_log(["mill 218 15", "tower 64 2", "mast 210 3", "south 297 2"]))
  expect text.lines()[2].starts_with("Set aside: #2 Water Tower")
  expect text.lines()[3].starts_with("Close call") and not text.contains("wavers")
}

test "the search starts from a landmark that's a poor fit itself" {
  expect fix_line(["north 152 5", "tower 128 10", "south 105 15", "tower 111 3"])
    == "Fix: 433986 E, 5617104 N, from 4 of 4 bearings"
}

test "a sharp bearing from just past the others' crossing moves the fix to its landmark" {
  known = placed(["A,200,-1000", "B,500,-1000", "C,-100,-400", "D,-300,600"])
  book = log_of(known, ["a 340 3", "b 315 5", "c 305 1", "d 170 5"])
  expect status(book).lines()[0] == "Fix: -100 E, -400 N, from 4 of 4 bearings"
}

test "the fix is at a team's landmark when the others cross behind it, in any order" {
  var lines: List<Text> = ["mill 198 15", "north 154 15"]
  if each(false, true) { lines.reverse() }
  lines.insert(each(0..3), "south 352 2")
  expect fix_line(lines) == "Fix: 432900 E, 5617100 N, from 3 of 3 bearings"
}

test "sharp bearings don't put the fix behind a team either" {
  at_tower = "Fix: 431200 E, 5618400 N, from 3 of 3 bearings"
  expect fix_line(["tower 298 2", "south 309 3", "church 112 5"]) == at_tower
  expect fix_line(["mast 207 2", "tower 351 5", "church 117 3"]) == at_tower
}

test "a bearing that points away from a distant fix is set aside, and doesn't draw it" {
  expect status(example_log(["tower 22.5 2", "north 132:30 3", "church 74 3", "mill 69 2"])) == """
    Fix: 432071 E, 5620522 N, from 3 of 4 bearings
    Ellipse (1σ): ±124 m along 21°/201°, ±76 m across
    Set aside: #4 Old Mill 69.0° ±2.0° points away from the fix, and misses the ellipse by 27.6σ (limit 3σ)
    """
}

test "a bearing that points away from a long ellipse beside its team is set aside" {
  expect status(example_log(["south 10 2", "mast 187 3", "tower 273 3"])) == """
    Fix: 433316 E, 5619462 N, from 2 of 3 bearings
    Ellipse (1σ): ±10287 m along 9°/189°, ±249 m across
    Set aside: #3 Water Tower 273.0° ±3.0° points away from the fix, and misses the ellipse by 13.6σ (limit 3σ)
    {poor}
    """
}

// The report has a fix within this many metres of the place, from these bearings.
fn is_fix_near(text: Str, place: (F64, F64), metres: F64, from: Str) -> Bool {
  line = text.lines()[0]
  numbers_in(line) is [east, north, _, _]
    and (east - place.0).hypot(north - place.1) <= metres
    and line.ends_with("from {from} bearings")
}

// The lines after the fix and its ellipse.
fn remarks(text: Str) -> Text { text.lines()[2..].join("\n") }

const poor = "Poor fix: these bearings hardly give a distance, so ask for one from the side."
const points_away = "points away from the fix, so ask the team to check it"

test "a reversed bearing is set aside though it passes the ellipse, and the fix stays" {
  lines: List<Text> = ["north 129 15", "mill 105 10", "mill 121 5", "north 110 2", "mill 301 2"]
  text = status(example_log(lines))
  expect is_fix_near(text, (440_044.0, 5_618_620.0), 2.0, "4 of 5")
  expect text.contains("±6090 m along") and text.contains("±327 m across")
  expect remarks(text) == "Set aside: #5 Old Mill 301.0° ±2.0° {points_away}"
}

test "a bearing that points away doesn't draw the fix onto its landmark" {
  text = status(example_log([
    "south 300 15", "south 307 5", "tower 98 15", "north 157 5", "church 110 2", "tower 226 10",
  ]))
  expect is_fix_near(text, (431_536.0, 5_618_400.0), 2.0, "5 of 6")
  expect remarks(text) == "Set aside: #6 Water Tower 226.0° ±10.0° {points_away}"
}

test "nor does it draw a distant fix there" {
  lines: List<Text> = ["tower 137 15", "north 136 15", "church 136 15", "tower 114 15", "mill 39 3"]
  text = status(example_log(lines))
  expect text.lines()[0] == fix_line(lines[..4]).replace("4 of 4", "4 of 5")
  expect remarks(text) == "Set aside: #5 Old Mill 39.0° ±3.0° {points_away}\n{poor}"
}

test "two others are enough to set aside a bearing that points away" {
  text = status(example_log(["south 330 5", "south 149 15", "mill 278 15"]))
  expect is_fix_near(text, (429_985.0, 5_622_149.0), 2.0, "2 of 3")
  expect remarks(text) == "Set aside: #2 South Car Park 149.0° ±15.0° {points_away}"
}

test "a bearing that's just 90° off the fix doesn't point away, and one a tenth further does" {
  lines: List<Text> = ["south 0 2", "west 90 1"]
  expect remarks(status_after([lines[0], lines[1], "north {each(90, 270)} 40"]))
    == "Set aside: none"
  expect status_after([lines[0], lines[1], "north {each(89.9, 270.1)} 40"]).ends_with(points_away)
}

test "no bearing points away from a fix at its own landmark" {
  expect fix_line(["mill 198 15", "north 154 15", "south 352 2", "south 172 60"])
    == "Fix: 432900 E, 5617100 N, from 4 of 4 bearings"
}

const wavers = "wavers: it passes this ellipse, but spoils the fix once it's let in"
const distant_fox: List<Text> = ["tower 145 10", "mast 154 10", "north 141 5", "south 148 15"]

test "one wild bearing doesn't overrule four that agree" {
  (degrees, why) = each((56, wavers), (36, points_away))
  text = status(example_log(distant_fox + ["church {degrees} 3"]))
  expect is_fix_near(text, (447_665.0, 5_598_286.0), 50.0, "4 of 5")
  expect remarks(text) == "Set aside: #5 St Anne's Church {degrees}.0° ±3.0° {why}\n{poor}"
}

test "nor does it overrule eight, in a log that's searched" {
  text = status(example_log(distant_fox + distant_fox + ["church 56 3"]))
  expect is_fix_near(text, (447_665.0, 5_598_286.0), 50.0, "8 of 9")
  expect remarks(text) == "Set aside: #9 St Anne's Church 56.0° ±3.0° {wavers}\n{poor}"
}

test "a bearing that would spoil the fix of three others doesn't leave the log with none" {
  text = status(example_log(["mill 242 5", "south 32 15", "mill 250 3", "south 13 15"]))
  expect is_fix_near(text, (433_845.0, 5_621_193.0), 2.0, "3 of 4")
  expect remarks(text) == "Set aside: #2 South Car Park 32.0° ±15.0° {wavers}"
}

test "a fix that hardly has a distance is printed, and called poor until a bearing gives one" {
  lines: List<Text> = ["church 118 2", "tower 295 5", "mast 222 5"]
  before = status(example_log(lines[..2]))
  expect is_fix_near(before, (429_223.0, 5_619_322.0), 2.0, "2 of 2")
  expect before.contains("±13136 m along") and remarks(before) == "Set aside: none\n{poor}"

  after = status(example_log(lines))
  expect is_fix_near(after, (429_806.0, 5_619_016.0), 2.0, "3 of 3")
  expect remarks(after) == "Set aside: none"

  expect status(example_log(["tower 0 2", "south 359.9 2"])).ends_with(poor)
}

test "a distant landmark whose bearing is set aside doesn't save a fix from being poor" {
  known = example_landmarks + placed(["Far Hill,500000,5619000"])
  book = log_of(known, ["church 118 2", "tower 295 5", "hill 90 2"])
  expect status(book).contains("±13136 m along") and status(book).ends_with(poor)
}

test "a poor fix is told after a close call" {
  lines = status(example_log(["church 58 5", "south 55 2", "south 6 10"])).lines()
  expect lines[lines.size - 2].starts_with("Close call") and lines[lines.size - 1] == poor
}

test "a landmark that only one other place points toward is no fix" {
  expect fix_line(["tower 22.5 2", "north 312.5 3"])
    == "No fix: the bearings don't agree on a crossing ahead of two landmarks."
}

test "three bearings that agree give a fix, though no start of the search leads to them" {
  expect fix_line(["mill 233 3", "tower 156 10", "north 200 10", "mast 219 3"])
    == "Fix: 428219 E, 5616637 N, from 3 of 4 bearings"

  // Here the fourth wavers.
  expect fix_line(["south 22 10", "mill 320 3", "mast 9 3", "church 130 15"])
    == "Fix: 433800 E, 5623400 N, from 3 of 4 bearings"
}

test "six bearings that agree aren't set aside for three that meet at a landmark" {
  lines: List<Text> = [
    "north 143 15", "south 305 5", "church 178 15", "tower 192 2",
    "tower 291 10", "tower 122 15", "tower 144 10", "tower 134 3",
  ]
  expect fix_line(lines) == "Fix: 431835 E, 5617786 N, from 6 of 8 bearings"
}

test "in a longer log, a wild bearing doesn't hide seven that agree on a distant fox" {
  lines: List<Text> = [
    "south 282 10", "mill 276 15", "tower 264 15", "church 284 15", "north 202 2",
    "mast 157 5", "church 284 10", "mill 270 2", "church 277 10",
  ]
  expect fix_line(lines) == "Fix: 413223 E, 5621594 N, from 7 of 9 bearings"
}

test "rough bearings that agree on a distant place give a fix, though no pair crosses there" {
  expect fix_line(["tower 235 15", "mill 221 2", "mast 192 15"])
    == "Fix: 427728 E, 5613665 N, from 3 of 3 bearings"
}

test "bearings that fan out every way don't put the fix off the Earth" {
  book = example_log(["mill 66 10", "mast 324 15", "south 40 3", "church 7 15", "church 251 2"])
  expect stansfield.locate(book.entries.map(logged => book.ray(logged))) is none

  // #2 and #4 cross, and each of the others misses or points away.
  expect status(book).lines()[0] == "Fix: 429836 E, 5628855 N, from 2 of 5 bearings"
}

test "a sharp team at the fix can keep calling in, and the fix stays" {
  var book = log_of(placed(["A,0,0", "B,-8000,-8000", "C,8000,-8000"]), ["b 50 15", "c 310 15"])
  for count in 3..=10 {
    enter(edit book, "a 0 0.1")
    expect status(book).lines()[0] == "Fix: 0 E, 0 N, from {count} of {count} bearings"
  }
}

test "a fix at a landmark has an ellipse of some width" {
  expect example_fix(["mast 207 2", "tower 351 5", "church 117 3"]).ellipse().semi_minor >= 10.0
}

test "a metre from a landmark, the ellipse allows for a fox further up the bearing" {
  lines: List<Text> = ["north 358 10", "church 25 2", "mill 276 3"]
  expect fix_line(lines) == "Fix: 430100 E, 5622301 N, from 3 of 3 bearings"
  expect ellipses_to(example_fix(lines), vec2(430_110.0, 5_622_400.0)) <= 3.0
}

test "at a landmark, the ellipse allows for a fox further up the bearing" {
  lines: List<Text> = ["mast 253 2", "church 27 5", "mill 262 15", "south 331 3", "north 283 5"]
  expect fix_line(lines) == "Fix: 430100 E, 5622300 N, from 5 of 5 bearings"
  expect ellipses_to(example_fix(lines), vec2(429_900.0, 5_622_330.0)) <= 3.0
}

test "far from every team, all of the bearings agree, but a likelier choice of them wins" {
  book = example_log([
    "church 64.5 15", "tower 6.7 12", "north 75.9 4", "mast 244.7 3",
    "tower 334.2 11", "north 77.5 4", "north 70.7 7", "north 73.7 14",
  ])
  rays = book.entries.map(logged => book.ray(logged))
  fix = stansfield.locate(rays) else panic("they cross")
  expect summary(Solution { fix, used: rays.map(each_ray => fix.miss(each_ray) <= 3.0) })
    == "Fix: 431719 E, 5622630 N, from 8 of 8 bearings"

  // #5 is 2.8σ off that fix, and the other seven agree much better without it.
  expect status(book).lines()[0] == "Fix: 432798 E, 5622937 N, from 7 of 8 bearings"
}

// A log of bearings on a fox among the example's landmarks, of which about one in four is wild.
fn drawn_log(edit rng: random.Rng) -> Logbook {
  var book = example_log([])
  fox = example_fox(edit rng)
  for _ in 0..rng.between(2, 12) {
    team = copy book.landmarks[rng.below(6)]
    accuracy = [0.1, 2.0, 5.0, 15.0][rng.below(4)]
    error = if rng.below(4) == 0 { 360.0 * rng.float() } else { accuracy * rng.normal() }
    degrees = degrees_to(place_of(team), fox) + error
    enter(edit book, "{team.name} {degrees.to_fixed(1)} {accuracy}")
  }

  book
}

// The numbers in a printed line, in order.
fn numbers_in(line: Str) -> List<F64> {
  spaced = line.chars.map(c => if c is '0'..='9' | '.' | '-' { "{c}" } else { " " }).join("")
  spaced.words().filter_map(word => word.to_float())
}

test "the printed numbers are the solution's, but for rounding" {
  var rng = random.new(1), misses_read = 0
  var books = List.filled_by(1000, _ => drawn_log(edit rng))

  // #3 wavers.
  books.push(example_log(["church 119 3", "tower 95 5", "north 147 5", "mill 231 2"]))
  for book in books {
    :solved(solution) = book.solve() else continue
    text = status(book)
    lines = text.lines()
    fix = solution.fix
    set_aside = lines.filter(line => line.starts_with("Set aside: #"))

    [east, north, used, logged] = numbers_in(lines[0]) else panic("four numbers")
    expect east.is_near(fix.position.x, 0.5) and north.is_near(fix.position.y, 0.5)
    expect logged == F64(book.entries.size) and used == logged - F64(set_aside.size)

    [_, along, heading, opposite, across] = numbers_in(lines[1]) else panic("five numbers")
    expect along.is_near(fix.ellipse().semi_major, if along < 10.0 { 0.05 } else { 0.5 })
    expect across.is_near(fix.ellipse().semi_minor, if across < 10.0 { 0.05 } else { 0.5 })
    expect 0.0 <= heading < 180.0 and opposite == heading + 180.0
    expect [heading, heading - 180.0].any(end => end.is_near(fix.ellipse().heading, 0.5))

    for index, each_entry in book.entries {
      miss = fix.miss(book.ray(each_entry))
      is_away = is_facing_away(book.ray(each_entry), fix)
      line = set_aside.first_where(each_line => each_line.contains("#{index + 1} ")) else {
        expect miss <= 3.0 and not is_away
        continue
      }

      expect line.contains(" points away ") == is_away
      if miss <= 3.0 {
        expect if is_away { line.ends_with(points_away) } else { line.contains(" wavers: ") }
        continue
      }

      [_, bearing, accuracy, sigmas, limit] = numbers_in(line) else panic("five numbers")
      expect bearing == F64(each_entry.bearing) / 10.0
      expect accuracy == F64(each_entry.accuracy) / 10.0
      expect limit == 3.0 and sigmas > limit and sigmas.is_near(miss + 0.05, 0.0501)
      misses_read += 1
    }
  }

  expect misses_read >= 1000
}

test "a fix is called poor just when it's longer than the range to the furthest landmark in use" {
  var rng = random.new(2), poor_fixes = 0
  for _ in 0..3000 {
    book = drawn_log(edit rng)
    :solved(solution) = book.solve() else continue
    var furthest_used = 0.0
    for index, logged in book.entries {
      team = book.landmarks[logged.landmark]
      range = (solution.fix.position - place_of(team)).length()
      if solution.used[index] { furthest_used = max(furthest_used, range) }
    }

    along = solution.fix.ellipse().semi_major
    expect status(book).ends_with(poor) == (along > furthest_used)
    if along > furthest_used { poor_fixes += 1 }
  }

  expect poor_fixes >= 30
}

test "a fix west and south of the grid's origin keeps its signs" {
  book = log_of(placed(["A,-250.4,-2000", "B,-2000,-70.6"]), ["a 0 2", "b 90 2"])
  expect status(book).lines()[0] == "Fix: -250 E, -71 N, from 2 of 2 bearings"
}

test "with teams in line or side by side, the fix is the likeliest place, though it's far off" {
  abc = placed(["A,-1418,1681", "B,1342,-1360", "C,1307,-1337"])
  (known, typed, place) = each(
    (
      example_landmarks,
      "south 303 2,tower 297 2,church 296 5,south 305 3,tower 300 2,church 294 5",
      vec2(425651.0, 5621408.0),
    ),
    (
      example_landmarks,
      "south 297 2,tower 297 5,church 301 3,south 300 2,tower 293 3",
      vec2(423194.0, 5622455.0),
    ),
    (abc, "a 170.3 20,b 209.6 10,c 194.4 2,c 211.3 15", vec2(92.0, -5805.0)),
  )
  book = log_of(known, typed.split(',').map(line => Text(line)))

  :solved(solution) = book.solve() else panic("these bearings have a fix")
  expect (solution.fix.position - place).length() < 2.0
  expect solution.used.all(is_used => is_used)
  expect status(book).ends_with("\nSet aside: none\n{poor}")
}
