import random
import ./fixtures { answer, book_of, example_landmarks, example_log, log_of, named, placed }
import ./landmarks { Landmark }

fn new_book() -> Logbook {
  Logbook(placed(["South,0,-1000", "West,-3000,0", "Undo Farm,1000,1000"]))
}

const checkpoints: List<Text> = List.filled_by(12, index => "Checkpoint {index + 1}")

const with_numbers: List<Landmark> =
  example_landmarks + named(["Mast 12", "Hill 305", "Post 07", "Junction 14/15"])

test "undo takes back the last bearing, and shows the fix as it was" {
  var book = new_book()
  for line in ["south 0 2", "west 90 1"] { _ = respond(edit book, line) }
  before = report.status(book)

  expect respond(edit book, "undo 228 2") is :show(logged) and logged.starts_with("#3 Undo Farm")
  expect report.status(book) != before
  expect respond(edit book, " Undo ") == :show("Took back #3 Undo Farm 228.0° ±2.0°\n{before}")
}

type Team = south | west | farm | nowhere
type Number = Int where 0 <= it <= 4

type Step =
  | call(Team, degrees: u8)
  | strike(Number)
  | correct(Number, Team, degrees: u8)
  | list
  | reload(without: Team, first: Number, shift: u8)
  | unreadable_reload
  | mistyped
  | blank
  | undo

type Steps = List<Step> where it.size <= 20

// The model's log has each bearing as it was typed.
data Typed { team: Team, line: Text, is_struck: Bool = false }

fn typed_call(team: Team, degrees: u8) -> Typed { Typed { team, line: "{team.name} {degrees} 5" } }

// The first list without one team's landmark, in another order, and with the first of them moved.
fn edited_list(without: Team, first: Number, shift: u8) -> List<Landmark> {
  var known = new_book().landmarks
  known.retain(landmark => not landmark.name.lower_ascii().contains(without.name))
  known.swap(0, first % known.size)
  known[0].east += F64(shift)
  known
}

fn new_log(known: [Landmark], rows: [Typed]) -> Logbook {
  var book = Logbook(known)
  for row in rows { _ = answer(edit book, row.line) }
  book
}

// What a new log of the unstruck bearings reports, but with each one's own number.
fn model_report(known: [Landmark], rows: [Typed]) -> Text {
  var text = report.status(new_log(known, rows.filter(row => not row.is_struck)))
  for index, row in reverse rows {
    new_number = rows[..index + 1].count(earlier => not earlier.is_struck)
    if not row.is_struck { text = text.replace("#{new_number} ", "#{index + 1} ") }
  }

  text
}

test "whatever was changed or refused, the log is as if only the rest was typed" (steps: Steps) {
  var book = new_book(), rows = List<Typed>(), versions = List<List<Typed>>()
  var known = new_book().landmarks, unlisted: List<Team> = [:nowhere]
  for step in steps {
    line: Text = match step {
      :call(team, degrees) => typed_call(team, degrees).line
      :strike(number) => "strike {number}"
      :correct(number, team, degrees) => "correct {number} {typed_call(team, degrees).line}"
      :list => "list"
      :reload(without, first, shift) => {
        LandmarkSource.load.answer_next(:loaded(edited_list(without, first, shift)))
        "reload"
      }
      :unreadable_reload => {
        LandmarkSource.load.answer_next(:failed("it's missing"))
        "reload"
      }
      :mistyped => "south 1o 5"
      :blank => " "
      :undo => "undo"
    }

    reply = respond(edit book, line)
    expect (reply is :nothing) == (step is :blank)
    expect (reply is :refuse(_)) == match step {
      :call(team, _) | :correct(_, team, _) if unlisted.has(team) => true
      :mistyped | :unreadable_reload => true
      :reload(without, _, _) =>
        (versions + [rows]).any(version => version.any(row => row.team == without))
      :strike(number) => not (1 <= number <= rows.size) or rows[number - 1].is_struck
      :correct(number, _, _) => not (1 <= number <= rows.size)
      :undo => rows.is_empty()
      :call(_, _) | :list | :blank => false
    }

    if reply is :show(text) {
      if step is not :undo | :list | :reload(_, _, _) { versions.push(rows) }
      match step {
        :call(team, degrees) => rows.push(typed_call(team, degrees))
        :strike(number) => rows[number - 1].is_struck = true
        :correct(number, team, degrees) => rows[number - 1] = typed_call(team, degrees)
        :undo => rows = versions.pop() else panic("a log with a bearing has an earlier version")
        :reload(without, first, shift) => {
          known = edited_list(without, first, shift)
          unlisted = [:nowhere, without]
        }
        :list | :unreadable_reload | :mistyped | :blank => {}
      }

      echoed = if step is :list { max(rows.size, 1) } else { 1 }
      expect text.lines()[echoed..].join("\n") == model_report(known, rows)
    }

    fresh = new_log(known, rows)
    expect book.landmarks == known
    expect book.entries == List.filled_by(rows.size, index => {
      Entry { ..fresh.entries[index], is_struck: rows[index].is_struck }
    })
  }
}

test "undo is refused in an empty log" {
  var book = new_book()
  expect respond(edit book, "undo") == :refuse("there's no bearing to take back")
}

test "a long list of rivals is cut short" {
  var book = book_of(List.filled_by(9, index => "Gate {index}"))
  expect respond(edit book, "gate 10 2") == :refuse(
    "\"gate\" could be Gate 0 or Gate 1 or Gate 2 or Gate 3 or Gate 4 or Gate 5 or 3 more"
  )
}

test "list shows every bearing, and then the report" {
  var book = example_log(["tower 22.5 2", "north 132:30 3"])
  expect answer(edit book, each("list", " LIST ")) == """
    #1 Water Tower 22.5° ±2.0°
    #2 North Car Park 132.5° ±3.0°
    Fix: 432068 E, 5620496 N, from 2 of 2 bearings
    Ellipse (1σ): ±153 m along 15°/195°, ±77 m across
    Set aside: none
    """
}

test "list says when the log is empty" {
  var book = example_log([])
  expect answer(edit book, "list") == "The log is empty.\nNo fix: it takes at least two bearings."
}

fn the_four() -> Logbook {
  example_log(["tower 22.5 2", "north 132:30 3", "church 74 3", "mill 290 2"])
}

test "a struck bearing stays listed, and has no part in the report" {
  var book = the_four()
  struck = answer(edit book, "STRIKE #2").lines().map(line => Text(line))
  expect struck[0] == "Struck #2 North Car Park 132.5° ±3.0°"
  expect struck[1].ends_with("from 2 of 3 bearings") and struck[3].starts_with("Set aside: #4 ")
  expect struck.size == 5 and struck[4].starts_with("Close call")

  expect answer(edit book, "mast 211 3").starts_with("#5 Radio Mast")
  expect answer(edit book, "list") == """
    #1 Water Tower 22.5° ±2.0°
    #2 North Car Park 132.5° ±3.0° struck
    #3 St Anne's Church 74.0° ±3.0°
    #4 Old Mill 290.0° ±2.0°
    #5 Radio Mast 211.0° ±3.0°
    Fix: 432101 E, 5620575 N, from 3 of 4 bearings
    Ellipse (1σ): ±246 m along 29°/209°, ±72 m across
    Set aside: #4 Old Mill 290.0° ±2.0° misses the ellipse by 16.0σ (limit 3σ)
    """
}

test "a refused command says why, and leaves nothing to undo" {
  var book = the_four()
  _ = answer(edit book, "strike 2")
  (line, why) = each(
    ("strike", "the number is missing, as in: strike 2"),
    ("strike 0", "there's no bearing #0 in the log"),
    ("strike 5", "there's no bearing #5 in the log"),
    ("strike 18446744073709551617", "there's no bearing #18446744073709551617 in the log"),
    ("strike 2", "#2 is already struck"),
    ("strike 1 3", "strike takes just a number, but \"3\" follows it"),
    ("correct", "the number is missing, as in: correct 2 tower 47.5 3"),
    ("correct 1", "something is missing. {form}"),
    ("correct 5 mill 249 2", "there's no bearing #5 in the log"),
    ("correct 1 park 20 2", "\"park\" could be North Car Park or South Car Park"),
    ("correct 1 tower 20 0", "\"0\" isn't an accuracy from 0.1 to 180 degrees. {form}"),
  )
  expect respond(edit book, line) == :refuse(why)
  expect answer(edit book, "undo")
    == "Restored #2 North Car Park 132.5° ±3.0°\n{report.status(the_four())}"
}

test "strike and a whole number is never a bearing, whatever the landmarks are called" {
  var book = book_of(["Junction", "Junction 14", "Strike Hill"])
  expect respond(edit book, each("Junction 14 95", "strike 47 3")) is :refuse(_)
  expect answer(edit book, "junction 14.0 95").starts_with("#1 Junction 14.0° ±95.0°\n")
  expect answer(edit book, "strike hill 47 3").starts_with("#2 Strike Hill 47.0° ±3.0°\n")
}

// The answer has a line that starts with each of these, and no other but the ellipse's.
fn expect_lines(text: Str, starts: [Str]) {
  lines = text.lines().filter(line => not line.starts_with("Ellipse"))
  expect lines.size == starts.size
  for index, start in starts { expect lines[index].starts_with(start) }
}

test "a correction replaces a bearing, and undo takes back one change at a time" {
  var book = the_four()
  expect_lines(answer(edit book, "correct 4 mill 249 2"), [
    "Corrected #4 Old Mill 249.0° ±2.0°, was Old Mill 290.0° ±2.0°",
    "Fix: 432071 E, 5620526 N, from 4 of 4 bearings",
    "Set aside: none",
  ])
  expect_lines(answer(edit book, "undo"), [
    "Restored #4 Old Mill 290.0° ±2.0°",
    "Fix: 432071 E, 5620522 N, from 3 of 4 bearings",
    "Set aside: #4 ",
  ])
  expect answer(edit book, "undo").starts_with("Took back #4 Old Mill 290.0° ±2.0°\n")
}

test "a correction brings back a struck bearing, in its place in the order" {
  var book = example_log(["tower 22.5 2", "mill 290 2", "north 132:30 3"])
  before = report.status(book)
  expect_lines(before, ["Fix: 432761 E, 5622169 N, from 2 of 3", "Set aside: #3 ", "Close call"])
  expect_lines(answer(edit book, "strike 2"), [
    "Struck #2 Old Mill 290.0° ±2.0°",
    "Fix: 432068 E, 5620496 N, from 2 of 2",
    "Set aside: none",
  ])
  expect answer(edit book, "correct 2 mill 290 2")
    == "Corrected #2 Old Mill 290.0° ±2.0°, was Old Mill 290.0° ±2.0°\n{before}"
  expect answer(edit book, "undo").starts_with("Restored #2 Old Mill 290.0° ±2.0° struck\n")
  expect answer(edit book, "strike 1")
    == "Struck #1 Water Tower 22.5° ±2.0°\nNo fix: it takes at least two bearings."
}

test "reload counts a single landmark" {
  var book = example_log([])
  LandmarkSource.load.answer_next(:loaded(book.landmarks[..1]))
  expect answer(edit book, " Reload ")
    == "Reloaded 1 landmark.\nNo fix: it takes at least two bearings."
}

test "a reload whose read is interrupted is refused" {
  var book = the_four()
  LandmarkSource.load.answer_next(each(:timed_out, :canceled, :malformed))
  expect respond(edit book, "reload")
    == :refuse("the landmarks weren't reloaded: the read was interrupted")
  expect book == the_four()
}

test "a number doesn't pick a name that has it only as part of a longer one" {
  var book = Logbook(with_numbers)
  (name, angles) =
    each(("mast 2", "47 3"), ("mast2", "47 3"), ("mast 1", "47 3"), ("hill 30", "15 3"))
  expect respond(edit book, "{name} {angles}") == :refuse("no landmark matches \"{name}\"")
}

test "a whole number picks its name, whatever its leading zeros or its neighbours" {
  var book = Logbook(with_numbers)
  (line, logged) = each(
    ("mast 12 47 3", "Mast 12 47.0°"),
    ("post 7 47 3", "Post 07 47.0°"),
    ("junc 15 47 3", "Junction 14/15 47.0°"),
    ("hill 30 15' 3", "Hill 305 30.3°"),
  )
  expect answer(edit book, line).starts_with("#1 {logged} ±3.0°\n")
}

test "a name with a longer number is no rival" {
  var book = book_of(checkpoints)
  expect respond(edit book, each("check 47 3", "check 2 95")) is :refuse(why)
    and why.starts_with("\"check\" could be ")

  (name, number) = each(("check 2", 2), ("cp2", 2), ("check 1", 1))
  expect answer(edit book, "{name} 47 3").starts_with("#1 Checkpoint {number} 47.0°")

  var masts = book_of(["Mast 1", "Mast 137"])
  expect answer(edit masts, "mast 1 137 2").starts_with("#1 Mast 1 137.0° ±2.0°\n")
}

test "Tab finishes a number that's begun, and never changes one" {
  expect completions(book_of(checkpoints), "check 2") == ["Checkpoint 2 "]

  book = Logbook(with_numbers)
  expect completions(book, each("hill 30", "hill 3")) == ["Hill 305 "]
  expect completions(book, "post 0") == ["Post 07 "]
  expect completions(book, each("mast 2", "hill 05", "hill 30 ", "30 hill")).is_empty()

  masts = book_of(["Mast 103", "Mast 137", "Mast 213", "Marsh Street 139"])
  expect completions(masts, "mast 13") == ["Mast 137 "]
  expect completions(masts, "mast 1").sorted() == ["Marsh Street 139 ", "Mast 103 ", "Mast 137 "]
}

// With so few digits, one number is often part of another.
fn draw_number(edit rng: random.Rng) -> Text {
  List.filled_by(rng.between(1, 3), _ => "{rng.below(3)}").join("")
}

fn values_in(text: Str) -> List<Int> {
  text.split_in(ascii_set_where(c => c is not '0'..='9')).filter_map(part => part.to_int())
}

test "a number that's typed in a name stands for just that number, unless Tab is finishing it" {
  var rng = random.new(1), logged = 0, finished = 0
  for _ in 0..5000 {
    names = Set.of(List.filled_by(rng.between(1, 4), _ => {
      second = if rng.below(2) == 0 { "" } else { "/{draw_number(edit rng)}" }
      "{["Mast ", "Mast", "Hill "][rng.below(3)]}{draw_number(edit rng)}{second}"
    })).keys()

    var book = book_of(names)
    first = if rng.below(4) == 0 { "{draw_number(edit rng)} " } else { "" }
    last = draw_number(edit rng)
    typed = "{["mast ", "mt", "h ", ""][rng.below(4)]}{first}{last}"
    if respond(edit book, "{typed} 47 3") is :show(_) {
      name = book.landmarks[book.entries[0].landmark].name
      expect values_in(typed).all(value => values_in(name).has(value))
      logged += 1
    }

    for name in completions(book, typed) {
      expect values_in(first).all(value => values_in(name).has(value))
      if values_in(name).has(values_in(last)[0]) { continue }

      // Some number in the name goes on from the last one, with or without its leading zeros.
      expect name.contains(" {last}")
        or name.contains("t{last}")
        or name.contains("/{last}")
        or values_in(name).any(value => "{value}".starts_with("{values_in(last)[0]}"))
      finished += 1
    }
  }

  expect logged >= 300 and finished >= 300
}

test "a number with more leading zeros than the name's doesn't pick it" {
  var book = Logbook(with_numbers)
  expect respond(edit book, "mast 012 47 3") == :refuse("no landmark matches \"mast 012\"")
}

test "full-width digits in a name count as plain ones" {
  var book = Logbook(with_numbers)
  expect respond(edit book, "mast ２ 47 3") == :refuse("no landmark matches \"mast ２\"")
  expect answer(edit book, "mast １２ 47 3").starts_with("#1 Mast 12 47.0° ±3.0°\n")
}

test "a correction's bearing is never a command, and one that changes nothing can be undone" {
  var book = log_of(example_landmarks + named(["Strike Hill"]), ["tower 22.5 2"])
  (tower, hill) = ("Water Tower 22.5° ±2.0°", "Strike Hill 47.0° ±3.0°")
  expect answer(edit book, "correct 1 strike 47 3")
    .starts_with("Corrected #1 {hill}, was {tower}\n")
  expect respond(edit book, "correct 1 undo") == :refuse("something is missing. {form}")
  expect answer(edit book, "correct 1 strike 47 3").starts_with("Corrected #1 {hill}, was {hill}\n")
  expect answer(edit book, "undo").starts_with("Restored #1 {hill}\n")
  expect answer(edit book, "undo").starts_with("Restored #1 {tower}\n")
}
