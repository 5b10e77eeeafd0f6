import ./fixtures { answer, book_of, example_landmarks, example_log, log_of, named, placed }

fn the_four() -> Logbook {
  example_log(["tower 22.5 2", "north 132:30 3", "church 74 3", "mill 290 2"])
}

// The answer has a line that starts with each of these, and no other but the ellipse's.
fn expect_lines(text: Str, starts: [Str]) {
  lines = text.lines().filter(line => not line.starts_with("Ellipse"))
  expect lines.size == starts.size
  for index, start in starts { expect lines[index].starts_with(start) }
}

// Bearings and `list`.

test "a long list of rivals is cut short" {
  var book = book_of(List.filled_by(9, index => "Gate {index}"))
  expect respond(edit book, "gate 10 2") == :refuse(
    "\"gate\" could be Gate 0 or Gate 1 or Gate 2 or Gate 3 or Gate 4 or Gate 5 or 3 more"
  )
}

test "list shows every bearing, and then the report" {
  var book = example_log(["tower 22.5 2", "north 132:30 3"])
  expect answer(edit book, each("list", " LIST ")) == """
    #1 Water Tower 22.5° ±2.0°
    #2 North Car Park 132.5° ±3.0°
    Fix: 432068 E, 5620496 N, from 2 of 2 bearings
    Ellipse (1σ): ±153 m along 15°/195°, ±77 m across
    Set aside: none
    """
}

test "list says when the log is empty" {
  var book = example_log([])
  expect answer(edit book, "list") == "The log is empty.\nNo fix: it takes at least two bearings."
}

// `strike` and `correct`.

test "a struck bearing stays listed, and has no part in the report" {
  var book = the_four()
  struck = answer(edit book, "STRIKE #2").lines().map(line => Text(line))
  expect struck[0] == "Struck #2 North Car Park 132.5° ±3.0°"
  expect struck[1].ends_with("from 2 of 3 bearings") and struck[3].starts_with("Set aside: #4 ")
  expect struck.size == 5 and struck[4].starts_with("Close call")

  expect answer(edit book, "mast 211 3").starts_with("#5 Radio Mast")
  expect answer(edit book, "list") == """
    #1 Water Tower 22.5° ±2.0°
    #2 North Car Park 132.5° ±3.0° struck
    #3 St Anne's Church 74.0° ±3.0°
    #4 Old Mill 290.0° ±2.0°
    #5 Radio Mast 211.0° ±3.0°
    Fix: 432101 E, 5620575 N, from 3 of 4 bearings
    Ellipse (1σ): ±246 m along 29°/209°, ±72 m across
    Set aside: #4 Old Mill 290.0° ±2.0° misses the ellipse by 16.0σ (limit 3σ)
    """
}

test "strike and a whole number is never a bearing, whatever the landmarks are called" {
  var book = book_of(["Junction", "Junction 14", "Strike Hill"])
  expect respond(edit book, each("Junction 14 95", "strike 47 3")) is :refuse(_)
  expect answer(edit book, "junction 14.0 95").starts_with("#1 Junction 14.0° ±95.0°\n")
  expect answer(edit book, "strike hill 47 3").starts_with("#2 Strike Hill 47.0° ±3.0°\n")
}

test "a correction replaces a bearing, and undo takes back one change at a time" {
  var book = the_four()
  expect_lines(answer(edit book, "correct 4 mill 249 2"), [
    "Corrected #4 Old Mill 249.0° ±2.0°, was Old Mill 290.0° ±2.0°",
    "Fix: 432071 E, 5620526 N, from 4 of 4 bearings",
    "Set aside: none",
  ])
  expect_lines(answer(edit book, "undo"), [
    "Restored #4 Old Mill 290.0° ±2.0°",
    "Fix: 432071 E, 5620522 N, from 3 of 4 bearings",
    "Set aside: #4 ",
  ])
  expect answer(edit book, "undo").starts_with("Took back #4 Old Mill 290.0° ±2.0°\n")
}

test "a correction brings back a struck bearing, in its place in the order" {
  var book = example_log(["tower 22.5 2", "mill 290 2", "north 132:30 3"])
  before = report.status(book)
  expect_lines(before, ["Fix: 432761 E, 5622169 N, from 2 of 3", "Set aside: #3 ", "Close call"])
  expect_lines(answer(edit book, "strike 2"), [
    "Struck #2 Old Mill 290.0° ±2.0°",
    "Fix: 432068 E, 5620496 N, from 2 of 2",
    "Set aside: none",
  ])
  expect answer(edit book, "correct 2 mill 290 2")
    == "Corrected #2 Old Mill 290.0° ±2.0°, was Old Mill 290.0° ±2.0°\n{before}"
  expect answer(edit book, "undo").starts_with("Restored #2 Old Mill 290.0° ±2.0° struck\n")
  expect answer(edit book, "strike 1")
    == "Struck #1 Water Tower 22.5° ±2.0°\nNo fix: it takes at least two bearings."
}

test "a correction's bearing is never a command, and one that changes nothing can be undone" {
  var book = log_of(example_landmarks + named(["Strike Hill"]), ["tower 22.5 2"])
  (tower, hill) = ("Water Tower 22.5° ±2.0°", "Strike Hill 47.0° ±3.0°")
  expect answer(edit book, "correct 1 strike 47 3")
    .starts_with("Corrected #1 {hill}, was {tower}\n")
  expect respond(edit book, "correct 1 undo") == :refuse("something is missing. {form}")
  expect answer(edit book, "correct 1 strike 47 3").starts_with("Corrected #1 {hill}, was {hill}\n")
  expect answer(edit book, "undo").starts_with("Restored #1 {hill}\n")
  expect answer(edit book, "undo").starts_with("Restored #1 {tower}\n")
}

test "a refused command says why, and leaves nothing to undo" {
  var book = the_four()
  _ = answer(edit book, "strike 2")
  (line, why) = each(
    ("strike", "the number is missing, as in: strike 2"),
    ("strike 0", "there's no bearing #0 in the log"),
    ("strike 5", "there's no bearing #5 in the log"),
    ("strike 18446744073709551617", "there's no bearing #18446744073709551617 in the log"),
    ("strike 2", "#2 is already struck"),
    ("strike 1 3", "strike takes just a number, but \"3\" follows it"),
    ("correct", "the number is missing, as in: correct 2 tower 47.5 3"),
    ("correct 1", "something is missing. {form}"),
    ("correct 5 mill 249 2", "there's no bearing #5 in the log"),
    ("correct 1 park 20 2", "\"park\" could be North Car Park or South Car Park"),
    ("correct 1 tower 20 0", "\"0\" isn't an accuracy from 0.1 to 180 degrees. {form}"),
  )
  expect respond(edit book, line) == :refuse(why)
  expect answer(edit book, "undo")
    == "Restored #2 North Car Park 132.5° ±3.0°\n{report.status(the_four())}"
}

// `undo`.

test "undo takes back the last bearing, and shows the fix as it was" {
  var book = Logbook(placed(["South,0,-1000", "West,-3000,0", "Undo Farm,1000,1000"]))
  for line in ["south 0 2", "west 90 1"] { _ = respond(edit book, line) }
  before = report.status(book)

  expect respond(edit book, "undo 228 2") is :show(logged) and logged.starts_with("#3 Undo Farm")
  expect report.status(book) != before
  expect respond(edit book, " Undo ") == :show("Took back #3 Undo Farm 228.0° ±2.0°\n{before}")
}

test "undo is refused in an empty log" {
  var book = example_log([])
  expect respond(edit book, "undo") == :refuse("there's no bearing to take back")
}

// `reload`.

test "reload counts a single landmark" {
  var book = example_log([])
  LandmarkSource.load.answer_next(:loaded(book.landmarks[..1]))
  expect answer(edit book, " Reload ")
    == "Reloaded 1 landmark.\nNo fix: it takes at least two bearings."
}

test "a reload whose read is interrupted is refused" {
  var book = the_four()
  LandmarkSource.load.answer_next(each(:timed_out, :canceled, :malformed))
  expect respond(edit book, "reload")
    == :refuse("the landmarks weren't reloaded: the read was interrupted")
  expect book == the_four()
}
