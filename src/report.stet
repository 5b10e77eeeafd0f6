// What the log prints.
import ./angles
import ./ellipses { Ellipse, Fix }
import ./geometry { Ray }
import ./logbook { Logbook }
import ./screening { Solution }

// A bearing without its number.
pub fn bearing(book: Logbook, index: Size) -> Text {
  logged = book.entries[index]
  name = book.landmarks[logged.landmark].name
  "{name} {angles.show(logged.bearing)} ±{angles.show(logged.accuracy)}"
}

// Entries are numbered from 1.
pub fn entry(book: Logbook, index: Size) -> Text {
  claim result.starts_with("#{index + 1} ")

  "#{index + 1} {bearing(book, index)}"
}

pub fn listed(book: Logbook, index: Size) -> Text {
  if book.entries[index].is_struck { "{entry(book, index)} struck" } else { entry(book, index) }
}

// Every bearing in order, and then the report.
pub fn list(book: Logbook) -> Text {
  claim result.ends_with(status(book))

  if book.entries.is_empty() { return "The log is empty.\n{status(book)}" }
  lines = List.filled_by(book.entries.size, index => listed(book, index))
  "{lines.join("\n")}\n{status(book)}"
}

// Adding 0 turns -0 into 0.
fn whole(number: F64) -> Text { (number.round() + 0.0).to_fixed(0) }

fn length(metres: F64) -> Text {
  if metres < 9.95 { metres.to_fixed(1) } else { whole(metres) }
}

fn ellipse(shape: Ellipse) -> Text {
  heading = shape.heading.round().floor_mod(180.0)
  along = "±{length(shape.semi_major)} m along {whole(heading)}°/{whole(heading + 180.0)}°"
  "Ellipse (1σ): {along}, ±{length(shape.semi_minor)} m across"
}

fn reason(fix: Fix, ray: Ray) -> Text {
  // A bearing is said to miss or to point away just when it does, and otherwise to waver.
  claim result.starts_with(match (screening.passes(fix, ray), screening.points_away(fix, ray)) {
    (true, false) => "wavers: "
    (true, true) => "points away from the fix, so ask "
    (false, true) => "points away from the fix, and misses "
    (false, false) => "misses "
  })

  is_away = ray.points_away_from(fix.position)
  if not (fix.miss(ray) > screening.max_miss) {
    if is_away {
      return "points away from the fix, so ask the team to check it"
    }

    return "wavers: it passes this ellipse, but spoils the fix once it's let in"
  }

  // This rounds up, so that a miss just over the limit isn't shown as equal to it.
  sigmas = ((fix.miss(ray) * 10.0).ceil() / 10.0).to_fixed(1)
  how = if is_away { "points away from the fix, and misses" } else { "misses" }
  "{how} the ellipse by {sigmas}σ (limit {screening.max_miss}σ)"
}

fn summary(solution: Solution) -> Text {
  claim result.starts_with("Fix: ")

  place = "{whole(solution.fix.position.x)} E, {whole(solution.fix.position.y)} N"
  used_count = solution.used.count(is_used => is_used)
  "Fix: {place}, from {used_count} of {solution.used.size} bearings"
}

fn set_aside_line(book: Logbook, fix: Fix, index: Size) -> Text {
  // The number and the reason are that bearing's own.
  claim result.starts_with("Set aside: #{index + 1} ")
  claim result.ends_with(reason(fix, book.ray(book.entries[index])))

  "Set aside: {entry(book, index)} {reason(fix, book.ray(book.entries[index]))}"
}

fn unused(used: [Bool]) -> List<Size> {
  claim result == range_list(0, used.size).filter(index => not used[index])

  var indexes = List<Size>()
  for index, is_used in used {
    if not is_used { indexes.push(index) }
  }

  indexes
}

// The long half-axis is longer than the range to even the furthest landmark whose bearing is used.
fn is_poor(book: Logbook, solution: Solution) -> Bool {
  require solution.used.size == book.unstruck().size
  claim result == every place, index in book.unstruck() {
    if solution.used[place] {
      solution.fix.ellipse().semi_major
        > (solution.fix.position - book.ray(book.entries[index]).origin).length()
    }
  }

  semi_major = solution.fix.ellipse().semi_major
  for place, index in book.unstruck() {
    range = book.ray(book.entries[index]).range(solution.fix.position)
    if solution.used[place] and not (semi_major > range) { return false }
  }

  true
}

fn solved(book: Logbook, solution: Solution) -> List<Text> {
  require solution.used.size == book.unstruck().size

  // The solution's fix and ellipse come first. Then each bearing that it leaves out has one line,
  // in order, and no other has. Then comes a close call, and last the warning of a poor fix.
  spec left_out = range_list(0, book.unstruck().size).filter(place => not solution.used[place])
  spec verdicts_end = 2 + max(left_out.size, 1)
  spec warning_row = verdicts_end + if solution.is_contested { 1 } else { 0 }
  claim result.size == warning_row + if is_poor(book, solution) { 1 } else { 0 }
  claim result[0] == summary(solution) and result[1] == ellipse(solution.fix.ellipse())
  claim every row, place in left_out {
    result[2 + row] == set_aside_line(book, solution.fix, book.unstruck()[place])
  }

  claim if left_out.is_empty() { result[2] == "Set aside: none" }
  claim if solution.is_contested { result[verdicts_end].starts_with("Close call: ") }
  claim if is_poor(book, solution) { result[warning_row].starts_with("Poor fix: ") }

  var lines: List<Text> = [summary(solution), ellipse(solution.fix.ellipse())]
  aside = unused(solution.used)
  unstruck = book.unstruck()
  lines.append(aside.map(place => set_aside_line(book, solution.fix, unstruck[place])))
  if aside.is_empty() { lines.push("Set aside: none") }
  if solution.is_contested {
    lines.push("Close call: another choice of bearings fits about as well, so ask for more.")
  }

  if is_poor(book, solution) {
    lines.push("Poor fix: these bearings hardly give a distance, so ask for one from the side.")
  }

  lines
}

// The fix, its ellipse and the bearings that are set aside, or else why there's no fix.
pub fn status(book: Logbook) -> Text {
  claim if book.solve() is :solved(solution) { result == solved(book, solution).join("\n") }
  claim result.starts_with("No fix") == (book.solve() is not :solved(_))
  claim (result == "No fix: it takes at least two bearings.")
    == (book.entries.count(logged => not logged.is_struck) < 2)

  match book.solve() {
    :solved(solution) => solved(book, solution).join("\n")
    :too_few => "No fix: it takes at least two bearings."
    :no_crossing => "No fix: the bearings don't agree on a crossing ahead of two landmarks."
  }
}
