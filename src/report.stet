// What the log prints.
import ./angles
import ./logbook { Logbook }
import ./screening { Solution }
import ./stansfield { Ellipse, Fix, Ray }

// Entries are numbered from 1.
pub fn entry(book: Logbook, index: Size) -> Text {
  logged = book.entries[index]
  name = book.landmarks[logged.landmark].name
  "#{index + 1} {name} {angles.show(logged.bearing)} ±{angles.show(logged.accuracy)}"
}

// Adding 0 turns -0 into 0.
fn whole(number: F64) -> Text { (number.round() + 0.0).to_fixed(0) }

fn length(metres: F64) -> Text {
  if metres < 9.95 { metres.to_fixed(1) } else { whole(metres) }
}

fn ellipse(shape: Ellipse) -> Text {
  heading = shape.heading.round().floor_mod(180.0)
  along = "±{length(shape.semi_major)} m along {whole(heading)}°/{whole(heading + 180.0)}°"
  "Ellipse (1σ): {along}, ±{length(shape.semi_minor)} m across"
}

fn reason(fix: Fix, ray: Ray) -> Text {
  if fix.miss(ray) <= screening.max_miss {
    return "wavers: it passes this ellipse, but goes over the limit as the fix is reworked"
  }

  // This rounds up, so that a miss just over the limit isn't shown as equal to it.
  sigmas = ((fix.miss(ray) * 10.0).ceil() / 10.0).to_fixed(1)
  how = if fix.is_behind(ray) { "points away from the fix, and misses" } else { "misses" }
  "{how} the ellipse by {sigmas}σ (limit {screening.max_miss}σ)"
}

fn solved(book: Logbook, solution: Solution) -> List<Text> {
  fix = solution.fix
  place = "{whole(fix.position.x)} E, {whole(fix.position.y)} N"
  used_count = solution.used.count(is_used => is_used)
  var lines: List<Text> = [
    "Fix: {place}, from {used_count} of {book.entries.size} bearings",
    ellipse(fix.ellipse()),
  ]

  for index, logged in book.entries {
    if solution.used[index] { continue }
    lines.push("Set aside: {entry(book, index)} {reason(fix, book.ray(logged))}")
  }

  if used_count == book.entries.size { lines.push("Set aside: none") }
  if solution.is_contested {
    lines.push("Close call: another choice of bearings fits about as well, so ask for more.")
  }

  lines
}

// The fix, its ellipse and the bearings that are set aside, or else why there's no fix.
pub fn status(book: Logbook) -> Text {
  match book.solve() {
    :solved(solution) => solved(book, solution).join("\n")
    :too_few => "No fix: it takes at least two bearings."
    :no_crossing => "No fix: the bearings don't agree on a crossing ahead of two landmarks."
  }
}
