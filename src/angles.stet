// Bearings and accuracies, as the operator types them and as the log keeps them.

// A direction in tenths of a degree, clockwise from grid north.
pub type Bearing = Int where 0 <= it <= 3599

// A bearing's standard deviation, in tenths of a degree. No bearing is off by more than half a
// turn.
pub type Accuracy = Int where 1 <= it <= 1800

// Typed angles are read as seconds of arc, in which both minutes and hundredths are whole.
const seconds_per_degree = 3600
const seconds_per_tenth = 360

// Halves round away from zero.
fn nearest_tenth(seconds: Int) -> Int {
  seconds / seconds_per_tenth + seconds % seconds_per_tenth / (seconds_per_tenth / 2)
}

fn normalize(seconds: Int) -> Bearing {
  // Whole turns aside, the bearing is within half a tenth of the angle.
  claim (seconds - result * 360 + 180).floor_mod(360 * 3600) <= 360

  // From halfway between two tenths, it goes away from zero.
  claim if seconds.floor_mod(360) == 180 {
    (seconds + seconds.sign() * 180 - result * 360).floor_mod(360 * 3600) == 0
  }

  claim never panics

  nearest_tenth(seconds).floor_mod(3600)
}

// Splits a number such as 47 or 47.25 into its whole part and its hundredths. Later digits can't
// change which tenth is nearest.
fn read_number(text: Str) -> (Int, Int)? {
  (whole, fraction) = text.cut('.')
  digits = fraction else "0"
  if digits.is_empty() or not digits.bytes.all(byte => byte.is_digit()) { return none }
  hundredths = try digits.first_bytes(2).pad_end(2, '0').parse_digits(10)
  (try whole.parse_digits(10), hundredths)
}

// Reads degrees, as in 47.5 or 47.5°, or degrees and minutes, as in 47°30', 47d30 or 47:30.
fn read_seconds(text: Str) -> Int? {
  marked = text.replace("°", "d").replace(":", "d")
  (degrees_text, rest) = marked.cut('d')
  (degrees, hundredths) = try read_number(degrees_text)
  whole_seconds = try degrees.checked_mul(seconds_per_degree)
  minutes_text = rest else ""
  if minutes_text.is_empty() { return whole_seconds.checked_add(hundredths * 36) }

  // A tenth is six minutes, so a fraction of a minute can't change which is nearest either.
  (minutes, _) = try read_number(minutes_text.trim_suffix("'"))
  if degrees_text.has('.') or minutes >= 60 { return none }
  whole_seconds.checked_add(minutes * 60)
}

// An angle below 0 or from 360 up is brought round the compass.
pub fn parse_bearing(text: Str) -> Bearing? {
  if text.strip_prefix("-") is some(magnitude) { return normalize(-(try read_seconds(magnitude))) }
  normalize(try read_seconds(text))
}

// The angle may come after ±, +- or +/-.
pub fn parse_accuracy(text: Str) -> Accuracy? {
  angle =
    text.strip_prefix("±") else text.strip_prefix("+-") else text.strip_prefix("+/-") else text
  Accuracy.of(nearest_tenth(try read_seconds(angle)))
}

pub fn to_radians(tenths: Size) -> F64 { (F64(tenths) / 10.0).to_radians() }

pub fn show(tenths: Size) -> Text { "{tenths / 10}.{tenths % 10}°" }
