// One bearing as the operator types it: LANDMARK BEARING ACCURACY.
import unicode
import ./angles { Accuracy, Bearing }

pub data Call { fragment: Text, bearing: Bearing, accuracy: Accuracy, typed_bearing: Text }

pub type Mistake = incomplete | bad_bearing(Text) | bad_accuracy(Text)

// Takes an angle off the end of the words. It's two words if its minutes stand apart, as in 47 30'.
fn pop_angle(edit words: List<Str>) -> Text {
  last = words.pop() else fail Mistake.incomplete
  if not (last.strip_suffix("'") is some(minutes) and minutes.to_float() is not none) {
    return last
  }

  degrees = words.pop() else fail Mistake.incomplete
  "{degrees.trim_suffix("°").trim_suffix("d")}°{last}"
}

// The line is read from its end, since a landmark's name may have numbers in it.
pub fn parse(line: Str) -> Call {
  var words = unicode.words(line).list()
  accuracy_text = pop_angle(edit words)
  if words.last() is some("±" | "+-" | "+/-") { _ = words.pop() }
  with_bearing = copy words
  bearing_text = pop_angle(edit words)
  if words.is_empty() { fail Mistake.incomplete }

  Call {
    fragment: words.join(" "),
    bearing: angles.parse_bearing(bearing_text) else fail Mistake.bad_bearing(bearing_text),
    accuracy: angles.parse_accuracy(accuracy_text) else fail Mistake.bad_accuracy(accuracy_text),
    typed_bearing: with_bearing[words.size..].join(" "),
  }
}
