// One bearing as the operator types it: LANDMARK BEARING ACCURACY.
import unicode
import ./angles { Accuracy, Bearing }
import ./landmarks { Landmark }
import ./matching { Typed }

pub data Call { fragment: Text, bearing: Bearing, accuracy: Accuracy, typed_bearing: Text }

pub type Mistake = incomplete | bad_bearing(Text) | bad_accuracy(Text)

// Takes an angle off the end of the words. It's two words if its minutes stand apart, as in 47 30'.
fn pop_angle(edit words: List<Str>) -> Text {
  last = words.pop() else fail Mistake.incomplete
  if not (last.strip_suffix("'") is some(minutes) and minutes.to_float() is not none) {
    return last
  }

  degrees = words.pop() else fail Mistake.incomplete
  "{degrees.trim_suffix("°").trim_suffix("d")}°{last}"
}

// The line is read from its end, since a landmark's name may have numbers in it.
pub fn parse(line: Str) -> Call {
  var words = unicode.words(line).list()
  accuracy_text = pop_angle(edit words)
  if words.last() is some("±" | "+-" | "+/-") { _ = words.pop() }
  with_bearing = copy words
  bearing_text = pop_angle(edit words)
  if words.is_empty() { fail Mistake.incomplete }

  Call {
    fragment: words.join(" "),
    bearing: angles.parse_bearing(bearing_text) else fail Mistake.bad_bearing(bearing_text),
    accuracy: angles.parse_accuracy(accuracy_text) else fail Mistake.bad_accuracy(accuracy_text),
    typed_bearing: with_bearing[words.size..].join(" "),
  }
}

// The bearing could be the rest of a name that fits, and then the accuracy is really the bearing.
pub fn Call.may_lack_accuracy(self, known: [Landmark]) -> Bool {
  claim result
    == (not has_word(@fragment, @typed_bearing) and any landmark in known {
      has_word(landmark.name, @typed_bearing)
        and Typed(@fragment).fit(landmark.name) is not :not_at_all
    })

  not has_word(@fragment, @typed_bearing)
    and name_with_word(known, @fragment, @typed_bearing) is not none
}

const punctuation = ascii_set(",;()[]#")

// Words are split at spaces. Their case doesn't count, and nor does punctuation round them.
fn has_word(name: Str, word: Str) -> Bool {
  unicode.words(name).any(each_word => each_word.trim_chars(punctuation).equals_no_case_ascii(word))
}

// Of the names that fit the fragment at all and have the word, the first that fits best.
pub fn name_with_word(landmarks: [Landmark], fragment: Str, word: Str) -> Text? {
  typed = Typed(fragment)
  rivals = landmarks.filter(landmark => {
    has_word(landmark.name, word) and typed.fit(landmark.name) is not :not_at_all
  })

  rivals.max_by(landmark => Int(typed.fit(landmark.name)))?.name
}
