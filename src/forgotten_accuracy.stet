// Catches a line whose accuracy may have been forgotten.
//
// With a landmark called Junction 14, `junc 14 95` reads as 14° ±95°, but it more likely means 95°
// from there. So a line is refused if its bearing could be the rest of a name that fits.
import unicode
import ./angles
import ./calls { Call }
import ./landmarks { Landmark }
import ./matching { Typed }

// `name` has the bearing as one of its words. `retyped` is the same bearing, as no name that fits
// has it.
pub data BearingInName { bearing: Text, name: Text, retyped: Text }

pub BearingInName is Shown {
  fn text(self) -> Text {
    doubt = "{@bearing} is part of the name \"{@name}\", so the accuracy may be missing"
    "{doubt}. If the bearing is {@bearing}, type it as {@retyped}"
  }
}

const punctuation = ascii_set(",;()[]#")

// Words are split at spaces. Their case doesn't count, and nor does punctuation round them.
fn has_word(name: Str, word: Str) -> Bool {
  unicode.words(name).any(each_word => each_word.trim_chars(punctuation).equals_no_case_ascii(word))
}

// The bearing is a word of a name that fits, and isn't a word of the name as it was typed.
pub spec fn may_lack_accuracy(call: Call, known: [Landmark]) -> Bool {
  not has_word(call.fragment, call.typed_bearing) and any landmark in known {
    has_word(landmark.name, call.typed_bearing)
      and Typed(call.fragment).fit(landmark.name) is not :not_at_all
  }
}

// Of the names that fit the fragment at all and have the word, the first that fits best.
fn name_with_word(landmarks: [Landmark], fragment: Str, word: Str) -> Text? {
  typed = Typed(fragment)
  rivals = landmarks.filter(landmark => {
    has_word(landmark.name, word) and typed.fit(landmark.name) is not :not_at_all
  })

  rivals.max_by(landmark => Int(typed.fit(landmark.name)))?.name
}

pub fn bearing_in_name(call: Call, known: [Landmark]) -> BearingInName? {
  claim (result is not none) == may_lack_accuracy(call, known)

  if has_word(call.fragment, call.typed_bearing) { return none }
  name = try name_with_word(known, call.fragment, call.typed_bearing)

  // A name may have a number such as 14.5, and then the bearing needs another digit.
  var retyped = Text(angles.show(call.bearing).trim_suffix("°"))
  while name_with_word(known, call.fragment, retyped) is not none { retyped.add("0") }
  BearingInName { bearing: call.typed_bearing, name, retyped }
}
