// What each line that the operator enters does.
import printf
import unicode
import ./angles
import ./calls { Call, Mistake }
import ./landmarks
import ./logbook { BearingInName, Change, Entry, Logbook, NotPicked }
import ./report

pub type Reply = nothing | show(Text) | refuse(Text)

data Refusal { why: Text }

const max_rivals_shown = 6
const form = "Enter LANDMARK BEARING ACCURACY, as in: tower 47.5 3"

pub fn greeting(book: Logbook, can_complete: Bool) -> Text {
  loaded = book.landmarks.size.with_noun("landmark", "landmarks")
  tab = if can_complete { "Tab completes a name, " } else { "" }
  keys = "{tab}undo takes back the last bearing, and Ctrl-D ends."
  "Fox Hunt Log, with {loaded}.\n{form}\n{keys}\n"
}

// What Tab may put in place of the text before the cursor: a name, and a space for the bearing.
pub fn completions(book: Logbook, typed: Str) -> List<Text> {
  if landmarks.pick(book.landmarks, typed) is :one(index) {
    return ["{book.landmarks[index].name} "]
  }

  landmarks.matches(book.landmarks, typed).map(index => "{book.landmarks[index].name} ")
}

// What was typed may have come through a pipe, so it mustn't be able to control the terminal.
fn quote(typed: Str) -> Text { "\"{printf.replace_control_chars(typed)}\"" }

fn explain_mistake(mistake: Mistake) -> Text {
  match mistake {
    :incomplete => "something is missing. {form}"
    :bad_bearing(typed) => "{quote(typed)} isn't a bearing, such as 47.5 or 47:30. {form}"
    :bad_accuracy(typed) => "{quote(typed)} isn't an accuracy from 0.1 to 180 degrees. {form}"
  }
}

fn explain_pick(problem: NotPicked) -> Text {
  if problem.rivals.is_empty() { return "no landmark matches {quote(problem.fragment)}" }
  shown = problem.rivals.first_items(max_rivals_shown)
  more = if problem.rivals.size > shown.size {
    " or {problem.rivals.size - shown.size} more"
  } else {
    ""
  }

  "{quote(problem.fragment)} could be {shown.join(" or ")}{more}"
}

fn explain_bearing_in_name(book: Logbook, call: Call) -> Text {
  name = landmarks.name_with_word(book.landmarks, call.fragment, call.typed_bearing)
    else panic("a name has the bearing in it")

  // A name may have a number such as 14.5, and then the bearing needs another digit.
  var retyped = Text(angles.show(call.bearing).trim_suffix("°"))
  while landmarks.name_with_word(book.landmarks, call.fragment, retyped) is not none {
    retyped.add("0")
  }

  doubt = "{call.typed_bearing} is part of the name {quote(name)}, so the accuracy may be missing"
  "{doubt}. If the bearing is {call.typed_bearing}, type it as {retyped}"
}

// The bearing that the text gives, if it can be read and picks a landmark, and the bearing couldn't
// be the rest of any name that fits.
spec fn entry_in(book: Logbook, text: Str) -> Entry? {
  if calls.parse(text) returns call
      and landmarks.pick(book.landmarks, call.fragment) is :one(landmark)
      and not call.may_lack_accuracy(book.landmarks) {
    Entry { landmark, bearing: call.bearing, accuracy: call.accuracy }
  } else {
    none
  }
}

fn read_entry(book: Logbook, text: Str) -> Entry {
  claim if entry_in(book, text) is some(entry) { succeeds and result == entry } else { fails }

  call = calls.parse(text) catch mistake { fail Refusal { why: explain_mistake(mistake) } }
  book.entry_for(call) catch e {
    fail Refusal {
      why: match e {
        NotPicked(problem) => explain_pick(problem)
        BearingInName(_) => explain_bearing_in_name(book, call)
      },
    }
  }
}

fn read_change(book: Logbook, line: Str) -> Change {
  spec is_undo = unicode.trim(line).lower_ascii() == "undo"

  // Undo is refused only in an empty log.
  claim if is_undo {
    if book.entries.is_empty() { fails } else { succeeds and result == :undo }
  }

  // Any other line adds just its own bearing.
  claim if not is_undo {
    if entry_in(book, line) is some(entry) { succeeds and result == :add(entry) } else { fails }
  }

  if unicode.trim(line).lower_ascii() != "undo" { return :add(read_entry(book, line)) }
  if book.entries.is_empty() { fail Refusal { why: "there's no bearing to take back" } }
  :undo
}

// Makes the change, and says what it did.
fn carry_out(edit book: Logbook, change: Change) -> Text {
  claim book.follows(old book, change)

  match change {
    :add(_) => {
      book.apply(change)
      report.entry(book, book.entries.size - 1)
    }
    :undo => {
      removed = report.entry(book, book.entries.size - 1)
      book.apply(change)
      "Took back {removed}"
    }
  }
}

pub fn respond(edit book: Logbook, line: Str) -> Reply {
  // A line that's refused leaves the log as it was.
  claim if result is :refuse(_) { identical(book, old book) }
  claim identical(book.landmarks, old book.landmarks)

  spec command = unicode.trim(line).lower_ascii()
  claim if command == "" { result is :nothing and identical(book, old book) }
  claim if command == "list" {
    result == :show(report.list(book)) and identical(book, old book)
  }

  // Any other line makes just the change that it asks for.
  claim if command is not "" | "list" {
    if read_change(old book, line) returns change {
      result is :show(_) and book.follows(old book, change)
    } else {
      result is :refuse(_)
    }
  }

  // The answer ends with the report on the log as it now stands.
  claim if result is :show(text) { text.ends_with(report.status(book)) }

  match unicode.trim(line).lower_ascii() {
    "" => :nothing
    "list" => :show(report.list(book))
    else => {
      change = read_change(book, line) catch refusal { return :refuse(refusal.why) }
      done = carry_out(edit book, change)
      :show("{done}\n{report.status(book)}")
    }
  }
}
