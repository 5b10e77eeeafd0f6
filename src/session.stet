// What each line that the operator enters does.
import printf
import ./calls { Mistake }
import ./commands { Command, Numbered }
import ./forgotten_accuracy { BearingInName, may_lack_accuracy }
import ./hunt_file { Journal }
import ./landmark_file { LandmarkSource }
import ./logbook { Change, Entry, Logbook, NotPicked }
import ./picking
import ./records
import ./report

pub type Reply = nothing | show(Text) | refuse(Text)

// The change may be in the file or not. Neither an answer nor a refusal would be true, so the run
// has to stop.
pub data InDoubt { why: Text }

pub InDoubt is Shown {
  fn text(self) -> Text {
    "{@why}. The last change may or may not have been saved, so start again and check the list"
  }
}

data Refusal { why: Text }

const max_rivals_shown = 6
const form = "Enter LANDMARK BEARING ACCURACY, as in: tower 47.5 3"

pub fn greeting(book: Logbook, can_complete: Bool) -> Text {
  loaded = book.landmarks.size.with_noun("landmark", "landmarks")
  tab = if can_complete { "Tab completes a name, " } else { "" }
  others = "Or enter list, reload, strike NUMBER, or correct NUMBER LANDMARK BEARING ACCURACY."
  keys = "{tab}undo takes back the last change, and Ctrl-D ends."
  "Fox Hunt Log, with {loaded}.\n{form}\n{others}\n{keys}\n"
}

// What's printed before the first line is read, if the log already has bearings.
pub fn resumed(book: Logbook) -> Text? {
  if book.entries.is_empty() { none } else { "Resumed:\n{report.list(book)}\n" }
}

// What Tab may put in place of the text before the cursor: a name, and a space for the bearing.
pub fn completions(book: Logbook, typed: Str) -> List<Text> {
  picking.completions(book.landmarks, typed).map(index => "{book.landmarks[index].name} ")
}

// What was typed may have come through a pipe, so it mustn't be able to control the terminal.
fn quote(typed: Str) -> Text { "\"{printf.replace_control_chars(typed)}\"" }

fn explain_mistake(mistake: Mistake) -> Text {
  match mistake {
    :incomplete => "something is missing. {form}"
    :bad_bearing(typed) => "{quote(typed)} isn't a bearing, such as 47.5 or 47:30. {form}"
    :bad_accuracy(typed) => "{quote(typed)} isn't an accuracy from 0.1 to 180 degrees. {form}"
  }
}

fn explain_pick(problem: NotPicked) -> Text {
  if problem.rivals.is_empty() { return "no landmark matches {quote(problem.fragment)}" }
  shown = problem.rivals.first_items(max_rivals_shown)
  more = if problem.rivals.size > shown.size {
    " or {problem.rivals.size - shown.size} more"
  } else {
    ""
  }

  "{quote(problem.fragment)} could be {shown.join(" or ")}{more}"
}

// The bearing that the text gives, if it can be read and picks a landmark, and the bearing couldn't
// be the rest of any name that fits.
spec fn entry_in(book: Logbook, text: Str) -> Entry? {
  if calls.parse(text) returns call
      and picking.pick(book.landmarks, call.fragment) is :one(landmark)
      and not may_lack_accuracy(call, book.landmarks) {
    Entry { landmark, bearing: call.bearing, accuracy: call.accuracy }
  } else {
    none
  }
}

fn read_entry(book: Logbook, text: Str) -> Entry {
  claim if entry_in(book, text) is some(entry) { succeeds and result == entry } else { fails }

  call = calls.parse(text) catch mistake { fail Refusal { why: explain_mistake(mistake) } }
  book.entry_for(call) catch e {
    fail Refusal {
      why: match e {
        NotPicked(problem) => explain_pick(problem)
        BearingInName(doubt) => "{doubt}"
      },
    }
  }
}

// The index of the bearing that has the number, if there is one.
spec fn index_in(book: Logbook, target: Numbered) -> Size? {
  if target.digits.parse_digits(10) is some(number) and 1 <= number <= book.entries.size {
    Size(number - 1)
  } else {
    none
  }
}

fn read_index(book: Logbook, target: Numbered, example: Str) -> Size {
  claim if index_in(book, target) is some(index) { succeeds and result == index } else { fails }

  if target.digits.parse_digits(10) is some(number) and 1 <= number <= book.entries.size {
    return number - 1
  }

  if target.digits.is_empty() {
    fail Refusal { why: "the number is missing, as in: {example}" }
  }

  fail Refusal { why: "there's no bearing #{target.digits} in the log" }
}

fn read_strike(book: Logbook, target: Numbered) -> Change {
  index = read_index(book, target, "strike 2")
  if not target.rest.is_empty() {
    fail Refusal { why: "strike takes just a number, but {quote(target.rest)} follows it" }
  }

  if book.entries[index].is_struck { fail Refusal { why: "#{index + 1} is already struck" } }
  :strike(index)
}

fn read_correction(book: Logbook, target: Numbered) -> Change {
  index = read_index(book, target, "correct 2 tower 47.5 3")
  :correct(index, read_entry(book, target.rest))
}

fn read_undo(book: Logbook) -> Change {
  if book.entries.is_empty() { fail Refusal { why: "there's no bearing to take back" } }
  :undo
}

// The change that the line asks for, unless it has to be refused.
spec fn change_in(book: Logbook, line: Str) -> Change? {
  match commands.parse(line) {
    :blank | :list | :reload => none
    :undo => if book.entries.is_empty() { none } else { :undo }
    :strike(target) => {
      index = try index_in(book, target)
      if target.rest.is_empty() and not book.entries[index].is_struck {
        :strike(index)
      } else {
        none
      }
    }
    :correct(target) => :correct(try index_in(book, target), try entry_in(book, target.rest))
    :bearing => :add(try entry_in(book, line))
  }
}

// Makes the change, and says what it did.
fn carry_out(edit book: Logbook, change: Change) -> Text {
  claim book.follows(old book, change)

  match change {
    :add(_) => {
      book.apply(change)
      report.entry(book, book.entries.size - 1)
    }
    :strike(index) => {
      book.apply(change)
      "Struck {report.entry(book, index)}"
    }
    :correct(index, _) => {
      was = report.bearing(book, index)
      book.apply(change)
      "Corrected {report.entry(book, index)}, was {was}"
    }
    :undo if book.edits.last() is some(:replaced(index, _)) => {
      book.apply(change)
      "Restored {report.listed(book, index)}"
    }
    :undo => {
      removed = report.entry(book, book.entries.size - 1)
      book.apply(change)
      "Took back {removed}"
    }
  }
}

fn refuse_reload(why: Str) -> Reply { :refuse("the landmarks weren't reloaded: {why}") }

fn reload(edit book: Logbook) -> Reply {
  known = match LandmarkSource.load() {
    :loaded(listed) => listed
    :failed(why) => return refuse_reload(why)
    :timed_out | :canceled | :malformed => return refuse_reload("the read was interrupted")
  }

  book = book.with_landmarks(known) catch e { return refuse_reload("{e}") }
  :show("Reloaded {known.size.with_noun("landmark", "landmarks")}.\n{report.status(book)}")
}

pub fn respond(edit book: Logbook, line: Str) -> Reply {
  // A line that isn't answered leaves the log as it was.
  claim if fails or result is :refuse(_) { identical(book, old book) }

  spec command = commands.parse(line)
  claim command is :reload or identical(book.landmarks, old book.landmarks)
  claim if command is :blank {
    succeeds and result is :nothing and identical(book, old book)
  }

  claim if command is :list {
    succeeds and result == :show(report.list(book)) and identical(book, old book)
  }

  // The list is read once for a reload, and for no other line. It takes the old one's place just
  // if it has every name that the hunt needs, and nothing is saved.
  claim LandmarkSource.load.calls.size == if command is :reload { 1 } else { 0 }
  claim if command is :reload {
    succeeds and Journal.save never called and book.is_same_hunt(old book)
  }

  claim every LandmarkSource.load() returned read {
    if read is :loaded(known) and (old book).can_use(known) {
      succeeds and result is :show(_) and identical(book.landmarks, known)
    } else {
      succeeds and result is :refuse(_)
    }
  }

  // Any other line saves just the change that it asks for, once. That's made and answered just if
  // it was saved, and refused just if it's known not to be.
  claim before Journal.save(record) {
    change_in(old book, line) is some(change) and record == records.record_of(old book, change)
  }

  claim if change_in(old book, line) is some(change) {
    Journal.save.calls.size == 1
      and if Journal.save returned :saved {
        succeeds and result is :show(_) and book.follows(old book, change)
      } else if Journal.save returned :failed(_) {
        succeeds and result is :refuse(_)
      } else {
        fails
      }
  } else {
    command is :blank | :list | :reload or (succeeds and result is :refuse(_))
  }

  // The answer ends with the report on the log as it now stands.
  claim if succeeds and result is :show(text) { text.ends_with(report.status(book)) }

  change = match commands.parse(line) {
    :blank => return :nothing
    :list => return :show(report.list(book))
    :reload => return reload(edit book)
    :undo => read_undo(book)
    :strike(target) => read_strike(book, target)
    :correct(target) => read_correction(book, target)
    :bearing => Change.add(read_entry(book, line))
  } catch refusal {
    return :refuse(refusal.why)
  }

  match Journal.save(records.record_of(book, change)) {
    :saved => {}
    :failed(why) => return :refuse("the change couldn't be saved: {why}")
    :in_doubt(why) => fail InDoubt { why }
    :timed_out | :canceled | :malformed => fail InDoubt { why: "the save was interrupted" }
  }

  done = carry_out(edit book, change)
  :show("{done}\n{report.status(book)}")
}
