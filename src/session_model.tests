// Compares the log with a plain model, over drawn runs of commands and reloads.
import ./fixtures { answer, placed }
import ./landmark_file { LandmarkSource }
import ./landmarks { Landmark }
import ./logbook { Entry, Logbook }
import ./report
import ./session { respond }

const first_list: List<Landmark> = placed(["South,0,-1000", "West,-3000,0", "Undo Farm,1000,1000"])

type Team = south | west | farm | nowhere
type Number = Int where 0 <= it <= 4

type Step =
  | call(Team, degrees: u8)
  | strike(Number)
  | correct(Number, Team, degrees: u8)
  | list
  | reload(without: Team, first: Number, shift: u8)
  | unreadable_reload
  | mistyped
  | blank
  | undo

type Steps = List<Step> where it.size <= 20

// The model's log has each bearing as it was typed.
data Typed { team: Team, line: Text, is_struck: Bool = false }

fn typed_call(team: Team, degrees: u8) -> Typed { Typed { team, line: "{team.name} {degrees} 5" } }

// The first list without one team's landmark, in another order, and with the first of them moved.
fn edited_list(without: Team, first: Number, shift: u8) -> List<Landmark> {
  var known = first_list
  known.retain(landmark => not landmark.name.lower_ascii().contains(without.name))
  known.swap(0, first % known.size)
  known[0].east += F64(shift)
  known
}

fn new_log(known: [Landmark], rows: [Typed]) -> Logbook {
  var book = Logbook(known)
  for row in rows { _ = answer(edit book, row.line) }
  book
}

// What a new log of the unstruck bearings reports, but with each one's own number.
fn model_report(known: [Landmark], rows: [Typed]) -> Text {
  var text = report.status(new_log(known, rows.filter(row => not row.is_struck)))
  for index, row in reverse rows {
    new_number = rows[..index + 1].count(earlier => not earlier.is_struck)
    if not row.is_struck { text = text.replace("#{new_number} ", "#{index + 1} ") }
  }

  text
}

test "whatever was changed or refused, the log is as if only the rest was typed" (steps: Steps) {
  var book = Logbook(first_list), rows = List<Typed>(), versions = List<List<Typed>>()
  var known = first_list, unlisted: List<Team> = [:nowhere]
  for step in steps {
    line: Text = match step {
      :call(team, degrees) => typed_call(team, degrees).line
      :strike(number) => "strike {number}"
      :correct(number, team, degrees) => "correct {number} {typed_call(team, degrees).line}"
      :list => "list"
      :reload(without, first, shift) => {
        LandmarkSource.load.answer_next(:loaded(edited_list(without, first, shift)))
        "reload"
      }
      :unreadable_reload => {
        LandmarkSource.load.answer_next(:failed("it's missing"))
        "reload"
      }
      :mistyped => "south 1o 5"
      :blank => " "
      :undo => "undo"
    }

    reply = respond(edit book, line)
    expect (reply is :nothing) == (step is :blank)
    expect (reply is :refuse(_)) == match step {
      :call(team, _) | :correct(_, team, _) if unlisted.has(team) => true
      :mistyped | :unreadable_reload => true
      :reload(without, _, _) =>
        (versions + [rows]).any(version => version.any(row => row.team == without))
      :strike(number) => not (1 <= number <= rows.size) or rows[number - 1].is_struck
      :correct(number, _, _) => not (1 <= number <= rows.size)
      :undo => rows.is_empty()
      :call(_, _) | :list | :blank => false
    }

    if reply is :show(text) {
      if step is not :undo | :list | :reload(_, _, _) { versions.push(rows) }
      match step {
        :call(team, degrees) => rows.push(typed_call(team, degrees))
        :strike(number) => rows[number - 1].is_struck = true
        :correct(number, team, degrees) => rows[number - 1] = typed_call(team, degrees)
        :undo => rows = versions.pop() else panic("a log with a bearing has an earlier version")
        :reload(without, first, shift) => {
          known = edited_list(without, first, shift)
          unlisted = [:nowhere, without]
        }
        :list | :unreadable_reload | :mistyped | :blank => {}
      }

      echoed = if step is :list { max(rows.size, 1) } else { 1 }
      expect text.lines()[echoed..].join("\n") == model_report(known, rows)
    }

    fresh = new_log(known, rows)
    expect book.landmarks == known
    expect book.entries == List.filled_by(rows.size, index => {
      Entry { ..fresh.entries[index], is_struck: rows[index].is_struck }
    })
  }
}
