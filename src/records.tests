import ./angles
import ./fixtures { book_of, named }

fn entry(landmark: Size) -> Entry { Entry { landmark, bearing: 225, accuracy: 20 } }

// The log that the changes make, and its file. Any that it doesn't allow are left out.
fn hunt(names: [Text], changes: [Change]) -> (Logbook, Text) {
  var book = book_of(names), text = Text(heading)
  for change in changes {
    if not book.allows(change) { continue }
    text.add(line(record_of(book, change)))
    book.apply(change)
  }

  (book, text)
}

fn reopen(names: [Text], contents: [u8]) -> Logbook {
  read(named(names), contents[..intact_size(contents)])
}

fn problem(names: [Text], contents: [u8]) -> Text {
  _ = reopen(names, contents) catch e { return e.message }
  "none"
}

test "a hunt is saved as README.md shows" {
  corrected = Entry { landmark: 1, bearing: 3599, accuracy: 1 }
  (_, text) =
    hunt(["Water Tower", "Old Mill"], [:add(entry(0)), :strike(0), :correct(0, corrected), :undo])
  expect text.lines() == [
    "foxlog hunt, format 1",
    `{"change":"add","number":1,"landmark":"Water Tower","bearing":22.5,"accuracy":2.0}`,
    `{"change":"strike","number":1}`,
    `{"change":"correct","number":1,"landmark":"Old Mill","bearing":359.9,"accuracy":0.1}`,
    `{"change":"undo"}`,
  ]
}

type Few = Int where 0 <= it <= 2
type Step = add(Few, angles.Bearing, angles.Accuracy) | strike(Few) | correct(Few, Few) | undo
type Steps = List<Step> where it.size <= 30

fn changes_in(steps: [Step]) -> List<Change> {
  steps.map(step => match step {
    :add(landmark, bearing, accuracy) => Change.add(Entry { landmark, bearing, accuracy })
    :strike(index) => Change.strike(index)
    :correct(index, landmark) => Change.correct(index, entry(landmark))
    :undo => Change.undo
  })
}

test "a hunt reads back, with all that undo needs, whatever its names" (steps: Steps, odd: Text) {
  names: List<Text> = ["Mill", "The \"Mill\" \\ \{café}", odd]
  if names[..2].has(odd) { return }
  (book, text) = hunt(names, changes_in(steps))
  expect reopen(names, text) == book
}

test "a name may go just if no undo could bring it back" (steps: Steps) {
  var (book, text) = hunt(["Old Mill", "Tower", "Mast"], changes_in(steps))
  var is_needed = false
  while not book.entries.is_empty() {
    if book.entries.any(logged => logged.landmark == 0) { is_needed = true }
    book.apply(:undo)
  }

  expect problem(["Mast", "Old Mill Farm", "old mill", "Öld Mill", "Tower"], text)
    == if is_needed {
      "the hunt needs landmarks that are no longer listed: \"Old Mill\""
    } else {
      "none"
    }
}

type Picks = List<Few> where it.size <= 5

test "a log takes a new list just if its file opens with it, and they then agree" (
  steps: Steps,
  picks: Picks,
) {
  names: List<Text> = ["Old Mill", "Tower", "Mast"]
  (book, text) = hunt(names, changes_in(steps))
  edited = Set.of(picks).keys().map(index => names[index]) + ["old mill", "Tower Farm"]
  moved = book.with_landmarks(named(edited)) catch _ {
    expect problem(edited, text).starts_with("the hunt needs landmarks")
    return
  }

  expect moved == reopen(edited, text)
}

test "each name that has gone is named once" {
  (_, text) = hunt(["A", "B", "C"], [0, 1, 0, 2].map(landmark => Change.add(entry(landmark))))
  expect problem(["B"], text).ends_with("listed: \"A\", \"C\"")
}

test "a line that makes no sense is refused, wherever it is, and even if it's undone" {
  (_, start) = hunt(["Mill"], [:add(entry(0)), :strike(0)])
  good = `{"change":"add","number":2,"landmark":"Mill","bearing":22.5,"accuracy":2.0}`
  expect problem(["Mill"], "{start}{good}\n") == "none"

  bad = each(
    "nonsense",
    "",
    Text(good.trim_suffix("}")),
    "{good}{good}",
    good.replace("add", "drop"),
    good.replace("}", `,"note":1}`),
    good.replace(`"number":2`, `"number":1`),
    good.replace(`"number":2`, `"number":3`),
    good.replace("add", "correct"),
    good.replace("22.5", "360.0"),
    good.replace("22.5", "22.55"),
    good.replace("2.0", "0.0"),
    `{"change":"strike","number":0}`,
    `{"change":"strike","number":1}`,
    `{"change":"strike","number":9223372036854775807}`,
  )
  expect problem(["Mill"], "{start}{bad}\n{each("", line(:undo))}") == "line 4 makes no sense"
  expect problem(["Mill"], "{heading}{line(:undo)}") == "line 2 makes no sense"
}

// Values for a member, or for a whole line. Each is JSON, but for the last's encoding.
fn any_json() -> List<u8> {
  each<List<u8>>(
    copy each("2", "74.25", "-1", "1e999", "null", "true", "[]", " \{} \r").bytes,
    copy each(`"add"`, `"Mill"`, `"\ud800"`, `{"a":1,"a":2}`).bytes,
    concat(["[".repeat(500), "]".repeat(500)]),
    concat(["\"Caf", [u8(0xe9)], "\""]),
  )
}

test "a last line that's complete JSON is kept, and means the same without its newline" {
  (_, start) = hunt(["Mill"], [:add(entry(0))])
  good = `{"change":"add","number":2,"landmark":"Mill","bearing":22.5,"accuracy":3.0}`
  (before, some(after)) = good.cut_text(each(good, `"add"`, "2", `"Mill"`, "22.5", "3.0"))
    else panic("the line has that part")

  unended = concat([start, before, any_json(), after])
  expect intact_size(unended) == unended.size
  expect problem(["Mill"], unended) == problem(["Mill"], concat([unended, "\n"]))
}

test "another kind of file isn't a hunt log" {
  text = each("name,east,north\nMill,0,0\n", "hello", "\n", "foxlog hunt, format 12\n")
  expect problem(["Mill"], text) == "it isn't a hunt log"
}

// What a crash can leave of a write: it's cut anywhere, and zeros may stand for either end of it.
fn torn_forms(written: [u8]) -> List<List<u8>> {
  var forms = List<List<u8>>()
  for size in 0..=written.size {
    for split in 0..=size {
      forms.push(concat([written[..split], List.filled(size - split, u8(0))]))
      forms.push(concat([List.filled(split, u8(0)), written[split..size]]))
    }
  }

  forms
}

test "however the last line is torn, its change is there whole or not at all" {
  names: List<Text> = ["Café", "Café Royal"]
  earlier = List.filled(12, Change.add(entry(0)))
  change = each(Change.add(entry(1)), Change.strike(11), Change.correct(0, entry(1)), Change.undo)
  (before, start) = hunt(names, earlier)
  (after, whole) = hunt(names, earlier + [change])
  written = whole.bytes[start.size..]
  for form in torn_forms(written) {
    contents = concat([start, form])
    is_whole = form == written or form == written[..written.size - 1]
    expect reopen(names, contents) == if is_whole { after } else { before }

    intact = contents[..intact_size(contents)]
    expect concat([intact, missing_end(intact)]) == if is_whole { whole.bytes } else { start.bytes }
  }
}

test "a torn heading starts a new hunt" {
  for form in torn_forms(heading) {
    expect reopen(["Mill"], form).entries.is_empty()
    intact = form[..intact_size(form)]
    expect concat([intact, missing_end(intact)]) == heading.bytes
  }
}

test "a crash doesn't explain a torn line in the middle, or a file of zeros" {
  (_, start) = hunt(["Mill"], [:add(entry(0))])
  torn = each(`{"change":"un`, "\u{0}\u{0}do\"}")
  expect problem(["Mill"], "{start}{torn}\n{line(:undo)}") == "line 3 makes no sense"
  expect problem(["Mill"], List.filled(start.size, u8(0))) == "it isn't a hunt log"
}
