import ./angles

fn named(names: [Str]) -> List<Landmark> {
  names.map(name => Landmark { name, east: 0.0, north: 0.0 })
}

fn entry(landmark: Size) -> Entry { Entry { landmark, bearing: 225, accuracy: 20 } }

// The log that the changes make, and its file. Any that it doesn't allow are left out.
fn hunt(names: [Str], changes: [Change]) -> (Logbook, Text) {
  var book = Logbook(named(names)), text = Text(heading)
  for change in changes {
    if not book.allows(change) { continue }
    text.add(line(record_of(book, change)))
    book.apply(change)
  }

  (book, text)
}

fn problem(names: [Str], contents: [u8]) -> Text {
  _ = read(named(names), contents) catch e { return e.message }
  "none"
}

test "a hunt is saved as README.md shows" {
  corrected = Entry { landmark: 1, bearing: 3599, accuracy: 1 }
  (_, text) =
    hunt(["Water Tower", "Old Mill"], [:add(entry(0)), :strike(0), :correct(0, corrected), :undo])
  expect text.lines() == [
    "foxlog hunt, format 1",
    `{"change":"add","number":1,"landmark":"Water Tower","bearing":22.5,"accuracy":2.0}`,
    `{"change":"strike","number":1}`,
    `{"change":"correct","number":1,"landmark":"Old Mill","bearing":359.9,"accuracy":0.1}`,
    `{"change":"undo"}`,
  ]
}

type Few = Int where 0 <= it <= 2
type Step = add(Few, angles.Bearing, angles.Accuracy) | strike(Few) | correct(Few, Few) | undo
type Steps = List<Step> where it.size <= 30

fn changes_in(steps: [Step]) -> List<Change> {
  steps.map(step => match step {
    :add(landmark, bearing, accuracy) => Change.add(Entry { landmark, bearing, accuracy })
    :strike(index) => Change.strike(index)
    :correct(index, landmark) => Change.correct(index, entry(landmark))
    :undo => Change.undo
  })
}

test "a hunt reads back, with all that undo needs, whatever its names" (steps: Steps, odd: Text) {
  names: List<Str> = ["Mill", "The \"Mill\" \\ \{café}", odd]
  if names[..2].has(odd) { return }
  (book, text) = hunt(names, changes_in(steps))
  expect read(named(names), text) == book
}

test "a name may go just if no undo could bring it back" (steps: Steps) {
  var (book, text) = hunt(["Old Mill", "Tower", "Mast"], changes_in(steps))
  var is_needed = false
  while not book.entries.is_empty() {
    if book.entries.any(logged => logged.landmark == 0) { is_needed = true }
    book.apply(:undo)
  }

  expect problem(["Mast", "Old Mill Farm", "old mill", "Öld Mill", "Tower"], text)
    == if is_needed {
      "the hunt needs landmarks that are no longer listed: \"Old Mill\""
    } else {
      "none"
    }
}

test "each name that has gone is named once" {
  (_, text) = hunt(["A", "B", "C"], [0, 1, 0, 2].map(landmark => Change.add(entry(landmark))))
  expect problem(["B"], text).ends_with("listed: \"A\", \"C\"")
}

test "a line that makes no sense is refused, wherever it is, and even if it's undone" {
  (_, start) = hunt(["Mill"], [:add(entry(0)), :strike(0)])
  good = `{"change":"add","number":2,"landmark":"Mill","bearing":22.5,"accuracy":2.0}`
  expect problem(["Mill"], "{start}{good}\n") == "none"

  bad = each(
    "nonsense",
    "",
    Text(good.trim_suffix("}")),
    "{good}{good}",
    good.replace("add", "drop"),
    good.replace("}", `,"note":1}`),
    good.replace(`"number":2`, `"number":1`),
    good.replace(`"number":2`, `"number":3`),
    good.replace("add", "correct"),
    good.replace("22.5", "360.0"),
    good.replace("22.5", "22.55"),
    good.replace("2.0", "0.0"),
    `{"change":"strike","number":0}`,
    `{"change":"strike","number":1}`,
    `{"change":"strike","number":9223372036854775807}`,
  )
  expect problem(["Mill"], "{start}{bad}\n{each("", line(:undo))}") == "line 4 makes no sense"
  expect problem(["Mill"], "{heading}{line(:undo)}") == "line 2 makes no sense"
}

test "another kind of file isn't a hunt log" {
  text = each("name,east,north\nMill,0,0\n", "hello", "\n", "foxlog hunt, format 12\n")
  expect problem(["Mill"], text) == "it isn't a hunt log"
}
