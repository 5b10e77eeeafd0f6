import ./angles
import ./fixtures { named }
import ./logbook { Change, Entry }
import ./saved_hunts { entry, hunt, problem, reopen }

type Few = Int where 0 <= it <= 2
type Step = add(Few, angles.Bearing, angles.Accuracy) | strike(Few) | correct(Few, Few) | undo
type Steps = List<Step> where it.size <= 30
type Picks = List<Few> where it.size <= 5

fn changes_in(steps: [Step]) -> List<Change> {
  steps.map(step => match step {
    :add(landmark, bearing, accuracy) => Change.add(Entry { landmark, bearing, accuracy })
    :strike(index) => Change.strike(index)
    :correct(index, landmark) => Change.correct(index, entry(landmark))
    :undo => Change.undo
  })
}

test "a hunt reads back, with all that undo needs, whatever its names" (steps: Steps, odd: Text) {
  names: List<Text> = ["Mill", "The \"Mill\" \\ \{café}", odd]
  if names[..2].has(odd) { return }
  (book, text) = hunt(names, changes_in(steps))
  expect reopen(names, text) == book
}

test "a name may go just if no undo could bring it back" (steps: Steps) {
  var (book, text) = hunt(["Old Mill", "Tower", "Mast"], changes_in(steps))
  var is_needed = false
  while not book.entries.is_empty() {
    if book.entries.any(logged => logged.landmark == 0) { is_needed = true }
    book.apply(:undo)
  }

  expect problem(["Mast", "Old Mill Farm", "old mill", "Öld Mill", "Tower"], text)
    == if is_needed {
      "the hunt needs landmarks that are no longer listed: \"Old Mill\""
    } else {
      "none"
    }
}

test "a log takes a new list just if its file opens with it, and they then agree" (
  steps: Steps,
  picks: Picks,
) {
  names: List<Text> = ["Old Mill", "Tower", "Mast"]
  (book, text) = hunt(names, changes_in(steps))
  edited = Set.of(picks).keys().map(index => names[index]) + ["old mill", "Tower Farm"]
  moved = book.with_landmarks(named(edited)) catch _ {
    expect problem(edited, text).starts_with("the hunt needs landmarks")
    return
  }

  expect moved == reopen(edited, text)
}

test "each name that has gone is named once" {
  (_, text) = hunt(["A", "B", "C"], [0, 1, 0, 2].map(landmark => Change.add(entry(landmark))))
  expect problem(["B"], text).ends_with("listed: \"A\", \"C\"")
}
