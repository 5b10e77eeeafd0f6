// Names with numbers in them, as they're typed and completed.
import random
import ./fixtures { answer, book_of, example_landmarks, named }
import ./landmarks { Landmark }
import ./logbook { Logbook }
import ./picking { values_in }
import ./session { completions, respond }

const checkpoints: List<Text> = List.filled_by(12, index => "Checkpoint {index + 1}")

const with_numbers: List<Landmark> =
  example_landmarks + named(["Mast 12", "Hill 305", "Post 07", "Junction 14/15"])

// With so few digits, one number is often part of another.
fn draw_number(edit rng: random.Rng) -> Text {
  List.filled_by(rng.between(1, 3), _ => "{rng.below(3)}").join("")
}

test "a whole number picks its name, whatever its leading zeros or its neighbours" {
  var book = Logbook(with_numbers)
  (line, logged) = each(
    ("mast 12 47 3", "Mast 12 47.0°"),
    ("post 7 47 3", "Post 07 47.0°"),
    ("junc 15 47 3", "Junction 14/15 47.0°"),
    ("hill 30 15' 3", "Hill 305 30.3°"),
  )
  expect answer(edit book, line).starts_with("#1 {logged} ±3.0°\n")
}

test "a number doesn't pick a name that has it only as part of a longer one" {
  var book = Logbook(with_numbers)
  (name, angles) =
    each(("mast 2", "47 3"), ("mast2", "47 3"), ("mast 1", "47 3"), ("hill 30", "15 3"))
  expect respond(edit book, "{name} {angles}") == :refuse("no landmark matches \"{name}\"")
}

test "a name with a longer number is no rival" {
  var book = book_of(checkpoints)
  expect respond(edit book, each("check 47 3", "check 2 95")) is :refuse(why)
    and why.starts_with("\"check\" could be ")

  (name, number) = each(("check 2", 2), ("cp2", 2), ("check 1", 1))
  expect answer(edit book, "{name} 47 3").starts_with("#1 Checkpoint {number} 47.0°")

  var masts = book_of(["Mast 1", "Mast 137"])
  expect answer(edit masts, "mast 1 137 2").starts_with("#1 Mast 1 137.0° ±2.0°\n")
}

test "a number with more leading zeros than the name's doesn't pick it" {
  var book = Logbook(with_numbers)
  expect respond(edit book, "mast 012 47 3") == :refuse("no landmark matches \"mast 012\"")
}

test "full-width digits in a name count as plain ones" {
  var book = Logbook(with_numbers)
  expect respond(edit book, "mast ２ 47 3") == :refuse("no landmark matches \"mast ２\"")
  expect answer(edit book, "mast １２ 47 3").starts_with("#1 Mast 12 47.0° ±3.0°\n")
}

test "Tab finishes a number that's begun, and never changes one" {
  expect completions(book_of(checkpoints), "check 2") == ["Checkpoint 2 "]

  book = Logbook(with_numbers)
  expect completions(book, each("hill 30", "hill 3")) == ["Hill 305 "]
  expect completions(book, "post 0") == ["Post 07 "]
  expect completions(book, each("mast 2", "hill 05", "hill 30 ", "30 hill")).is_empty()

  masts = book_of(["Mast 103", "Mast 137", "Mast 213", "Marsh Street 139"])
  expect completions(masts, "mast 13") == ["Mast 137 "]
  expect completions(masts, "mast 1").sorted() == ["Marsh Street 139 ", "Mast 103 ", "Mast 137 "]
}

test "a number that's typed in a name stands for just that number, unless Tab is finishing it" {
  var rng = random.new(1), logged = 0, finished = 0
  for _ in 0..5000 {
    names = Set.of(List.filled_by(rng.between(1, 4), _ => {
      second = if rng.below(2) == 0 { "" } else { "/{draw_number(edit rng)}" }
      "{["Mast ", "Mast", "Hill "][rng.below(3)]}{draw_number(edit rng)}{second}"
    })).keys()

    var book = book_of(names)
    first = if rng.below(4) == 0 { "{draw_number(edit rng)} " } else { "" }
    last = draw_number(edit rng)
    typed = "{["mast ", "mt", "h ", ""][rng.below(4)]}{first}{last}"
    if respond(edit book, "{typed} 47 3") is :show(_) {
      name = book.landmarks[book.entries[0].landmark].name
      expect values_in(typed).all(value => values_in(name).has(value))
      logged += 1
    }

    for name in completions(book, typed) {
      expect values_in(first).all(value => values_in(name).has(value))
      if values_in(name).has(values_in(last)[0]) { continue }

      // Some number in the name goes on from the last one, with or without its leading zeros.
      expect name.contains(" {last}")
        or name.contains("t{last}")
        or name.contains("/{last}")
        or values_in(name).any(value => "{value}".starts_with("{values_in(last)[0]}"))
      finished += 1
    }
  }

  expect logged >= 300 and finished >= 300
}
