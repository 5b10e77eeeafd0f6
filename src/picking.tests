import csv
import random
import ./fixtures { named }
import ./landmarks { parse }

// With so few letters, names often overlap.
table Letter | typed: Str | lower: Str | plain: Str {
  a          | "a"        | "a"        | "a"
  capital_a  | "A"        | "a"        | "a"
  e          | "e"        | "e"        | "e"
  e_acute    | "é"        | "é"        | "e"
  t          | "t"        | "t"        | "t"
  zero       | "0"        | "0"        | "0"
  one        | "1"        | "1"        | "1"
  two        | "2"        | "2"        | "2"
}

const without_digits: List<Letter> = [:a, :capital_a, :e, :e_acute, :t]

type Words = List<List<Letter>>

fn draw_words(edit rng: random.Rng, letters: [Letter]) -> Words {
  List.filled_by(rng.between(1, 2), _ => {
    List.filled_by(rng.between(1, 3), _ => letters[rng.below(letters.size)])
  })
}

fn spell(words: Words, form: fn(Letter) -> Text) -> Text {
  words.map(word => word.map(letter => form(letter)).join("")).join(" ")
}

// The numbers in the text.
pub fn values_in(text: Str) -> List<Int> {
  text.split_in(ascii_set_where(c => c is not '0'..='9')).filter_map(part => part.to_int())
}

fn has_in_order(name: Str, word: Str) -> Bool {
  var found = 0
  for byte in name.bytes {
    if word.get(found) == byte { found += 1 }
  }

  found == word.size
}

// The rules in NOTES.md for which names fit best, with none of the libraries that `pick` uses.
fn best_fits(names: [Words], typed: Words) -> List<Size> {
  plain_typed = spell(typed, letter => letter.plain)
  for attempt in 0..4 {
    var fitting = List<Size>()
    for index, name in names {
      plain = spell(name, letter => letter.plain)
      fits = match attempt {
        0 => spell(name, letter => letter.lower) == spell(typed, letter => letter.lower)
        1 => plain == plain_typed
        2 => plain_typed.words().all(word => plain.contains(word))
        else => plain_typed.words().all(word => has_in_order(plain, word))
      }

      has_numbers = values_in(plain_typed).all(value => values_in(plain).has(value))
      if fits and has_numbers { fitting.push(index) }
    }

    if not fitting.is_empty() { return fitting }
  }

  []
}

test "part of a name picks it, whatever its case, accents or word order" {
  landmarks = named(["Water Tower", "Café Royal", "Car Park"])
  expect pick(landmarks, each("tower", "TOW", "wtr", "tower  water")) == :one(0)
  expect pick(landmarks, each("cafe", "CAFÉ")) == :one(1)
  expect pick(landmarks, each("mill", "", "\u{301}")) == :no_match
}

test "unbroken words beat scattered letters, and a whole name beats both" {
  landmarks = named(["The Old Sewer", "Water Tower", "Car Park 12", "Car Park 1"])
  expect pick(landmarks, "tower") == :one(1)
  expect pick(landmarks, "car park 1") == :one(3)
}

test "two names that both fit are listed, and neither is picked" {
  landmarks = named(["North Car Park", "Car Park South", "Mill"])
  expect pick(landmarks, each("car", "park", "cpk")) is :several(rivals)
    and rivals.sorted() == [0, 1]
}

test "a whole name needs its accents only to tell it from another whole name" {
  landmarks = named(["Café Royal", "Café", "Résumé", "Resumé", "Pâté", "Pate"])
  expect pick(landmarks, each("cafe", "café", "cafè")) == :one(1)
  expect pick(landmarks, "resumé") == :one(3)
  expect pick(landmarks, "resume") is :several(rivals) and rivals.sorted() == [2, 3]
  expect pick(landmarks, "pâté") == :one(4)
  expect pick(landmarks, "pate") == :one(5)
}

test "the rivals come best first" {
  landmarks = named(["Ballpark Gate", "North Car Park", "Car Park", "Mill"])
  expect pick(landmarks, "park") == :several([2, 1, 0])
}

test "a name is picked as a plain reading of the rule has it, in a short list or a long one" {
  (count, lists) = each((2, 2000), (6, 2000), (300, 100))
  letters = each<[Letter]>(without_digits, Letter.all)
  var rng = random.new(1)
  for _ in 0..lists {
    names = List.filled_by(count, _ => draw_words(edit rng, letters))
    typed = draw_words(edit rng, letters)
    landmarks = named(names.map(name => spell(name, letter => letter.typed)))

    expected = best_fits(names, typed)
    match pick(landmarks, spell(typed, letter => letter.typed)) {
      :no_match => expect expected.is_empty()
      :one(index) => expect expected == [index]
      :several(rivals) => expect expected.size > 1 and expected == rivals.sorted()
    }
  }
}

test "every landmark in a list can be picked by its name" (names: List<Text>) {
  var writer = csv.Writer.for_programs(',')
  writer.write_row(["name", "east", "north"])
  for name in names { writer.write_row([name, "0", "0"]) }
  landmarks = parse(writer.take_text()) catch _ { return }
  for index, landmark in landmarks { expect pick(landmarks, landmark.name) == :one(index) }
}
