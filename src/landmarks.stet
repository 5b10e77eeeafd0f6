// The list of landmarks: reading it, and picking one by part of its name.
import csv
import printf
import text_search
import unicode
import extra/fuzzy

// Metres on the map's grid. The range holds any grid on Earth, and keeps the sums finite.
pub type Coordinate = F64 where -1e8 <= it <= 1e8, "has to be within 100,000,000 metres of 0"

pub data Landmark { name: Text, east: Coordinate, north: Coordinate }

Landmark is csv.Csv

// Says what's wrong with the file.
pub data InvalidList { message: Text }

// An index is a place in the list. The rivals in `several` come best first.
pub type Pick = one(Size) | several(List<Size>) | no_match

fn tidy_spaces(text: Str) -> Text { unicode.words(text).list().join(" ") }

const punctuation = ascii_set(",;()[]#")

// Words are split at spaces. Their case doesn't count, and nor does punctuation round them.
pub fn has_word(name: Str, word: Str) -> Bool {
  unicode.words(name).any(each_word => each_word.trim_chars(punctuation).equals_no_case_ascii(word))
}

// Reads CSV with the columns name, east and north.
pub fn parse(text: Str) -> List<Landmark> {
  var landmarks = csv.decode<Landmark>(text, ',', csv.RecordOptions { trim_cells: true }) catch e {
    fail InvalidList { message: "{e}" }
  }

  if landmarks.is_empty() { fail InvalidList { message: "it lists no landmarks" } }

  var keys = Set<Text>()
  for index, edit landmark in landmarks {
    // Names are printed, so they mustn't be able to control the terminal.
    landmark.name = printf.replace_control_chars(tidy_spaces(landmark.name))
    if landmark.name.is_empty() {
      fail InvalidList { message: "landmark {index + 1} has no name" }
    }

    if not keys.add(unicode.name_key(landmark.name)) {
      fail InvalidList { message: "\"{landmark.name}\" is listed twice" }
    }
  }

  landmarks
}

const not_digits = ascii_set_where(c => c is not '0'..='9')

// The whole runs of digits. Folding has turned other scripts' digits into these.
fn numbers_in(folded: Str) -> List<Text> {
  folded.split_in(not_digits).filter(run => not run.is_empty()).map(run => Text(run))
}

fn without_leading_zeros(number: Str) -> Str { number[min(number.skip(0, "0"), number.size - 1)..] }

fn has_number(numbers: [Text], number: Str) -> Bool {
  numbers.any(listed => without_leading_zeros(listed) == without_leading_zeros(number))
}

// How well a name fits what was typed, from worst to best.
pub type Fit = not_at_all | letters_in_order | unbroken_words | whole_but_for_accents | whole

// What was typed, in the forms that it's compared in.
pub type Typed { key: Text, folded: Text, query: fuzzy.Query, numbers: List<Text> }

pub fn Typed.new(fragment: Str) -> Typed {
  tidy = tidy_spaces(fragment)
  folded = text_search.fold(tidy)
  Typed {
    key: unicode.name_key(tidy),
    query: fuzzy.query(folded),
    numbers: numbers_in(folded),
    folded,
  }
}

fn Typed.is_whole(self, name: Str) -> Bool { unicode.name_key(name) == @key }

// How well the name fits, taking digits for letters like any others.
fn Typed.grade(self, name: Str) -> Fit {
  claim (result is :whole) == @is_whole(name)

  if @is_whole(name) { return :whole }
  if @folded.is_blank() { return :not_at_all }  // A stray accent by itself would fit every name.

  folded = text_search.fold(name)
  if folded == @folded { return :whole_but_for_accents }
  if @folded.words().all(word => folded.contains(word)) { return :unbroken_words }
  if @query.score(folded) is none { :not_at_all } else { :letters_in_order }
}

// Each typed number is one of the name's.
fn Typed.is_numbered_as(self, name: Str) -> Bool {
  @numbers.all(number => has_number(numbers_in(text_search.fold(name)), number))
}

pub fn Typed.fit(self, name: Str) -> Fit {
  claim (result is :whole) == (@is_whole(name) and @is_numbered_as(name))

  if @is_numbered_as(name) { @grade(name) } else { :not_at_all }
}

// Of the names that fit the fragment at all and have the word, the first that fits best.
pub fn name_with_word(landmarks: [Landmark], fragment: Str, word: Str) -> Text? {
  typed = Typed(fragment)
  rivals = landmarks.filter(landmark => {
    has_word(landmark.name, word) and typed.fit(landmark.name) is not :not_at_all
  })

  rivals.max_by(landmark => Int(typed.fit(landmark.name)))?.name
}

// Lower comes first in a list of rivals.
fn Typed.rank(self, name: Str) -> (Int, Size) {
  folded = text_search.fold(name)
  (-(@query.score(folded) else 0), folded.size)
}

// Picks the one name that fits best. A better fuzzy score alone never decides, since a wrong
// landmark would quietly spoil the fix.
pub fn pick(landmarks: [Landmark], fragment: Str) -> Pick {
  spec fits = landmarks.map(landmark => Int(Typed(fragment).fit(landmark.name)))

  // It never guesses: every other name fits worse than the one that's picked.
  claim if result is :one(picked) {
    picked < landmarks.size
      and fits[picked] > Int(Fit.not_at_all)
      and every other in 0..landmarks.size {
        if other != picked { fits[other] < fits[picked] }
      }
  }

  // Each number that was typed is a whole number in the name that's picked.
  claim if result is :one(picked) { Typed(fragment).is_numbered_as(landmarks[picked].name) }

  // It gives up only if no name fits, or if two fit equally well and none fits better.
  claim (result is :no_match) == every fit in fits { fit == Int(Fit.not_at_all) }
  claim if result is :several(rivals) {
    rivals.size >= 2 and rivals[0] != rivals[1] and every rival in rivals {
      rival < landmarks.size and every fit in fits { fit <= fits[rival] }
    }
  }

  typed = Typed(fragment)
  var best = Fit.not_at_all, closest = List<Size>()
  for index, landmark in landmarks {
    invariant every done in 0..index { fits[done] <= Int(best) }

    // No rival is left out, so one that's alone really is the best.
    invariant every done in 0..index {
      if fits[done] == Int(best) { closest.has(done) }
    }

    invariant every rival in closest { rival < index and fits[rival] == Int(best) }
    invariant every later in 0..closest.size {
      every earlier in 0..later { closest[earlier] < closest[later] }
    }

    invariant best is :not_at_all or not closest.is_empty()

    if best is :whole and not typed.is_whole(landmark.name) { continue }  // This saves time.
    fit = typed.fit(landmark.name)
    if Int(fit) > Int(best) {
      best = fit
      closest.clear()
    }

    if fit == best { closest.push(index) }
  }

  if best is :not_at_all { return :no_match }
  if closest is [index] { return :one(index) }
  :several(closest.sorted_by(index => typed.rank(landmarks[index].name)))
}

// The name has each typed number, but for the last, which only has to begin one of the name's.
fn Typed.could_be_numbered_as(self, name: Str) -> Bool {
  begun = @numbers.last() else return true
  numbers = numbers_in(text_search.fold(name))
  @numbers[..@numbers.size - 1].all(number => has_number(numbers, number))
    and numbers.any(number => {
      number.starts_with(begun)
        or without_leading_zeros(number).starts_with(without_leading_zeros(begun))
    })
}

// The landmarks that the fragment could be finished as, best first. There's just one if it would be
// picked, or if it fits best once a number at the fragment's very end may go on.
pub fn completions(landmarks: [Landmark], fragment: Str) -> List<Size> {
  if pick(landmarks, fragment) is :one(index) { return [index] }

  typed = Typed(fragment)
  is_in_number = text_search.fold(fragment).bytes.last() is some('0'..='9')
  names = landmarks.map(landmark => text_search.fold(landmark.name))
  rivals = typed.query.best_match_indexes(names, names.size).filter(index => {
    name = landmarks[index].name
    if is_in_number { typed.could_be_numbered_as(name) } else { typed.is_numbered_as(name) }
  })

  if not is_in_number { return rivals }
  best = rivals.map(index => Int(typed.grade(landmarks[index].name))).max()
  closest = rivals.filter(index => Int(typed.grade(landmarks[index].name)) == best)
  if closest.size == 1 { closest } else { rivals }
}
