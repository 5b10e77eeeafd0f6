// How well a landmark's name fits what was typed.
//
// A name can only fit if it has each number that was typed. How well it then fits goes by its
// letters, and digits count as letters for that.
import text_search
import unicode
import extra/fuzzy
import ./landmarks { Landmark, tidy_spaces }

// From worst to best.
pub type Fit = not_at_all | letters_in_order | unbroken_words | whole_but_for_accents | whole

// A run of digits that was typed. It's unfinished if the cursor is at its end, for Tab.
data Number { digits: Text, is_unfinished: Bool = false }

// What was typed, in the forms that it's compared in.
pub type Typed { key: Text, folded: Text, query: fuzzy.Query, numbers: List<Number> }

const not_digits = ascii_set_where(c => c is not '0'..='9')

// Folding has turned other scripts' digits into these.
fn digit_runs(folded: Str) -> List<Text> {
  folded.split_in(not_digits).filter(run => not run.is_empty()).map(run => Text(run))
}

fn without_leading_zeros(number: Str) -> Str { number[min(number.skip(0, "0"), number.size - 1)..] }

// A number stands only for itself, leading zeros aside. An unfinished one also stands for any
// number that it begins.
fn Number.stands_for(self, run: Str) -> Bool {
  (typed, listed) = (without_leading_zeros(@digits), without_leading_zeros(run))
  if @is_unfinished {
    run.starts_with(@digits) or listed.starts_with(typed)
  } else {
    listed == typed
  }
}

pub fn Typed.new(fragment: Str) -> Typed {
  tidy = tidy_spaces(fragment)
  folded = text_search.fold(tidy)
  Typed {
    key: unicode.name_key(tidy),
    query: fuzzy.query(folded),
    numbers: digit_runs(folded).map(digits => Number { digits }),
    folded,
  }
}

// The same for the text before the cursor, where a number at the very end may go on.
pub fn Typed.before_cursor(fragment: Str) -> Typed {
  var typed = Typed(fragment)
  ends_in_digit = text_search.fold(fragment).bytes.last() is some('0'..='9')
  if edit typed.numbers.last() is some(last) { last.is_unfinished = ends_in_digit }
  typed
}

pub fn Typed.has_unfinished_number(self) -> Bool { @numbers.any(number => number.is_unfinished) }

// Each typed number stands for one of the name's.
pub fn Typed.is_numbered_as(self, name: Str) -> Bool {
  if @numbers.is_empty() { return true }
  runs = digit_runs(text_search.fold(name))
  @numbers.all(number => runs.any(run => number.stands_for(run)))
}

pub fn Typed.is_whole(self, name: Str) -> Bool { unicode.name_key(name) == @key }

pub fn Typed.fit(self, name: Str) -> Fit {
  claim (result is :whole) == (@is_whole(name) and @is_numbered_as(name))

  if not @is_numbered_as(name) { return :not_at_all }
  if @is_whole(name) { return :whole }
  if @folded.is_blank() { return :not_at_all }  // A stray accent by itself would fit every name.

  folded = text_search.fold(name)
  if folded == @folded { return :whole_but_for_accents }
  if @folded.words().all(word => folded.contains(word)) { return :unbroken_words }
  if @query.score(folded) is none { :not_at_all } else { :letters_in_order }
}

// Lower comes first in a list of rivals.
pub fn Typed.rank(self, name: Str) -> (Int, Size) {
  folded = text_search.fold(name)
  (-(@query.score(folded) else 0), folded.size)
}

// The indexes of the names that Tab lists, best first. They're those that fit, or all of them if
// nothing has been typed.
pub fn Typed.suggestions(self, landmarks: [Landmark]) -> List<Size> {
  names = landmarks.map(landmark => text_search.fold(landmark.name))
  @query.best_match_indexes(names, names.size)
    .filter(index => @is_numbered_as(landmarks[index].name))
}
