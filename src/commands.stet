// Tells the commands from the bearings.
import unicode

// A bearing's number as it was typed, without any #, and the words after it. `digits` is empty if
// the command came alone.
pub data Numbered { digits: Text, rest: Text }

pub type Command = blank | list | reload | undo | strike(Numbered) | correct(Numbered) | bearing

// Any other word after a command makes the line a bearing, as in: strike hill 47 3.
fn numbered(words: [Str]) -> Numbered? {
  first = words.first() else return Numbered { digits: "", rest: "" }
  digits = first.trim_prefix("#")
  if digits.is_empty() or not digits.bytes.all(byte => byte.is_digit()) { return none }
  Numbered { digits, rest: words[1..].join(" ") }
}

pub fn parse(line: Str) -> Command {
  spec whole = unicode.trim(line).lower_ascii()
  claim (result is :blank) == (whole == "")
  claim (result is :list) == (whole == "list")
  claim (result is :reload) == (whole == "reload")
  claim (result is :undo) == (whole == "undo")

  match unicode.trim(line).lower_ascii() {
    "" => return :blank
    "list" => return :list
    "reload" => return :reload
    "undo" => return :undo
    else => {}
  }

  words = unicode.words(line).list()
  verb = words.first() else return :bearing
  match (verb.lower_ascii(), numbered(words[1..])) {
    ("strike", some(target)) => :strike(target)
    ("correct", some(target)) => :correct(target)
    else => :bearing
  }
}
