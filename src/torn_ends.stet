// What a crash can leave at the end of a hunt's file, and what it takes to carry on from there.
import json
import ./records { heading }

fn is_torn_heading(contents: [u8]) -> Bool {
  if contents.size > heading.size or contents == heading.bytes { return false }
  for at, byte in contents {
    if byte != 0 and byte != heading[at] { return false }
  }

  true
}

// It needn't make sense as a record, and an editor may have saved it in another encoding.
fn is_complete_json(text: [u8]) -> Bool {
  any_json = json.Options { allow_duplicates: true, keep_deeper_raw: true }
  _ = json.parse_with(text.utf8_lossy(), any_json) catch _ { return false }
  true
}

// How much of the file is left without what a crash tore. Each line is synced before the next is
// written, so only the last can be torn: it stops short, or has zeros where the disk lost a part.
// Complete JSON that lacks its newline is kept, since an editor may have dropped that.
pub fn intact_size(contents: [u8]) -> Size {
  claim result <= contents.size

  if contents.is_empty() or is_torn_heading(contents) { return 0 }
  start = (contents[..contents.size - 1].find_last('\n') else return contents.size) + 1
  last = contents[start..]
  is_torn = last.has(0) or (not last.ends_with("\n") and not is_complete_json(last))
  if is_torn { start } else { contents.size }
}

// Says what's being dropped, so that the operator can enter it again.
pub fn torn_notice(intact: [u8], torn: [u8]) -> Text {
  number = intact.count(byte => byte == '\n') + 1
  unit = if torn.size == 1 { "byte" } else { "bytes" }
  var printable = ""
  for char in torn.utf8_lossy().chars {
    if not char.is_unsafe_to_print() and char != '\u{fffd}' { printable.push_char(char) }
  }

  notice = "line {number} is torn, so dropping {torn.size} {unit}"
  if printable.is_empty() { notice } else { "{notice}: {printable}" }
}

// What an intact file needs before a record can be added.
pub fn missing_end(contents: [u8]) -> Text {
  if contents.is_empty() { heading } else if contents.ends_with("\n") { "" } else { "\n" }
}
