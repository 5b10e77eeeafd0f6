import ./logbook { Change }
import ./records { line }
import ./saved_hunts { entry, hunt, problem, reopen }

// What a crash can leave of a write: it's cut anywhere, and zeros may stand for either end of it.
fn torn_forms(written: [u8]) -> List<List<u8>> {
  var forms = List<List<u8>>()
  for size in 0..=written.size {
    for split in 0..=size {
      forms.push(concat([written[..split], List.filled(size - split, u8(0))]))
      forms.push(concat([List.filled(split, u8(0)), written[split..size]]))
    }
  }

  forms
}

// Values for a member, or for a whole line. Each is JSON, but for the last's encoding.
fn any_json() -> List<u8> {
  each<List<u8>>(
    copy each("2", "74.25", "-1", "1e999", "null", "true", "[]", " \{} \r").bytes,
    copy each(`"add"`, `"Mill"`, `"\ud800"`, `{"a":1,"a":2}`).bytes,
    concat(["[".repeat(500), "]".repeat(500)]),
    concat(["\"Caf", [u8(0xe9)], "\""]),
  )
}

test "however the last line is torn, its change is there whole or not at all" {
  names: List<Text> = ["Café", "Café Royal"]
  earlier = List.filled(12, Change.add(entry(0)))
  change = each(Change.add(entry(1)), Change.strike(11), Change.correct(0, entry(1)), Change.undo)
  (before, start) = hunt(names, earlier)
  (after, whole) = hunt(names, earlier + [change])
  written = whole.bytes[start.size..]
  for form in torn_forms(written) {
    contents = concat([start, form])
    is_whole = form == written or form == written[..written.size - 1]
    expect reopen(names, contents) == if is_whole { after } else { before }

    intact = contents[..intact_size(contents)]
    expect concat([intact, missing_end(intact)]) == if is_whole { whole.bytes } else { start.bytes }
  }
}

test "a torn heading starts a new hunt" {
  for form in torn_forms(heading) {
    expect reopen(["Mill"], form).entries.is_empty()
    intact = form[..intact_size(form)]
    expect concat([intact, missing_end(intact)]) == heading.bytes
  }
}

test "a crash doesn't explain a torn line in the middle, or a file of zeros" {
  (_, start) = hunt(["Mill"], [:add(entry(0))])
  torn = each(`{"change":"un`, "\u{0}\u{0}do\"}")
  expect problem(["Mill"], "{start}{torn}\n{line(:undo)}") == "line 3 makes no sense"
  expect problem(["Mill"], List.filled(start.size, u8(0))) == "it isn't a hunt log"
}

test "a last line that's complete JSON is kept, and means the same without its newline" {
  (_, start) = hunt(["Mill"], [:add(entry(0))])
  good = `{"change":"add","number":2,"landmark":"Mill","bearing":22.5,"accuracy":3.0}`
  (before, some(after)) = good.cut_text(each(good, `"add"`, "2", `"Mill"`, "22.5", "3.0"))
    else panic("the line has that part")

  unended = concat([start, before, any_json(), after])
  expect intact_size(unended) == unended.size
  expect problem(["Mill"], unended) == problem(["Mill"], concat([unended, "\n"]))
}
