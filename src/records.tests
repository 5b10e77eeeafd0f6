import ./saved_hunts { entry, hunt, problem }

test "a hunt is saved as README.md shows" {
  corrected = Entry { landmark: 1, bearing: 3599, accuracy: 1 }
  (_, text) =
    hunt(["Water Tower", "Old Mill"], [:add(entry(0)), :strike(0), :correct(0, corrected), :undo])
  expect text.lines() == [
    "foxlog hunt, format 1",
    `{"change":"add","number":1,"landmark":"Water Tower","bearing":22.5,"accuracy":2.0}`,
    `{"change":"strike","number":1}`,
    `{"change":"correct","number":1,"landmark":"Old Mill","bearing":359.9,"accuracy":0.1}`,
    `{"change":"undo"}`,
  ]
}

test "another kind of file isn't a hunt log" {
  text = each("name,east,north\nMill,0,0\n", "hello", "\n", "foxlog hunt, format 12\n")
  expect problem(["Mill"], text) == "it isn't a hunt log"
}

test "a line that makes no sense is refused, wherever it is, and even if it's undone" {
  (_, start) = hunt(["Mill"], [:add(entry(0)), :strike(0)])
  good = `{"change":"add","number":2,"landmark":"Mill","bearing":22.5,"accuracy":2.0}`
  expect problem(["Mill"], "{start}{good}\n") == "none"

  bad = each(
    "nonsense",
    "",
    Text(good.trim_suffix("}")),
    "{good}{good}",
    good.replace("add", "drop"),
    good.replace("}", `,"note":1}`),
    good.replace(`"number":2`, `"number":1`),
    good.replace(`"number":2`, `"number":3`),
    good.replace("add", "correct"),
    good.replace("22.5", "360.0"),
    good.replace("22.5", "22.55"),
    good.replace("2.0", "0.0"),
    `{"change":"strike","number":0}`,
    `{"change":"strike","number":1}`,
    `{"change":"strike","number":9223372036854775807}`,
  )
  expect problem(["Mill"], "{start}{bad}\n{each("", line(:undo))}") == "line 4 makes no sense"
  expect problem(["Mill"], "{heading}{line(:undo)}") == "line 2 makes no sense"
}
