fn named(names: [Str]) -> List<Landmark> {
  names.map(name => Landmark { name, east: 0.0, north: 0.0 })
}

fn problem(rows: Str) -> Text {
  _ = parse("name,east,north\n{rows}") catch e { return e.message }
  "none"
}

test "columns are found by name, and names are tidied" {
  text =
    "\u{feff}north,name,note,east\r\n-2.5, Water   Tower ,tall, 10\r\n0,\"Inn, \u{1b}Old\",,0\r\n"
  expect parse(text) == [
    Landmark { name: "Water Tower", east: 10.0, north: -2.5 },
    Landmark { name: "Inn, \u{fffd}Old", east: 0.0, north: 0.0 },
  ]
}

test "a faulty list is refused" {
  expect problem("") == "it lists no landmarks"
  expect problem("Mill,0,0\n ,1,1") == "landmark 2 has no name"
  expect problem("Old Mill,0,0\nold  MILL,1,1") == "\"old MILL\" is listed twice"
  expect problem("Mill,0,{each("x", "", "nan", "inf", "1e9", "0,0")}").contains("line 2")
  expect parse("name,east\nMill,0") fails InvalidList { .. }
}

test "part of a name picks it, whatever its case, accents or word order" {
  landmarks = named(["Water Tower", "Café Royal", "Car Park"])
  expect pick(landmarks, each("tower", "TOW", "wtr", "tower  water")) == :one(0)
  expect pick(landmarks, each("cafe", "CAFÉ")) == :one(1)
  expect pick(landmarks, each("mill", "", "\u{301}")) == :no_match
}

test "unbroken words beat scattered letters, and a whole name beats both" {
  landmarks = named(["The Old Sewer", "Water Tower", "Car Park 12", "Car Park 1"])
  expect pick(landmarks, "tower") == :one(1)
  expect pick(landmarks, "car park 1") == :one(3)
}

test "it doesn't guess between names that both fit" {
  landmarks = named(["North Car Park", "Car Park South", "Mill"])
  expect pick(landmarks, each("car", "park", "cpk")) is :several(rivals)
    and rivals.sorted() == [0, 1]
}

test "every landmark in a list can be picked by its name" (names: List<Text>) {
  var writer = csv.Writer.for_programs(',')
  writer.write_row(["name", "east", "north"])
  for name in names { writer.write_row([name, "0", "0"]) }
  landmarks = parse(writer.take_text()) catch _ { return }
  for index, landmark in landmarks { expect pick(landmarks, landmark.name) == :one(index) }
}
