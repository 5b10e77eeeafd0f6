fn problem(rows: Str) -> Text {
  _ = parse("name,east,north\n{rows}") catch e { return e.message }
  "none"
}

test "columns are found by name, and names are tidied" {
  text =
    "\u{feff}north,name,note,east\r\n-2.5, Water   Tower ,tall, 10\r\n0,\"Inn, \u{1b}Old\",,0\r\n"
  expect parse(text) == [
    Landmark { name: "Water Tower", east: 10.0, north: -2.5 },
    Landmark { name: "Inn, \u{fffd}Old", east: 0.0, north: 0.0 },
  ]
}

test "a faulty list is refused" {
  expect problem("") == "it lists no landmarks"
  expect problem("Mill,0,0\n ,1,1") == "landmark 2 has no name"
  expect problem("Old Mill,0,0\nold  MILL,1,1") == "\"old MILL\" is listed twice"
  expect problem("Mill,0,{each("x", "", "nan", "inf", "1e9", "0,0")}").contains("line 2")
  expect parse("name,east\nMill,0") fails InvalidList { .. }
}

test "a coordinate can be up to 100,000 km from 0, and no more" {
  expect problem("Mill,100000000,-100000000") == "none"
  expect problem("Mill,{each("100000001,0", "0,-100000001")}").contains("line 2")
}
