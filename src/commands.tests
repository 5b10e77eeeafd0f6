test "a command is its word alone, or its word and a whole number" {
  verb = each("strike", " STRIKE")
  (typed, digits, rest) = each(
    ("", "", ""),
    ("2", "2", ""),
    ("\t#02 ", "02", ""),
    ("2 3", "2", "3"),
    ("2  Old Mill 47 30' 3", "2", "Old Mill 47 30' 3"),
    ("99999999999999999999 3", "99999999999999999999", "3"),
  )
  expect parse("{verb} {typed}") == :strike(Numbered { digits, rest })
}

test "any other line is a bearing" {
  rest = each("hill 47 3", "47.5 3", "-10 3", "47° 3", "# 2", "##2 3")
  expect parse("strike {rest}") is :bearing
  expect parse(each("strikes 47 3", "list 47 3", "undo 47 3", "hill strike 47 3")) is :bearing
}
