test "a command is its word alone, or its word and a whole number" {
  (typed, digits, rest) = each(
    ("", "", ""),
    ("2", "2", ""),
    ("\t#02 ", "02", ""),
    ("2 3", "2", "3"),
    ("2  Old Mill 47 30' 3", "2", "Old Mill 47 30' 3"),
    ("99999999999999999999 3", "99999999999999999999", "3"),
  )
  for verb in ["strike", " STRIKE"] {
    expect parse("{verb} {typed}") == :strike(Numbered { digits, rest })
  }

  for verb in ["correct", "Correct"] {
    expect parse("{verb} {typed}") == :correct(Numbered { digits, rest })
  }
}

test "a line that only looks like a command is a bearing" {
  rest = each("hill 47 3", "47.5 3", "-10 3", "47° 3", "# 2", "##2 3")
  expect parse("{each("strike", "correct")} {rest}") is :bearing
  expect parse(each("strikes 47 3", "list 47 3", "undo 47 3", "hill strike 47 3")) is :bearing
  expect parse(each("reload 47 3", "reload yard 47 3", "reload places.csv", "reloads")) is :bearing
}
