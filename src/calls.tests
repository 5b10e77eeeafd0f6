test "a line is a name, a bearing and an accuracy" {
  bearing = each("47.5", "47:30", "47°30'", "47° 30'", "47d 30'", "47 30'")
  accuracy = each("1.5", "±1.5°", "± 1.5", "+/- 1 30'")
  expect parse(" water\ttow  {bearing} {accuracy} ")
    == Call { fragment: "water tow", bearing: 475, accuracy: 15, typed_bearing: bearing }
}

test "a number before the bearing is part of the name" {
  expect parse("park 2 47 3")
    == Call { fragment: "park 2", bearing: 470, accuracy: 30, typed_bearing: "47" }
}

test "a line with a part missing or wrong is refused" {
  expect parse(each("", "tower", "tower 47", "47 3", "47 30' 3", "tower 47 30'")) fails :incomplete
  expect parse("water tower 47") fails :bad_bearing("tower")
  expect parse("tower 47 60' 3") fails :bad_bearing("47°60'")
  expect parse("tower 47 0") fails :bad_accuracy("0")
}
