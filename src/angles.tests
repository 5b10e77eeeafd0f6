// The tenth of a degree that's nearest to `amount / per_degree` degrees, on the compass.
fn nearest_bearing(sign: Str, amount: Int, per_degree: Int) -> Int {
  tenths = (20 * amount + per_degree) / (2 * per_degree)
  (if sign == "-" { -tenths } else { tenths }).floor_mod(3600)
}

test "degrees round to the nearest tenth" {
  expect parse_bearing("47") == 470
  expect parse_bearing("047°") == 470
  expect parse_bearing("47.5") == 475
  expect parse_bearing("47.05") == 471
  expect parse_bearing("47.0499999999999999999999999") == 470
}

test "minutes round to the nearest tenth" {
  expect parse_bearing(each("47°30'", "47°30", "47d30", "47d30'", "47:30")) == 475
  expect parse_bearing("47:02.99") == 470
  expect parse_bearing("47:03") == 471
  expect parse_bearing("47:59") == 480
}

test "an angle is brought round the compass" {
  expect parse_bearing(each("0", "-0", "360", "720", "359.95", "359:57", "-0.04")) == 0
  expect parse_bearing(each("359.94", "359:56", "-0.1", "-0.051", "-0:06")) == 3599
  expect parse_bearing("-10:30") == 3495
  expect parse_bearing("725") == 50
}

test "what isn't an angle is refused" {
  expect parse_bearing(each("", "-", "--5", "north", "4x", "1e2", "nan", ".", "4.", "4.5.6"))
    is none
  expect parse_bearing(each("47:60", "47.5:30", "47:-3", "47:30:15", ":30", "30'", "47°'")) is none
  expect parse_bearing(each("9223372036854775807", "99999999999999999999")) is none
}

test "every bearing reads back from how it's shown, and from its minutes" {
  for tenths in 0..3600 {
    expect parse_bearing(show(tenths)) == tenths
    expect parse_bearing("{tenths / 10}°{tenths % 10 * 6}'") == tenths
  }
}

test "every thousandth of a degree and every tenth of a minute goes to the nearest tenth" {
  sign = each("", "-")
  degrees = each(0, 7, 359, 360, 1_000_079)
  for thousandths in 0..1000 {
    expect parse_bearing("{sign}{degrees}.{thousandths.zero_pad(3)}")
      == nearest_bearing(sign, degrees * 1000 + thousandths, 1000)
  }

  for tenths in 0..600 {
    expect parse_bearing("{sign}{degrees}:{tenths / 10}.{tenths % 10}")
      == nearest_bearing(sign, degrees * 600 + tenths, 600)
  }
}

test "any text gives a bearing or is refused" (text: Text) {
  if parse_bearing(text) is some(bearing) { expect parse_bearing(show(bearing)) == bearing }
}

test "an accuracy is from a tenth of a degree to half a turn" {
  expect parse_accuracy(each("2.5", "±2.5", "+-2.5°", "+/-2:30")) == 25
  expect parse_accuracy("0.05") == 1
  expect parse_accuracy("180") == 1800
  expect parse_accuracy(each("0", "0.04", "-3", "180.1", "363", "±")) is none
}
