// Worked hunts that show which bearings are set aside, and why. screening.tests has drawn ones.
import ./fixtures { example_log }
import ./report { fix_line, is_fix_near, points_away, poor, remarks, status, status_after, wavers }
import ./stansfield

const distant_fox: List<Text> = ["tower 145 10", "mast 154 10", "north 141 5", "south 148 15"]

// Bearings that point away.

test "a bearing that points away from a distant fix is set aside, and doesn't draw it" {
  expect status(example_log(["tower 22.5 2", "north 132:30 3", "church 74 3", "mill 69 2"])) == """
    Fix: 432071 E, 5620522 N, from 3 of 4 bearings
    Ellipse (1σ): ±124 m along 21°/201°, ±76 m across
    Set aside: #4 Old Mill 69.0° ±2.0° points away from the fix, and misses the ellipse by 27.6σ (limit 3σ)
    """
}

test "a bearing that points away from a long ellipse beside its team is set aside" {
  expect status(example_log(["south 10 2", "mast 187 3", "tower 273 3"])) == """
    Fix: 433316 E, 5619462 N, from 2 of 3 bearings
    Ellipse (1σ): ±10287 m along 9°/189°, ±249 m across
    Set aside: #3 Water Tower 273.0° ±3.0° points away from the fix, and misses the ellipse by 13.6σ (limit 3σ)
    {poor}
    """
}

test "a reversed bearing is set aside though it passes the ellipse, and the fix stays" {
  lines: List<Text> = ["north 129 15", "mill 105 10", "mill 121 5", "north 110 2", "mill 301 2"]
  text = status(example_log(lines))
  expect is_fix_near(text, (440_044.0, 5_618_620.0), 2.0, "4 of 5")
  expect text.contains("±6090 m along") and text.contains("±327 m across")
  expect remarks(text) == "Set aside: #5 Old Mill 301.0° ±2.0° {points_away}"
}

test "a bearing that points away doesn't draw the fix onto its landmark" {
  text = status(example_log([
    "south 300 15", "south 307 5", "tower 98 15", "north 157 5", "church 110 2", "tower 226 10",
  ]))
  expect is_fix_near(text, (431_536.0, 5_618_400.0), 2.0, "5 of 6")
  expect remarks(text) == "Set aside: #6 Water Tower 226.0° ±10.0° {points_away}"
}

test "a bearing that points away doesn't draw a distant fix onto its landmark" {
  lines: List<Text> = ["tower 137 15", "north 136 15", "church 136 15", "tower 114 15", "mill 39 3"]
  text = status(example_log(lines))
  expect text.lines()[0] == fix_line(lines[..4]).replace("4 of 4", "4 of 5")
  expect remarks(text) == "Set aside: #5 Old Mill 39.0° ±3.0° {points_away}\n{poor}"
}

test "two others are enough to set aside a bearing that points away" {
  text = status(example_log(["south 330 5", "south 149 15", "mill 278 15"]))
  expect is_fix_near(text, (429_985.0, 5_622_149.0), 2.0, "2 of 3")
  expect remarks(text) == "Set aside: #2 South Car Park 149.0° ±15.0° {points_away}"
}

test "a bearing that's just 90° off the fix doesn't point away, and one a tenth further does" {
  lines: List<Text> = ["south 0 2", "west 90 1"]
  expect remarks(status_after([lines[0], lines[1], "north {each(90, 270)} 40"]))
    == "Set aside: none"
  expect status_after([lines[0], lines[1], "north {each(89.9, 270.1)} 40"]).ends_with(points_away)
}

test "no bearing points away from a fix at its own landmark" {
  expect fix_line(["mill 198 15", "north 154 15", "south 352 2", "south 172 60"])
    == "Fix: 432900 E, 5617100 N, from 4 of 4 bearings"
}

// Bearings that waver.

test "a bearing that passes while it's out, and misses once it's in, stays out" {
  book = example_log(["church 119 3", "tower 95 5", "north 147 5", "mill 231 2"])
  rays = book.entries.map(logged => book.ray(logged))
  expect stansfield.locate(rays) is some(with_it) and with_it.miss(rays[2]) > 3.0
  expect status(book).lines()[2] == "Set aside: #3 North Car Park 147.0° ±5.0° {wavers}"
}

test "one bearing that wavers doesn't keep out another that would pass once it's in" {
  book = example_log([
    "south 323 10", "north 181 5", "church 164 5", "south 52 15",
    "tower 280 15", "church 280 3", "church 291 15",
  ])
  expect status(book) == """
    Fix: 428700 E, 5619600 N, from 5 of 7 bearings
    Ellipse (1σ): ±2115 m along 102°/282°, ±181 m across
    Set aside: #2 North Car Park 181.0° ±5.0° {wavers}
    Set aside: #4 South Car Park 52.0° ±15.0° {points_away}
    """
}

test "a bearing that would spoil the fix of three others doesn't leave the log with none" {
  text = status(example_log(["mill 242 5", "south 32 15", "mill 250 3", "south 13 15"]))
  expect is_fix_near(text, (433_845.0, 5_621_193.0), 2.0, "3 of 4")
  expect remarks(text) == "Set aside: #2 South Car Park 32.0° ±15.0° {wavers}"
}

test "one wild bearing doesn't overrule four that agree" {
  (degrees, why) = each((56, wavers), (36, points_away))
  text = status(example_log(distant_fox + ["church {degrees} 3"]))
  expect is_fix_near(text, (447_665.0, 5_598_286.0), 50.0, "4 of 5")
  expect remarks(text) == "Set aside: #5 St Anne's Church {degrees}.0° ±3.0° {why}\n{poor}"
}

test "one wild bearing doesn't overrule eight that agree, in a log that's searched" {
  text = status(example_log(distant_fox + distant_fox + ["church 56 3"]))
  expect is_fix_near(text, (447_665.0, 5_598_286.0), 50.0, "8 of 9")
  expect remarks(text) == "Set aside: #9 St Anne's Church 56.0° ±3.0° {wavers}\n{poor}"
}

// Which choice wins.

test "in a close call, a choice with no waverer beats earlier bearings that have one" {
  text = status(example_log(["mill 218 15", "tower 64 2", "mast 210 3", "south 297 2"]))
  expect text.lines()[2].starts_with("Set aside: #2 Water Tower")
  expect text.lines()[3].starts_with("Close call") and not text.contains("wavers")
}

test "three bearings that agree give a fix, though no start of the search leads to them" {
  expect fix_line(["mill 233 3", "tower 156 10", "north 200 10", "mast 219 3"])
    == "Fix: 428219 E, 5616637 N, from 3 of 4 bearings"

  // Here the fourth wavers.
  expect fix_line(["south 22 10", "mill 320 3", "mast 9 3", "church 130 15"])
    == "Fix: 433800 E, 5623400 N, from 3 of 4 bearings"
}

test "six bearings that agree aren't set aside for three that meet at a landmark" {
  lines: List<Text> = [
    "north 143 15", "south 305 5", "church 178 15", "tower 192 2",
    "tower 291 10", "tower 122 15", "tower 144 10", "tower 134 3",
  ]
  expect fix_line(lines) == "Fix: 431835 E, 5617786 N, from 6 of 8 bearings"
}

test "far from every team, all of the bearings agree, but a likelier choice of them wins" {
  book = example_log([
    "church 64.5 15", "tower 6.7 12", "north 75.9 4", "mast 244.7 3",
    "tower 334.2 11", "north 77.5 4", "north 70.7 7", "north 73.7 14",
  ])
  rays = book.entries.map(logged => book.ray(logged))
  fix = stansfield.locate(rays) else panic("they cross")
  expect (fix.position.x.round(), fix.position.y.round()) == (431_719.0, 5_622_630.0)
  expect rays.all(each_ray => fix.miss(each_ray) <= 3.0)

  // #5 is 2.8σ off that fix, and the other seven agree much better without it.
  expect status(book).lines()[0] == "Fix: 432798 E, 5622937 N, from 7 of 8 bearings"
}

test "in a longer log, a wild bearing doesn't hide seven that agree on a distant fox" {
  lines: List<Text> = [
    "south 282 10", "mill 276 15", "tower 264 15", "church 284 15", "north 202 2",
    "mast 157 5", "church 284 10", "mill 270 2", "church 277 10",
  ]
  expect fix_line(lines) == "Fix: 413223 E, 5621594 N, from 7 of 9 bearings"
}
