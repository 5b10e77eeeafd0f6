import vectors { vec2 }
import ./angles { Accuracy }
import ./fixtures { enter, log_of, placed }
import ./hunts { ray }
import ./report { fix_line, status }

pub fn fix_of(rays: [Ray]) -> Fix { locate(rays) else panic("these rays cross") }

test "two bearings at right angles give their crossing, with range times sigma for each axis" {
  fix = fix_of([ray(0.0, -1000.0, 0.0, 2.0), ray(-3000.0, 0.0, 90.0, 1.0)])
  expect fix.position.length() < 1e-6
  expect fix.ellipse().semi_major.is_near(52.360, 0.001)
  expect fix.ellipse().semi_minor.is_near(34.907, 0.001)
  expect fix.ellipse().heading.is_near(0.0, 0.001)
}

test "the fix is as exact far from the grid's origin" {
  fix = fix_of([ray(99_990_000.0, -1e8, 45.0, 0.1), ray(99_992_000.0, -1e8, 315.0, 0.1)])
  expect (fix.position - vec2(99_991_000.0, -99_999_000.0)).length() < 1e-3
}

test "there's no fix without a crossing ahead of two places" {
  north = ray(0.0, 0.0, 0.0, 2.0)
  expect locate([]) is none
  expect locate([north]) is none
  expect locate([north, ray(0.0, 0.0, 30.0, 2.0)]) is none      // from one place
  expect locate([north, ray(500.0, 0.0, 0.0, 2.0)]) is none     // parallel
  expect locate([north, ray(0.0, 500.0, 180.0, 2.0)]) is none   // face to face
  expect locate([north, ray(500.0, 0.0, 10.0, 2.0)]) is none    // behind both
  expect locate([north, ray(500.0, 500.0, 90.0, 2.0)]) is none  // behind one
}

test "a landmark that only one other place points toward is no fix" {
  expect fix_line(["tower 22.5 2", "north 312.5 3"])
    == "No fix: the bearings don't agree on a crossing ahead of two landmarks."
}

test "a fix at a landmark stands on a map of any size, with teams of any accuracy" (
  sharp: Accuracy,
  calls: u8,
) {
  range = each(100.0, 5000.0, 200_000.0, 1e7)
  rough = each(1.0, 15.0, 60.0)
  var rays: List<Ray> = [ray(-range, -range, 45.1, rough), ray(range, -range, 314.9, rough)]
  rays.append(List.filled(Int(calls) + 1, Ray(Point.zero(), 0, sharp)))
  fix = locate(rays) else panic("the bearings meet at the landmark")
  expect fix.position.length() < 0.01

  // The team tells nothing of how far ahead the fox is, so that comes from the other two. At 60°,
  // they're within two long half-axes, and count as that far off.
  along = range.hypot(range) * rough.to_radians() * max(2.0 * rough.to_radians(), 1.0)
  expect fix.ellipse().semi_major.is_near(along, along * 0.001)
}

test "a sharp team at the fix can keep calling in, and the fix stays" {
  var book = log_of(placed(["A,0,0", "B,-8000,-8000", "C,8000,-8000"]), ["b 50 15", "c 310 15"])
  for count in 3..=10 {
    enter(edit book, "a 0 0.1")
    expect status(book).lines()[0] == "Fix: 0 E, 0 N, from {count} of {count} bearings"
  }
}
