import json
import ../plan/plan as plans
import ../plan/sketches { feet }
import ../plan/starters

fn blank_with_picture() -> Plan { with_picture(starters.blank(), "a", 1000, 800) }

fn edges_of(plan: Plan?) -> List<Int> {
  picture = plan?.picture else return []
  [picture.left, picture.top, picture.right(), picture.bottom()]
}

fn site_of(plan: Plan?) -> (Int, Int)? { (try plan?.width, try plan?.depth) }

test "a picture is as large as fits, and is never stretched" (
  width: Side,
  depth: Side,
  across: u16,
  down: u16,
) {
  (columns, rows) = (Int(across) + 1, Int(down) + 1)
  plan = with_picture(Plan { name: "", width, depth }, "a", columns, rows)
  picture = plan.picture else panic("it has one")
  expect picture.right() <= width * 12 and picture.bottom() <= depth * 12
  expect picture.right() == width * 12 or picture.bottom() == depth * 12
  expect (picture.width() / picture.depth() * F64(rows) / F64(columns) - 1.0).abs() < 1e-9
  expect plans.from_json(json.encode(plan)) == plan
}

test "the site is fitted to a picture that's been scaled, within its limits" {
  expect edges_of(blank_with_picture()) == [0, 0, 125 * 12, 100 * 12]
  for (typed, width, depth, site) in [
    (120, 300, 240, some((300, 240))), (480, 1200, 960, some((1000, 960))), (20, 50, 40, none),
  ] {
    plan = scaled(blank_with_picture(), feet(25, 50), feet(75, 50), typed * 12)
    expect edges_of(plan) == [0, 0, width * 12, depth * 12] and site_of(plan) == (150, 100)
    expect site_of(fitted(plan else panic("it's scaled"))) == site
  }
}

test "a picture that's been moved is resized about its own corner, and fitted by its far edges" {
  plan = moved(blank_with_picture(), -30, 6) else panic("it moves")
  expect site_of(fitted(plan)) == (123, 101)
  expect edges_of(scaled(plan, feet(10, 10), feet(13, 14), 120)) == [-30, 6, 2970, 2406]
  gone = moved(Plan { ..plan, items: [] }, -9000, -9000) else panic("it moves")
  expect site_of(fitted(gone)) == (20, 20)
}

test "what was under the marks is as far apart as was typed" (a: Point, b: Point, typed: u16) {
  plan = with_picture(Plan { name: "", width: 1000, depth: 1000 }, "a", 999, 999)
  next = scaled(plan, a, b, typed) else {
    expect a == b or typed == 0 or F64(typed) > 1000.0 * a.distance_to(b)
    return
  }

  growth = (next.picture?.width() else 0.0) / 12_000.0
  expect (a.distance_to(b) * growth - F64(typed)).abs() < 0.01
}

expect scaled(blank_with_picture(), feet(1, 1), feet(2, 1), Int.max_value()) is none

test "marks come in pairs, on the picture, and apart" {
  picture = blank_with_picture().picture else panic("it has one")
  (a, b, c) = (feet(0, 0), feet(125, 100), feet(5, 5))
  expect with_mark(picture, [], a) == [a] and with_mark(picture, [a], b) == [a, b]
  expect with_mark(picture, [a, b], c) == [c]
  expect with_mark(picture, [a], a) fails BadMark.same_point
  expect with_mark(picture, [a], feet(126, 50)) fails BadMark.off_picture
}
