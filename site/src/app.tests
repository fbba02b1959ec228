import test_tabs { css, open_tab }
import ./plan/item { Kind }
import ./plan/sketches { box, disc, two_mower_lawn }
import ./visits { drag, open_with, point_at, text_of }

with test_tabs

test "the page opens on the sample site" {
  tab = open_tab("/")
  expect tab.count(css(".thing.tree")) == 18
  expect tab.texts(css(".caption")) == ["18°", "24°", "34°", "Offices", "Pond"]
}

test "the example in README.md gives the figures that it says" {
  set_time_limit(120s)
  tab = open_tab("/")
  expect text_of(tab, "#total, #by-hand, tbody tr:first-child > :nth-child(2)")
    == "21 h 37 min | 13 h 37 min | 14,847 sq ft"
  point_at(tab, 26.0, 38.0)
  expect text_of(tab, "#readout li") == "Walk-behind (36 in) | Zero-turn (72 in): no way in"
  tab.click("Tree")
  point_at(tab, 122.0, 68.0)
  expect text_of(tab, "#price") == "A tree here: +17 min of hand trimming a season, +17 min in all"
  tab.click("Select")
  drag(tab, (128.0, 80.0), (156.0, 104.0))
  expect text_of(tab, ".inspector h2, #saving") == "8 things | Saves 1 h 41 min a season"
  tab.click("Join into one bed")
  expect text_of(tab, "#total, #by-hand") == "19 h 56 min | 12 h 01 min"
}

// The times are worked out in labor/estimate.tests.
test "each job is listed, and they add up to the total" {
  var plan = two_mower_lawn()
  plan.add(:building, box(40, 20, 50, 25))
  plan.add(:bed, box(60, 20, 70, 30))
  plan.add(:bank, box(40, 35, 60, 40))
  plan.add(:bank, box(70, 38, 82, 43))
  plan.items[5].slope = 26
  tab = open_with(plan)
  expect tab.texts(css("tbody :is(td, th)")).chunks(3).map(cells => cells.join(", ")) == [
    "Rider (60 in), 2,090 sq ft, 35 min",
    "Push (24 in), 100 sq ft, 8 min",
    "Cutting by hand, 60 sq ft, 28 min",
    "Trimming round things, 30 ft, 17 min",
    "Edging beds, 40 ft, 14 min",
    "Stops with the trimmer, 2, 28 min",
    "Trips to scraps, 2, 56 min",
    "Weeding and mulching, 100 sq ft, 10 min",
  ]
  expect text_of(tab, "#total, #by-hand") == "3 h 16 min | 1 h 27 min"

  // The push mower has the first bank, and the steeper one is left to hand trimming.
  expect tab.attribute(css(".mower-1 .share"), "d") == "M480 420H720V480H480Z"
  expect tab.attribute(css(".share.by-hand"), "d") == "M840 456H984V516H840Z"
}

test "each job's row has its own amount and color" {
  var plan = two_mower_lawn()
  plan.add(:bed, box(60, 20, 70, 28))
  for x in [40, 50] { plan.add(:tree, disc(x, 20, 9)) }
  plan.add(:bank, box(40, 35, 60, 40))
  tab = open_with(plan)
  expect text_of(tab, "tbody tr:nth-child(n + 2) > :nth-child(2)")
    == "100 sq ft | 0 sq ft | 9 ft | 36 ft | 3 | 1 | 80 sq ft"
  expect text_of(tab, "tbody :is(td, th):has(.mower-1)") == "Push (24 in)"
  expect text_of(tab, "#readout li:has(.mower-1)") == "Push (24 in)"
}

test "two banks that touch are two trips if their owners differ, and the note says so" {
  var plan = two_mower_lawn()
  for x in [40, 50] { plan.add(:bank, box(x, 35, x + 10, 40)) }
  plan.items[3].slope = 26
  tab = open_with(plan)
  expect text_of(tab, "tbody tr:nth-child(7) > *") == "Trips to scraps | 2 | 56 min"
  expect text_of(tab, ".note").contains(
    "A scrap is a piece of grass, of 5 sq ft or more, that all belongs to hand trimming, or all to one mower other than the widest at work."
  )
}

test "each obstacle is drawn where it is, and as thick as it is" {
  kind = each(Kind.all.filter(it => it.is_obstacle()))
  var plan = two_mower_lawn()
  plan.add(kind, disc(50, 30, 3))
  tab = open_with(plan)
  body = css(".thing.{kind.name} path:not(.halo)")
  expect tab.attribute(body, "d") == "M600 360Z" and tab.attribute(body, "stroke-width") == "6"
  expect tab.attribute(css(".taken"), "d") == "M597 357H603V363H597Z"
}

test "the page survives random use" {
  set_time_limit(120s)
  open_with(two_mower_lawn()).run_random_steps(60)
}
