import test_tabs { css }
import ../plan/shape { Shape }
import ../plan/sketches { box, feet, open_lawn }
import ../visits { open_with, point_at, text_of }

with test_tabs

test "pointing at grass says who cuts it, and why no wider mower does" {
  var plan = open_lawn()
  plan.add(:bank, box(32, 40, 42, 48))
  plan.add(:building, box(40, 12, 50, 30))
  plan.add(:building, box(53, 12, 60, 30))
  for (a, b) in box(70, 20, 85, 40).edges() {
    plan.add(:fence, Shape { corners: [a, b], radius: 3 })
  }

  tab = open_with(plan)
  expect text_of(tab, "#readout li") == "Rider (60 in) | Push (24 in) | Hand trimming"
  point_at(tab, 55.0, 40.0)
  expect text_of(tab, "#readout li") == "Rider (60 in)"
  point_at(tab, 37.0, 44.0)
  expect text_of(tab, "#readout li") == "Push (24 in) | Rider (60 in): too steep"
  point_at(tab, 51.5, 20.0)
  expect text_of(tab, "#readout li") == "Push (24 in) | Rider (60 in): no room"
  point_at(tab, 77.0, 30.0)
  expect text_of(tab, "#readout li")
    == "Hand trimming | Rider (60 in): no way in | Push (24 in): no way in"
}

test "the map zooms in and back out" {
  tab = open_with(open_lawn())
  tab.click("Zoom in")
  expect tab.attribute(css("#map"), "viewBox") == "270.0 162.0 660.0 396.0"
  tab.click("Zoom out")
  expect tab.attribute(css("#map"), "viewBox") == "-60.0 -36.0 1320.0 792.0"
}
