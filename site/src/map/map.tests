import test_tabs { BrowserTab, css }
import ../plan/shape { Shape }
import ../plan/sketches { box, disc, two_mower_lawn }
import ../visits { begin_drag, click_at, drag, open_with, point_at, saved_plan, text_of }

with test_tabs

fn view_box(tab: BrowserTab) -> List<F64> {
  text = tab.attribute(css("#map"), "viewBox") else panic("the map has a viewBox")
  text.words().list().filter_map(word => word.to_float())
}

test "pointing at grass says who cuts it, and why no wider mower does" {
  var plan = two_mower_lawn()
  plan.add(:bank, box(32, 40, 42, 48))
  plan.add(:building, box(40, 12, 50, 30))
  plan.add(:building, box(53, 12, 60, 30))
  for (a, b) in box(70, 20, 85, 40).edges() {
    plan.add(:fence, Shape { corners: [a, b], radius: 3 })
  }

  tab = open_with(plan)
  expect text_of(tab, "#readout li") == "Rider (60 in) | Push (24 in) | Hand trimming"
  point_at(tab, 55.0, 40.0)
  expect text_of(tab, "#readout li") == "Rider (60 in)"
  point_at(tab, 37.0, 44.0)
  expect text_of(tab, "#readout li") == "Push (24 in) | Rider (60 in): too steep"
  point_at(tab, 51.5, 20.0)
  expect text_of(tab, "#readout li") == "Push (24 in) | Rider (60 in): no room"
  point_at(tab, 77.0, 30.0)
  expect text_of(tab, "#readout li")
    == "Hand trimming | Rider (60 in): no way in | Push (24 in): no way in"
}

test "the map zooms in and back out" {
  tab = open_with(two_mower_lawn())
  tab.click("Zoom in")
  expect tab.attribute(css("#map"), "viewBox") == "270.0 162.0 660.0 396.0"
  tab.click("Zoom out")
  expect tab.attribute(css("#map"), "viewBox") == "-60.0 -36.0 1320.0 792.0"
}

test "the wheel zooms the map" {
  tab = open_with(two_mower_lawn())
  tab.scroll_by(css("#map"), 0.0, -200.0)
  expect view_box(tab)[2] < 1320.0
}

test "the map, the jobs and the readout all follow a bank while it's drawn" {
  tab = open_with(two_mower_lawn())
  tab.click("Bank")
  begin_drag(tab, (60.0, 40.0), (40.0, 35.0))
  expect tab.attribute(css(".mower-1 .share"), "d") == "M480 420H720V480H480Z"
  expect text_of(tab, "tbody tr:nth-child(2) > *") == "Push (24 in) | 100 sq ft | 8 min"
  expect text_of(tab, "#readout li") == "Push (24 in) | Rider (60 in): too steep"
}

test "a drag with the pan tool moves the map, and not what's under it" {
  tab = open_with(two_mower_lawn())
  tab.click("Zoom in")
  tab.click("Pan")
  drag(tab, (50.0, 30.0), (60.0, 25.0))
  corner = view_box(tab)
  expect (corner[0] - 150.0).abs() < 2.0 and (corner[1] - 222.0).abs() < 2.0

  // What's drawn afterward still lands under the pointer.
  tab.click("Tree")
  click_at(tab, 40.0, 35.0)
  expect saved_plan(tab).items.map(item => item.shape)
    == [box(30, 10, 90, 50), disc(10, 30, 48), disc(40, 35, 9)]
}

test "a joined tree's handles come back as the map is zoomed in" {
  var plan = two_mower_lawn()
  plan.add(:bed, box(30, 20, 44, 40))
  plan.add(:tree, disc(50, 30, 9))
  tab = open_with(plan)
  drag(tab, (25.0, 15.0), (60.0, 45.0))
  tab.press("j")
  corners = saved_plan(tab).items[3].shape.corners.size
  var counts: List<Int> = [tab.count(css(".dot"))]
  for _ in 0..5 {
    tab.click("Zoom in")
    counts.push(tab.count(css(".dot")))
  }

  expect counts[0] <= 11 and counts == counts.sorted() and counts.last() == 2 * corners
}
