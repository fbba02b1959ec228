// All that pointing says is on the screen, and the map holds still while it's said.
import test_tabs { BrowserTab, css }
import ../mowing/ground { Degrees }
import ../plan/plan { Plan }
import ../plan/sketches { box, usual_lawn }
import ../visits { open_on_phone, open_with, point_at, text_of, touch_at }

with test_tabs

fn with_bank(slope: Degrees, cut_with: Int) -> Plan {
  var plan = usual_lawn()
  plan.add(:bank, box(40, 20, 60, 40))
  plan.items[2].slope = slope
  plan.items[2].cut_with = cut_with
  plan
}

// Whether each part of the readout is inside the strip and the window, and clear of the map.
fn is_all_shown(tab: BrowserTab, width: Int, height: Int) -> Bool {
  (map, strip) = (tab.bounding_box(css("#map")), tab.bounding_box(css("#readout")))
  not tab.overflows_horizontally(css("#readout"))
    and tab.bounding_boxes(css("#readout li")).all(part => {
      part.x >= strip.x
        and part.x + part.width <= min(strip.x + strip.width, F64(width))
        and part.y >= map.y + map.height
        and part.y + part.height <= min(strip.y + strip.height, F64(height))
    })
}

test "a phone shows why the chosen mower was passed over" {
  tab = open_on_phone(with_bank(24, 2))
  map = tab.bounding_box(css("#map"))
  touch_at(tab, 50.0, 30.0)
  expect text_of(tab, "#readout li")
    == "Push mower (21 in) | Zero-turn (72 in): too steep | Walk-behind (36 in): chosen for this lawn, but too steep"
  expect is_all_shown(tab, 390, 800) and tab.bounding_box(css("#map")) == map
}

test "a laptop shows hand trimming and all three reasons" {
  tab = open_with(with_bank(30, 3))
  tab.resize(1280, 720)
  map = tab.bounding_box(css("#map"))
  point_at(tab, 50.0, 30.0)
  expect text_of(tab, "#readout li")
    == "Hand trimming | Zero-turn (72 in): too steep | Walk-behind (36 in): too steep | Push mower (21 in): chosen for this lawn, but too steep"
  expect is_all_shown(tab, 1280, 720) and tab.bounding_box(css("#map")) == map
}
