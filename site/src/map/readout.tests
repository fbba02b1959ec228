// All that pointing says is on the screen, and the map holds still while it's said.
import test_tabs { BrowserTab, css }
import ../mowing/ground { Degrees }
import ../mowing/mower { Mower }
import ../plan/plan { Plan }
import ../plan/sketches { box, three_mower_lawn }
import ../visits { open_on_phone, open_with, point_at, text_of, touch_at }

with test_tabs

fn with_bank(slope: Degrees, cut_with: Int) -> Plan {
  var plan = three_mower_lawn()
  plan.add(:bank, box(40, 20, 60, 40))
  plan.items[2].slope = slope
  plan.items[2].cut_with = cut_with
  plan
}

// Whether each part of the readout is inside the strip and the window, and clear of the map.
fn is_all_shown(tab: BrowserTab, width: Int, height: Int) -> Bool {
  (map, strip) = (tab.bounding_box(css("#map")), tab.bounding_box(css("#readout")))
  not tab.overflows_horizontally(css("#readout"))
    and tab.bounding_boxes(css("#readout li")).all(part => {
      part.x >= strip.x
        and part.x + part.width <= min(strip.x + strip.width, F64(width))
        and part.y >= strip.y
        and not part.overlaps(map)
        and part.y + part.height <= min(strip.y + strip.height, F64(height))
    })
}

test "a phone shows why the chosen mower was passed over" {
  tab = open_on_phone(with_bank(24, 2))
  map = tab.bounding_box(css("#map"))
  touch_at(tab, 50.0, 30.0)
  expect text_of(tab, "#readout li")
    == "Push mower (21 in) | Zero-turn (72 in): too steep | Walk-behind (36 in): chosen for this lawn, but too steep"
  expect is_all_shown(tab, 390, 800) and tab.bounding_box(css("#map")) == map
}

test "a laptop shows hand trimming and all three reasons" {
  tab = open_with(with_bank(30, 3))
  tab.resize(1280, 720)
  map = tab.bounding_box(css("#map"))
  point_at(tab, 50.0, 30.0)
  expect text_of(tab, "#readout li")
    == "Hand trimming | Zero-turn (72 in): too steep | Walk-behind (36 in): too steep | Push mower (21 in): chosen for this lawn, but too steep"
  expect is_all_shown(tab, 1280, 720) and tab.bounding_box(css("#map")) == map
}

// Each mower is narrower than the last and climbs more, so each bank passes over one more of them.
// The longest name that can be typed has 24 letters, and W is the widest.
test "any window shows every reason, with up to six mowers of any name, and the map holds still" {
  set_time_limit(300s)
  (count, name) = each((1, "A"), (4, "Walk-behind"), (6, "Stand-on mower"), (6, "W".repeat(24)))
  var plan = three_mower_lawn()
  plan.mowers = List.filled_by(count, at => {
    Mower { id: at, name, width: 105 - at, speed: 5.0, slope_limit: 10 + at }
  })

  for at in 0..=count {
    plan.add(:bank, box(22 + 11 * at, 20, 33 + 11 * at, 40))
    plan.items[at + 2].slope = 10 + at
    plan.items[at + 2].cut_with = if at % 2 == 0 { at / 2 } else { none }
  }

  // A touch screen has the larger buttons, which leave the least room.
  tab = open_on_phone(plan)
  for (width, height) in [(320, 640), (390, 800), (800, 390), (900, 600), (1280, 720)] {
    tab.resize(width, height)
    point_at(tab, 15.0, 5.0)
    map = tab.bounding_box(css("#map"))
    expect is_all_shown(tab, width, height) and map.height > 80.0
    for at in 0..=count {
      point_at(tab, F64(27 + 11 * at), 30.0)
      expect tab.count(css("#readout li")) == at + 1
      expect is_all_shown(tab, width, height) and tab.bounding_box(css("#map")) == map
    }
  }
}
