// Helpers for page tests.
import json
import test_tabs { BrowserTab, becomes_true, css, open_blank_tab }
import ./plan/plan { Plan }
import ./plan/shape { Shape }

pub fn open_with(plan: Plan) -> BrowserTab {
  tab = open_blank_tab()
  tab.store(:local, "plan", json.encode(plan))
  tab.visit("/")
  tab
}

pub fn open_on_phone(plan: Plan) -> BrowserTab {
  tab = open_blank_tab()
  tab.add_touch_screen()
  tab.resize(390, 800)
  tab.store(:local, "plan", json.encode(plan))
  tab.visit("/")
  tab
}

pub fn text_of(tab: BrowserTab, selector: Str) -> Text { tab.texts(css(selector)).join(" | ") }

// Places on the map are given in feet.
pub fn point_at(tab: BrowserTab, x: F64, y: F64) { tab.point_at(css("#map"), x * 12.0, y * 12.0) }

// The finger is left down.
pub fn touch_at(tab: BrowserTab, x: F64, y: F64) {
  tab.finger_down(css("#map"), x * 12.0, y * 12.0)
}

pub fn tap_at(tab: BrowserTab, x: F64, y: F64) {
  touch_at(tab, x, y)
  tab.finger_up()
}

pub fn swipe(tab: BrowserTab, from: (F64, F64), to: (F64, F64)) {
  touch_at(tab, from.0, from.1)
  tab.finger_move(css("#map"), to.0 * 12.0, to.1 * 12.0)
  tab.finger_up()
}

pub fn click_at(tab: BrowserTab, x: F64, y: F64) {
  point_at(tab, x, y)
  tab.pointer_down()
  tab.pointer_up()
}

pub fn shift_click_at(tab: BrowserTab, x: F64, y: F64) {
  tab.key_down("shift")
  click_at(tab, x, y)
  tab.key_up("shift")
}

// The pointer is left down, so that a test can look at the page in the middle of a drag.
pub fn begin_drag(tab: BrowserTab, from: (F64, F64), to: (F64, F64)) {
  point_at(tab, from.0, from.1)
  tab.pointer_down()
  point_at(tab, to.0, to.1)
}

pub fn drag(tab: BrowserTab, from: (F64, F64), to: (F64, F64)) {
  begin_drag(tab, from, to)
  tab.pointer_up()
}

pub fn saved_plan(tab: BrowserTab) -> Plan {
  plan.from_json(tab.stored(:local, "plan") else "") else panic("no plan is saved")
}

// The saved shapes, apart from the lawn and the trailer.
pub fn added_shapes(tab: BrowserTab) -> List<Shape> {
  saved_plan(tab).items[2..].map(item => item.shape)
}

pub fn enter(tab: BrowserTab, field: Str, text: Str) {
  tab.type(field, text)
  tab.press("enter")
}

// The PNG is 1,000 by 800 pixels. The JPEG is 32 by 16, and says that it's to be shown on its side.
pub const png: [u8] = embed "state/samples/checks.png"
pub const jpeg: [u8] = embed "state/samples/turned.jpg"

pub fn choose_picture(tab: BrowserTab, contents: [u8]) {
  tab.click(css("[role=tab]", text: "Picture"))
  tab.add_file("site.png", "image/png", contents)
  tab.type(css(".sidebar [type=file]"), "site.png")
  expect becomes_true(20s, () => tab.count(css("[aria-busy=true]")) == 0)
}

// The picture's left, top, width and depth in feet, as the browser has drawn it, or nothing.
pub fn picture_on_map(tab: BrowserTab) -> List<Int> {
  if tab.count(css("#backdrop img")) == 0 { return [] }
  (image, site) = (tab.bounding_box(css("#backdrop img")), tab.bounding_box(css(".pavement")))
  feet = F64((tab.attribute(css(".pavement"), "width") else "").to_int() else 0) / 12.0
  [image.x - site.x, image.y - site.y, image.width, image.height].filter_map(
    pixels => (pixels * feet / site.width).round().to_int()
  )
}
