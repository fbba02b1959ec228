// Helpers for page tests.
import json
import test_tabs { BrowserTab, css, open_blank_tab }
import ./plan/plan { Plan }

pub fn open_with(plan: Plan) -> BrowserTab {
  tab = open_blank_tab()
  tab.store(:local, "plan", json.encode(plan))
  tab.visit("/")
  tab
}

pub fn text_of(tab: BrowserTab, selector: Str) -> Text { tab.texts(css(selector)).join(" | ") }

// Places on the map are given in feet.
pub fn point_at(tab: BrowserTab, x: F64, y: F64) { tab.point_at(css("#map"), x * 12.0, y * 12.0) }

pub fn click_at(tab: BrowserTab, x: F64, y: F64) {
  point_at(tab, x, y)
  tab.pointer_down()
  tab.pointer_up()
}

// The pointer is left down, so that a test can look at the page in the middle of a drag.
pub fn begin_drag(tab: BrowserTab, from: (F64, F64), to: (F64, F64)) {
  point_at(tab, from.0, from.1)
  tab.pointer_down()
  point_at(tab, to.0, to.1)
}

pub fn saved_plan(tab: BrowserTab) -> Plan {
  plan.from_json(tab.stored(:local, "plan") else "") else panic("no plan is saved")
}

pub fn enter(tab: BrowserTab, field: Str, text: Str) {
  tab.type(field, text)
  tab.press("enter")
}
