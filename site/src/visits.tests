// Helpers for page tests.
import json
import test_tabs { BrowserTab, css, open_blank_tab }
import ./plan/plan { Plan }

pub fn open_with(plan: Plan) -> BrowserTab {
  tab = open_blank_tab()
  tab.store(:local, "plan", json.encode(plan))
  tab.visit("/")
  tab
}

pub fn text_of(tab: BrowserTab, selector: Str) -> Text { tab.texts(css(selector)).join(" | ") }

// Places on the map are given in feet.
pub fn point_at(tab: BrowserTab, x: F64, y: F64) { tab.point_at(css("#map"), x * 12.0, y * 12.0) }
