import json
import test_tabs { BrowserTab, becomes_true, css, open_tab }
import ../plan/plan { Plan }
import ../plan/starters
import ../visits {
  choose_picture, click_at, jpeg, open_with, picture_on_map, png, saved_plan, text_of,
}

with test_tabs

const png_on_blank: List<Int> = [0, 0, 125, 100]
const jpeg_on_blank: List<Int> = [0, 0, 50, 100]

fn comes_to_show(tab: BrowserTab, place: [Int]) -> Bool {
  becomes_true(10s, () => picture_on_map(tab) == place)
}

fn is_stored(tab: BrowserTab, contents: [u8]) -> Bool {
  tab.stored_file(folder + codec.hex(sha256.sha256(contents))) is not none
}

fn with_png() -> BrowserTab {
  tab = open_with(starters.blank())
  choose_picture(tab, png)
  tab
}

fn padded(size: Size) -> List<u8> { png + List.filled(size - png.size, u8(0)) }

test "a picture lies as large as fits, replaces the last, and can be removed, each in one Undo" {
  tab = with_png()
  expect picture_on_map(tab) == png_on_blank and text_of(tab, "#picture-size b") == "125 by 100 ft"
  choose_picture(tab, jpeg)
  expect picture_on_map(tab) == jpeg_on_blank
  tab.click("Remove picture")
  expect picture_on_map(tab) == [] and saved_plan(tab) == starters.blank()
  for place in [jpeg_on_blank, png_on_blank, []] {
    tab.click("Undo")
    expect picture_on_map(tab) == place
  }

  expect tab.is_disabled("Undo")
}

test "anything but a PNG or a JPEG of up to 10 MB is refused, with the reason" {
  set_time_limit(120s)
  tab = with_png()
  before = saved_plan(tab)
  for (contents, why) in [
    ("Not a picture".bytes.list(), Refusal.wrong_kind),
    (padded(12_000_000), Refusal.too_large),
    (png[..20].list(), Refusal.unreadable),
  ] {
    choose_picture(tab, contents)
    expect tab.is_visible(why.text)
    expect saved_plan(tab) == before and picture_on_map(tab) == png_on_blank
  }
}

test "a picture of just 10 MB is taken and kept, and one byte more isn't" {
  set_time_limit(120s)
  tab = open_with(starters.blank())
  choose_picture(tab, padded(10_485_761))
  expect picture_on_map(tab) == []
  choose_picture(tab, padded(10_485_760))
  tab.reload()
  expect comes_to_show(tab, png_on_blank)
}

test "at first both show, and the slider goes to either alone without changing the plan" {
  tab = with_png()
  before = saved_plan(tab)
  for (percent, opacities) in [("50", "1 0.5"), ("0", "1 0"), ("100", "0 1")] {
    if percent != "50" { tab.type("Fade from picture to drawing", percent) }
    found = ["#backdrop > svg", "#drawing"].filter_map(
      it => tab.attribute(css(it), "opacity")?.to_float()
    )
    expect found == opacities.words().list().filter_map(it => it.to_float())
  }

  expect saved_plan(tab) == before
  choose_picture(tab, each(png, jpeg))
  expect tab.value("Fade from picture to drawing") == "50"
}

test "the slider has the arrow keys, even while something is selected" {
  tab = with_png()
  before = saved_plan(tab)
  click_at(tab, 12.0, 88.0)
  tab.press_in("Fade from picture to drawing", "right")
  expect tab.value("Fade from picture to drawing") == "55" and saved_plan(tab) == before
}

test "a second tab follows the picture, even one that Undo brings back after it was let go" {
  set_time_limit(120s)
  tab = with_png()
  tab.reload()
  expect comes_to_show(tab, png_on_blank)
  choose_picture(tab, jpeg)
  other = open_tab("/")
  expect comes_to_show(other, jpeg_on_blank)
  expect becomes_true(10s, () => not is_stored(tab, png))
  tab.click("Undo")
  expect comes_to_show(other, png_on_blank) and other.count(css(".sidebar .alert")) == 0
  tab.reload()
  expect comes_to_show(tab, png_on_blank)
  expect becomes_true(10s, () => not is_stored(tab, jpeg))
}

test "with no room for the picture, the page says so, and keeps the drawing" {
  tab = open_with(starters.sample())
  tab.set_storage_full(true)
  choose_picture(tab, png)
  expect becomes_true(
    10s,
    () => text_of(tab, ".sidebar .alert").contains("no room for the picture"),
  )
  expect picture_on_map(tab) == [0, 0, 175, 140]
  tab.reload()
  expect Plan { ..saved_plan(tab), picture: none } == starters.sample()
  expect text_of(tab, "#total") == "21 h 37 min"
}

test "a plan whose picture has gone says so, and the same file goes back where it lay" {
  var plan = saved_plan(with_png())
  if edit plan.picture is some(picture) { picture.left = 120 }
  tab = test_tabs.open_blank_tab(browser: "other")
  tab.store(:local, "plan", json.encode(plan))
  tab.visit("/")
  expect becomes_true(
    10s,
    () => text_of(tab, ".sidebar .alert").contains("doesn't have the plan's picture"),
  )
  choose_picture(tab, png)
  expect picture_on_map(tab) == [10, 0, 125, 100] and tab.count(css(".sidebar .alert")) == 0
}

test "two tabs that choose a picture at once come to show the same one, which is kept" {
  set_time_limit(120s)
  tabs = [open_with(starters.blank()), open_tab("/")]
  for at, tab in tabs {
    tab.click("Picture")
    tab.add_file("{at}.png", "image/png", [png, jpeg][at])
  }

  for at, tab in tabs { tab.type(css(".sidebar [type=file]"), "{at}.png") }
  expect becomes_true(10s, () => tabs.all(tab => tab.count(css("[aria-busy=true]")) == 0))
  place = if saved_plan(tabs[0]).picture?.columns == 1000 { png_on_blank } else { jpeg_on_blank }
  expect tabs.all(tab => comes_to_show(tab, place))
  expect comes_to_show(open_tab("/"), place)
}
