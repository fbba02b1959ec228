import test_tabs { css, open_tab }

with test_tabs

test "the page opens on the sample site" {
  tab = open_tab("/")
  expect tab.count(css(".thing.tree")) == 18
  expect tab.texts(css(".caption")) == ["18°", "24°", "34°", "Offices", "Pond"]
}
