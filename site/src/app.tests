import test_tabs { css, open_tab, role }

with test_tabs

test "one thing in the house is picked at a time" {
  tab = open_tab("/")
  expect tab.count(css(".pickable")) == 24
  tab.click(role(:button, "red ball"))
  expect tab.attribute(css(".pickable[aria-pressed=true]"), "aria-label") == "red ball"
}
