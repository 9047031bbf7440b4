import test_tabs { css, open_tab }

with test_tabs

test "the page opens on a sample, and another can be chosen" {
  tab = open_tab("/")
  expect tab.count(css("#ink > g")) == 35
  tab.click(css("#sessions"))
  tab.click("A worn pen")
  expect tab.count(css("#ink > g")) == 39
  expect tab.is_visible("Sample: A worn pen")
}
