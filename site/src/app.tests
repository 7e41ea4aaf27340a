import test_tabs { css, open_tab }

with test_tabs

test "he starts out in plush all over" {
  tab = open_tab("/")
  expect tab.count(css("[data-part]")) == 6
  expect tab.count(css("[data-part][fill='url(#plush)']")) == 6
}
