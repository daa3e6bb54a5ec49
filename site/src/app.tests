import test_tabs { css, open_tab }

with test_tabs

test "the page has its title" {
  expect open_tab("/").texts(css("h1")) == ["Shimmering Bronze Pairs"]
}
