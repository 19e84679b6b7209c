import test_tabs { css, open_tab }

test "the page opens on the three heirloom patches" with test_tabs {
  expect open_tab("/").count(css(".patch")) == 3
}
