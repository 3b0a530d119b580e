import test_tabs { css, open_tab }

test "the page opens on a finished mola, with its top cloth drawn last" with test_tabs {
  tab = open_tab("/")
  expect tab.count(css(".cloth")) == 4
  expect tab.attribute(css(".cloth:nth-last-child(2)"), "fill") == "#c4182c"
}
