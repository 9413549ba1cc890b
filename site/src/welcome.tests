import test_tabs { css, open_tab }

test "each example shows what its story says" with test_tabs {
  tab = open_tab("/how-it-works")
  expect tab.texts(css(".filled > span")) == ["60*"]
  tab.click("One leads to another")
  expect tab.texts(css(".filled > span")) == ["120*", "80*", "60*"]
  tab.click("A slip of the pen")
  expect tab.has_text(css(".suggestion"), "Tom's count for Lambs were 60, and not 69")
  tab.click("Too many blanks")
  expect tab.count(css(".blank")) == 4 and tab.count(css(".filled")) == 0
}
