import test_tabs { css, open_tab }

with test_tabs

test "the page opens on the whole of the sample summer" {
  tab = open_tab("/")
  expect tab.texts(css(".time-axis span"))
    == ["1 Jun", "15 Jun", "1 Jul", "15 Jul", "1 Aug", "15 Aug", "1 Sep", "15 Sep"]
  expect tab.attribute(css(".water > svg"), "viewBox") == "0 0 2928 455"
}
