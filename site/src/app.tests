import test_tabs { css, open_tab }

with test_tabs

test "the first screen sums up the sample" {
  tab = open_tab("/")
  expect tab.texts(css(".totals dd")) == [
    "6",
    "3 urgent or worse",
    "580 ft",
    "60 ft of overlap taken out",
    "2",
    "4 findings raised",
    "10 of 11",
    "1 to clarify",
  ]
}
