import test_tabs { css, open_tab }

with test_tabs

test "each window's sign says which stamps it needs" {
  tab = open_tab("/")
  expect tab.texts(css(".sign .title"))
    == ["Photo", "Health", "Passport", "Customs", "Visa", "Exit"]
  expect tab.texts(css(".sign .needs")) == [
    "needs no stamp",
    "needs no stamp",
    "needs Photo",
    "needs Health",
    "needs Passport",
    "needs Customs + Visa",
  ]
}
