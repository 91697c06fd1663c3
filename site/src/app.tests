import test_tabs { css, open_tab, wait }

with test_tabs

test "each window's sign says which stamps it needs" {
  tab = open_tab("/")
  expect tab.texts(css(".sign .title"))
    == ["Photo", "Health", "Passport", "Customs", "Visa", "Exit"]
  expect tab.texts(css(".sign .needs")) == [
    "needs no stamp",
    "needs no stamp",
    "needs Photo",
    "needs Health",
    "needs Passport",
    "needs Customs + Visa",
  ]
}

test "as Sunday plays, each tourist goes from the platform to a window of the train" {
  tab = open_tab("/")
  tab.set_frame_rate(4)
  expect tab.count(css(".tourist")) == 8 and tab.count(css(".passenger")) == 0
  expect tab.texts(css(".due")) == ["0:02", "0:05", "0:09", "0:14", "0:22", "0:28"]
  wait(20.5s)
  expect tab.count(css(".tourist")) == 0 and tab.count(css(".passenger")) == 8
}
