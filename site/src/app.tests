// The figures here are worked out by hand from the example day.
import test_tabs { css, open_tab }

with test_tabs

test "the balance adds up" {
  tab = open_tab("/")

  // The losses are an overflow of 12,000 liters, five flushes of 200 and five of 100.
  expect tab.texts(css(".balance dd"))
    == ["61,000 L", "157,000 L", "63,650 L", "140,850 L", "13,500 L"]
}
