import test_tabs { open_tab, wait }

import ./helpers { sum }

test "the browser's own speaker takes the notes" with test_tabs {
  tab = open_tab("/")
  tab.type("Speed", "60")
  tab.click("Play")
  wait(1500ms)
  expect sum(tab) == "2 + 3 + 1 = 6 → D4"
}
