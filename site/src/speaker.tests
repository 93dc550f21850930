import test_tabs { wait }

import ./helpers { open_page, sum }

test "the browser's own speaker takes the notes" with test_tabs {
  tab = open_page()
  tab.type("Speed", "60")
  tab.click("Play")
  wait(1500ms)
  expect sum(tab) == "2 + 3 + 1 = 6 → D4"
}
