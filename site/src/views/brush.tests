import test_tabs { css, open_tab }

import ../helpers { QuietSpeaker, point_at_cell, wheels }
import ../speaker { Speaker }

with test_tabs, Speaker = QuietSpeaker {}

const field = "Target notes"

test "a stroke that begins with the cursor in the field is still one step to undo" {
  tab = open_tab("/")
  tab.focus(field)
  point_at_cell(tab, css(".paint-gold .teeth"), (0, 1), (4, 8))
  tab.pointer_down()
  point_at_cell(tab, css(".paint-gold .teeth"), (3, 7), (4, 8))
  tab.pointer_up()
  expect wheels(tab)[1] == "1 3 5 7"
  tab.click("Undo")
  expect wheels(tab)[1] == "3 3 5 4"
}
