import test_tabs { wait }
import ./browsing { last_toast, open_before_midnight, saved_roster, texts }
import ./rules/helpers { center }

with test_tabs

test "Undo doesn't take back last night's booking" {
  tab = open_before_midnight(center(), "/volunteers/V-5")
  tab.click("Book Mon, Mar 1")
  booked = saved_roster(tab)
  wait(10s)
  tab.press("ctrl+z")
  expect saved_roster(tab) == booked
  expect texts(tab, ".next-night .words span") == ["It was booked for Mon, Mar 1. How did it go?"]

  tab.click("Completed: V-5 on Mar 1")
  for _ in 0..2 { tab.press("ctrl+z") }
  expect last_toast(tab) == "Undone: V-5's night of Mar 1 is recorded as completed."
  expect saved_roster(tab) == booked
}
