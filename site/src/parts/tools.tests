import test_tabs { BrowserTab, css, open_tab, wait }
import unicode
import ../browsing { enroll, last_toast, open_center, open_with, refusals, start_enrolling, texts }
import ../rules/helpers { code_of, roster_with, study_of }
import ../rules/volunteer { Code }

with test_tabs

test "changes are undone and redone in turn, and each says what it was" {
  tab = open_center("/volunteers/V-6")
  expect tab.is_disabled("Undo")
  tab.click("Completed: V-6 on Feb 28")
  tab.click("Book Sun, Mar 7")
  tab.click("Undo")
  expect last_toast(tab) == "Undone: V-6 is booked for Sun, Mar 7 in Noise."
  tab.press("ctrl+z")
  expect last_toast(tab) == "Undone: V-6's night of Feb 28 is recorded as completed."
  expect texts(tab, ".steps li") == ["B Traffic Booked Feb 28", "A Quiet"]
    and tab.is_disabled("Undo")
  tab.click("Redo")
  expect last_toast(tab) == "Redone: V-6's night of Feb 28 is recorded as completed."
  tab.reload()
  expect texts(tab, ".steps li") == ["B Traffic Done Feb 28", "A Quiet Next"]
}

test "a change that's refused leaves nothing to undo, and no volunteer half added" {
  tab = open_center("/studies/1")
  start_enrolling(tab, "NEW")

  // Another tab takes the last places meanwhile.
  other = open_tab("/studies/1")
  for code in ["A", "B", "C", "D"] { enroll(other, code, "Add and enroll") }

  tab.click("Add and enroll")
  expect refusals(tab)[0].starts_with("Every place in this study is taken.")
  tab.click("Cancel")
  expect tab.is_disabled("Undo")
  tab.visit("/volunteers/NEW")
  expect tab.is_visible("There's no such volunteer")
}

test "two tabs keep each other's rest gaps, and neither undoes the other's work" {
  first = open_center("/volunteers/V-1")
  second = open_tab("/volunteers/V-1?study=2")
  first.click("Book Sat, Mar 20")
  second.click(css(".day[data-date='2027-03-22']"))
  expect texts(second, ".reason")[0].contains("booked for Light on Sat, Mar 20")
  second.click("Book Fri, Mar 26")
  wait(1s)
  expect texts(first, ".steps b") == ["Booked Mar 20", "Booked Mar 26"]
  expect first.is_disabled("Undo") and second.is_enabled("Undo")
}

test "saving a study's form doesn't shorten a rest gap that another tab has lengthened" {
  first = open_center("/studies/1")
  first.click("Edit study")
  first.type("Places per order", "3")
  second = open_tab("/studies/1")
  second.click("Edit study")
  second.type("Rest gap", "14")
  second.click("Save")
  first.click("Save")

  // V-1 slept in Light on February 24.
  second.visit("/volunteers/V-1?study=2")
  expect second.is_visible("Book Thu, Mar 11, the earliest for V-1 in Noise")
}

fn find(tab: BrowserTab, typed: Str) {
  tab.press("ctrl+k")
  tab.type(css("dialog input"), typed)
  tab.press("enter")
}

test "a volunteer or a study is found by typing" {
  (typed, address) = each(("v-6", "/volunteers/V-6"), ("noi", "/studies/2"))
  tab = open_center("/")
  find(tab, typed)
  expect tab.address() == address
}

test "Find opens the code or title that was typed, though a longer one was added first" {
  var roster = roster_with()
  for code in [code_of(10), code_of(1), "R-101", "101"] { roster.add_volunteer(code, "") }
  for title in ["Heat II", "Heat"] { _ = roster.add_study(study_of(title: title)) }
  (typed, heading) = each(("v-1", "V-1"), ("101", "101"), ("heat", "Heat"), ("R-1", "R-101"))
  tab = open_with(roster, "/")
  find(tab, typed)
  expect texts(tab, "h1") == [heading]
}

test "every code and title is found by typing it, whichever others have it inside" {
  set_time_limit(120s)
  var codes: List<Code> = ["A", "A-1", "A-10", "BA-1", "1"]
  var titles: List<Text> = ["Café", "Cafe", "Cafe 1", "A-1 again", "Ünder a café"]
  if each(false, true) { (codes, titles) = (codes.reversed(), titles.reversed()) }
  var roster = roster_with()
  for code in codes { roster.add_volunteer(code, "") }
  for title in titles { _ = roster.add_study(study_of(title: title)) }
  tab = open_with(roster, "/")
  for name in titles + codes.map(code => Text(code)) {
    find(tab, unicode.lower(name))
    expect texts(tab, "h1") == [name]
  }
}
