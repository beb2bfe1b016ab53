import test_tabs { BrowserTab, css }
import unicode
import ../browsing { last_toast, open_center, open_with, texts }
import ../rules/helpers { code_of, roster_with, study_of }
import ../rules/volunteer { Code }

with test_tabs

test "changes are undone and redone in turn, and each says what it was" {
  tab = open_center("/volunteers/V-6")
  expect tab.is_disabled("Undo")
  tab.click("Completed: V-6 on Feb 28")
  tab.click("Book Sun, Mar 7")
  tab.click("Undo")
  expect last_toast(tab) == "Undone: V-6 is booked for Sun, Mar 7 in Noise."
  tab.press("ctrl+z")
  expect last_toast(tab) == "Undone: V-6's night of Feb 28 is recorded as completed."
  expect texts(tab, ".steps li") == ["B Traffic Booked Feb 28", "A Quiet"]
    and tab.is_disabled("Undo")
  tab.click("Redo")
  expect last_toast(tab) == "Redone: V-6's night of Feb 28 is recorded as completed."
  tab.reload()
  expect texts(tab, ".steps li") == ["B Traffic Done Feb 28", "A Quiet Next"]
}

fn find(tab: BrowserTab, typed: Str) {
  tab.press("ctrl+k")
  tab.type(css("dialog input"), typed)
  tab.press("enter")
}

test "a volunteer or a study is found by typing" {
  (typed, address) = each(("v-6", "/volunteers/V-6"), ("noi", "/studies/2"))
  tab = open_center("/")
  find(tab, typed)
  expect tab.address() == address
}

test "Find opens the code or title that was typed, though a longer one was added first" {
  var roster = roster_with()
  for code in [code_of(10), code_of(1), "R-101", "101"] { roster.add_volunteer(code, "") }
  for title in ["Heat II", "Heat"] { _ = roster.add_study(study_of(title: title)) }
  (typed, heading) = each(("v-1", "V-1"), ("101", "101"), ("heat", "Heat"), ("R-1", "R-101"))
  tab = open_with(roster, "/")
  find(tab, typed)
  expect texts(tab, "h1") == [heading]
}

test "every code and title is found by typing it, whichever others have it inside" {
  set_time_limit(120s)
  var codes: List<Code> = ["A", "A-1", "A-10", "BA-1", "1"]
  var titles: List<Text> = ["Café", "Cafe", "Cafe 1", "A-1 again", "Ünder a café"]
  if each(false, true) { (codes, titles) = (codes.reversed(), titles.reversed()) }
  var roster = roster_with()
  for code in codes { roster.add_volunteer(code, "") }
  for title in titles { _ = roster.add_study(study_of(title: title)) }
  tab = open_with(roster, "/")
  for name in titles + codes.map(code => Text(code)) {
    find(tab, unicode.lower(name))
    expect texts(tab, "h1") == [name]
  }
}
