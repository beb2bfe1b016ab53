// What happens when two tabs have the register open at once.
import test_tabs { BrowserTab, css, open_tab, wait }
import ./browsing {
  choose, enroll, open_center, open_with, refusals, saved_roster, start_enrolling, texts,
}
import ./rules/helpers { center, study_of }

with test_tabs

test "two tabs keep each other's rest gaps, and neither undoes the other's work" {
  first = open_center("/volunteers/V-1")
  second = open_tab("/volunteers/V-1?study=2")
  first.click("Book Sat, Mar 20")
  second.click(css(".day[data-date='2027-03-22']"))
  expect texts(second, ".reason")[0].contains("booked for Light on Sat, Mar 20")
  second.click("Book Fri, Mar 26")
  wait(1s)
  expect texts(first, ".steps b") == ["Booked Mar 20", "Booked Mar 26"]
  expect first.is_disabled("Undo") and second.is_enabled("Undo")
}

test "a change that's refused leaves nothing to undo, and no volunteer half added" {
  tab = open_center("/studies/1")
  start_enrolling(tab, "NEW")

  // Another tab takes the last places meanwhile.
  other = open_tab("/studies/1")
  for code in ["A", "B", "C", "D"] { enroll(other, code, "Add and enroll") }

  tab.click("Add and enroll")
  expect refusals(tab)[0].starts_with("Every place in this study is taken.")
  tab.click("Cancel")
  expect tab.is_disabled("Undo")
  tab.visit("/volunteers/NEW")
  expect tab.is_visible("There's no such volunteer")
}

test "saving a study's form doesn't shorten a rest gap that another tab has lengthened" {
  first = open_center("/studies/1")
  first.click("Edit study")
  first.type("Places per order", "3")
  second = open_tab("/studies/1")
  second.click("Edit study")
  second.type("Rest gap", "14")
  second.click("Save")
  first.click("Save")

  // V-1 slept in Light on February 24.
  second.visit("/volunteers/V-1?study=2")
  expect second.is_visible("Book Thu, Mar 11, the earliest for V-1 in Noise")
}

// The fields in which something that's already saved is edited.
table Field | label: Str         | ours: Str | theirs: Str {
  title     | "Title"            | "Ours"    | "Theirs"
  condition | "Conditions"       | "Ours"    | "Theirs"
  rest      | "Rest gap"         | "7"       | "14"
  places    | "Places per order" | "3"       | "4"
  note      | "Note"             | "Ours"    | "Theirs"
}

fn Field.address(self) -> Str {
  if self == :note { "/volunteers/V-7" } else { "/studies/3" }
}

fn start_editing(tab: BrowserTab, field: Field, text: Str) {
  if field == :note {
    choose(tab, "More for this volunteer", "Edit note")
  } else {
    tab.click("Edit study")
  }

  tab.type(field.label, text)
}

test "a form is saved exactly when another tab hasn't edited the same thing since it was opened" {
  set_time_limit(120s)
  (ours, theirs) = (Field.all[each(0..5)], Field.all[each(0..5)])
  var roster = center()
  _ = roster.add_study(study_of())
  first = open_with(roster, ours.address())
  start_editing(first, ours, ours.ours)
  second = open_tab(theirs.address())
  start_editing(second, theirs, theirs.theirs)
  second.click("Save")
  their_roster = saved_roster(second)
  expect their_roster != roster

  first.click("Save")
  is_same_thing = (ours == :note) == (theirs == :note)
  expect (saved_roster(first) == their_roster) == is_same_thing
  expect first.is_visible("Save") == is_same_thing
}

test "weekdays aren't saved over another tab's edit of them" {
  is_lab = each(false, true)
  address = if is_lab { "/lab" } else { "/volunteers/V-7" }
  (first, second) = (open_with(center(), address), open_tab(address))
  for (tab, day) in [(first, "Monday"), (second, "Tuesday")] {
    tab.click(if is_lab { "Edit beds" } else { "Edit weekdays" })
    if is_lab { tab.type(day, "3") } else { tab.click(day) }
  }

  second.click("Save")
  their_roster = saved_roster(second)
  first.click("Save")
  expect their_roster != center() and saved_roster(first) == their_roster
  expect refusals(first)[0].starts_with("Another tab has edited this.")

  // Typing takes the reason away, and ticking a day doesn't.
  if is_lab { first.type("Friday", "3") } else { first.click("Friday") }
  expect refusals(first).is_empty() == is_lab
}
