// What holds for every form.
import test_tabs { BrowserTab, open_tab }
import ../browsing { FormKind, choose, open_form, open_with, refusals, saved_roster, submit }
import ../rules/helpers { center, enrollment_id, february, light, study_of }

with test_tabs

// The fields in which something that's already saved is edited.
table Field | label: Str         | ours: Str | theirs: Str {
  title     | "Title"            | "Ours"    | "Theirs"
  condition | "Conditions"       | "Ours"    | "Theirs"
  rest      | "Rest gap"         | "7"       | "14"
  places    | "Places per order" | "3"       | "4"
  note      | "Note"             | "Ours"    | "Theirs"
}

fn Field.address(self) -> Str {
  if self == :note { "/volunteers/V-7" } else { "/studies/3" }
}

fn start_editing(tab: BrowserTab, field: Field, text: Str) {
  if field == :note {
    choose(tab, "More for this volunteer", "Edit note")
  } else {
    tab.click("Edit study")
  }

  tab.type(field.label, text)
}

test "a form is saved exactly when another tab hasn't edited the same thing since it was opened" {
  set_time_limit(120s)
  (ours, theirs) = (Field.all[each(0..5)], Field.all[each(0..5)])
  var roster = center()
  _ = roster.add_study(study_of())
  first = open_with(roster, ours.address())
  start_editing(first, ours, ours.ours)
  second = open_tab(theirs.address())
  start_editing(second, theirs, theirs.theirs)
  second.click("Save")
  their_roster = saved_roster(second)
  expect their_roster != roster

  first.click("Save")
  is_same_thing = (ours == :note) == (theirs == :note)
  expect (saved_roster(first) == their_roster) == is_same_thing
  expect first.is_visible("Save") == is_same_thing
}

// Something to type in a form that's then refused.
table Slip  | form: FormKind | field: Str         | typed: Str {
  study     | :study         | "Places per order" | "1"
  enroll    | :enroll        | "Volunteer's code" | "V-1"
  replace   | :replace       | "Reserve's code"   | "V-5"
  volunteer | :volunteer     | "Code"             | "V-1"
  night     | :night         | "Evening of"       | "2027-02-01"
  spoil     | :spoil         | "What went wrong"  | "Noise"
  date      | :date          | "Evening of"       | "2027-02-01"
}

test "a form that's refused stays open, with what was typed and why" {
  set_time_limit(120s)
  slip = Slip.all[each(0..Slip.all.size)]

  // Any night can be marked as spoiled, unless there's a booking to settle first.
  var roster = center()
  if slip == :spoil {
    roster.book(enrollment_id(light, 1), february(28), february(25))
  }

  tab = open_form(roster, slip.form)
  tab.type(slip.field, slip.typed)
  submit(tab)
  expect refusals(tab).size == 1 and tab.value(slip.field) == slip.typed
  expect saved_roster(tab) == roster
}

test "weekdays aren't saved over another tab's edit of them" {
  is_lab = each(false, true)
  address = if is_lab { "/lab" } else { "/volunteers/V-7" }
  (first, second) = (open_with(center(), address), open_tab(address))
  for (tab, day) in [(first, "Monday"), (second, "Tuesday")] {
    tab.click(if is_lab { "Edit beds" } else { "Edit weekdays" })
    if is_lab { tab.type(day, "3") } else { tab.click(day) }
  }

  second.click("Save")
  their_roster = saved_roster(second)
  first.click("Save")
  expect their_roster != center() and saved_roster(first) == their_roster
  expect refusals(first)[0].starts_with("Another tab has edited this.")
}
