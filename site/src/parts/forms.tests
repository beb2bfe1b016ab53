// What holds for every form.
import test_tabs { BrowserTab, open_tab }
import ../browsing { choose, open_with, saved_roster }
import ../rules/helpers { center, study_of }

with test_tabs

// The fields in which something that's already saved is edited.
table Field | label: Str         | ours: Str | theirs: Str {
  title     | "Title"            | "Ours"    | "Theirs"
  condition | "Conditions"       | "Ours,"   | "Theirs,"
  rest      | "Rest gap"         | "7"       | "14"
  places    | "Places per order" | "3"       | "4"
  note      | "Note"             | "Ours"    | "Theirs"
}

fn Field.address(self) -> Str {
  if self == :note { "/volunteers/V-7" } else { "/studies/3" }
}

fn start_editing(tab: BrowserTab, field: Field, text: Str) {
  if field == :note {
    choose(tab, "More for this volunteer", "Edit note")
  } else {
    tab.click("Edit study")
  }

  if field == :condition { tab.paste(field.label, text) } else { tab.type(field.label, text) }
}

test "a form is saved exactly when another tab hasn't edited the same thing since it was opened" {
  set_time_limit(120s)
  (ours, theirs) = (Field.all[each(0..5)], Field.all[each(0..5)])
  var roster = center()
  _ = roster.add_study(study_of())
  first = open_with(roster, ours.address())
  start_editing(first, ours, ours.ours)
  second = open_tab(theirs.address())
  start_editing(second, theirs, theirs.theirs)
  second.click("Save")
  their_roster = saved_roster(second)
  expect their_roster != roster

  first.click("Save")
  is_same_thing = (ours == :note) == (theirs == :note)
  expect (saved_roster(first) == their_roster) == is_same_thing
  expect first.is_visible("Save") == is_same_thing
}
