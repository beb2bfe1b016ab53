// What holds for every form.
import test_tabs
import ../browsing { FormKind, open_form, refusals, saved_roster, submit }
import ../rules/helpers { center, enrollment_id, february, light }

with test_tabs

// Something to type in a form that's then refused.
table Slip  | form: FormKind | field: Str         | typed: Str {
  study     | :study         | "Places per order" | "1"
  enroll    | :enroll        | "Volunteer's code" | "V-1"
  replace   | :replace       | "Reserve's code"   | "V-5"
  volunteer | :volunteer     | "Code"             | "V-1"
  night     | :night         | "Evening of"       | "2027-02-01"
  spoil     | :spoil         | "What went wrong"  | "Noise"
  date      | :date          | "Evening of"       | "2027-02-01"
}

test "a form that's refused stays open, with what was typed and why" {
  set_time_limit(120s)
  slip = Slip.all[each(0..Slip.all.size)]

  // Any night can be marked as spoiled, unless there's a booking to settle first.
  var roster = center()
  if slip == :spoil {
    roster.book(enrollment_id(light, 1), february(28), february(25))
  }

  tab = open_form(roster, slip.form)
  tab.type(slip.field, slip.typed)
  submit(tab)
  expect refusals(tab).size == 1 and tab.value(slip.field) == slip.typed
  expect saved_roster(tab) == roster
}
