// What holds for every form.
import test_tabs { css }
import ../browsing {
  FormKind, click_each, last_toast, open_center, open_form, open_with, refusals, saved_roster,
  submit, texts,
}
import ../rules/helpers { center, enrollment_id, february, first_codes, light, light_and_noise }

with test_tabs

test "a click outside closes only Enroll, Replace and Restore" {
  set_time_limit(120s)
  tab = open_center("/")
  for form in FormKind.all {
    tab.visit(form.address)
    click_each(tab, form.clicks)
    tab.point_at(css("dialog"), -20.0, 20.0)
    tab.pointer_down()
    tab.pointer_up()
    expect (tab.count(css("dialog")) == 0) == (form is :enroll | :replace | :restore)
  }
}

test "Escape closes any form, straight after it's opened" {
  set_time_limit(120s)
  tab = open_form(center(), FormKind.all[each(0..FormKind.all.size)])
  expect tab.count(css("dialog")) == 1
  tab.press("escape")
  expect tab.count(css("dialog")) == 0 and saved_roster(tab) == center()
}

// Something to type in a form that's then refused, and something to type after that. `is_cleared`
// says whether the typing takes the reason away.
table Slip    | form: FormKind | field: Str         | typed: Str   | retyped: Str | is_cleared: Bool {
  study       | :study         | "Places per order" | "1"          | "3"          | false
  volunteer   | :volunteer     | "Code"             | "V-1"        | "V-9"        | false
  spoil       | :spoil         | "What went wrong"  | "Noise"      | "Light"      | false
  enroll      | :enroll        | "Volunteer's code" | "V-1"        | "V-7"        | true
  replace     | :replace       | "Reserve's code"   | "V-5"        | "V-7"        | true
  night       | :night         | "Evening of"       | "2027-02-01" | "2027-02-28" | true
  date        | :date          | "Evening of"       | "2027-02-01" | "2027-02-25" | true
  weekly_beds | :weekly_beds   | "Monday"           | "51"         | "5"          | true
  bed_range   | :bed_range     | "First night"      | "2027-03-07" | "2027-03-05" | true
  time_away   | :time_away     | "First night"      | "2027-03-07" | "2027-03-05" | true
}

test "a form that's refused stays open with what was typed, and says why until it's cleared" {
  set_time_limit(120s)
  slip = Slip.all[each(0..Slip.all.size)]

  // Any night can be marked as spoiled, unless there's a booking to settle first.
  var roster = center()
  if slip == :spoil {
    roster.book(enrollment_id(light, 1), february(28), february(25))
  }

  tab = open_form(roster, slip.form)
  if slip is :bed_range | :time_away { tab.type("Last night", "2027-03-06") }
  tab.type(slip.field, slip.typed)
  submit(tab)
  reasons = refusals(tab)
  expect reasons.size == 1 and tab.value(slip.field) == slip.typed
  expect saved_roster(tab) == roster

  tab.type(slip.field, slip.retyped)
  expect refusals(tab) == if slip.is_cleared { [] } else { reasons }
}

// `news` is what Undo calls the form's change, and `field` is the one that's typed in.
table Quiet | address: Str      | clicks: List<Text>                       | field: Str | typed: Str | news: Str {
  create    | "/studies"        | ["New study"]                            | "Title"    | "Heat"     | "Heat was created."
  revise    | "/studies/1"      | ["Edit study"]                           | "Rest gap" | "3"        | "Light was edited."
  add       | "/volunteers"     | ["New volunteer"]                        | "Code"     | "V-4"      | "V-4 was added."
  note      | "/volunteers/V-1" | ["More for this volunteer", "Edit note"] | "Note"     | "Owl"      | "V-1's note was edited."
}

test "the forms for a study and a volunteer show no message, but Undo names their change" {
  change = Quiet.all[each(0..Quiet.all.size)]
  tab = open_with(light_and_noise(:two_nights, first_codes(3)), change.address)
  click_each(tab, change.clicks)
  tab.type(change.field, change.typed)
  if change == :create { tab.paste("Conditions", "Cool\nWarm") }
  submit(tab)
  expect tab.count(css("dialog")) == 0 and texts(tab, ".toast") == []
  tab.click("Undo")
  expect last_toast(tab) == "Undone: {change.news}"
}

test "the forms for a range say what they added" {
  (form, message) = each(
    (FormKind.bed_range, "The beds for Mar 5 to Mar 6 were set."),
    (FormKind.time_away, "V-1 is away for Mar 5 to Mar 6."),
  )
  tab = open_form(light_and_noise(:two_nights, ["V-1"]), form)
  tab.type("First night", "2027-03-05")
  tab.type("Last night", "2027-03-06")
  submit(tab)
  expect last_toast(tab) == message
}
