import test_tabs { BrowserTab, css }
import ../browsing {
  FormKind, last_toast, open_center, open_form, open_with, refusals, saved_roster, start_enrolling,
  submit, texts,
}
import ../rules/helpers {
  booked_in_light, center, code_of, enrollment_id, light, march, roster_with, study_of,
}
import ../rules/roster { Roster }
import ../wording

with test_tabs

// The forms that have the field. `adds` is the button that adds a new volunteer.
table Host | kind: FormKind | field: Str         | adds: Str {
  enroll   | :enroll        | "Volunteer's code" | "Add and enroll"
  replace  | :replace       | "Reserve's code"   | "Add and replace"
}

fn each_form() -> Host { each(Host.enroll, Host.replace) }

fn type_code(form: Host, roster: Roster, typed: Str) -> BrowserTab {
  tab = open_form(roster, form.kind)
  tab.type(form.field, typed)
  tab
}

fn with_twenties() -> Roster { booked_in_light(march(3), codes: ["V-1", "V-20", "V-21"]) }

// Returns who has come into Light beside V-1, or in their place.
fn newcomers(tab: BrowserTab) -> List<Text> {
  saved_roster(tab).enrollments.keys().filter(id => id.code != "V-1").map(id => Text(id.code))
}

// A second Enter would press whatever has the focus once the form has closed.
fn enter_twice_at_most(tab: BrowserTab) {
  tab.press("enter")
  if tab.count(css("dialog")) > 0 { tab.press("enter") }
}

test "a new code that's part of a listed one is added by the button, and not by Enter" {
  set_time_limit(120s)
  form = each_form()
  tab = type_code(form, with_twenties(), "V-2")
  if each(true, false) {
    for _ in 0..2 { tab.press("enter") }
    expect saved_roster(tab) == with_twenties() and tab.value(form.field) == "V-2"
  } else {
    tab.resize(390, 800)
  }

  expect texts(tab, "dialog label small") == [
    "Nobody has this code yet, so this adds a new volunteer.",
    "It's part of a longer code in the list, so Enter won't add it. Press “{form.adds}”.",
  ]
  tab.click(form.adds)
  roster = saved_roster(tab)
  expect newcomers(tab) == ["V-2"] and roster.volunteers.keys() == ["V-1", "V-20", "V-21", "V-2"]
  expect (roster.enrollments[enrollment_id(light, 2)].booking == march(3)) == (form == :replace)
}

test "a whole code, a listed one and a new one are each taken by keys alone" {
  set_time_limit(120s)
  (typed, code) = each(("v-20", "V-20"), ("V-2", "V-21"), ("R-7", "R-7"))
  tab = type_code(each_form(), with_twenties(), typed)
  for _ in 0..3 {
    if typed == "V-2" and texts(tab, "[aria-selected=true][role=option]") != [code] {
      tab.press("down")
    }
  }

  if code == "R-7" { tab.press("enter") } else { enter_twice_at_most(tab) }
  expect newcomers(tab) == [code]
}

test "Enter takes just the code that was typed, unless it's new and part of a listed one" {
  set_time_limit(120s)

  // V-1 is in the study, so it isn't listed. The fresh code that's offered is V-201.
  roster = booked_in_light(march(3), codes: ["V-1", "AV-20", "V-20", "V-200"])
  (typed, taken) = each(
    ("V-20", "V-20"),
    (" v-200 ", "V-200"),
    ("av-20", "AV-20"),
    ("V-201", "V-201"),
    ("V-2000", "V-2000"),
    ("-1", "-1"),
    ("V-1", ""),
    ("v-2", ""),
    ("20", ""),
    ("A", ""),
    ("201", ""),
    ("", ""),
  )
  form = each_form()
  tab = type_code(form, roster, typed)

  // A pointer that's resting on the list hasn't chosen anything.
  if tab.count(css("[role=option]")) > 0 { tab.hover(css("[role=option]:last-child")) }
  if taken.is_empty() {
    for key in ["enter", "enter", "shift+enter", "escape", "enter"] {
      if key != "escape" or tab.count(css("[role=option]")) > 0 { tab.press(key) }
    }

    expect saved_roster(tab) == roster and tab.value(form.field) == typed
  } else {
    enter_twice_at_most(tab)
    expect newcomers(tab) == [taken]
  }
}

test "the list is clear of the form's buttons and of what it says, in any window" {
  set_time_limit(120s)
  var roster = booked_in_light(march(3))
  for number in 20..80 { roster.add_volunteer(code_of(number), "Prefers weekends") }
  form = each_form()
  tab = type_code(form, roster, "")
  for (width, height) in [(1280, 800), (390, 800), (320, 480), (740, 360)] {
    tab.resize(width, height)
    for typed in ["V", "V-2", "79"] {
      tab.type(form.field, typed)
      list = tab.bounding_box(css("[role=listbox]"))
      expect not tab.bounding_boxes(css("dialog footer button, dialog label small"))
        .any(box => box.overlaps(list))
    }
  }
}

test "the button adds such a code from the keyboard too, whatever the arrows had reached" {
  form = each_form()
  tab = type_code(form, with_twenties(), "V-2")
  for key in ["down", "down", "tab"] { tab.press(key) }
  expect texts(tab, "[aria-selected=true][role=option]") == []
  for key in ["tab", "enter"] { tab.press(key) }
  expect newcomers(tab) == ["V-2"]
}

test "choosing a listed code takes a refusal away, as typing does" {
  tab = type_code(each_form(), with_twenties(), "")
  submit(tab)
  expect refusals(tab) == [wording.code_rule]
  tab.click(css("dialog input"))
  tab.click(css("[role=option]", text: "V-20"))
  expect refusals(tab) == []
}

test "Escape closes the list first, and then the form" {
  tab = type_code(each_form(), with_twenties(), "V-2")
  expect texts(tab, "[role=option]") == ["V-22 New volunteer", "V-20", "V-21"]
  tab.press("escape")
  expect texts(tab, "[role=option]") == [] and tab.count(css("dialog")) == 1
  tab.press("escape")
  expect tab.count(css("dialog")) == 0
}

test "the form offers a fresh code, and those who aren't in the study" {
  tab = open_center("/studies/1")
  start_enrolling(tab, "v")
  expect texts(tab, "[role=option]") == ["V-8 New volunteer", "V-3", "V-6", "V-7"]
}

test "half a code is completed by a click in the list, and Enter doesn't add a volunteer" {
  tab = open_center("/studies/1")
  start_enrolling(tab, "7")
  tab.press("enter")
  expect tab.value("Volunteer's code") == "7" and saved_roster(tab) == center()
  tab.click(css("[role=option]", text: "V-7"))
  expect tab.value("Volunteer's code") == "V-7"
  tab.press("enter")
  expect last_toast(tab) == "V-7 has order 3 in Light."
}

test "Enter after a member's code doesn't enroll someone whose code has it inside" {
  var roster = roster_with(volunteers: 12)
  _ = roster.enroll(enrollment_id(roster.add_study(study_of()), 1), 0)
  tab = open_with(roster, "/studies/1")
  start_enrolling(tab, "V-1")
  for _ in 0..2 { tab.press("enter") }
  expect texts(tab, ".seat-code") == ["V-1"]
  expect refusals(tab) == ["They're already in this study."]
}

test "a volunteer's whole code always stands for that volunteer" {
  // V-1 has left the study, V-2 is in it and V-3 never joined. Each code begins ten others.
  var roster = roster_with(volunteers: 39)
  study = roster.add_study(study_of())
  for number in 1..=2 { _ = roster.enroll(enrollment_id(study, number), 0) }
  roster.drop_out(enrollment_id(study, 1), march(1))
  number = each(1..=3)
  tab = open_with(roster, "/studies/1")
  start_enrolling(tab, if each(false, true) { " v-{number} " } else { "V-{number}" })
  tab.press("enter")
  if number == 2 {
    expect refusals(tab) == ["They're already in this study."]
  } else {
    expect last_toast(tab) == "V-{number} has order 1 in A study."
  }
}
