import test_tabs { css }
import ../browsing {
  choose, enroll, last_toast, open_center, open_with, refusals, saved_roster, start_enrolling,
  texts,
}
import ../rules/helpers { center, enrollment_id, march, roster_with, study_of }

with test_tabs

test "a study shows its figures, and who's in each order" {
  tab = open_center("/studies/1")
  expect texts(tab, ".stats dd") == ["4 of 8", "5 of 32", "1", "1"]
  expect texts(tab, ".order .sequence").map(it => it.replace(" ", ""))
    == ["ABDC", "BCAD", "CDBA", "DACB"]
  expect texts(tab, ".seat") == ["V-1", "V-5", "V-2", "Open", "Fills next", "Open", "V-4", "Open"]
  expect tab.is_visible("V-1, 1 of 4 nights completed")
  expect tab.count(css(".order:first-child .pip.done")) == 1 and tab.count(css(".pip.done")) == 5
}

test "a newcomer gets the place that a dropout left" {
  tab = open_center("/studies/1")
  enroll(tab, "v-7", "Enroll")
  expect last_toast(tab) == "V-7 has order 3 in Light."
  expect texts(tab, ".order:nth-child(3) .seat") == ["V-7", "Fills next"]
}

test "an unknown code says that it adds a volunteer, and a full study takes no more" {
  tab = open_center("/studies/1")
  for code in ["A", "B", "C", "D"] { enroll(tab, code, "Add and enroll") }
  expect texts(tab, ".stats dd")[0] == "8 of 8" and tab.is_disabled("Study is full")
}

test "the form offers a fresh code, and those who aren't in the study" {
  tab = open_center("/studies/1")
  start_enrolling(tab, "v")
  expect texts(tab, "[role=option]") == ["V-8 New volunteer", "V-3", "V-6", "V-7"]
}

test "a name, or someone who's already in, is refused" {
  (code, problem) =
    each(("Ada Lovelace", wording.code_rule), ("V-1", "They're already in this study."))
  tab = open_center("/studies/1")
  enroll(tab, code, "Enroll")
  expect refusals(tab) == [problem] and texts(tab, ".stats dd")[0] == "4 of 8"
}

test "places can be added, but not taken from those who have them" {
  tab = open_center("/studies/1")
  tab.click("Edit study")
  expect tab.is_visible("These can't change now that someone has joined.")
  tab.type("Places per order", "1")
  tab.click("Save")
  expect refusals(tab) == ["One order already has 2 volunteers."]
  tab.type("Places per order", "9")
  tab.click("Save")
  expect texts(tab, ".order:first-child .seat") == ["V-1", "V-5", "Open", "6 more"]
}

test "a study isn't removed with a night unaccounted for" {
  tab = open_center("/studies/2")
  tab.click("More for this study")
  tab.click("Remove study")
  tab.click("Remove")
  expect last_toast(tab) == "First say what came of the night booked for Sun, Feb 28."
  expect tab.address() == "/studies/2" and texts(tab, "h1") == ["Noise"]
}

test "a study with no nights on record can be removed, after a question" {
  tab = open_center("/")
  tab.click("Didn't come: V-6 on Feb 28")
  tab.visit("/studies/2")
  for answer in ["Cancel", "Remove"] {
    tab.click("More for this study")
    tab.click("Remove study")
    tab.click(answer)
  }

  expect texts(tab, ".study-card h2") == ["Light"]
  tab.visit("/studies/2")
  expect tab.is_visible("There's no such study")
}

test "a study that nobody has joined has every place open" {
  var roster = roster_with()
  _ = roster.add_study(study_of(places: 1))
  expect texts(open_with(roster, "/studies/1"), ".seat") == ["Fills next", "Fills next"]
}

test "the chart counts each night's conditions, and the suggested move levels it" {
  tab = open_center("/studies/1")
  expect texts(tab, ".shares") == ["A 2 B 1 D 1", "A 1 B 2 C 1", "A 1 C 1 D 2", "B 1 C 2 D 1"]
  expect (tab.attribute(css(".night-bar:first-child .condition-0"), "style") else "").contains(
    "flex-grow: 2"
  )
  expect texts(tab, ".dropouts li") == ["V-3 Left order 3 with 1 completed night"]
  tab.click("Move V-5 to order 3")
  expect texts(tab, ".shares") == List.filled(4, "A 1 B 1 C 1 D 1")
  expect texts(tab, ".advice .badge") == ["Balanced"] and tab.count(css(".suggestion")) == 0
}

test "half a code is completed by a click in the list, and Enter doesn't add a volunteer" {
  tab = open_center("/studies/1")
  start_enrolling(tab, "7")
  tab.press("enter")
  expect tab.value("Volunteer's code") == "7" and saved_roster(tab) == center()
  tab.click(css("[role=option]", text: "V-7"))
  expect tab.value("Volunteer's code") == "V-7"
  tab.press("enter")
  expect last_toast(tab) == "V-7 has order 3 in Light."
}

test "Enter after a member's code doesn't enroll someone whose code has it inside" {
  var roster = roster_with(volunteers: 12)
  _ = roster.enroll(enrollment_id(roster.add_study(study_of()), 1), 0)
  tab = open_with(roster, "/studies/1")
  start_enrolling(tab, "V-1")
  for _ in 0..2 { tab.press("enter") }
  expect texts(tab, ".seat-code") == ["V-1"]
  expect refusals(tab) == ["They're already in this study."]
}

test "a volunteer's whole code always stands for that volunteer" {
  // V-1 has left the study, V-2 is in it and V-3 never joined. Each code begins ten others.
  var roster = roster_with(volunteers: 39)
  study = roster.add_study(study_of())
  for number in 1..=2 { _ = roster.enroll(enrollment_id(study, number), 0) }
  roster.drop_out(enrollment_id(study, 1), march(1))
  number = each(1..=3)
  tab = open_with(roster, "/studies/1")
  start_enrolling(tab, if each(false, true) { " v-{number} " } else { "V-{number}" })
  tab.press("enter")
  if number == 2 {
    expect refusals(tab) == ["They're already in this study."]
  } else {
    expect last_toast(tab) == "V-{number} has order 1 in A study."
  }
}

test "only those who have slept a night have a padlock" {
  expect texts(open_center("/studies/1"), ".seat:has(svg)") == ["V-1", "V-2"]
}

test "the form for editing starts from the study's own settings" {
  tab = open_center("/studies/2")
  tab.click("Edit study")
  expect ["Title", "Rest gap", "Places per order"].map(field => tab.value(field))
    == ["Noise", "5", "1"]
}

test "a tie between orders isn't always settled the same way" {
  var roster = roster_with(volunteers: 1)
  _ = roster.add_study(study_of(conditions: 8))
  tab = open_with(roster, "/volunteers/V-1")
  var given = Set<Text>()
  for _ in 0..6 {
    choose(tab, "Join a study", "A study 16 open places")
    given.add(last_toast(tab))
    tab.click("Undo")
  }

  expect given.size > 1
}

test "a study can be renamed to its own title in another case, but not to another study's" {
  (address, title, problems) = each(("/studies/1", "LIGHT", 0), ("/studies/2", "Noise", 1))
  tab = open_center(address)
  tab.click("Edit study")
  tab.type("Title", "LIGHT")
  tab.click("Save")
  expect texts(tab, "h1") == [title]
  expect refusals(tab) == List.filled(problems, "Another study has that title.")
}
