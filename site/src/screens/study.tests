import test_tabs { css }
import ../browsing { choose, enroll, last_toast, open_center, open_with, refusals, texts }
import ../rules/helpers { roster_with, study_of }

with test_tabs

test "a study shows its figures, and who's in each order" {
  tab = open_center("/studies/1")
  expect texts(tab, ".stats dd") == ["4 of 8", "5 of 32", "1", "1"]
  expect texts(tab, ".order .sequence").map(it => it.replace(" ", ""))
    == ["ABDC", "BCAD", "CDBA", "DACB"]
  expect texts(tab, ".seat") == ["V-1", "V-5", "V-2", "Open", "Fills next", "Open", "V-4", "Open"]
  expect tab.is_visible("V-1, 1 of 4 nights completed")
  expect tab.count(css(".order:first-child .pip.done")) == 1 and tab.count(css(".pip.done")) == 5
}

test "a newcomer gets the place that a dropout left" {
  tab = open_center("/studies/1")
  enroll(tab, "v-7", "Enroll")
  expect last_toast(tab) == "V-7 has order 3 in Light."
  expect texts(tab, ".order:nth-child(3) .seat") == ["V-7", "Fills next"]
}

test "an unknown code says that it adds a volunteer, and a full study takes no more" {
  tab = open_center("/studies/1")
  for code in ["A", "B", "C", "D"] { enroll(tab, code, "Add and enroll") }
  expect texts(tab, ".stats dd")[0] == "8 of 8" and tab.is_disabled("Study is full")
}

test "a name, or someone who's already in, is refused" {
  (code, problem) =
    each(("Ada Lovelace", wording.code_rule), ("V-1", "They're already in this study."))
  tab = open_center("/studies/1")
  enroll(tab, code, "Enroll")
  expect refusals(tab) == [problem] and texts(tab, ".stats dd")[0] == "4 of 8"
}

test "places can be added, but not taken from those who have them" {
  tab = open_center("/studies/1")
  tab.click("Edit study")
  expect tab.is_visible("These can't change now that someone has joined.")
  tab.type("Places per order", "1")
  tab.click("Save")
  expect refusals(tab) == ["One order already has 2 volunteers."]
  tab.type("Places per order", "9")
  tab.click("Save")
  expect texts(tab, ".order:first-child .seat") == ["V-1", "V-5", "Open", "6 more"]
}

test "a study isn't removed with a night unaccounted for" {
  tab = open_center("/studies/2")
  tab.click("More for this study")
  tab.click("Remove study")
  tab.click("Remove")
  expect last_toast(tab) == "First say what came of the night booked for Sun, Feb 28."
  expect tab.address() == "/studies/2" and texts(tab, "h1") == ["Noise"]
}

test "a study with no nights on record can be removed, after a question" {
  tab = open_center("/")
  tab.click("Didn't come: V-6 on Feb 28")
  tab.visit("/studies/2")
  for answer in ["Cancel", "Remove"] {
    tab.click("More for this study")
    tab.click("Remove study")
    tab.click(answer)
  }

  expect texts(tab, ".study-card h2") == ["Light"]
  tab.visit("/studies/2")
  expect tab.is_visible("There's no such study")
}

test "a study that nobody has joined has every place open" {
  var roster = roster_with()
  _ = roster.add_study(study_of(places: 1))
  expect texts(open_with(roster, "/studies/1"), ".seat") == ["Fills next", "Fills next"]
}

test "the chart counts each night's conditions, and the suggested move levels it" {
  tab = open_center("/studies/1")
  expect texts(tab, ".shares") == ["A 2 B 1 D 1", "A 1 B 2 C 1", "A 1 C 1 D 2", "B 1 C 2 D 1"]
  expect (tab.attribute(css(".night-bar:first-child .condition-0"), "style") else "").contains(
    "flex-grow: 2"
  )
  expect texts(tab, ".dropouts li") == ["V-3 Left order 3 with 1 completed night"]
  tab.click("Move V-5 to order 3")
  expect texts(tab, ".shares") == List.filled(4, "A 1 B 1 C 1 D 1")
  expect texts(tab, ".advice .badge") == ["Balanced"] and tab.count(css(".suggestion")) == 0
}

test "only those who have slept a night have a padlock" {
  expect texts(open_center("/studies/1"), ".seat:has(svg)") == ["V-1", "V-2"]
}

test "the form for editing starts from the study's own settings" {
  tab = open_center("/studies/2")
  tab.click("Edit study")
  expect ["Title", "Rest gap", "Places per order"].map(field => tab.value(field))
    == ["Noise", "5", "1"]
}

test "a tie between orders isn't always settled the same way" {
  var roster = roster_with(volunteers: 1)
  _ = roster.add_study(study_of(conditions: 8))
  tab = open_with(roster, "/volunteers/V-1")
  var given = Set<Text>()
  for _ in 0..6 {
    choose(tab, "Join a study", "A study 16 open places")
    given.add(last_toast(tab))
    tab.click("Undo")
  }

  expect given.size > 1
}

test "a study can be renamed to its own title in another case, but not to another study's" {
  (address, title, problems) = each(("/studies/1", "LIGHT", 0), ("/studies/2", "Noise", 1))
  tab = open_center(address)
  tab.click("Edit study")
  tab.type("Title", "LIGHT")
  tab.click("Save")
  expect texts(tab, "h1") == [title]
  expect refusals(tab) == List.filled(problems, "Another study has that title.")
}
