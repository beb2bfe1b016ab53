import test_tabs { BrowserTab, css, open_tab, role }
import ../browsing { open_center, refusals, saved_roster, texts }

with test_tabs

fn start_study(title: Str, conditions: [Str]) -> BrowserTab {
  tab = open_tab("/studies")
  tab.click("New study")
  tab.type("Title", title)
  for name in conditions {
    tab.type("Conditions", name)
    tab.press("enter")
  }

  tab
}

test "a new study shows its orders before it's made, and is kept" {
  tab = start_study("Noise", ["Quiet", "Traffic", "Rain"])
  tab.type("Rest gap", "5")
  expect tab.is_visible("6 orders · 12 volunteers · 36 lab nights")
  expect tab.texts(css(".sequence")).map(it => it.words().list().join(""))
    == ["ABC", "BCA", "CAB", "CBA", "ACB", "BAC"]
  tab.click("Create study")
  expect tab.address() == "/studies/1"
  tab.visit("/studies")
  expect tab.texts(css(".study-card hgroup p")) == ["3 nights each · 5 nights of rest"]
  expect tab.texts(css(".legend li")) == ["A Quiet", "B Traffic", "C Rain"]
}

test "a study that's only half described isn't made" {
  (title, conditions, problem) = each(
    (" ", "Dim,Bright", "Give the study a title."),
    ("Light", "Dim", "A study needs from 2 to 8 conditions."),
    ("Light", "1,2,3,4,5,6,7,8,9", "A study needs from 2 to 8 conditions."),
    ("Light", "Dim,dim", "Two of the conditions have the same name."),
  )
  tab = start_study(title, conditions.split(',').list())
  tab.click("Create study")
  expect refusals(tab) == [problem]
  tab.click("Cancel")
  expect tab.count(css(".study-card")) == 0
}

test "a rest gap that isn't a number of nights stops the form" {
  tab = start_study("Light", ["Dim", "Bright"])
  tab.type("Rest gap", each("", "-1", "a week"))
  tab.click("Create study")
  expect tab.is_visible(role(:dialog)) and tab.address() == "/studies"
}

test "a condition that's typed but not entered still counts" {
  tab = start_study("Light", ["Dim"])
  tab.type("Conditions", "Bright")
  tab.click("Create study")
  expect tab.address() == "/studies/1"
}

test "each card says how full and how even its study is" {
  tab = open_center("/studies")
  expect texts(tab, ".tally")
    == ["4 of 8 places · 5 of 32 nights Uneven", "2 of 2 places · 0 of 4 nights Balanced"]
  expect tab.attribute(css(".study-card:first-child progress"), "max") == "32"
}

test "a new study can't take a title, even one that another tab has only just used" {
  first = start_study(" light ", ["Dim", "Bright"])
  start_study("Light", ["Dim", "Bright"]).click("Create study")
  first.click("Create study")
  expect refusals(first) == ["Another study has that title."]
  expect texts(first, ".study-card h2") == ["Light"]
}

fn created_conditions(tab: BrowserTab) -> List<Text> {
  tab.click("Create study")
  saved_roster(tab).studies.values()[0].conditions
}

test "a comma or a semicolon is part of a condition's name, typed or pasted" {
  typed = start_study("Warmth", ["Cool, 17 °C", "Warm; 26 °C"])
  expect created_conditions(typed) == ["Cool, 17 °C", "Warm; 26 °C"]
  typed.click("Undo")

  pasted = start_study("Light", [])
  pasted.paste("Conditions", "10 lux\n1,000 lux")
  expect created_conditions(pasted) == ["10 lux", "1,000 lux"]
}

test "a name is kept as it was given, whichever marks it has and however it's entered" {
  set_time_limit(120s)
  marks = `!"#$%&'()*+,-./:;<=>?@[\]^_{|}~、，；“”`
  names: List<Text> = [marks, ",{marks};", `"a, b"`, `5" gap`, ","]
  tab = start_study("Marks", [])
  match each("typed", "pasted singly", "pasted as lines", "left in the field", "corrected") {
    "pasted singly" => for name in names {
      tab.paste("Conditions", name)
      tab.press_in("Conditions", "enter")
    }
    "pasted as lines" => tab.paste("Conditions", " {names.join(each("\n", " \r\n\r\n", "\t"))}\n")
    way => for name in names {
      tab.type("Conditions", name)
      if way == "left in the field" and name == names.last() { break }
      tab.press("enter")
      if way == "corrected" {
        for key in ["backspace", "enter"] { tab.press(key) }
      }
    }
  }

  expect created_conditions(tab) == names

  // Nor does a later edit split them.
  tab.click("Edit study")
  tab.type("Rest gap", "9")
  tab.click("Save")
  expect saved_roster(tab).studies.values().map(it => (it.conditions, it.rest)) == [(names, 9)]
}

test "a name can be corrected in its place, left as it was or removed" {
  tab = start_study("Light", ["Dim", "Dark", "Dim", "Blue"])
  tab.click("Dim")
  expect tab.value("Conditions") == "Dim"
  tab.type("Conditions", "Dim, red")
  tab.press("enter")
  tab.press("backspace")
  tab.type("Conditions", "Green")
  tab.press("escape")
  tab.type("Conditions", "Warm")
  tab.press("tab")
  expect texts(tab, ".chip > :first-child") == ["Dim, red", "Dark", "Blue", "Warm"]
  tab.click("Remove: Dark")
  expect created_conditions(tab) == ["Dim, red", "Blue", "Warm"]
}

test "a long name that's left in the field doesn't move the button, or widen the form" {
  set_time_limit(120s)
  long = "Blue-enriched light at 1,000 melanopic lux, from dusk until the first sleep"
  tab = start_study("Light", [long])
  tab.resize(360, 740)
  expect not tab.overflows_horizontally(css("dialog"))
  tab.type("Conditions", "{long}; then dark")
  expect created_conditions(tab) == [long, "{long}; then dark"]
}
