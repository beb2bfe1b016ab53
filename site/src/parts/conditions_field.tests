import test_tabs { BrowserTab, css }
import ../browsing { saved_roster, start_study, texts }

with test_tabs

fn created_conditions(tab: BrowserTab) -> List<Text> {
  tab.click("Create study")
  saved_roster(tab).studies.values()[0].conditions
}

test "a condition that's typed but not entered still counts" {
  tab = start_study("Light", ["Dim"])
  tab.type("Conditions", "Bright")
  tab.click("Create study")
  expect tab.address() == "/studies/1"
}

test "a comma or a semicolon is part of a condition's name, typed or pasted" {
  typed = start_study("Warmth", ["Cool, 17 °C", "Warm; 26 °C"])
  expect created_conditions(typed) == ["Cool, 17 °C", "Warm; 26 °C"]
  typed.click("Undo")

  pasted = start_study("Light", [])
  pasted.paste("Conditions", "10 lux\n1,000 lux")
  expect created_conditions(pasted) == ["10 lux", "1,000 lux"]
}

test "a name is kept as it was given, whichever marks it has and however it's entered" {
  set_time_limit(120s)
  marks = `!"#$%&'()*+,-./:;<=>?@[\]^_{|}~、，；“”`
  names: List<Text> = [marks, ",{marks};", `"a, b"`, `5" gap`, ","]
  tab = start_study("Marks", [])
  match each("typed", "pasted singly", "pasted as lines", "left in the field", "corrected") {
    "pasted singly" => for name in names {
      tab.paste("Conditions", name)
      tab.press_in("Conditions", "enter")
    }
    "pasted as lines" => tab.paste("Conditions", " {names.join(each("\n", " \r\n\r\n", "\t"))}\n")
    way => for name in names {
      tab.type("Conditions", name)
      if way == "left in the field" and name == names.last() { break }
      tab.press("enter")
      if way == "corrected" {
        for key in ["backspace", "enter"] { tab.press(key) }
      }
    }
  }

  expect created_conditions(tab) == names

  // Nor does a later edit split them.
  tab.click("Edit study")
  tab.type("Rest gap", "9")
  tab.click("Save")
  expect saved_roster(tab).studies.values().map(it => (it.conditions, it.rest)) == [(names, 9)]
}

test "a name can be corrected in its place, left as it was or removed" {
  tab = start_study("Light", ["Dim", "Dark", "Dim", "Blue"])
  tab.click("Dim")
  expect tab.value("Conditions") == "Dim"
  tab.type("Conditions", "Dim, red")
  tab.press("enter")
  tab.press("backspace")
  tab.type("Conditions", "Green")
  tab.press("escape")
  tab.type("Conditions", "Warm")
  tab.press("tab")
  expect texts(tab, ".chip > :first-child") == ["Dim, red", "Dark", "Blue", "Warm"]
  tab.click("Remove: Dark")
  expect created_conditions(tab) == ["Dim, red", "Blue", "Warm"]
}

test "a long name that's left in the field doesn't move the button, or widen the form" {
  set_time_limit(120s)
  long = "Blue-enriched light at 1,000 melanopic lux, from dusk until the first sleep"
  tab = start_study("Light", [long])
  tab.resize(360, 740)
  expect not tab.overflows_horizontally(css("dialog"))
  tab.type("Conditions", "{long}; then dark")
  expect created_conditions(tab) == [long, "{long}; then dark"]
}
