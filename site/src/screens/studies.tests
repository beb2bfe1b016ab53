import test_tabs { css, role }
import ../browsing { open_center, refusals, start_study, texts }

with test_tabs

test "a new study shows its orders before it's made, and is kept" {
  tab = start_study("Noise", ["Quiet", "Traffic", "Rain"])
  tab.type("Rest gap", "5")
  expect tab.is_visible("6 orders · 12 volunteers · 36 lab nights")
  expect tab.texts(css(".sequence")).map(it => it.words().list().join(""))
    == ["ABC", "BCA", "CAB", "CBA", "ACB", "BAC"]
  tab.click("Create study")
  expect tab.address() == "/studies/1"
  tab.visit("/studies")
  expect tab.texts(css(".study-card hgroup p")) == ["3 nights each · 5 nights of rest"]
  expect tab.texts(css(".legend li")) == ["A Quiet", "B Traffic", "C Rain"]
}

test "a study that's only half described isn't made" {
  (title, conditions, problem) = each(
    (" ", "Dim,Bright", "Give the study a title."),
    ("Light", "Dim", "A study needs from 2 to 8 conditions."),
    ("Light", "1,2,3,4,5,6,7,8,9", "A study needs from 2 to 8 conditions."),
    ("Light", "Dim,dim", "Two of the conditions have the same name."),
  )
  tab = start_study(title, conditions.split(',').list())
  tab.click("Create study")
  expect refusals(tab) == [problem]
  tab.click("Cancel")
  expect tab.count(css(".study-card")) == 0
}

test "a rest gap that isn't a number of nights stops the form" {
  tab = start_study("Light", ["Dim", "Bright"])
  tab.type("Rest gap", each("", "-1", "a week"))
  tab.click("Create study")
  expect tab.is_visible(role(:dialog)) and tab.address() == "/studies"
}

test "each card says how full and how even its study is" {
  tab = open_center("/studies")
  expect texts(tab, ".tally")
    == ["4 of 8 places · 5 of 32 nights Uneven", "2 of 2 places · 0 of 4 nights Balanced"]
  expect tab.attribute(css(".study-card:first-child progress"), "max") == "32"
}

test "a new study can't take a title, even one that another tab has only just used" {
  first = start_study(" light ", ["Dim", "Bright"])
  start_study("Light", ["Dim", "Bright"]).click("Create study")
  first.click("Create study")
  expect refusals(first) == ["Another study has that title."]
  expect texts(first, ".study-card h2") == ["Light"]
}
