import test_tabs { open_tab }
import ../browsing { open_center, refusals, texts }

with test_tabs

test "each volunteer's row has their most pressing status, and only their completed nights" {
  expect texts(open_center("/volunteers"), "tbody tr") == [
    "V-1 Needs a date Light, Noise Wed, Mar 10 1",
    "V-2 Free 4",
    "V-3 Free 1",
    "V-4 Booked Light Mon, Mar 1 0",
    "V-5 Needs a date Light 0",
    "V-6 Night to record Noise 0",
    "V-7 Free 0",
  ]
}

test "the search finds those in a study" {
  tab = open_center("/volunteers")
  tab.type("Search", "noise")
  expect texts(tab, "tbody a") == ["V-1", "V-6"]
}

test "a new volunteer is offered the next code, and can't take one that's in use" {
  tab = open_tab("/volunteers")
  expect tab.is_visible("There are no volunteers yet.")
  tab.click("New volunteer")
  tab.type("Note", " Weekends ")
  tab.click("Add volunteer")
  expect tab.address() == "/volunteers/V-001"

  tab.visit("/volunteers")
  tab.click("New volunteer")
  expect tab.value("Code") == "V-002"
  tab.type("Code", "v-001")
  tab.click("Add volunteer")
  expect refusals(tab) == ["Another volunteer has that code."]
  tab.click("Cancel")
  expect texts(tab, "tbody tr") == ["V-001 Free 0 Weekends"]
}
