import test_tabs { BrowserTab, css, open_tab }
import ../browsing {
  choose, lab_night, last_toast, open_with, question, refusals, saved_roster, texts,
}
import ../rules/helpers {
  enrollment_id, february, lab_range, light, march, small_lab, with_pair_booked,
}

with test_tabs

fn add_range(tab: BrowserTab, first: Str, last: Str, beds: Str, reason: Str = "") {
  tab.click("Add dates")
  for (field, text) in [
    ("First night", first),
    ("Last night", last),
    ("Beds", beds),
    ("Reason", reason),
  ] {
    tab.type(field, text)
  }

  tab.click("Add")
}

test "each weekday's beds are set, or left with no limit" {
  tab = open_tab("/lab")
  expect texts(tab, ".week-beds dd").all(it => it == "No limit")
  tab.click("Edit beds")
  for (day, beds) in [("Monday", "50"), ("Tuesday", "4"), ("Sunday", "0")] { tab.type(day, beds) }
  tab.click("Save")
  expect lab_night(tab, march(1)) == ["0 of 50"] and lab_night(tab, march(7)) == ["Closed"]
  tab.click("Edit beds")
  tab.type("Monday", "")
  tab.click("Save")
  expect texts(tab, ".week-beds div")[..2] == ["Mon No limit", "Tue 4"]

  // The example would replace these beds, so it's no longer on offer.
  tab.visit("/")
  expect not tab.is_visible("Explore an example")
  choose(tab, "Backups", "Erase everything")
  tab.click("Erase")
  expect tab.is_visible("Explore an example")
}

test "beds that aren't a whole number from 0 to 50 are refused, with the reason" {
  typed = each("51", "-1", "1.5")
  tab = open_with(small_lab(), "/lab")
  tab.click("Edit beds")
  tab.type("Monday", typed)
  tab.click("Save")
  rule = "Beds have to be a whole number from 0 to 50."
  expect refusals(tab) == ["Monday: {rule}"]
  tab.click("Cancel")
  add_range(tab, "2027-03-05", each("2027-03-05", "2027-03-04"), typed)
  expect refusals(tab) == [rule]
  expect tab.value("Beds") == typed and saved_roster(tab) == small_lab()
}

test "a range is refused with the reason, unless it covers 1 to 366 nights" {
  (first, last, problem) = each(
    ("2027-03-05", "2027-03-04", "The last night can't be before the first."),
    ("2027-03-01", "2028-03-01", "A range can cover up to 366 nights."),
  )
  tab = open_with(small_lab(), "/lab")
  add_range(tab, first, last, "1")
  expect refusals(tab) == [problem] and saved_roster(tab) == small_lab()
  tab.click("Cancel")
  add_range(tab, "2027-03-01", "2028-02-29", "1", reason: " One nurse ")
  expect texts(tab, ".ranges li") == ["Mar 1 to Feb 29, 2028 1 bed · One nurse"]
}

test "taking a bed away says how many bookings it flags, and moves none" {
  tab = open_with(with_pair_booked(3), "/lab")
  add_range(tab, "2027-03-03", "2027-03-03", "1")
  expect question(tab) == "This will flag 2 bookings."
  tab.click("Go back")
  expect saved_roster(tab) == with_pair_booked(3)
  choose(tab, "Add", "Make the change")
  expect lab_night(tab, march(3)) == ["2 of 1", "A V-1 B V-2"]

  tab.click("Tonight")
  flag = "Booked for Wed, Mar 3, which no longer fits. The lab is full, with 2 of 1 beds taken."
  expect texts(tab, ".to-rebook .danger") == [flag, flag]
  expect texts(tab, ".to-rebook button") == ["Book Mon, Mar 1", "Book Mon, Mar 1"]
  tab.click(css(".to-rebook a", text: "V-2"))
  tab.click("Book Thu, Mar 4, which has 2 free beds")
  tab.click("Tonight")
  expect texts(tab, ".to-rebook a") == []
  tab.click("Undo")
  expect texts(tab, ".to-rebook a") == ["V-1", "V-2"]
  tab.click("Undo")
  expect texts(tab, ".to-rebook a") == [] and texts(tab, ".week .bed-count")[1] == "2 of 2"
}

test "a closure flags tonight's booking, and not one that has passed" {
  var roster = small_lab()
  roster.book(enrollment_id(light, 1), march(1), march(1))
  roster.book(enrollment_id(light, 2), february(26), february(20))
  tab = open_with(roster, "/lab")
  add_range(tab, "2027-02-26", "2027-03-02", "0", reason: "Repairs")
  expect question(tab) == "This will flag 1 booking."
  tab.click("Make the change")

  tab.click("Tonight")
  expect texts(tab, ".to-rebook .danger")
    == ["Booked for Mon, Mar 1, which no longer fits. The lab is closed (Repairs)."]
  tab.click("Book Wed, Mar 3, the earliest for V-1 in Light")
  expect question(tab) == "Has tonight begun for V-1 in Light?"
  tab.click("It hasn't begun")
  expect texts(tab, ".to-record a") == ["V-2"]
  tab.click("Completed: V-2 on Feb 26")
  expect last_toast(tab) == "V-2's night of Feb 26 is recorded as completed."
}

test "removing a range that opened a night asks too, and so does editing a weekday" {
  var roster = with_pair_booked(3)
  roster.add_bed_range(lab_range(6, 6, 1))
  roster.add_bed_range(lab_range(-5, -4, 0))
  roster.book(enrollment_id(light, 3), march(6), march(1))
  tab = open_with(roster, "/lab")
  expect texts(tab, ".ranges li") == ["Mar 6 1 bed", "Feb 23 to Feb 24 Closed"]
  tab.click("Remove Mar 6")
  expect question(tab) == "This will flag 1 booking."
  tab.click("Make the change")
  tab.click("Remove Feb 23 to Feb 24")
  tab.click("Edit beds")
  tab.type("Wednesday", "0")
  tab.click("Save")
  expect question(tab) == "This will flag 2 bookings."
  tab.click("Make the change")
  expect saved_roster(tab).enrollments == roster.enrollments and texts(tab, ".ranges li") == []
}

test "the count is given again if another tab books meanwhile" {
  tab = open_with(with_pair_booked(3), "/lab")
  add_range(tab, "2027-03-01", "2027-03-05", "0")
  open_tab("/").click("Book Mon, Mar 1, the earliest for V-3 in Light")
  tab.click("Make the change")
  expect question(tab) == "This will flag 3 bookings."
  tab.click("Make the change")
  expect lab_night(tab, march(1)) == ["1 of 0 Closed", "C V-3"]
}

test "a double press removes one range, and not the one that takes its place" {
  var roster = small_lab()
  for day in [8, 9] { roster.add_bed_range(lab_range(day, day, 0)) }
  tab = open_with(roster, "/lab")
  tab.double_click("Remove Mar 8")
  expect texts(tab, ".ranges li") == ["Mar 9 Closed"]
}
