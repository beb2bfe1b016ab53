import test_tabs { BrowserTab, css, wait }
import ../browsing { confirm_dropout, last_toast, open_center, open_with, texts }
import ../rules/helpers {
  absence, center, code_of, enrollment_id, february, lab_range, light, march, noise, set_rest,
  small_lab, with_pair_booked,
}

with test_tabs

fn days(tab: BrowserTab, kind: Str) -> Text { texts(tab, ".day.{kind} .number").join(" ") }

fn day(date: Str) -> Text { css(".day[data-date='{date}']") }

test "the allowed dates keep clear of a night that's booked in another study" {
  tab = open_center("/volunteers/V-1")
  expect tab.is_visible("Night 2 of 4: Dim") and tab.is_visible("Feb 21 – Apr 3, 2027")
  expect days(tab, "resting") == "5 6 7 8 9 11 12 13 14 15"
  expect days(tab, "free")
    == "Mar 1 2 3 4 16 17 18 19 20 21 22 23 24 25 26 27 28 29 30 31 Apr 1 2 3"
  expect texts(tab, ".night") == ["B Light", "A Noise"]
    and texts(tab, ".night.spoiled") == ["B Light"]
}

test "each study has its own dates, and a spoiled night needs its rest too" {
  tab = open_center("/volunteers/V-1")
  tab.click(css("[role=tab]", text: "Noise"))
  expect days(tab, "resting") == "Mar 1" and days(tab, "booked") == "10"
  tab.reload()
  expect tab.is_visible("Night 1 of 2: Quiet")
}

test "a date in a rest gap says why, and isn't booked" {
  tab = open_center("/volunteers/V-1")
  tab.click(day("2027-03-05"))
  expect texts(tab, ".reason")
    == ["Fri, Mar 5: Needs 5 nights of rest from the night booked for Noise on Wed, Mar 10."]
  expect days(tab, "booked") == ""
}

test "a night is booked, rebooked and canceled, and the other study's dates follow" {
  tab = open_center("/volunteers/V-1")

  // The second press lands on Cancel booking, which has taken this button's place.
  tab.double_click("Book Mon, Mar 1, the earliest for V-1 in Light")
  expect days(tab, "booked") == "Mar 1"
  tab.double_click(day("2027-03-20"))
  tab.click("It hasn't begun")
  expect days(tab, "booked") == "20"
    and last_toast(tab) == "V-1 is booked for Sat, Mar 20 in Light."
  tab.click(css("[role=tab]", text: "Noise"))
  expect days(tab, "resting") == "Mar 1 15 16 17 18 19 21 22 23 24 25"
  tab.click("Cancel booking")
  expect tab.is_visible("Book Tue, Mar 2, the earliest for V-1 in Noise")
}

test "a long gap flags the booking that it breaks, and the calendar reaches the first date after it" {
  var roster = center()
  set_rest(edit roster, noise, 60)
  tab = open_with(roster, "/volunteers/V-1?study=2")
  expect texts(tab, ".next-night .words span")[0]
    .starts_with("Booked for Wed, Mar 10, which is now too close.")
  expect days(tab, "free") == ""
  tab.click("Later weeks")
  expect days(tab, "free") == "26 27 28 29 30 May 1"
  tab.click("Book Mon, Apr 26, the earliest for V-1 in Noise")
  tab.reload()
  expect days(tab, "booked") == "26"
}

test "the date turns at midnight, where the lab is" {
  tab = open_with(center(), "/volunteers/V-5", zone: "Asia/Tokyo")
  wait(5h + 50m)
  expect tab.is_visible("Book Mon, Mar 1")
  wait(15m)
  expect not tab.is_visible("Book Mon, Mar 1") and tab.is_visible("Book Tue, Mar 2")
}

test "someone who has finished has no dates to pick" {
  tab = open_center("/volunteers/V-2")
  expect tab.is_visible("V-2 has no nights left to book.") and tab.count(css(".day")) == 0
}

test "a date in another year says which" {
  var roster = center()
  set_rest(edit roster, noise, 365)
  roster.cancel_booking(enrollment_id(noise, 1))
  tab = open_with(roster, "/volunteers/V-1?study=2")
  expect texts(tab, ".next-night button") == ["Book Fri, Feb 25, 2028"]
  expect texts(tab, ".day.free .number")[0] == "25"
}

test "each study's calendar opens where its own night is" {
  var roster = center()
  roster.book(enrollment_id(noise, 1), march(100), march(1))
  tab = open_with(roster, "/volunteers/V-1")
  tab.click(css("[role=tab]", text: "Noise"))
  expect tab.is_visible("May 30 – Jul 10, 2027") and days(tab, "booked") == "8"
  tab.click("Today")
  expect tab.is_visible("Feb 21 – Apr 3, 2027")
}

// Returns the words on some days of March.
fn marks(tab: BrowserTab, first: Int, last: Int) -> List<Text> {
  march(first).through(march(last)).map(date => texts(tab, "[data-date='{date}'] .mark").join(""))
}

test "newcomers are offered a night until it's full, and a dropout frees a bed" {
  tab = open_with(small_lab(), "/")
  for who, date in ["Mon, Mar 1", "Mon, Mar 1", "Tue, Mar 2", "Tue, Mar 2", "Wed, Mar 3"] {
    tab.click("Book {date}, the earliest for V-{who + 1} in Light")
  }

  expect tab.is_visible("Book Mon, Mar 8, the earliest for V-1 in Noise")
  tab.visit("/volunteers/V-5")
  expect marks(tab, 1, 6) == ["Full", "Full", "", "2 free", "2 free", "Closed"]
  tab.click(day("2027-03-02"))
  expect texts(tab, ".reason") == ["Tue, Mar 2: The lab is full, with 2 of 2 beds taken."]

  tab.visit("/volunteers/V-3")
  confirm_dropout(tab, "Light")
  tab.visit("/volunteers/V-5")
  expect marks(tab, 2, 2) == ["1 free"]
  tab.click("Book Tue, Mar 2, which has 1 free bed")
  expect days(tab, "booked") == "2"
}

test "a date that can't be had gives every reason, and one with no limit has no count" {
  var roster = with_pair_booked(2)
  roster.set_weekday_beds(roster.lab.weekdays, [none, 2, 2, 2, 2, 0, 0])
  roster.record(enrollment_id(light, 3), february(28), :completed, "", march(1))
  roster.add_bed_range(lab_range(2, 2, 2, "One nurse"))
  roster.add_bed_range(lab_range(3, 3, 0, "Repairs"))
  roster.set_days_off("V-3", [false; 7], [false, false, false, true, false, false, false])
  roster.add_absence("V-3", absence(5, 6, "Exams"))
  roster.add_absence("V-3", absence(11, 11))
  tab = open_with(roster, "/volunteers/V-3")
  expect marks(tab, 0, 9)
    == ["", "", "Full", "Closed", "Can't come", "Can't come", "Closed", "Closed", "", "2 free"]
  for (date, why) in [
    (
      2,
      "Needs 2 nights of rest from the night slept for Light on Sun, Feb 28. The lab is full, with 2 of 2 beds taken (One nurse).",
    ),
    (3, "The lab is closed (Repairs)."),
    (4, "They can't come on a Thursday."),
    (5, "They can't come, since they're away (Exams)."),
    (6, "The lab is closed. They can't come, since they're away (Exams)."),
    (11, "They can't come on a Thursday, and they're away."),
  ] {
    tab.click(day("{march(date)}"))
    expect texts(tab, ".reason")[0].ends_with("Mar {date}: {why}")
  }

  expect days(tab, "booked") == "" and tab.is_visible("Book Mon, Mar 8")
}

test "someone who has no date is said to, in each study and on Tonight" {
  var roster = small_lab()
  roster.book(enrollment_id(light, 3), march(2), march(1))
  for code in [code_of(1), code_of(3)] {
    roster.set_days_off(code, [false; 7], [true, true, true, true, true, false, false])
  }

  no_date = "There's no allowed date in the next 730 days."
  tab = open_with(roster, "/volunteers/V-1?study={each(1, 2)}")
  expect texts(tab, ".next-night .words span") == [no_date]
  expect tab.count(css(".next-night button")) == 0 and days(tab, "free") == ""

  flag = "Booked for Tue, Mar 2, which no longer fits. They can't come on a Tuesday."
  tab.visit("/volunteers/V-3")
  expect texts(tab, ".next-night .words span") == [flag, no_date]
  expect texts(tab, ".next-night button") == ["Cancel booking"]

  tab.visit("/")
  expect texts(tab, ".to-book a") == ["V-1", "V-2", "V-4", "V-5", "V-1"]
  book = "Book Mon, Mar 1"
  expect texts(tab, ".to-book .row") == [no_date, book, book, book, no_date]
  expect texts(tab, ".to-rebook .danger") == [flag] and texts(tab, ".to-rebook .row") == [no_date]
}

test "tonight's booking is still settled at one click once it has lost its bed" {
  var roster = with_pair_booked(1)
  roster.add_bed_range(lab_range(1, 1, 1))
  tab = open_with(roster, "/volunteers/V-2")
  expect marks(tab, 1, 1) == ["Full"]
  tab.click("Completed: V-2 on Mar 1")
  expect last_toast(tab) == "V-2's night of Mar 1 is recorded as completed."
}
