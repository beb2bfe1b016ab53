import test_tabs { BrowserTab, css, wait }
import ../browsing { last_toast, open_center, open_with, texts }
import ../rules/helpers { center, enrollment_id, march, noise, set_rest }

with test_tabs

fn days(tab: BrowserTab, kind: Str) -> Text { texts(tab, ".day.{kind} .number").join(" ") }

fn day(date: Str) -> Text { css(".day[data-date='{date}']") }

test "the allowed dates keep clear of a night that's booked in another study" {
  tab = open_center("/volunteers/V-1")
  expect tab.is_visible("Night 2 of 4: Dim") and tab.is_visible("Feb 21 – Apr 3, 2027")
  expect days(tab, "resting") == "5 6 7 8 9 11 12 13 14 15"
  expect days(tab, "free")
    == "Mar 1 2 3 4 16 17 18 19 20 21 22 23 24 25 26 27 28 29 30 31 Apr 1 2 3"
  expect texts(tab, ".night") == ["B Light", "A Noise"]
    and texts(tab, ".night.spoiled") == ["B Light"]
}

test "each study has its own dates, and a spoiled night needs its rest too" {
  tab = open_center("/volunteers/V-1")
  tab.click(css("[role=tab]", text: "Noise"))
  expect days(tab, "resting") == "Mar 1" and days(tab, "booked") == "10"
  tab.reload()
  expect tab.is_visible("Night 1 of 2: Quiet")
}

test "a date in a rest gap says why, and isn't booked" {
  tab = open_center("/volunteers/V-1")
  tab.click(day("2027-03-05"))
  expect texts(tab, ".reason")
    == ["Fri, Mar 5: Needs 5 nights of rest from the night booked for Noise on Wed, Mar 10."]
  expect days(tab, "booked") == ""
}

test "a night is booked, rebooked and canceled, and the other study's dates follow" {
  tab = open_center("/volunteers/V-1")

  // The second press lands on Cancel booking, which has taken this button's place.
  tab.double_click("Book Mon, Mar 1, the earliest for V-1 in Light")
  expect days(tab, "booked") == "Mar 1"
  tab.double_click(day("2027-03-20"))
  tab.click("It hasn't begun")
  expect days(tab, "booked") == "20" and last_toast(tab) == "V-1 is booked for Sat, Mar 20."
  tab.click(css("[role=tab]", text: "Noise"))
  expect days(tab, "resting") == "Mar 1 15 16 17 18 19 21 22 23 24 25"
  tab.click("Cancel booking")
  expect tab.is_visible("Book Tue, Mar 2, the earliest for V-1 in Noise")
}

test "a long gap flags the booking that it breaks, and the calendar reaches the first date after it" {
  var roster = center()
  set_rest(edit roster, noise, 60)
  tab = open_with(roster, "/volunteers/V-1?study=2")
  expect texts(tab, ".next-night .words span")[0]
    .starts_with("Booked for Wed, Mar 10, which is now too close.")
  expect days(tab, "free") == ""
  tab.click("Later weeks")
  expect days(tab, "free") == "26 27 28 29 30 May 1"
  tab.click("Book Mon, Apr 26, the earliest for V-1 in Noise")
  tab.reload()
  expect days(tab, "booked") == "26"
}

test "the date turns at midnight, where the lab is" {
  tab = open_with(center(), "/volunteers/V-5", zone: "Asia/Tokyo")
  wait(5h + 50m)
  expect tab.is_visible("Book Mon, Mar 1")
  wait(15m)
  expect not tab.is_visible("Book Mon, Mar 1") and tab.is_visible("Book Tue, Mar 2")
}

test "someone who has finished has no dates to pick" {
  tab = open_center("/volunteers/V-2")
  expect tab.is_visible("V-2 has no nights left to book.") and tab.count(css(".day")) == 0
}

test "a date in another year says which" {
  var roster = center()
  set_rest(edit roster, noise, 365)
  roster.cancel_booking(enrollment_id(noise, 1))
  tab = open_with(roster, "/volunteers/V-1?study=2")
  expect texts(tab, ".next-night button") == ["Book Fri, Feb 25, 2028"]
  expect texts(tab, ".day.free .number")[0] == "25"
}

test "each study's calendar opens where its own night is" {
  var roster = center()
  roster.book(enrollment_id(noise, 1), march(100), march(1))
  tab = open_with(roster, "/volunteers/V-1")
  tab.click(css("[role=tab]", text: "Noise"))
  expect tab.is_visible("May 30 – Jul 10, 2027") and days(tab, "booked") == "8"
  tab.click("Today")
  expect tab.is_visible("Feb 21 – Apr 3, 2027")
}
