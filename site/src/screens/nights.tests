import test_tabs { css, open_tab }
import ../browsing { open_center, open_with, texts }
import ../rules/helpers { enrollment_id, february, light, march, with_first_night_repeated }

with test_tabs

test "the log has every night, the latest first" {
  rows = texts(open_center("/nights"), "tbody tr")
  expect rows.size == 10
  expect rows[..5] == [
    "Mar 10, 2027 V-1 Noise 1 A Quiet Booked 13 nights",
    "Mar 1, 2027 V-4 Light 1 D Blue Booked",
    "Feb 28, 2027 V-6 Noise 1 B Traffic Booked",
    "Feb 24, 2027 V-1 Light 2 B Dim Spoiled 3 nights Fire alarm",
    "Feb 20, 2027 V-1 Light 1 A Dark Completed",
  ]
}

test "the download has the rows that the search leaves" {
  tab = open_center("/nights")
  tab.type("Search", "warm")
  tab.click("Download 2 nights as CSV")
  file = tab.downloads()[0]
  expect file.name == "lab-nights-2027-03-01.csv"
  expect file.text().replace("\"", "").lines()[1..] == [
    "2027-02-10,V-3,Light,3,1,Warm,completed,,true,,false",
    "2027-02-05,V-2,Light,2,2,Warm,completed,3,false,,false",
  ]
}

test "an empty log has nothing to download" {
  tab = open_tab("/nights")
  expect tab.is_visible("No night has been booked yet.")
    and tab.is_disabled("Download 0 nights as CSV")
}

test "the log and its download say which nights are out of order" {
  tab = open_with(with_first_night_repeated(), "/nights")
  expect texts(tab, "tbody tr:has(.badge)")
    == ["Feb 24, 2027 V-1 Light 1 A Dark Completed Out of order 3 nights"]
  tab.click("Download 5 nights as CSV")
  expect tab.downloads()[0].text().replace("\"", "").replace("\u{feff}", "").lines() == [
    "date,volunteer,study,order,night,condition,status,rest_before,dropped_out,note,out_of_order",
    "2027-02-28,V-1,Light,1,4,Warm,completed,3,false,,false",
    "2027-02-24,V-1,Light,1,1,Dark,completed,3,false,,true",
    "2027-02-20,V-1,Light,1,3,Blue,completed,4,false,,false",
    "2027-02-15,V-1,Light,1,2,Dim,completed,4,false,,false",
    "2027-02-10,V-1,Light,1,1,Dark,spoiled,,false,,false",
  ]
}

test "a night is back in order once those that it came after no longer count" {
  var roster = with_first_night_repeated()
  for (day, flagged) in [(15, 1), (20, 0)] {
    roster.spoil(enrollment_id(light, 1), february(day), "", march(1))
    expect open_with(roster, "/nights").count(css("tbody .badge")) == flagged
  }
}
