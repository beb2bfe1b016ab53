import test_tabs { css, open_tab }
import ../browsing { open_center, texts }

with test_tabs

test "the log has every night, the latest first" {
  rows = texts(open_center("/nights"), "tbody tr")
  expect rows.size == 10
  expect rows[..5] == [
    "Mar 10, 2027 V-1 Noise 1 A Quiet Booked 13 nights",
    "Mar 1, 2027 V-4 Light 1 D Blue Booked",
    "Feb 28, 2027 V-6 Noise 1 B Traffic Booked",
    "Feb 24, 2027 V-1 Light 2 B Dim Spoiled 3 nights Fire alarm",
    "Feb 20, 2027 V-1 Light 1 A Dark Completed",
  ]
}

test "the download has the rows that the search leaves" {
  tab = open_center("/nights")
  tab.type("Search", "warm")
  tab.click("Download 2 nights as CSV")
  file = tab.downloads()[0]
  expect file.name == "lab-nights-2027-03-01.csv"
  expect file.text().replace("\"", "").lines()[1..] == [
    "2027-02-10,V-3,Light,3,1,Warm,completed,,true,",
    "2027-02-05,V-2,Light,2,2,Warm,completed,3,false,",
  ]
}

test "an empty log has nothing to download" {
  tab = open_tab("/nights")
  expect tab.is_visible("No night has been booked yet.")
    and tab.is_disabled("Download 0 nights as CSV")
}
