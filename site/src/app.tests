import test_tabs { css, open_tab }
import ./browsing { crowded_center, open_center, open_with }
import ./rules/helpers { absence, lab_range }

with test_tabs

const addresses: List<Text> = [
  "/", "/studies", "/studies/1", "/volunteers", "/volunteers/V-1", "/nights", "/lab",
]

test "an address that leads nowhere says so" {
  expect open_tab("/nowhere").is_visible("There's no such page")
}

test "every screen of a crowded center fits a phone" {
  set_time_limit(120s)
  var roster = crowded_center()
  if each(false, true) {
    reason = "Recalibration of the polysomnography amplifiers, and of the ventilation"
    roster.set_weekday_beds([none; 7], [50, 50, 50, 50, 50, 0, none])
    roster.add_bed_range(lab_range(1, 3, 0, reason))
    roster.add_absence("V-1", absence(4, 366, reason))
  }

  tab = open_with(roster, "/")
  tab.resize(360, 740)
  for address in addresses {
    tab.visit(address)
    expect tab.count(css("h1")) == 1 and not tab.overflows_horizontally(css("html"))
  }
}

test "no run of clicks and typing breaks the page" {
  set_time_limit(120s)
  tab = open_center(each("/", "/studies/1", "/volunteers/V-1"))
  tab.run_random_steps(40)
  expect not tab.is_visible("Download what's there")
}
