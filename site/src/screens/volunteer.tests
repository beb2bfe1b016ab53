import test_tabs { BrowserTab, css, in_row }
import ../browsing {
  choose, confirm_dropout, enroll, last_toast, open_center, open_with, saved_roster, texts,
}
import ../rules/helpers {
  booked_in_light, enrollment_id, february, first_codes, light, light_and_noise, march, noise,
  with_first_night_repeated,
}

with test_tabs

test "a volunteer's cards show each order, night by night" {
  tab = open_center("/volunteers/V-1")
  expect texts(tab, ".enrollment hgroup")
    == ["Light Order 1, fixed · 2 nights of rest", "Noise Order 1 · 5 nights of rest"]
  expect texts(tab, ".steps li") == [
    "A Dark Done Feb 20", "B Dim 1 spoiled Repeat next", "D Blue", "C Warm",
    "A Quiet Booked Mar 10", "B Traffic",
  ]
}

test "a volunteer joins a study that has room" {
  tab = open_center("/volunteers/v-7")
  tab.click("Join a study")
  expect tab.is_disabled("Noise 0 open places")
  tab.click("Light 4 open places")
  expect texts(tab, ".steps li") == ["C Warm Next", "D Blue", "B Dim", "A Dark"]
}

test "another order is offered only until the first night" {
  tab = open_center("/volunteers/V-1")
  tab.click("More for Light")
  expect not tab.is_visible("Move to order 3")
  tab.visit("/volunteers/V-5")
  choose(tab, "More for Light", "Move to order 3")
  expect texts(tab, ".enrollment hgroup p") == ["Order 3 · 2 nights of rest"]
}

test "dropping out reopens the place, and rejoining returns to the same order" {
  tab = open_center("/volunteers/V-1")
  confirm_dropout(tab, "Light")
  expect last_toast(tab) == "V-1 dropped out of Light, and their place is open again."
  tab.visit("/studies/1")
  expect texts(tab, ".order:first-child .seat") == ["V-5", "Open"]

  // The third order is emptier, but V-1 has started the first.
  tab.visit("/volunteers/V-1")
  choose(tab, "More for Light", "Rejoin")
  expect last_toast(tab) == "V-1 has order 1 in Light."
}

test "a dropout can't rejoin once their fixed order is full" {
  var roster = light_and_noise(:two_nights, first_codes(4))
  id = enrollment_id(noise, 1)
  _ = roster.enroll(id, 0)
  roster.record(id, february(20), :completed, "", march(1))
  roster.drop_out(id, march(1))
  expect [2, 3, 4].map(number => roster.enroll(enrollment_id(noise, number), 0)) == [0, 1, 0]

  tab = open_with(roster, "/volunteers/V-1")
  choose(tab, "More for Noise", "Rejoin")
  expect last_toast(tab)
    == "Their order is fixed, and its places are all taken. Edit the study to add more."
  expect saved_roster(tab) == roster
}

test "nobody drops out with a night unaccounted for" {
  tab = open_center("/volunteers/V-6")
  confirm_dropout(tab, "Noise")
  expect last_toast(tab) == "First say what came of the night booked for Sun, Feb 28."
}

test "nobody is removed with a night unaccounted for" {
  tab = open_center("/volunteers/V-6")
  choose(tab, "More for this volunteer", "Remove volunteer")
  tab.click("Remove")
  expect last_toast(tab) == "First say what came of the night booked for Sun, Feb 28."
  expect tab.address() == "/volunteers/V-6" and texts(tab, "h1") == ["V-6"]
}

test "a note can be edited, and a volunteer with no nights removed" {
  tab = open_center("/volunteers/V-4")
  choose(tab, "More for this volunteer", "Edit note")
  tab.type("Note", "Light sleeper")
  tab.click("Save")
  expect texts(tab, "main > header p") == ["Light sleeper"]
  choose(tab, "More for this volunteer", "Remove volunteer")
  tab.click("Remove")
  tab.click("It hasn't begun")
  expect tab.address() == "/volunteers" and tab.count(css("tbody tr")) == 6
  tab.visit("/volunteers/V-4")
  expect tab.is_visible("There's no such volunteer")
}

test "a volunteer's page lists their own nights" {
  expect texts(open_center("/volunteers/V-1"), "tbody tr") == [
    "Mar 10, 2027 Noise 1 A Quiet Booked 13 nights",
    "Feb 24, 2027 Light 2 B Dim Spoiled 3 nights Fire alarm",
    "Feb 20, 2027 Light 1 A Dark Completed",
  ]
}

test "a repeat that's out of order fits its card, and leaves room for its condition's name" {
  set_time_limit(120s)
  tab = open_with(with_first_night_repeated(), "/volunteers/V-1")
  for width in [1280, 360] {
    tab.resize(width, 800)
    name = tab.bounding_box(css(".steps .name", text: "Dark"))
    expect name.width > name.height
    expect not tab.overflows_horizontally(css("[aria-label=Light]"))
  }
}

fn study_shown(tab: BrowserTab) -> Text { texts(tab, "[role=tab][aria-selected=true]").join("") }

test "a date that's picked after joining a second study is booked in that one" {
  tab = open_with(booked_in_light(march(10)), "/studies/2")
  if each(true, false) {
    enroll(tab, "V-1", "Enroll")
    tab.click("V-1, 0 of 2 nights completed")
  } else {
    tab.visit("/volunteers/V-1")
    choose(tab, "Join a study", "Noise 4 open places")
  }

  tab.click("Book Wed, Mar 17")
  expect [light, noise].map(study => saved_roster(tab).enrollments[enrollment_id(study, 1)].booking)
    == [march(10), march(17)]
  expect last_toast(tab) == "V-1 is booked for Wed, Mar 17 in Noise."

  for (date, title) in [("Mar 17, 2027", "Noise"), ("Mar 10, 2027", "Light")] {
    tab.visit("/nights")
    tab.click(in_row(date, "V-1"))
    expect study_shown(tab) == title
  }
}

test "wherever a volunteer is shown in a study, they open on that study's calendar" {
  set_time_limit(120s)
  (study, other) = each((light, noise), (noise, light))
  var roster = light_and_noise(:two_nights, ["V-1"])
  for joined in [other, study] { _ = roster.enroll(enrollment_id(joined, 1), 0) }
  id = enrollment_id(study, 1)
  match each("slept", "last night", "tonight", "later") {
    "slept" => roster.record(id, february(28), :completed, "", march(1))
    "last night" => roster.book(id, february(28), february(1))
    "tonight" => roster.book(id, march(1), march(1))
    else => roster.book(id, march(3), march(1))
  }

  // This is too far off to show anywhere but in the log's first row.
  roster.book(enrollment_id(other, 1), march(60), march(1))
  tab = open_with(roster, "/")
  for (address, part) in [
    ("/", "main"),
    ("/lab", "main"),
    ("/nights", "tr + tr"),
    ("/studies/{Int(study)}", "main"),
  ] {
    tab.visit(address)
    tab.click(css("{part} a[href^='/volunteers/']"))
    expect study_shown(tab) == roster.studies[study].title
  }
}

test "joining or rejoining shows that study's calendar, whichever was showing" {
  set_time_limit(120s)
  (study, other) = each((light, noise), (noise, light))
  var roster = light_and_noise(:two_nights, ["V-1"])
  _ = roster.enroll(enrollment_id(other, 1), 0)
  is_dropout = each(false, true)
  if is_dropout {
    _ = roster.enroll(enrollment_id(study, 1), 0)
    roster.drop_out(enrollment_id(study, 1), march(1))
  }

  title = roster.studies[study].title
  tab = open_with(roster, each("/volunteers/V-1", "/volunteers/V-1?study={Int(other)}"))
  if is_dropout {
    choose(tab, "More for {title}", "Rejoin")
  } else {
    choose(tab, "Join a study", css("[role=menuitem]", showing: title))
  }

  expect study_shown(tab) == title
}
