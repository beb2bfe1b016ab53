import test_tabs { css }
import ../browsing {
  alerts, choose, last_toast, light_nights, open_center, open_with, question, question_detail,
  saved_roster, texts,
}
import ../rules/helpers { booked_in_light, enrollment_id, february, light, march, noise, set_rest }
import ../rules/roster { Roster }

with test_tabs

test "a completed night fixes the order and moves on, once however often it's pressed" {
  tab = open_center("/volunteers/V-6")
  expect tab.count(css(".day.free")) == 0
  tab.double_click("Completed: V-6 on Feb 28")
  expect texts(tab, ".steps li") == ["B Traffic Done Feb 28", "A Quiet Next"]
  expect texts(tab, ".enrollment hgroup p") == ["Order 2, fixed · 5 nights of rest"]
  expect texts(tab, ".day.free .number")[0] == "6"
}

test "a spoiled night is repeated, after the same rest" {
  tab = open_center("/volunteers/V-6")
  tab.click("Spoiled: V-6 on Feb 28")
  tab.click("Record night")
  expect last_toast(tab) == "V-6's night of Feb 28 is recorded as spoiled."
  expect texts(tab, ".steps li") == ["B Traffic 1 spoiled Repeat next", "A Quiet"]
  expect texts(tab, ".day.free .number")[0] == "6"
}

test "a night that didn't happen needs no rest" {
  tab = open_center("/volunteers/V-6")
  tab.click("Didn't come: V-6 on Feb 28")
  expect texts(tab, ".steps li") == ["B Traffic Next", "A Quiet"]
  expect texts(tab, ".day.free .number")[0] == "Mar 1"
}

test "a night that's still to come has no outcome to give" {
  tab = open_center("/volunteers/V-1?study=2")
  expect texts(tab, ".next-night button") == ["Cancel booking"]
}

// V-1 was booked in Light for February 28, and slept in Noise on `day` of February.
fn after_noise(day: Int) -> Roster {
  var roster = booked_in_light(february(28))
  _ = roster.enroll(enrollment_id(noise, 1), 0)
  roster.record(enrollment_id(noise, 1), february(day), :completed, "", march(1))
  roster
}

test "Completed warns of a broken rest gap, and records the night only if that's confirmed" {
  set_time_limit(120s)
  tab = open_with(after_noise(23), each("/", "/volunteers/V-1"))
  for is_escape in [false, true] {
    tab.click("Completed: V-1 on Feb 28")
    expect question(tab) == "Record V-1's night of Feb 28 in Light?"
    expect question_detail(tab)
      == "This breaks a rest gap, so record it only if it really happened. Needs 5 nights of rest from the night slept for Noise on Tue, Feb 23."
    if is_escape { tab.press("escape") } else { tab.click("Go back") }
    expect saved_roster(tab) == after_noise(23) and tab.is_disabled("Undo")
    expect texts(tab, ".toast") == []
  }

  choose(tab, "Completed: V-1 on Feb 28", "Record night")
  expect light_nights(tab) == [(february(28), :completed)]
}

test "Completed takes one click if the rest gap was just kept" {
  tab = open_with(after_noise(22), each("/", "/volunteers/V-1"))
  tab.click("Completed: V-1 on Feb 28")
  expect light_nights(tab) == [(february(28), :completed)] and tab.count(css("dialog")) == 0
}

test "Completed warns and then refuses, if the date is on record in another study" {
  var roster = booked_in_light(february(28))
  _ = roster.enroll(enrollment_id(noise, 1), 0)
  roster.record(enrollment_id(noise, 1), february(28), :spoiled, "", march(1))
  tab = open_with(roster, "/")
  tab.click("Completed: V-1 on Feb 28")
  expect question(tab) == "Record V-1's night of Feb 28 in Light?"
  tab.click("Record night")
  expect last_toast(tab) == "They already have that night on record for Noise."
  expect saved_roster(tab) == roster
}

test "tonight's booking has no Completed while it breaks a rest gap" {
  var roster = booked_in_light(march(1))
  _ = roster.enroll(enrollment_id(noise, 1), 0)
  roster.record(enrollment_id(noise, 1), february(27), :completed, "", march(1))
  tab = open_with(roster, "/volunteers/V-1?study=1")
  expect texts(tab, ".next-night button") == ["Book Fri, Mar 5", "Cancel booking"]
}

test "Completed warns exactly when the form would of a rest gap, and in the same words" {
  set_time_limit(120s)
  var roster = booked_in_light(february(28))
  other = enrollment_id(noise, 1)
  _ = roster.enroll(other, 0)
  (neighbor, day, is_too_close) = each(
    ("slept", february(22), false),
    ("slept", february(27), true),
    ("slept", march(1), true),
    ("spoiled", february(23), true),
    ("dropout", february(23), true),
    ("own", february(25), false),
    ("own", february(26), true),
    ("booked", february(27), true),
    ("booked", march(5), true),
    ("booked", march(6), false),
  )
  match neighbor {
    "own" => roster.record(enrollment_id(light, 1), day, :completed, "", march(1))
    "booked" => {
      for study in [light, noise] { set_rest(edit roster, study, 0) }
      roster.book(other, day, february(1))
      set_rest(edit roster, noise, 5)
    }
    else => roster.record(
      other,
      day,
      if neighbor == "spoiled" { :spoiled } else { :completed },
      "",
      march(1),
    )
  }

  if neighbor == "dropout" { roster.drop_out(other, march(1)) }
  tab = open_with(roster, "/volunteers/V-1")
  choose(tab, "More for Light", "Record a night")
  warnings = alerts(tab)
  expect warnings.size == Int(is_too_close)

  tab.visit(each("/", "/volunteers/V-1"))
  tab.click("Completed: V-1 on Feb 28")
  expect question_detail(tab) == warnings.join("") and (saved_roster(tab) == roster) == is_too_close
}
