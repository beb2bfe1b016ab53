// What the roster's claims say about a change, by comparing the roster before and after it. None of
// this runs. It reads the fields for itself, so that a slip in one of the code's helpers isn't in
// the claims too.
import ./roster { EnrollmentId, Roster }

// Everyone who has an order had that same one before.
pub spec fn gives_no_order(before: Roster, after: Roster) -> Bool {
  every id, now in after.enrollments {
    before.enrollments.get(id) is some(was) and now.order == was.order
  }
}

// Nobody leaves a study, or comes back to one.
pub spec fn keeps_members(before: Roster, after: Roster) -> Bool {
  every id, was in before.enrollments {
    after.enrollments.get(id) is some(now) and now.has_dropped_out == was.has_dropped_out
  }
}

// No night is added or altered.
pub spec fn keeps_nights(before: Roster, after: Roster) -> Bool {
  every id, now in after.enrollments {
    if before.enrollments.get(id) is some(was) {
      now.nights == was.nights
    } else {
      now.nights.is_empty()
    }
  }
}

// Every booking was there before.
pub spec fn books_nothing(before: Roster, after: Roster) -> Bool {
  every id, now in after.enrollments {
    now.booking is none or before.enrollments.get(id)?.booking == now.booking
  }
}

// Every booking is still there.
pub spec fn keeps_bookings(before: Roster, after: Roster) -> Bool {
  every id, was in before.enrollments {
    was.booking is none or after.enrollments.get(id)?.booking == was.booking
  }
}
