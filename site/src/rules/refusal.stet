// Why a change can't be made, or a date can't be had. wording.stet has the words for each case.
import time { Date }
import ./rest { Clash }
import ./roster { EnrollmentId }
import ./study { StudyId }
import ./volunteer { Code }

pub type Refusal =
  // What was to be changed has gone, or another tab has edited it.
  | not_found
  | edited_meanwhile
  // Adding, editing or removing a volunteer or a study.
  | code_taken
  | title_taken
  | conditions_fixed
  | too_few_places(needed: Size)
  | has_nights
  // Joining a study, or moving to another of its orders.
  | already_enrolled
  | study_full
  | order_full
  | order_fixed
  | order_not_emptier
  // Where the volunteer stands in the study, whichever date is asked for.
  | not_enrolled
  | finished
  | booking_unsettled(Date)
  | tonight_has_begun(EnrollmentId)
  // Booking a date. A flag gives one of these too.
  | in_the_past
  | too_close(Clash)
  | closed(Date)
  | full(Date)
  | cannot_come(Code, Date)
  // Recording a night, or correcting its date. The first applies to a booking as well.
  | before_last_night
  | in_the_future
  | slept_elsewhere(StudyId)
  | same_date
  | not_after(Date)
  | not_before(Date)
  // Replacing a volunteer, which can also be refused as a dropout or an enrollment would be.
  | plan_outdated
  | not_least_filled(order: Size)
  | reserve_finished
  | date_not_allowed(Date, why: Refusal)
