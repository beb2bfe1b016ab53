// Says which night comes next in a study, and offers what can be done about it.
import time { Date }
import ../commands
import ../register
import ../rules/diary { Standing }
import ../rules/rest
import ../rules/roster { EnrollmentId }
import ../wording
import ./conditions { Letter }
import ./outcome_buttons { OutcomeButtons }

pub view NextNight(id: EnrollmentId) {
  live standing = diary.standing(register.roster, id, register.today)
  live earliest = rest.earliest(register.roster, id, register.today)
  live needs_date = @standing is :unbooked | :flagged(_, _)
  live has_no_date = @needs_date and @earliest is none

  next = diary.next_step(register.roster, id) else return

  <div
    class="next-night"
    class.needs-care={@standing is :unrecorded(_) | :flagged(_, _) or @has_no_date}
  >
    <Letter condition={next.condition}/>
    <div class="words">
      <b>{wording.describe_step(next)}</b>
      if @standing != :unbooked or not @has_no_date {
        <span>{wording.describe_standing(register.roster, @standing)}</span>
      }
      if @has_no_date { <span>{wording.no_date}</span> }
    </div>
    <div class="row">
      if @needs_date and @earliest is some(date) {
        <BookEarliest id={id} date={date} class="primary"/>
      }
      if date_to_settle(@standing) is some(date) and date <= register.today {
        <OutcomeButtons id={id} date={date} key={id}/>
      } else if @standing != :unbooked {
        <button on.click={commands.cancel_booking(id)}>"Cancel booking"</button>
      }
    </div>
  </div>
}

// A booking that has only lost its bed, or the volunteer's availability, is settled like any other.
table date_to_settle(standing: Standing) -> Date? {
  :flagged(_, :too_close(_)) => none
  :unrecorded(date) or :booked(date) or :flagged(date, _) => date
  else                       => none
}

pub view BookEarliest(id: EnrollmentId, date: Date, ...button) {
  <button
    aria-label="Book {wording.short_date(date)}, the earliest for {id.code} in {wording.title_of(register.roster, id.study)}"
    on.click={commands.book(id, date)}
    ...
  >
    "Book {wording.short_date(date)}"
  </button>
}
