// Says which night comes next in a study, and offers what can be done about it.
import ../commands
import ../register
import ../rules/diary
import ../rules/rest
import ../rules/roster { EnrollmentId }
import ../wording
import ./conditions { Letter }
import ./night_forms { OutcomeButtons }

pub view NextNight(id: EnrollmentId) {
  live standing = diary.standing(register.roster, id, register.today)

  next = diary.next_step(register.roster, id) else return

  <div class="next-night" class.needs-care={@standing is :unrecorded(_) | :flagged(_, _)}>
    <Letter condition={next.condition}/>
    <div class="words">
      <b>{wording.describe_step(next)}</b>
      <span>{wording.describe_standing(register.roster, @standing)}</span>
    </div>
    <div class="row">
      if @standing is :unbooked | :flagged(_, _) { <BookEarliest id={id} class="primary"/> }
      if @standing is :unrecorded(date) | :booked(date) and date <= register.today {
        <OutcomeButtons id={id} date={date} key={id}/>
      } else if @standing != :unbooked {
        <button on.click={commands.cancel_booking(id)}>"Cancel booking"</button>
      }
    </div>
  </div>
}

pub view BookEarliest(id: EnrollmentId, ...button) {
  date = rest.earliest(register.roster, id, register.today) else return
  <button
    aria-label="Book {wording.short_date(date)}, the earliest for {id.code} in {wording.title_of(register.roster, id.study)}"
    on.click={commands.book(id, date)}
    ...
  >
    "Book {wording.short_date(date)}"
  </button>
}
