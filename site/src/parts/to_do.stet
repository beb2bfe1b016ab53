// What the coordinator has to settle: nights to record, bookings to mend and dates to find.
import time { Date }
import ../addresses
import ../register
import ../rules/diary { Standing }
import ../rules/rest
import ../rules/roster { EnrollmentId, Roster }
import ../wording
import ./conditions { Letter }
import ./next_night { BookEarliest }
import ./outcome_buttons { OutcomeButtons }

data Job { key id: EnrollmentId, standing: Standing, earliest: Date? }

fn list_jobs(roster: Roster, today: Date) -> List<Job> {
  ids = roster.enrollments.keys()
  dates = rest.earliest_for_each(roster, ids, today)
  List.filled_by(ids.size, at => Job {
    id: ids[at],
    standing: diary.standing(roster, ids[at], today),
    earliest: dates[at],
  })
}

pub view ToDo() {
  live jobs = list_jobs(register.roster, register.today)
  live to_record = @jobs.filter(job => job.standing is :unrecorded(_))
  live to_rebook = @jobs.filter(job => job.standing is :flagged(_, _))
  live to_book = @jobs.filter(job => job.standing is :unbooked)

  <Jobs title="Nights to record" jobs={@to_record} class="to-record"/>
  <Jobs title="Bookings that no longer fit" jobs={@to_rebook} class="to-rebook"/>
  <Jobs title="Waiting for a date" jobs={@to_book} class="to-book"/>
  if @to_record.is_empty() and @to_rebook.is_empty() and @to_book.is_empty() {
    <p class="empty">
      if @jobs.is_empty() {
        <span>
          "Nobody has joined a study yet. "
          <a href="/studies">"Open one"</a>
          " to enroll a volunteer."
        </span>
      } else {
        "There's no night to record, and nobody is waiting for a date."
      }
    </p>
  }
}

view Jobs(title: Str, jobs: List<Job>, ...section) {
  if jobs.is_empty() { return }
  <section class="panel" ...>
    <h2>"{title} " <span class="badge">"{jobs.size}"</span></h2>
    <ul class="jobs">
      for job in jobs {
        <JobRow id={job.id} standing={job.standing} earliest={job.earliest}/>
      }
    </ul>
  </section>
}

view JobRow(id: EnrollmentId, standing: Standing, earliest: Date?) {
  next = diary.next_step(register.roster, id) else return

  <li>
    <Letter condition={next.condition}/>
    <div class="words">
      <span>
        <a href={addresses.calendar_of(id)}>{id.code}</a>
        " · {wording.title_of(register.roster, id.study)}"
      </span>
      <small>
        {wording.describe_step(next)}
        if standing is :unrecorded(date) { " · {wording.short_date(date)}" }
      </small>
      if standing is :flagged(_, _) {
        <small class="danger">{wording.describe_standing(register.roster, standing)}</small>
      }
    </div>
    <div class="row">
      if standing is :unrecorded(date) {
        <OutcomeButtons id={id} date={date}/>
      } else if earliest is some(date) {
        <BookEarliest id={id} date={date}/>
      } else {
        <small class="muted">{wording.no_date}</small>
      }
    </div>
  </li>
}
