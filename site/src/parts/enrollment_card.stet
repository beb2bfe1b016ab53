// A volunteer's part in one study: their order, night by night, and what can be done about it.
import icons { Icon }
import time { Date }
import widgets/menus
import ../addresses
import ../commands
import ../register
import ../rules/diary { LabNight, Standing }
import ../rules/enrollment { Enrollment }
import ../rules/roster { EnrollmentId }
import ../rules/study { Study }
import ../wording
import ./conditions { Letter, OutOfOrder, Sequence }
import ./date_form { DateForm }
import ./night_form { NightForm }
import ./replace_form { ReplaceForm }
import ./spoil_form { SpoilForm }

pub view EnrollmentCard(id: EnrollmentId) {
  live standing = diary.standing(register.roster, id, register.today)
  live nights = diary.nights_in(register.roster, id)

  study = register.roster.studies.get(id.study) else return
  enrollment = register.roster.enrollments.get(id) else return

  <article class="card enrollment" aria-label={study.title}>
    <div class="top">
      <hgroup>
        <h3><a href={addresses.of_study(id.study)}>{study.title}</a></h3>
        <p>
          "Order {enrollment.order + 1}"
          if enrollment.has_started() { ", fixed" }
          " · {wording.rest_gap(study.rest)}"
        </p>
      </hgroup>
      if @standing == :finished { <span class="badge success">"Finished"</span> }
      if @standing == :dropped_out { <span class="badge">"Dropped out"</span> }
      <Choices id={id} study={study} enrollment={enrollment}/>
    </div>
    <ol class="steps">
      for step, condition in study.sequence(enrollment.order) key step {
        is_next = @standing.is_active() and step == enrollment.next_step()
        <li class.next={is_next}>
          <Letter condition={condition}/>
          <span class="name">{study.conditions[condition]}</span>
          <StepState nights={@nights.filter(night => night.step == step)} is_next={is_next}/>
        </li>
      }
    </ol>
  </article>
}

// `nights` are all the tries at one step of the order.
view StepState(nights: List<LabNight>, is_next: Bool) {
  live spoiled = nights.count(night => night.status == :spoiled)

  if @spoiled > 0 { <span class="badge danger">"{@spoiled} spoiled"</span> }
  if nights.first_where(night => night.status == :completed) is some(night) {
    <span class="done"><Icon name={icons.check}/>"Done {wording.month_and_day(night.date)}"</span>
    if night.is_out_of_order { <OutOfOrder/> }
  } else if nights.first_where(night => night.status == :booked) is some(night) {
    <b>"Booked {wording.month_and_day(night.date)}"</b>
  } else if is_next {
    <b>
      if @spoiled > 0 { "Repeat next" } else { "Next" }
    </b>
  }
}

view Choices(id: EnrollmentId, study: Study, enrollment: Enrollment) {
  var is_recording = false
  var is_replacing = false
  var to_spoil: Date? = none
  var to_correct: Date? = none

  live is_active = diary.standing(register.roster, id, register.today).is_active()

  <menus.Menu class="ghost icon small" aria-label="More for {study.title}">
    view label() { <Icon name={icons.ellipsis}/> }
    if @is_active {
      <menus.MenuItem on.click={@is_recording = true}>"Record a night"</menus.MenuItem>
    }
    for night in enrollment.nights if night.outcome == :completed key night.step {
      <menus.MenuItem on.click={@to_spoil = night.date}>
        "Mark {wording.month_and_day(night.date)} as spoiled"
      </menus.MenuItem>
    }
    if enrollment.nights.last() is some(latest) {
      <menus.MenuItem on.click={@to_correct = latest.date}>"Correct a night's date"</menus.MenuItem>
    }
    for order in register.roster.emptier_orders(id, register.today) {
      <menus.MenuItem on.click={commands.move(id, order)}>
        "Move to order {order + 1} "
        <Sequence study={study} order={order} aria-hidden="true"/>
      </menus.MenuItem>
    }
    if @is_active {
      <menus.MenuItem on.click={@is_replacing = true}>"Replace"</menus.MenuItem>
    }
    if enrollment.has_dropped_out {
      <menus.MenuItem on.click={commands.join(id)}>"Rejoin"</menus.MenuItem>
    } else {
      <menus.MenuItem on.click={commands.drop_out(id)}>"Drop out"</menus.MenuItem>
    }
  </menus.Menu>
  if @is_recording {
    <NightForm id={id} first_date={likely_date(enrollment)} on.close={@is_recording = false}/>
  }
  if @is_replacing {
    <ReplaceForm leaver={id} on.close={@is_replacing = false}/>
  }
  if @to_spoil is some(date) {
    <SpoilForm id={id} date={date} on.close={@to_spoil = none}/>
  }
  if @to_correct is some(date) {
    <DateForm id={id} latest={date} on.close={@to_correct = none}/>
  }
}

// A night is usually recorded on the morning after it.
fn likely_date(enrollment: Enrollment) -> Date {
  if enrollment.booking is some(booked) and booked <= register.today { return booked }
  register.today.plus_days(-1) else register.today
}
