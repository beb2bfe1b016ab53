// One volunteer's part in one study: their order, the nights they've slept and their next booking.
import json { Json }
import time { Date }

pub type Outcome = completed | spoiled

// `step` is the night's place in the volunteer's order, counted from 0. A spoiled night and its
// repeat have the same step.
pub data Night { date: Date, step: Size, outcome: Outcome, note: Text = "" }

// Returns the night as it is once it's marked as spoiled, with the reason after any note that it
// had.
pub fn Night.spoiled(self, reason: Str) -> Night {
  claim result.date == @date and result.step == @step and result.outcome == :spoiled
  claim result.note.starts_with(@note) and result.note.ends_with(reason)

  Night { ..self, outcome: :spoiled, note: @note_with(reason) }
}

// Returns the night as it is once its date is corrected, with the remark after any note that it
// had.
pub fn Night.redated(self, date: Date, remark: Str) -> Night {
  claim result.date == date and result.step == @step and result.outcome == @outcome
  claim result.note.starts_with(@note) and result.note.ends_with(remark)

  Night { ..self, date, note: @note_with(remark) }
}

fn Night.note_with(self, addition: Str) -> Text {
  separator = if @note.is_empty() or addition.is_empty() { "" } else { "; " }
  @note + separator + addition
}

// There's only ever one booking, since what the night after it is for depends on how it goes.
pub type Enrollment {
  pub readonly order: Size,
  pub readonly nights: List<Night> = [],
  pub readonly booking: Date? = none,
  pub readonly has_dropped_out: Bool = false,
}
  claim not @has_dropped_out or @booking is none
  // The nights are in date order, and any booking comes after them.
  claim every at in 1..@nights.size { @nights[at - 1].date < @nights[at].date }
  claim if @booking is some(booked) { @nights.all(night => night.date < booked) }
  // A step isn't slept again while it has a completed night, so it never has two.
  // allow(slow-guard): A volunteer sleeps only a handful of nights in a study.
  claim every later, night in @nights {
    every at in 0..later {
      @nights[at].outcome == :spoiled or @nights[at].step != night.step
    }
  }
  // Nor is one skipped. The step before it has an earlier night, which may have counted until it
  // was marked as spoiled later.
  // allow(slow-guard): As above.
  claim every later, night in @nights {
    night.step == 0 or any at in 0..later { @nights[at].step == night.step - 1 }
  }
  // An order is fixed once the first night has been slept.
  claim every method {
    if old @has_started() { @has_started() and @order == old @order }
  }

pub Enrollment is Json

pub fn Enrollment.new(order: Size) -> Enrollment { Enrollment { order } }

// A spoiled night starts an order too, since the volunteer has met its first condition.
pub fn Enrollment.has_started(self) -> Bool {
  claim result == @nights.any(night => night.outcome is :completed | :spoiled)

  not @nights.is_empty()
}

pub fn Enrollment.fills(self, order: Size) -> Bool { not @has_dropped_out and @order == order }

pub fn Enrollment.completed_count(self) -> Size {
  claim result == @nights.size - @nights.count(night => night.outcome == :spoiled)

  @nights.count(night => night.outcome == :completed)
}

pub fn Enrollment.has_completed(self, step: Int) -> Bool {
  claim result == any night in @nights { night.step == step and night.outcome != :spoiled }

  @nights.any(night => night.step == step and night.outcome == :completed)
}

// Returns the earliest step that has no completed night. That's past the order's last step once
// the volunteer has finished.
pub fn Enrollment.next_step(self) -> Size {
  claim not @has_completed(result) and every step in 0..result { @has_completed(step) }

  for step in 0..@nights.size {
    if not @has_completed(step) { return step }
  }

  proof no_step_runs_ahead(self, @nights.size)
  @nights.size
}

// No step is skipped, so the first `count` nights can't have got further than that many steps.
proof fn no_step_runs_ahead(enrollment: Enrollment, count: Size) {
  require count <= enrollment.nights.size
  claim every at in 0..count { enrollment.nights[at].step < count }

  if count > 0 { no_step_runs_ahead(enrollment, count - 1) }
}

// Says whether a completed night was slept after one that still counts, and whose condition comes
// later in the order. `at` is a position in `nights`.
pub fn Enrollment.is_out_of_order(self, at: Size) -> Bool {
  require at < @nights.size
  claim result
    == (@nights[at].outcome == :completed and any other in @nights {
      other.outcome == :completed
        and other.date < @nights[at].date
        and other.step > @nights[at].step
    })

  prove every later in 0..@nights.size {
    every earlier in 0..later { @nights[earlier].date < @nights[later].date }
  }

  night = @nights[at]
  night.outcome == :completed
    and @nights[..at].any(earlier => earlier.outcome == :completed and earlier.step > night.step)
}

// Returns where in `nights` the night of a date is.
pub fn Enrollment.position_of(self, date: Date) -> Size? {
  claim (result is none) == @nights.all(night => night.date != date)
  claim if result is some(found) {
    found < @nights.size and every at, night in @nights {
      (night.date == date) == (at == found) and (night.date < date) == (at < found)
    }
  }

  prove every later in 0..@nights.size {
    every at in 0..later { @nights[at].date < @nights[later].date }
  }

  @nights.find_where(night => night.date == date)
}

pub fn Enrollment.move_to(edit self, order: Size) {
  proved require not @has_started()

  @order = order
}

pub fn Enrollment.book(edit self, date: Date) {
  proved require not @has_dropped_out and @nights.all(night => night.date < date)

  @booking = date
}

pub fn Enrollment.cancel_booking(edit self) { @booking = none }

pub fn Enrollment.drop_out(edit self) {
  @booking = none
  @has_dropped_out = true
}

pub fn Enrollment.come_back(edit self) { @has_dropped_out = false }

// A booking for a later date stands, and is then for whichever condition comes next.
pub fn Enrollment.record(edit self, date: Date, outcome: Outcome, note: Str) {
  proved require @nights.all(night => night.date < date)
  claim @nights == old @nights + [Night { date, step: old @next_step(), outcome, note }]
  claim if outcome == :spoiled { @completed_count() == old @completed_count() }
  claim if outcome == :completed { @completed_count() == old @completed_count() + 1 }
  claim every step: Int {
    @has_completed(step)
      == (old @has_completed(step) or (outcome == :completed and step == old @next_step()))
  }

  claim if old @booking is some(booked) and booked > date {
    identical(@booking, old @booking)
  } else {
    @booking is none
  }

  @nights.push(Night { date, step: @next_step(), outcome, note })
  if @booking is some(booked) and booked <= date { @booking = none }
}

// A recording may only turn out to be unusable when it's scored, days later. `at` is a position in
// `nights`.
pub fn Enrollment.spoil(edit self, at: Size, reason: Str) {
  proved require at < @nights.size and @nights[at].outcome == :completed
  claim @completed_count() == old @completed_count() - 1
  claim @next_step() <= old @next_step()
  claim @nights.size == old @nights.size
  claim every other, night in old @nights {
    @nights[other] == if other == at { night.spoiled(reason) } else { night }
  }

  @nights[at] = @nights[at].spoiled(reason)
}

// Returns the date that follows the night at a position: the next night's, or else the booking's.
pub fn Enrollment.date_after(self, at: Size) -> Date? {
  if at + 1 < @nights.size { @nights[at + 1].date } else { @booking }
}

pub fn Enrollment.correct_date(edit self, at: Size, date: Date, remark: Str) {
  proved require at < @nights.size and (at == 0 or @nights[at - 1].date < date)
  proved require if @date_after(at) is some(next) { date < next }
  claim @next_step() == old @next_step()
  claim every other, night in old @nights {
    other == at or ((other < at) == (night.date < date) and night.date != date)
  }

  claim @nights.size == old @nights.size
  claim every other, night in old @nights {
    @nights[other] == if other == at { night.redated(date, remark) } else { night }
  }

  @nights[at] = @nights[at].redated(date, remark)
}
