// One volunteer's part in one study: their order, the nights they've slept and their next booking.
import json { Json }
import time { Date }

pub type Outcome = completed | spoiled

// `step` is the night's place in the volunteer's order, counted from 0. A spoiled night and its
// repeat have the same step.
pub data Night { date: Date, step: Size, outcome: Outcome, note: Text = "" }

// Returns the night as it is once it's marked as spoiled, with the reason after any note that it
// had.
pub fn Night.spoiled(self, reason: Str) -> Night {
  claim result.date == @date and result.step == @step and result.outcome == :spoiled
  claim result.note.starts_with(@note) and result.note.ends_with(reason)

  separator = if @note.is_empty() or reason.is_empty() { "" } else { "; " }
  Night { ..self, outcome: :spoiled, note: @note + separator + reason }
}

// There's only ever one booking, since what the night after it is for depends on how it goes.
pub type Enrollment {
  pub readonly order: Size,
  pub readonly nights: List<Night> = [],
  pub readonly booking: Date? = none,
  pub readonly has_dropped_out: Bool = false,
}
  claim not @has_dropped_out or @booking is none
  // The nights are in date order, and any booking comes after them.
  claim every at in 1..@nights.size { @nights[at - 1].date < @nights[at].date }
  claim if @booking is some(booked) { @nights.all(night => night.date < booked) }
  // The completed nights follow the order, with no step skipped and none counted twice.
  // allow(slow-guard): A volunteer sleeps only a handful of nights in a study.
  claim every at, night in @nights {
    if night.outcome == :completed {
      night.step == @nights[..at].count(it => it.outcome == :completed)
    }
  }
  // Spoiled nights follow it too. None repeats a step that's complete, and none gets more than one
  // step past the night before, which may have counted until it was marked as spoiled later.
  // allow(slow-guard): As above.
  claim every at, night in @nights {
    night.step >= @nights[..at].count(it => it.outcome == :completed)
      and night.step <= if at == 0 { 0 } else { @nights[at - 1].step + 1 }
  }
  // An order is fixed once the first night has been slept.
  claim every method {
    if old @has_started() { @has_started() and @order == old @order }
  }

pub Enrollment is Json

pub fn Enrollment.new(order: Size) -> Enrollment { Enrollment { order } }

// A spoiled night starts an order too, since the volunteer has met its first condition.
pub fn Enrollment.has_started(self) -> Bool {
  claim result == @nights.any(night => night.outcome is :completed | :spoiled)

  not @nights.is_empty()
}

pub fn Enrollment.fills(self, order: Size) -> Bool { not @has_dropped_out and @order == order }

// This is also the step that the next night is for.
pub fn Enrollment.completed_count(self) -> Size {
  claim result == @nights.size - @nights.count(night => night.outcome == :spoiled)

  @nights.count(night => night.outcome == :completed)
}

pub fn Enrollment.move_to(edit self, order: Size) {
  proved require not @has_started()

  @order = order
}

pub fn Enrollment.book(edit self, date: Date) {
  proved require not @has_dropped_out and @nights.all(night => night.date < date)

  @booking = date
}

pub fn Enrollment.cancel_booking(edit self) { @booking = none }

pub fn Enrollment.drop_out(edit self) {
  @booking = none
  @has_dropped_out = true
}

pub fn Enrollment.come_back(edit self) { @has_dropped_out = false }

// A booking for a later date stands, and is then for whichever condition comes next.
pub fn Enrollment.record(edit self, date: Date, outcome: Outcome, note: Str) {
  proved require @nights.all(night => night.date < date)
  claim @nights == old @nights + [Night { date, step: old @completed_count(), outcome, note }]
  claim if outcome == :spoiled { @completed_count() == old @completed_count() }
  claim if outcome == :completed { @completed_count() == old @completed_count() + 1 }

  @nights.push(Night { date, step: @completed_count(), outcome, note })
  if @booking is some(booked) and booked <= date { @booking = none }
}

// Returns the position in `nights` of the one night that can still be marked as spoiled. Repeating
// an earlier one would put the completed nights out of order.
pub fn Enrollment.last_completed(self) -> Size? {
  claim (result is none) == @nights.all(night => night.outcome == :spoiled)
  claim if result is some(last) {
    last < @nights.size and @nights[last].outcome == :completed and every at, night in @nights {
      (if at < last { night.date < @nights[last].date })
        and (if at > last {
          night.date > @nights[last].date and night.outcome == :spoiled
        })
    }
  }

  prove every later in 0..@nights.size {
    every at in 0..later { @nights[at].date < @nights[later].date }
  }

  @nights.find_last_where(night => night.outcome == :completed)
}

// A recording may only turn out to be unusable when it's scored, days later.
pub fn Enrollment.spoil_last_completed(edit self, reason: Str) {
  claim @completed_count() == max(old @completed_count() - 1, 0)
  claim @nights.size == old @nights.size
  claim every at, night in old @nights {
    @nights[at].date == night.date and (night.outcome == :completed or @nights[at] == night)
  }

  claim if old @last_completed() is some(last) {
    every at, night in old @nights {
      @nights[at] == if at == last { night.spoiled(reason) } else { night }
    }
  }

  at = @last_completed() else return
  @nights[at] = @nights[at].spoiled(reason)
}
