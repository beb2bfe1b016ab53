// A range of nights, such as those on which the lab is shut or a volunteer is away.
import json { Json }
import time { Date }

pub const max_nights = 366

// Why two dates don't make a range.
pub type BadRange = ends_before_start | too_long

// It includes both ends.
pub data Span { first: Date, last: Date }
  where 0 <= last.day_number() - first.day_number() < max_nights

pub Span is Json

pub fn Span.new(first: Date, last: Date) -> Span {
  claim succeeds == (first <= last and time.days_between(first, last) + 1 <= 366)
  claim if succeeds { result.first == first and result.last == last }

  if last < first { fail BadRange.ends_before_start }
  if time.days_between(first, last) >= max_nights { fail BadRange.too_long }
  Span { first, last }
}

pub fn Span.has(self, date: Date) -> Bool { @first <= date <= @last }
