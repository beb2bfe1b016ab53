// How many beds the lab has on each night. A night goes by its evening's date.
import json { Json }
import time { Date }
import ./span { Span }

pub const max_beds = 50

// A night with 0 is closed.
pub type Beds = Int where 0 <= it <= max_beds

// The beds on each weekday, from Monday. A day with none has no limit.
pub type WeekBeds = [Beds?; 7]

pub data BedRange { span: Span, beds: Beds, reason: Text = "" }

pub data Lab { weekdays: WeekBeds = [none; 7], ranges: List<BedRange> = [] }

pub Lab is Json

// Returns none if the night has no limit.
pub fn Lab.beds_on(self, date: Date) -> Beds? {
  spec is_in_range = any it in @ranges { it.span.first <= date <= it.span.last }
  claim if not is_in_range { result == @weekdays[date.weekday() - 1] }

  // A range replaces the weekday's number, and where several overlap, the fewest beds apply.
  claim if is_in_range {
    any it in @ranges { it.span.first <= date <= it.span.last and result == it.beds }
  }

  claim every it in @ranges {
    if it.span.first <= date <= it.span.last { result is some(beds) and beds <= it.beds }
  }

  var fewest: Beds? = none
  for range in @ranges {
    if range.span.has(date) { fewest = min(range.beds, fewest else range.beds) }
  }

  if fewest is none { @weekdays[date.weekday() - 1] } else { fewest }
}

// Returns the reasons that were given for the ranges which decide a night's beds.
pub fn Lab.reasons_on(self, date: Date) -> List<Text> {
  beds = @beds_on(date)
  @ranges
    .filter(range => range.span.has(date) and range.beds == beds and not range.reason.is_empty())
    .map(range => range.reason)
}
