import time { Date }

// Returns a day of March 2027, or of the months round it if `day` is outside 1 to 31.
pub fn march(day: Int) -> Date {
  Date { year: 2027, month: 3, day: 1 }.plus_days(day - 1) else panic("that's no date")
}
