// Billing days, which run from midnight to midnight in the billing group's time zone.
import time { Date }
import tzdata
import zone
import ./times { Second }

// The day runs from one midnight to the next. Where a zone has left a date out, they're the same.
pub data Day { date: Date, from: Second, to: Second } where from <= to

pub type Calendar { zone: zone.Zone }

// Takes an IANA name, such as Europe/London.
pub fn Calendar.of_zone(name: Str) -> Calendar? { Calendar { zone: try tzdata.load(name) } }

// Returns none if the day is outside the years that a Second covers.
pub fn Calendar.start_of(self, day: Date) -> Second? {
  Second.of(@zone.start_of_day(day).seconds())
}

pub fn Calendar.end_of(self, day: Date) -> Second? { @start_of(try day.plus_days(1)) }

pub fn Calendar.has_ended(self, day: Date, second: Second) -> Bool {
  @end_of(day) is some(end) and end <= second
}

pub fn Calendar.day_of(self, second: Second) -> Date {
  moment = Moment.from_seconds(second)
  shown = @zone.to_local(moment).date

  // Where clocks go back across midnight they show the old date again, but the new day has begun.
  next = day_after(shown)
  if @zone.start_of_day(next) <= moment { next } else { shown }
}

pub fn day_after(day: Date) -> Date {
  day.plus_days(1) else panic("billing days end before the calendar does")
}

pub fn day_before(day: Date) -> Date {
  day.plus_days(-1) else panic("billing days begin after the calendar does")
}
