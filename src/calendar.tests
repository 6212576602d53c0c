import ./samples { date }

fn calendar_in(name: Str) -> Calendar { Calendar.of_zone(name) else panic("that's a zone") }

fn hours_in(name: Str, day: Str) -> Int? {
  calendar = calendar_in(name)
  (try calendar.end_of(date(day)) - try calendar.start_of(date(day))) / 3600
}

expect Calendar.of_zone("Europe/Atlantis") is none
expect calendar_in("Asia/Tokyo").start_of(date("2026-03-02")) == times.parse("2026-03-01T15:00:00Z")
expect hours_in("Europe/London", "2026-03-28") == 24
expect hours_in("Europe/London", "2026-03-29") == 23
expect hours_in("Europe/London", "2026-10-25") == 25
expect hours_in("UTC", "1969-12-31") is none
expect hours_in("UTC", "9999-12-31") is none

// Santiago's clocks change at midnight, St John's went back at 00:01, and Samoa left out a day.
test "each time is inside its own day, however the clocks change" {
  (name, change) = each(
    ("America/Santiago", "2026-09-06T04:00:00Z"),
    ("America/Santiago", "2026-04-05T03:00:00Z"),
    ("America/St_Johns", "2006-10-29T02:31:00Z"),
    ("Pacific/Apia", "2011-12-30T10:00:00Z"),
  )
  calendar = calendar_in(name)
  middle = times.parse(change) else panic("that's a time")
  for second in (middle - 7200)..(middle + 7200) by 30 {
    day = calendar.day_of(second)
    expect calendar.start_of(day) is some(start) and start <= second
    expect calendar.end_of(day) is some(end) and second < end
  }
}

test "every time has a day" (second: Second) {
  _ = calendar_in(each("Pacific/Kiritimati", "Pacific/Pago_Pago")).day_of(second)
}
