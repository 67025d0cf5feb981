// Cinema time. A week runs from Thursday to Wednesday, and a business day from 06:00 to 05:59.
import time { Date }

pub const minutes_per_day = 24 * 60
pub const days_per_week = 7
pub const minutes_per_week = days_per_week * minutes_per_day

// The first and last minutes of a business day.
pub const day_opens = 6 * 60
pub const day_closes = day_opens + minutes_per_day - 1

// A business day of the week, from 0 for Thursday.
pub type Day = Int where 0 <= it < days_per_week

// A time on a business day, in minutes from that date's 00:00. So half past midnight is 24:30.
pub type Time = Int where day_opens <= it <= day_closes

// The business day's time at which a clock shows this hour and minute.
pub fn at_clock(hour: Int, minute: Int) -> Time? {
  claim (result is not none) == (0 <= hour < 24 and 0 <= minute < 60)
  claim if result is some(found) { found % (24 * 60) == hour * 60 + minute }

  // The small hours come after the same business day's evening.
  claim if result is some(found) { is_after_midnight(found) == (hour < 6) }

  if not (0 <= hour < 24 and 0 <= minute < 60) { return none }
  minutes = hour * 60 + minute
  Time.of(if minutes < day_opens { minutes + minutes_per_day } else { minutes })
}

pub fn is_after_midnight(start: Time) -> Bool {
  claim result == (start >= 24 * 60)

  start >= minutes_per_day
}

// Reads a time on the 24-hour clock, such as 9:30, 21:30 or 2130.
pub fn parse_time(text: Str) -> Time? {
  (hour, minute) = match text.bytes.cut(':') {
    (before, some(after)) => (before, after)
    (digits, none) if digits.size >= 3 => (digits[..digits.size - 2], digits[digits.size - 2..])
    else => return none
  }

  if hour.size > 2 or minute.size != 2 { return none }
  at_clock(try hour.parse_digits(10), try minute.parse_digits(10))
}

// What a clock shows this many minutes after a midnight.
pub fn clock_text(minutes: Int) -> Text {
  claim every hour in 0..24 {
    every minute in 0..60 {
      if (minutes - hour * 60 - minute) % (24 * 60) == 0 {
        result == "{hour.zero_pad(2)}:{minute.zero_pad(2)}"
      }
    }
  }

  of_day = minutes.floor_mod(minutes_per_day)
  "{(of_day / 60).zero_pad(2)}:{(of_day % 60).zero_pad(2)}"
}

// Minutes from the first day's 00:00, on which times from different days can be compared.
pub fn minute_of_week(day: Day, start: Time) -> Int { day * minutes_per_day + start }

// The first date of a week. The years leave room for the week's other dates.
pub type Thursday = Date where it.weekday() == 4 and 1 <= it.year <= 9998

pub spec fn days_between(earlier: Date, later: Date) -> Int {
  time.epoch_day(later) - time.epoch_day(earlier)
}

// The start of the week that this business day is in.
pub fn week_of(date: Date) -> Thursday? {
  claim if result is some(first) { 0 <= days_between(first, date) < 7 }
  claim if 2 <= date.year <= 9998 { result is not none }

  Thursday.of(try date.plus_days(-(date.weekday() - 4).floor_mod(days_per_week)))
}

// The next week to open, when the clock shows this hour on this date. Until 06:00 on a Thursday
// it's still Wednesday's business day, so that's the week that opens the same morning.
pub fn coming_week(date: Date, hour: Int) -> Thursday? {
  require 0 <= hour < 24

  claim if result is some(first) { 0 < days_between(date, first) * 24 + 6 - hour <= 7 * 24 }
  claim if 2 <= date.year <= 9997 { result is not none }

  today = if hour * 60 < day_opens { try date.plus_days(-1) } else { date }
  week_of(try today.plus_days(days_per_week))
}

// The date of a minute of the week, on the ordinary calendar.
pub fn calendar_date(first: Thursday, minute: Int) -> Date {
  require 0 <= minute <= minute_of_week(days_per_week - 1, day_closes)

  claim never panics
  claim 0 <= minute - days_between(first, result) * 24 * 60 < 24 * 60

  first.plus_days(minute / minutes_per_day) else panic("a week isn't at the calendar's end")
}

pub fn business_date(first: Thursday, day: Day) -> Date {
  claim days_between(first, result) == day

  calendar_date(first, minute_of_week(day, day_opens))
}

// The date on which a showing starts. After midnight, that's the day after its business day.
pub fn start_date(first: Thursday, day: Day, start: Time) -> Date {
  claim days_between(business_date(first, day), result) == if start >= 24 * 60 { 1 } else { 0 }

  calendar_date(first, minute_of_week(day, start))
}

const weekday_names = ["Mon", "Tue", "Wed", "Thu", "Fri", "Sat", "Sun"]

// Such as "Thu 14".
pub fn short_date(date: Date) -> Text { "{weekday_names[date.weekday() - 1]} {date.day}" }

// Such as "Thu 14 Jan".
pub fn long_date(date: Date) -> Text {
  "{short_date(date)} {time.month_names[date.month - 1].first_bytes(3)}"
}
