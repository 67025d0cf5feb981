fn date(text: Str) -> Date { Date.parse(text) else panic("that's a date") }

fn thursday(text: Str) -> Thursday { week_of(date(text)) else panic("that's in a week") }

test "times are read with or without a colon" {
  expect parse_time(each("9:30", "09:30", "930", "0930")) == 9 * 60 + 30
  expect parse_time("23:59") == 23 * 60 + 59
}

test "anything else isn't a time" {
  expect parse_time(each("", "9", "21", "9:5", "24:00", "12:60", ":30", "-1:30", "009:30", "1ñ"))
    is none
}

test "every time reads back as it's shown" (start: Time) {
  expect parse_time(clock_text(start)) == start
}

test "the small hours end the business day before" {
  expect parse_time("00:00") == 24 * 60
  expect parse_time("05:59") == day_closes
  expect parse_time("06:00") == day_opens

  first = thursday("2026-12-31")
  expect business_date(first, 0) == date("2026-12-31")
  expect calendar_date(first, minute_of_week(0, 23 * 60 + 59)) == date("2026-12-31")
  expect calendar_date(first, minute_of_week(0, 24 * 60)) == date("2027-01-01")
}

test "a week runs from Thursday to Wednesday" {
  expect thursday(each("2027-01-14", "2027-01-17", "2027-01-20")) == date("2027-01-14")
  expect thursday("2027-01-21") == date("2027-01-21")
  expect week_of(date(each("0000-01-01", "9999-12-31"))) is none
  expect long_date(business_date(thursday("2027-01-28"), 6)) == "Wed 3 Feb"
}
