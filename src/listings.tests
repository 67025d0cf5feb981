import ./helpers { Booking, Draft, booked, cinema_with, drafted, first_date, showing }
import ./week { Film }

fn late_week() -> Week {
  cinema_with([
    showing(0, "00:30", day: 6),
    showing(0, "22:00", day: 6),
    showing(1, "18:00", day: 6, version: :subtitled),
    showing(2, "12:00", film: 1, version: :spanish),
  ])
}

test "the page lists a showing after midnight under the day before" {
  expect as_page(late_week(), first_date) == """
    CARTELERA

    Jueves 14 de enero de 2027
    La Niña  ESP  Sala 3  12:00

    Miércoles 20 de enero de 2027
    Río Bravo  DOB  Sala 1  22:00  00:30*
    Río Bravo  SUB  Sala 2  18:00

    * Después de medianoche, en la madrugada del día siguiente.

    """
}

test "the CSV gives both the business day and the calendar date" {
  text = as_csv(Plan.new(late_week()), first_date)
  expect text.starts_with("\u{feff}")
  expect text.lines() == [
    "business_day,calendar_date,start,end,screen,film,version",
    "2027-01-14,2027-01-14,12:00,13:45,Sala 3,La Niña,ESP",
    "2027-01-20,2027-01-20,18:00,20:00,Sala 2,Río Bravo,SUB",
    "2027-01-20,2027-01-20,22:00,00:00,Sala 1,Río Bravo,DOB",
    "2027-01-20,2027-01-21,00:30,02:30,Sala 1,Río Bravo,DOB",
  ]
}

test "a title can't break a row or run as a formula" {
  var week = cinema_with([showing(0, "12:00")])
  week.change_film(0, Film { title: `=Yo, "tú"`, minutes: 90 })
  expect as_csv(Plan.new(week), first_date).contains(`,"'=Yo, ""tú""","DOB"`)
}

test "every showing is listed once" (drafts: List<Draft>) {
  week = drafted(drafts)
  expect as_csv(Plan.new(week), first_date).lines().size == week.showings.size + 1
  expect as_page(week, first_date).count(":") == week.showings.size
}

test "every month has its name" {
  expect List.filled_by(12, month => spanish_date(Date { year: 2027, month: month + 1, day: 1 }))
    == [
      "Viernes 1 de enero de 2027",
      "Lunes 1 de febrero de 2027",
      "Lunes 1 de marzo de 2027",
      "Jueves 1 de abril de 2027",
      "Sábado 1 de mayo de 2027",
      "Martes 1 de junio de 2027",
      "Jueves 1 de julio de 2027",
      "Domingo 1 de agosto de 2027",
      "Miércoles 1 de septiembre de 2027",
      "Viernes 1 de octubre de 2027",
      "Lunes 1 de noviembre de 2027",
      "Miércoles 1 de diciembre de 2027",
    ]
}

fn hours_and_minutes(minutes: Int) -> Text {
  "{(minutes / 60 % 24).zero_pad(2)}:{(minutes % 60).zero_pad(2)}"
}

// Each week's dates are written out, with the morning after it. One has a new year, and the other a
// leap day.
const dated_weeks = [
  "2026-12-31 2027-01-01 2027-01-02 2027-01-03 2027-01-04 2027-01-05 2027-01-06 2027-01-07",
  "2028-02-24 2028-02-25 2028-02-26 2028-02-27 2028-02-28 2028-02-29 2028-03-01 2028-03-02",
]

test "the CSV has exactly the week's showings, in order" (bookings: List<Booking>) {
  week = booked(bookings)
  dates = dated_weeks[each(0, 1)].words().list()
  expected = week.showings.sorted_by(each => (each.day, each.start, each.screen)).map(each => {
    (title, minutes) = [("Río Bravo", 120), ("La Niña", 105)][each.film]
    days = "{dates[each.day]},{dates[each.day + each.start / (24 * 60)]}"
    times = "{hours_and_minutes(each.start)},{hours_and_minutes(each.start + minutes)}"
    "{days},{times},Sala {each.screen + 1},{title},{each.version.code}"
  })

  first = Date.parse(dates[0]) else panic("that's a date")
  expect as_csv(Plan.new(week), first).lines()[1..].map(line => "{line}") == expected
}

const leap_headings = [
  "Jueves 24 de febrero de 2028",
  "Viernes 25 de febrero de 2028",
  "Sábado 26 de febrero de 2028",
  "Domingo 27 de febrero de 2028",
  "Lunes 28 de febrero de 2028",
  "Martes 29 de febrero de 2028",
  "Miércoles 1 de marzo de 2028",
]

test "a reader of the page finds each showing under its business day, and no other" (
  bookings: List<Booking>,
) {
  week = booked(bookings)
  page = as_page(week, Date { year: 2028, month: 2, day: 24 })
  var found = List<Text>(), heading = ""
  for line in page.lines() {
    cells = line.split_text("  ").map(cell => "{cell.trim()}").filter(cell => not cell.is_empty())
    if cells.size < 4 {
      heading = line
      continue
    }

    for start in cells[3..] { found.push("{heading}: {cells[..3].join(", ")}, {start}") }
  }

  expected = week.showings.map(each => {
    what = "{week.films[each.film].title}, {each.version.code}, Sala {each.screen + 1}"
    mark = if each.start >= 24 * 60 { "*" } else { "" }
    "{leap_headings[each.day]}: {what}, {hours_and_minutes(each.start)}{mark}"
  })

  expect found.sorted() == expected.sorted()
  expect page.contains("* Después de medianoche") == expected.any(entry => entry.ends_with("*"))
}
