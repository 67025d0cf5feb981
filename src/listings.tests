import ./helpers { Draft, cinema_with, drafted, first_date, showing }
import ./week { Film }

fn late_week() -> Week {
  cinema_with([
    showing(0, "00:30", day: 6),
    showing(0, "22:00", day: 6),
    showing(1, "18:00", day: 6, version: :subtitled),
    showing(2, "12:00", film: 1, version: :spanish),
  ])
}

test "the page lists a showing after midnight under the day before" {
  expect as_page(late_week(), first_date) == """
    CARTELERA

    Jueves 14 de enero de 2027
    La Niña  ESP  Sala 3  12:00

    Miércoles 20 de enero de 2027
    Río Bravo  DOB  Sala 1  22:00  00:30*
    Río Bravo  SUB  Sala 2  18:00

    * Después de medianoche, en la madrugada del día siguiente.

    """
}

test "the CSV gives both the business day and the calendar date" {
  text = as_csv(Plan.new(late_week()), first_date)
  expect text.starts_with("\u{feff}")
  expect text.lines() == [
    "business_day,calendar_date,start,end,screen,film,version",
    "2027-01-14,2027-01-14,12:00,13:45,Sala 3,La Niña,ESP",
    "2027-01-20,2027-01-20,18:00,20:00,Sala 2,Río Bravo,SUB",
    "2027-01-20,2027-01-20,22:00,00:00,Sala 1,Río Bravo,DOB",
    "2027-01-20,2027-01-21,00:30,02:30,Sala 1,Río Bravo,DOB",
  ]
}

test "a title can't break a row or run as a formula" {
  var week = cinema_with([showing(0, "12:00")])
  week.change_film(0, Film { title: `=Yo, "tú"`, minutes: 90 })
  expect as_csv(Plan.new(week), first_date).contains(`,"'=Yo, ""tú""","DOB"`)
}

test "every showing is listed once" (drafts: List<Draft>) {
  week = drafted(drafts)
  expect as_csv(Plan.new(week), first_date).lines().size == week.showings.size + 1
  expect as_page(week, first_date).count(":") == week.showings.size
}
