import ./helpers { cinema_with, showing }

test "a showing can't be entered twice, even as another film" {
  var week = cinema_with([showing(0, "14:00"), showing(0, "14:01")])
  expect week.add_showing(showing(0, "14:00", film: each(0, 1))) fails :start_taken
  expect week.change_showing(1, showing(0, "14:00")) fails :start_taken

  week.change_showing(0, showing(0, "14:00", version: :subtitled))
  week.add_showing(showing(1, "14:00"))
  week.add_showing(showing(0, "14:00", day: 1))
  expect week.showings.size == 4 and week.showings[0].version == :subtitled
}

test "a film or a screen can be removed only once it has no showings" {
  var week = cinema_with([showing(2, "14:00", film: 1)])
  expect week.remove_film(1) fails :in_use
  expect week.remove_screen(2) fails :in_use

  week.remove_film(0)
  week.remove_screen(0)
  expect week.films[week.showings[0].film].title == "La Niña"
  expect week.screens[week.showings[0].screen].name == "Sala 3"

  week.remove_showing(0)
  week.remove_film(0)
  expect week.films.is_empty()
}

test "a day's lineup ends with its showings after midnight" {
  week = cinema_with([
    showing(0, "00:30"),
    showing(0, "22:00"),
    showing(1, "12:00"),
    showing(0, "12:00", day: 1),
    showing(0, "12:00"),
  ])

  expect week.lineup(0, 0) == [4, 1, 0]
}

test "a copied day replaces what was there, so copying twice adds nothing" {
  var week =
    cinema_with([showing(0, "00:30"), showing(1, "12:00", day: 3), showing(1, "12:00", day: 4)])
  for _ in 0..each(1, 2) { week.copy_day(0, 3) }
  expect week.showings
    == [showing(0, "00:30"), showing(1, "12:00", day: 4), showing(0, "00:30", day: 3)]
}
