import ./desk { Desk }
import ./helpers { at, cinema_of, cinema_with, film_titled, salas, showing, with_showings }
import ./week { House }

test "the working hours stretch to the first arrival and the last cleaning" {
  plan = Plan.new(cinema_with([showing(0, "10:10"), showing(0, "01:00")]))
  expect working_hours(plan, 0) == (at("09:00"), at("04:00"))
  expect working_hours(plan, 1) == (minute_of_week(1, at("11:00")), minute_of_week(1, at("01:00")))
}

test "crews are short only while a wait makes a showing late" {
  var week = cinema_with([showing(0, "12:00"), showing(0, "14:20"), showing(1, "12:00")])
  week.house.crews = 1
  expect during(Plan.new(week), at("14:00"), at("14:40"))
    == Activity { people: 100, busy_crews: 1, is_short_of_crews: false }

  week.add_showing(showing(1, "14:30"))
  expect during(Plan.new(week), at("14:15"), at("14:20"))
    == Activity { people: 200, busy_crews: 1, is_short_of_crews: true }
  expect not during(Plan.new(week), at("14:20"), at("14:40")).is_short_of_crews
}

test "the strips show when the lobby and the crews are overwhelmed" {
  var week = cinema_with([
    showing(0, "12:00"),
    showing(0, "14:20"),
    showing(1, "12:00"),
    showing(1, "14:30"),
  ])
  var calm = Desk.new(week)
  expect calm.press("").contains("Lobby ▅▅ ▅▅\nCrews ············22·")

  week.house = House { crews: 1, lobby_capacity: 150 }
  var desk = Desk.new(week)
  expect desk.press("").contains("Lobby !! !!\nCrews ············!!1")
}

test "the crews' strip has a plus where more than nine are busy" {
  var week = cinema_of(salas(10), [film_titled("Cenote")])
  week.house = House { crews: 10, lobby_capacity: 1000 }
  var desk = Desk.new(with_showings(week, List.filled_by(10, screen => showing(screen, "12:00"))))

  // The strip begins at 11:00, and has four columns to an hour.
  screen = desk.press("")
  expect screen.contains(" 0 flagged") and screen.contains("Crews ············++·")
  expect desk.press("d").contains("Crews ············99·")
}
