// The cinemas that the other tests start from, both fixed and generated.
import time { Date }
import ./calendar { Day, Thursday, Time }
import ./week { Film, Promise, Screen, Showing, Version, Week }

pub const first_date: Thursday = Date { year: 2027, month: 1, day: 14 }

pub fn at(text: Str) -> Time { calendar.parse_time(text) else panic("that's a time") }

// A showing for 100 people.
pub fn showing(
  screen: Size,
  start: Str,
  day: Day = 0,
  film: Size = 0,
  version: Version = :dubbed,
) -> Showing {
  Showing { film, version, screen, day, start: at(start), percent_full: 50 }
}

// A showing on the week's last business day.
pub fn wednesday(screen: Size, start: Str, version: Version = :dubbed, film: Size = 0) -> Showing {
  showing(screen, start, 6, film, version)
}

fn screen_named(name: Str) -> Screen { Screen { name, seats: 200, cleaning_minutes: 20 } }

pub fn screens_named(names: [Str]) -> List<Screen> { names.map(screen_named) }

// Sala 1, Sala 2 and so on.
pub fn salas(count: Size) -> List<Screen> {
  List.filled_by(count, at => screen_named("Sala {at + 1}"))
}

// With its trailers, it takes two hours.
pub fn film_titled(title: Str, promise: Promise = Promise {}) -> Film {
  Film { title, minutes: 105, promise }
}

pub fn cinema_of(screens: [Screen], films: [Film] = []) -> Week {
  var built = Week.new()
  for screen in screens { built.add_screen(screen) }
  for film in films { built.add_film(film) }
  built
}

pub fn with_showings(take week: Week, showings: [Showing]) -> Week {
  for each in showings {
    week.add_showing(each) catch _ { panic("two start together") }
  }

  week
}

// Two crews and three screens. With its trailers, La Niña takes an hour and three quarters.
pub fn cinema() -> Week {
  cinema_of(salas(3), [
    film_titled("Río Bravo", Promise { dubbed: 2, subtitled: 1 }),
    Film { title: "La Niña", minutes: 90, promise: Promise { spanish: 1 } },
  ])
}

pub fn cinema_with(showings: [Showing]) -> Week { with_showings(cinema(), showings) }

// One crew and two screens, with these showings. Cenote is film 0, here and in the weeks below.
pub fn cenote(showings: [Showing] = [], dubbed: week.Count = 10) -> Week {
  film = film_titled("Cenote", Promise { dubbed, subtitled: 4 })
  var built = cinema_of(salas(2), [film])
  built.house.crews = 1
  with_showings(built, showings)
}

// One crew and three screens, with these showings of Cenote, and of Maratón, which is film 1.
pub fn with_marathon(showings: [Showing] = []) -> Week {
  var built = cenote()
  built.add_screen(screen_named("Sala 3"))
  built.add_film(Film { title: "Maratón", minutes: 660 })
  with_showings(built, showings)
}

// It ends at 11:45 on the next week's Thursday, and its screen is clean at 12:05.
pub fn marathon(screen: Size) -> Showing { wednesday(screen, "00:30", film: 1) }

// The week that Cenote opens in, with no showings. Marea is film 1.
pub fn opening_week(dubbed: week.Count = 10, marea: Promise = Promise {}) -> Week {
  var built = cenote(dubbed: dubbed)
  built.add_film(film_titled("Marea", marea))
  built
}

// The week before that, which has the same films and no promises.
pub fn week_before(showings: [Showing]) -> Week {
  with_showings(opening_week().carried_over(), showings)
}

// The same week with its films in the opposite order. Given as the week before, it shows that a
// premiere goes by its film's title, and not by its position.
pub fn films_reversed(week: Week) -> Week {
  var built = cinema_of(week.screens, week.films.reversed())
  built.house = week.house
  last = week.films.size - 1
  with_showings(built, week.showings.map(each => Showing { ..each, film: last - each.film }))
}

pub type ScreenNumber = Int where 0 <= it < 3
type FiveMinuteMark = Int where 0 <= it < 120

// A generated showing. They all fall in ten hours on three screens, so they often meet.
pub data Draft {
  screen: ScreenNumber,
  mark: FiveMinuteMark,
  is_short: Bool,
  percent_full: week.Percent,
}

type CleaningMinutes = Int where 1 <= it <= 60

// How long each of the three screens takes to clean.
pub data Cleanings { first: CleaningMinutes, second: CleaningMinutes, third: CleaningMinutes }

pub fn cleaned_in(take week: Week, cleanings: Cleanings) -> Week {
  for index, cleaning_minutes in [cleanings.first, cleanings.second, cleanings.third] {
    week.change_screen(index, Screen { ..week.screens[index], cleaning_minutes })
  }

  week
}

type FilmNumber = Int where 0 <= it < 2

// A generated showing on any day, at any time, and in any version.
pub data Booking { film: FilmNumber, version: Version, screen: ScreenNumber, day: Day, start: Time }

pub fn booked(bookings: [Booking]) -> Week {
  var built = cinema()
  for each in bookings.first_items(30) {
    Booking { film, version, screen, day, start } = each
    built.add_showing(Showing {
      film,
      version,
      screen,
      day,
      start,
      percent_full: 50,
    }) catch :start_taken {}
  }

  built
}

// A week of the first dozen drafts, without any that start together with an earlier one.
pub fn drafted(drafts: [Draft]) -> Week {
  var built = cinema()
  for draft in drafts.first_items(12) {
    built.add_showing(Showing {
      film: if draft.is_short { 1 } else { 0 },
      version: :dubbed,
      screen: draft.screen,
      day: 0,
      start: at("15:00") + draft.mark * 5,
      percent_full: draft.percent_full,
    }) catch :start_taken {}
  }

  built
}

type HalfHours = Int where -1 <= it < 12

// A generated showing around midnight on Wednesday night, which is more often after it than before.
pub data LateShow {
  film: FilmNumber,
  version: Version,
  screen: ScreenNumber,
  half_hours: HalfHours,
}

pub fn booked_late(shows: [LateShow]) -> Week {
  booked(shows.first_items(8).map(each => Booking {
    film: each.film,
    version: each.version,
    screen: each.screen,
    day: 6,
    start: at("00:00") + each.half_hours * 30,
  }))
}

// The showings of a week that count toward the next, picked out one by one as README.md says.
pub fn premieres_by_hand(earlier: Week) -> List<Showing> {
  var found = List<Showing>(), kept = List<Showing>()
  for each in earlier.showings {
    is_shown_sooner = earlier.showings.any(
      other => other.film == each.film and (other.day, other.start) < (6, at("00:00"))
    )

    if each.day != 6 or each.start < at("00:00") or is_shown_sooner { continue }
    Promise { dubbed, subtitled, spanish } = earlier.films[each.film].promise
    needed = [dubbed, subtitled, spanish][Int(each.version)]
    had = kept.count(other => (other.film, other.version) == (each.film, each.version))
    if had < needed { kept.push(each) } else { found.push(each) }
  }

  found
}
