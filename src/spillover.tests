import ./desk { Desk }
import ./helpers {
  Booking, booked, cinema, cinema_with, first_date, premieres_by_hand, salas, showing,
}
import ./keystrokes { fill_keys }
import ./listings
import ./plan { Plan }
import ./promises
import ./week { Film, House, Showing, Version }

test "the longest showing that there can be reaches across from Monday, or to Sunday" {
  var long = cinema_with([showing(0, "06:01", day: 4), showing(1, "05:59", day: 6)])
  long.house.trailer_minutes = 1440
  long.change_film(0, Film { title: "Maratón", minutes: 1440 })
  for at in 0..2 {
    long.change_screen(at, Screen { ..long.screens[at], cleaning_minutes: 1440 })
  }

  // The screens are clean at 06:01 on Thursday, and at 05:59 on Sunday.
  next = cinema_with([showing(0, "06:00"), showing(1, "05:58", day: 2)])
  expect Plan.new(next, Neighbors { last_week: long }).flagged() == [0, 1]
  expect Plan.new(long, Neighbors { next_week: next }).flagged() == [0, 1]
}

test "each screen that only another week has is kept apart from all the others" {
  other = cinema_with([0, 1, 2].map(screen => showing(screen, "12:00")))
  expect seen_from(salas(1), other, each(Side.all)).map(slot => slot.screen) == [0, 2, 3]
}

test "a clash with another week says which, on either side" {
  (start, with_last, with_next) = each(
    (
      "06:30",
      "Overlap: last week's 05:00 plays until 07:00, and the next starts at 06:30.",
      "Overlap: the 05:00 plays until 07:00, and next week's starts at 06:30.",
    ),
    (
      "07:10",
      "No time to clean: last week's takes 07:00-07:20, and the next starts at 07:10.",
      "No time to clean: it takes 07:00-07:20, and next week's starts at 07:10.",
    ),
    (
      "07:30",
      "No free crew: none can clean last week's until 07:20, too late for the 07:30.",
      "No free crew: none can clean until 07:20, too late for next week's 07:30.",
    ),
  )

  var night = cinema_with([showing(0, "05:00", day: 6), showing(1, "05:00", day: 6)])
  var morning = cinema_with([showing(0, start), showing(1, "07:20")])
  (night.house.crews, morning.house.crews) = (1, 1)
  var later = Desk.new(morning, Neighbors { last_week: night })
  expect later.press("+u").contains(with_last)
  var earlier = Desk.new(night, Neighbors { next_week: morning })
  expect earlier.press("[").contains(with_next)
}

test "a fill that's clear in its own week can flag the next, if that has fewer crews or less room" {
  // The fill's showing ends at 07:55, and Sala 1 and Sala 2 then both need a crew at once.
  var next = cinema_with([
    showing(0, "08:15"),
    showing(1, "06:10", film: 1),
    Showing { ..showing(1, "08:15"), percent_full: 25 },
  ])

  (house, trouble) = each(
    (House { crews: 1 }, "No free crew"),
    (House { lobby_capacity: 150 }, "Lobby: 200 people arrive together"),
  )

  next.house = house
  expect Plan.new(next).flagged() == []

  var night = Desk.new(cinema(), Neighbors { next_week: next })
  expect night.press(fill_keys(first_day: "w", hours: ("0555", "0555"))).contains("Added 1;")
  expect night.app.flagged.is_empty()

  var morning = Desk.new(next, Neighbors { last_week: night.app.plan.week })
  expect morning.press("n").contains(trouble)
}

test "another week's showings aren't listed or drawn as this one's, and only premieres count" (
  ours: List<Booking>,
  theirs: List<Booking>,
) {
  var alone = Desk.new(booked(ours))
  var desk =
    Desk.new(booked(ours), Neighbors { last_week: booked(theirs), next_week: booked(theirs) })
  if premieres_by_hand(booked(theirs)).is_empty() { expect desk.press("2") == alone.press("2") }
  counted = booked(ours).showings + premieres_by_hand(booked(theirs))
  (film, version) = (each(0..2), each(Version.all))
  expect promises.progress(desk.app.plan, film, version).shown
    == counted.count(one => (one.film, one.version) == (film, version))
  expect listings.as_csv(desk.app.plan, first_date) == listings.as_csv(alone.app.plan, first_date)
  expect desk.press("4").count("Sala") == alone.press("4").count("Sala")
  expect desk.app.flagged.all(index => index < desk.app.plan.week.showings.size)
}
