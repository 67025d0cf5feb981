import ./helpers {
  LateShow, booked_late, cinema, cinema_with, opening_week, premieres_by_hand, showing, wednesday,
  week_before, films_reversed,
}
import ./neighbors { Neighbors }
import ./week { Film }

test "a showing counts only for its own film and version" {
  plan = Plan.new(cinema_with([
    showing(0, "12:00"),
    showing(1, "12:00"),
    showing(2, "12:00"),
    showing(0, "16:00", film: 1, version: :subtitled),
  ]))

  expect progress(plan, 0, :dubbed) == Progress { shown: 3, promised: 2 }
  expect progress(plan, 0, :subtitled) == Progress { shown: 0, promised: 1 }
  expect progress(plan, 1, :subtitled) == Progress { shown: 1, promised: 0 }
  expect owed(plan, 0) == 1 and owed(plan, 1) == 1 and total_owed(plan) == 2
}

test "a showing across or after midnight counts once, even on the week's last night" {
  plan = Plan.new(cinema_with([showing(0, "23:30"), showing(0, "00:30", day: 6)]))
  expect progress(plan, 0, :dubbed).shown == 2
}

fn opening_after(earlier: Week) -> Plan {
  Plan.new(opening_week(), Neighbors { before: films_reversed(earlier) })
}

test "a premiere is from 00:00 to 05:59 on Wednesday night, with no earlier showing of its film" {
  (first, count) = each(
    (wednesday(0, "00:00"), 2),
    (wednesday(0, "23:59"), 0),
    (wednesday(0, "06:00"), 0),
    (wednesday(0, "18:00", :subtitled), 0),
    (showing(0, "00:05", day: 5), 0),
    (wednesday(0, "18:00", film: 1), 1),
  )

  plan = opening_after(week_before([wednesday(1, "05:59"), first]))
  expect progress(plan, 0, :dubbed) == Progress { shown: count, promised: 10 }
  expect progress(plan, 0, :subtitled).shown == 0 and total_owed(plan) == 14 - count
}

test "a premiere only counts for exactly the same title" {
  var earlier = week_before([wednesday(0, "00:05")])
  earlier.change_film(0, Film { title: each("cenote", "Cenóte", "Cenote 2", "Cen"), minutes: 105 })
  expect total_owed(opening_after(earlier)) == 14
}

test "a premiere that its own week's promise needs isn't counted again" {
  (promise, count) = each(
    (Promise { subtitled: 5 }, 2),
    (Promise { dubbed: 1 }, 1),
    (Promise { dubbed: 2 }, 0),
    (Promise { dubbed: 3 }, 0),
  )

  var earlier = week_before([wednesday(0, "00:05"), wednesday(1, "00:30")])
  earlier.change_film(0, Film { ..earlier.films[0], promise })
  expect progress(opening_after(earlier), 0, :dubbed).shown == count
  expect progress(Plan.new(earlier, Neighbors { after: opening_week() }), 0, :dubbed).shown == 2
}

test "a premiere counts once, even if either week has its title twice" {
  var earlier = week_before([wednesday(0, "00:05"), wednesday(1, "00:30", film: 1)])
  earlier.change_film(1, copy earlier.films[0])
  var later = opening_week()
  later.change_film(1, copy later.films[0])
  plan = Plan.new(later, Neighbors { before: earlier })
  expect progress(plan, 0, :dubbed).shown == 2 and progress(plan, 1, :dubbed).shown == 0
}

test "it counts the same premieres as picking them out by hand" (shows: List<LateShow>) {
  earlier = booked_late(shows)
  plan = Plan.new(cinema(), Neighbors { before: earlier, after: earlier })
  (film, version) = (each(0..2), each(Version.all))
  expect progress(plan, film, version).shown
    == premieres_by_hand(earlier).count(one => (one.film, one.version) == (film, version))
}
