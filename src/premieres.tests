// Which showings are premieres, where they count, and what a manager is told about them.
import time { Date }
import ./app { Place }
import ./desk { Desk }
import ./helpers {
  LateShow, booked_late, cenote, cinema, films_reversed, opening_week, premieres_by_hand, showing,
  wednesday, week_before, with_marathon,
}
import ./keystrokes { down, escape, left, right }
import ./neighbors { Neighbors }
import ./plan { Plan }
import ./promises { Progress, progress, total_owed }
import ./week { Film, Promise, Showing, Version, Week }
import ./wording

fn opening_after(earlier: Week) -> Plan {
  Plan.new(opening_week(), Neighbors { last_week: films_reversed(earlier) })
}

test "a premiere is from 00:00 to 05:59 on Wednesday night, with no earlier showing of its film" {
  (first, count) = each(
    (wednesday(0, "00:00"), 2),
    (wednesday(0, "23:59"), 0),
    (wednesday(0, "06:00"), 0),
    (wednesday(0, "18:00", :subtitled), 0),
    (showing(0, "00:05", day: 5), 0),
    (wednesday(0, "18:00", film: 1), 1),
  )

  plan = opening_after(week_before([wednesday(1, "05:59"), first]))
  expect progress(plan, 0, :dubbed) == Progress { shown: count, promised: 10 }
  expect progress(plan, 0, :subtitled).shown == 0 and total_owed(plan) == 14 - count
}

test "a premiere only counts for exactly the same title" {
  var earlier = week_before([wednesday(0, "00:05")])
  earlier.change_film(0, Film { title: each("cenote", "Cenóte", "Cenote 2", "Cen"), minutes: 105 })
  expect total_owed(opening_after(earlier)) == 14
}

test "a premiere that its own week's promise needs isn't counted again" {
  (promise, count) = each(
    (Promise { subtitled: 5 }, 2),
    (Promise { dubbed: 1 }, 1),
    (Promise { dubbed: 2 }, 0),
    (Promise { dubbed: 3 }, 0),
  )

  var earlier = week_before([wednesday(0, "00:05"), wednesday(1, "00:30")])
  earlier.change_film(0, Film { ..earlier.films[0], promise })
  expect progress(opening_after(earlier), 0, :dubbed).shown == count
  expect progress(Plan.new(earlier, Neighbors { next_week: opening_week() }), 0, :dubbed).shown == 2
}

test "a premiere counts once, even if either week has its title twice" {
  var earlier = week_before([wednesday(0, "00:05"), wednesday(1, "00:30", film: 1)])
  earlier.change_film(1, copy earlier.films[0])
  var later = opening_week()
  later.change_film(1, copy later.films[0])
  plan = Plan.new(later, Neighbors { last_week: earlier })
  expect progress(plan, 0, :dubbed).shown == 2 and progress(plan, 1, :dubbed).shown == 0
}

test "it counts the same premieres as picking them out by hand" (shows: List<LateShow>) {
  earlier = booked_late(shows)
  plan = Plan.new(cinema(), Neighbors { last_week: earlier, next_week: earlier })
  (film, version) = (each(0..2), each(Version.all))
  expect progress(plan, film, version).shown
    == premieres_by_hand(earlier).count(one => (one.film, one.version) == (film, version))
}

// What the opening week shows of them.

fn after_premieres(showings: [Showing], week: Week = opening_week()) -> Desk {
  Desk.new(week, Neighbors { last_week: films_reversed(week_before(showings)) })
}

test "premieres count in their own versions, and a line says so while their film is selected" {
  var desk = after_premieres([wednesday(0, "00:05"), wednesday(1, "00:30", :subtitled)])
  expect desk.press("").contains("0 flagged 12 owed")
  screen = desk.press("2")
  expect screen.contains("Cenote 105 min 1/10 1/4 - 12 short")
  expect screen.contains("\nIncludes 2 premieres from Wed 13 Jan.\n")
  expect not desk.press(down).contains("Includes")
  expect not desk.press("1[").contains("00:05")
}

test "there's no premiere, and no line, if the film was shown before that midnight" {
  (showings, count) = each(
    ([wednesday(0, "00:00"), wednesday(1, "05:59")][..], 2),
    ([wednesday(0, "23:55"), wednesday(1, "05:59")][..], 0),
    ([showing(0, "00:05", day: 5)][..], 0),
  )

  var desk = after_premieres(showings)
  screen = desk.press("2")
  expect screen.contains("Cenote 105 min {count}/10") and screen.contains("Includes") == (count > 0)
}

test "an earlier showing in another version rules out its own film's premiere, and no other's" {
  var desk = after_premieres(
    [
      showing(0, "18:00", day: 2, film: 1, version: :subtitled),
      wednesday(1, "00:20", film: 1),
      wednesday(0, "00:05"),
    ],
    opening_week(marea: Promise { dubbed: 3 }),
  )

  expect desk.press("").contains("16 owed")
  screen = desk.press("2")
  expect screen.contains("Cenote 105 min 1/10") and screen.contains("Marea 105 min 0/3")
  expect screen.contains("Includes 1 premiere from Wed 13 Jan.")
}

test "a fill stops short by the premieres, which are on none of its days" {
  var desk = after_premieres([wednesday(0, "00:05"), wednesday(1, "00:30", :subtitled)])
  screen = desk.press("f\r")
  expect screen.contains("Added 9; 0 still owed.") and screen.contains("0 flagged 3 owed")
  expect desk.starts_after(0)
    == "Thu 11:00, Thu 13:20, Fri 11:00, Fri 13:20, Sat 11:00, "
      + "Sun 11:00, Mon 11:00, Tue 11:00, Wed 11:00"

  expect desk.press("u").contains("0 flagged 12 owed")
}

test "a fill's form passes over a promise that premieres have met" {
  premieres = [wednesday(0, "00:05"), wednesday(1, "00:30")]
  var desk = after_premieres(premieres, opening_week(dubbed: 1))
  expect desk.press("2").contains("Cenote 105 min 2/1 0/4 - 4 short")
  expect desk.press(each("f", "1f")).contains("Version ‹ Subtitled ›")
  expect desk.press("\td\r").contains("nothing is owed")
}

test "in the grid, a fill's form passes over a film whose premieres are all that it's owed" {
  var week = opening_week(marea: Promise { dubbed: 3 })
  week.change_film(0, Film { ..week.films[0], promise: Promise { dubbed: 1 } })
  var desk = after_premieres([wednesday(0, "00:05")], week)
  expect desk.press("f").contains("Film ‹ Marea ›")
}

test "the line about premieres stays in sight under a long list of films" {
  var week = cinema()
  for number in 1..=40 { week.add_film(Film { title: "Film {number}", minutes: 90 }) }
  week.add_film(Film { title: "Cenote", minutes: 105 })
  var desk = after_premieres([wednesday(0, "00:05", :spanish)], week)
  expect desk.press("2{down.repeat(42)}")
    .contains("Cenote 105 min - - 1/0 met┃\nIncludes 1 premiere from Wed 13 Jan.\na add")
}

test "the line's Wednesday is the day before the week, in any year" {
  (date, text) = each(("2026-01-01", "Wed 31 Dec"), ("0001-01-04", "Wed 3 Jan"))
  thursday = Date.parse(date) else panic("that's a date")
  expect wording.premieres_included(thursday, 1) == "Includes 1 premiere from {text}."
}

// The warning in their own week, when a change costs some.

test "a suggestion that costs premieres says so, and neither an undo nor a harmless move does" {
  var week =
    with_marathon([0, 1].map(screen => Showing { ..wednesday(screen, "00:15"), percent_full: 100 }))
  week.house.crews = 2
  var desk = Desk.new(week)
  expect desk.press("[s").ends_with(
    "Moved to 23:55. Press n for the next flag, or u to undo.\nCareful: 2 premieres no longer count."
  )
  expect not desk.press("u").contains("Careful")
  screen = desk.press("+")
  expect screen.contains("Wed 20 00:20") and not screen.contains("Careful")
}

test "a copied day says so if it replaces a premiere, or shows its film sooner" {
  var desk = Desk.new(with_marathon([showing(0, "12:00", film: 1), wednesday(0, "00:05")]))
  warned = "Copied. Press u to undo. Careful: 1 premiere no longer counts."
  expect desk.press("ca\r").ends_with(warned)
  expect desk.press("u[cf\r").ends_with(warned)
  expect desk.press("u]cf\r").ends_with("Copied. Press u to undo.")
}

test "a fill's longest message leaves room for the warning, and for a failed save" {
  var week = cenote([wednesday(1, "00:05")], dubbed: 99_999)
  week.house.lobby_capacity = 99
  var desk = Desk.new(week)
  desk.app.save_problem = "Not saved: the week's file was changed elsewhere"
  expect desk.press("f\r")
    .ends_with("no room for more. Press u to undo.\nCareful: 1 premiere no longer counts.")
}

test "a premiere that goes to another film is lost, and none is lost with another film's deletion" {
  var desk = Desk.new(films_reversed(week_before([wednesday(0, "00:05")])))
  expect not desk.press("2d").contains("Careful") and desk.app.plan.week.films.size == 1
  expect desk.press("u1[e\t{right}\r").ends_with("\nCareful: 1 premiere no longer counts.")
}

// Each is all the keys for one change, from the grid.
const changes = [
  "+",
  "-",
  "d",
  "s",
  "u",
  "c\r",
  "ca\r",
  "a\r",
  "a2300\r",
  "e2355\r",
  "e0000\r",
  "f\r",
  "h20\r",
  "e\t{right}\r",
  "e\t\t{right}\r",
  "e\t\t\t\t\t{left}\r",
  "2d",
  "2e 2\r",
  "2e\t\t5\r",
  "2aRoma\t135\r",
  "3d",
]

// The premieres of the film that runs this long, which no change above alters, with no promises.
fn premieres_of(take week: Week, minutes: Int) -> Int {
  for at in 0..week.films.size {
    week.change_film(at, Film { ..week.films[at], promise: Promise {} })
  }

  premieres_by_hand(week).count(each => week.films[each.film].minutes == minutes)
}

// Where the cursor is before a change: on one of Wednesday's three screens, or on Thursday's first.
type StartingRow = Int where 0 <= it < 4

test "any change but an undo says just how many premieres it costs" (
  shows: List<LateShow>,
  steps: [(u8, StartingRow); 10],
) {
  var desk = Desk.new(booked_late(shows))
  for (choice, row) in steps {
    desk.app.go_to(Place { day: if row < 3 { 6 } else { 0 }, screen: row % 3, film: row % 2 })
    (before, keys) = (desk.app.plan.week, changes[Int(choice) % changes.size])
    screen = desk.press(keys)
    lost = [105, 90, 135].sum(minutes => {
      max(premieres_of(before, minutes) - premieres_of(desk.app.plan.week, minutes), 0)
    })

    match if keys == "u" { 0 } else { lost } {
      0 => expect not screen.contains("Careful")
      1 => expect screen.ends_with("Careful: 1 premiere no longer counts.")
      else => expect screen.ends_with("Careful: {lost} premieres no longer count.")
    }

    expect not desk.press(escape).contains("Careful")
  }
}
