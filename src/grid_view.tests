import ./calendar { Time }
import ./desk { Desk }
import ./helpers { at, cinema, cinema_of, cinema_with, salas, showing }
import ./keystrokes { down, right, up }
import ./week { House, Screen, Showing }

test "the grid shows each showing's times, crew and version" {
  var desk =
    Desk.new(cinema_with([showing(0, "00:30", film: 1, version: :spanish), showing(0, "18:00")]))
  screen = desk.press("")
  expect screen.contains(
    "Sala 1 18:00-20:00 #1 00:30-02:15 #2\nDOB Río Bravo ESP La Niña\nSala 2 no showings"
  )
  expect screen.contains(
    "Film 18:15-20:00 after trailers. Crew 1 cleans 20:00-20:20. 100 expected."
  )
  expect desk.press(right + right).contains("Sala 1, Thu 14 00:30 (early Fri 15): La Niña, ESP")
  expect not desk.press("]").contains("00:30")
}

test "each kind of trouble is marked and explained" {
  var week = cinema_with([
    showing(0, "12:00"),
    showing(0, "14:20"),
    showing(1, "12:00"),
    showing(1, "14:30"),
    showing(2, "18:00"),
    showing(2, "19:00"),
    showing(2, "21:10"),
  ])

  week.house.crews = 1
  week.house.lobby_capacity = 150
  var desk = Desk.new(week)
  screen = desk.press(down)
  expect screen.contains("Sala 2 C12:00-14:00 #1 C14:30-16:30 #1\nLDOB Río Bravo LDOB Río Bravo")
  expect screen.contains("No free crew: none can clean until 14:20, too late for the 14:30.")
  expect screen.contains("Lobby: 200 people arrive together, and it holds 150.")
  expect desk.press(down)
    .contains("Overlap: the 18:00 plays until 20:00, and the next starts at 19:00.")
  expect desk.press(right + right)
    .contains("No time to clean: it takes 21:00-21:20, and the next starts at 21:10.")
}

test "the grid scrolls to the cursor, and points to trouble that's out of sight" {
  var week = cinema_with(
    ["08:00", "11:00", "14:00", "17:00", "20:00", "21:00"].map(start => showing(0, start))
  )
  for number in 4..=20 {
    week.add_screen(Screen { name: "Sala {number}", seats: 9, cleaning_minutes: 9 })
  }

  var desk = Desk.new(week)
  expect desk.press("").contains("›\nDOB Río Bravo DOB Río Bravo DOB Río Bravo DOB Río Bravo !")
  expect desk.press(right.repeat(5)).contains("X21:00-23:00")
  expect desk.press(down.repeat(25)).contains("Sala 20 no showings")
}

test "the grid goes down a page at a time, and counts the screens above and below" {
  (steps, first, marks) = each((0, 1, "↓14"), (6, 7, "↑6 ↓8"), (19, 15, "↑14"))
  var desk = Desk.new(cinema_of(salas(20)))
  screen = desk.press(down.repeat(steps))
  for number in 1..=20 {
    expect screen.contains("Sala {number} no showings") == (first <= number < first + 6)
  }

  expect screen.words().filter(word => word.contains("↑") or word.contains("↓")).join(" ") == marks
}

test "plus and minus move a showing through midnight, but not out of its business day" {
  var desk = Desk.new(cinema_with([showing(0, "23:55"), showing(1, "05:55"), showing(1, "05:45")]))
  expect desk.press("++").contains("Thu 14 00:05 (early Fri 15)")
  expect desk.press("---").contains("Thu 14 23:50")
  expect desk.press("{down}++").contains("already has a showing at that very time")
  expect desk.press("{right}+").contains("another business day")
}

test "n finds each flag in turn, and s takes the suggestion" {
  var desk = Desk.new(cinema_with([
    showing(1, "22:00", day: 2),
    showing(1, "23:50", day: 2),
    showing(0, "12:00"),
  ]))

  expect desk.press("").contains("Fri 15 Sat 16! Sun 17 Mon 18 Tue 19 Wed 20 2 flagged 2 owed")
  expect desk.press("s").contains("There's no suggestion here")
  expect desk.press("n").contains("Nearest workable start: 21:30, 30 min earlier.")
  expect desk.press("n").contains("Nearest workable start: 00:20, 30 min later.")
  expect desk.press("n").contains("Sala 2, Sat 16 22:00")

  screen = desk.press("ns")
  expect screen.contains("Sala 2, Sat 16 00:20 (early Sun 17)") and screen.contains("0 flagged")
  expect desk.press("n").contains("Nothing is flagged")
  expect desk.press("u").contains("Nearest workable start: 00:20")
}

test "the start that's shown is the one that s takes, at any hour" (start: Time) {
  var week = cinema()
  week.house = House { first_start: at("06:00"), last_start: at("05:55") }
  for each in [start, if start == at("06:00") { start + 1 } else { start - 1 }] {
    week.add_showing(Showing { ..showing(0, "12:00"), start: each })
  }

  var desk = Desk.new(week)
  screen = desk.press("")
  index = desk.app.selected_showing() else panic("a showing is selected")
  expect desk.press("s").contains("0 flagged")
  taken = desk.app.plan.week.showings[index].start
  expect screen.contains("Nearest workable start: {calendar.clock_text(taken)},")
}

test "it says so if no start would help" {
  var week = cinema_with([showing(0, "12:00"), showing(0, "12:30"), showing(1, "18:00")])
  week.house = House { lobby_capacity: 99, first_start: at("12:00"), last_start: at("13:00") }
  var desk = Desk.new(week)
  expect desk.press("").contains("No start in 12:00-13:00 works for this one.")
  expect desk.press(down)
    .contains("100 people come for this alone, and it holds 99.\nNo other start")
  expect desk.press("s{up}s").contains("no suggestion") and desk.app.plan.week == week
}
