// These tests type at the view, with no terminal.
import ./calendar { Time }
import ./desk { Desk }
import ./helpers {
  Booking, Draft, at, booked, cinema, cinema_with, drafted, first_date, premieres_by_hand, showing,
}
import ./keystrokes { down, escape, fill_keys, left, right, up }
import ./listings
import ./neighbors { Neighbors }
import ./plan { Plan }
import ./suggest
import ./week { Film, House, Screen, Showing, Version, Week }

test "the brackets go round the week's days" {
  var desk = Desk.new(cinema())
  expect desk.press("]]").contains("Week of Thu 14 Jan 2027")
  expect ui.highlighted_text(desk.frame()).contains("Sat 16")
  _ = desk.press("[[[")
  expect ui.highlighted_text(desk.frame()).contains("Wed 20")
}

test "the grid shows each showing's times, crew and version" {
  var desk =
    Desk.new(cinema_with([showing(0, "00:30", film: 1, version: :spanish), showing(0, "18:00")]))
  screen = desk.press("")
  expect screen.contains(
    "Sala 1 18:00-20:00 #1 00:30-02:15 #2\nDOB Río Bravo ESP La Niña\nSala 2 no showings"
  )
  expect screen.contains(
    "Film 18:15-20:00 after trailers. Crew 1 cleans 20:00-20:20. 100 expected."
  )
  expect desk.press(right + right).contains("Sala 1, Thu 14 00:30 (early Fri 15): La Niña, ESP")
  expect not desk.press("]").contains("00:30")
}

test "each kind of trouble is marked and explained" {
  var week = cinema_with([
    showing(0, "12:00"),
    showing(0, "14:20"),
    showing(1, "12:00"),
    showing(1, "14:30"),
    showing(2, "18:00"),
    showing(2, "19:00"),
    showing(2, "21:10"),
  ])

  week.house.crews = 1
  week.house.lobby_capacity = 150
  var desk = Desk.new(week)
  screen = desk.press(down)
  expect screen.contains("Sala 2 C12:00-14:00 #1 C14:30-16:30 #1\nLDOB Río Bravo LDOB Río Bravo")
  expect screen.contains("No free crew: none can clean until 14:20, too late for the 14:30.")
  expect screen.contains("Lobby: 200 people arrive together, and it holds 150.")
  expect desk.press(down)
    .contains("Overlap: the 18:00 plays until 20:00, and the next starts at 19:00.")
  expect desk.press(right + right)
    .contains("No time to clean: it takes 21:00-21:20, and the next starts at 21:10.")
}

test "a clash with another week says which, on either side" {
  (start, with_last, with_next) = each(
    (
      "06:30",
      "Overlap: last week's 05:00 plays until 07:00, and the next starts at 06:30.",
      "Overlap: the 05:00 plays until 07:00, and next week's starts at 06:30.",
    ),
    (
      "07:10",
      "No time to clean: last week's takes 07:00-07:20, and the next starts at 07:10.",
      "No time to clean: it takes 07:00-07:20, and next week's starts at 07:10.",
    ),
    (
      "07:30",
      "No free crew: none can clean last week's until 07:20, too late for the 07:30.",
      "No free crew: none can clean until 07:20, too late for next week's 07:30.",
    ),
  )

  var night = cinema_with([showing(0, "05:00", day: 6), showing(1, "05:00", day: 6)])
  var morning = cinema_with([showing(0, start), showing(1, "07:20")])
  (night.house.crews, morning.house.crews) = (1, 1)
  var later = Desk.new(morning, Neighbors { before: night })
  expect later.press("+u").contains(with_last)
  var earlier = Desk.new(night, Neighbors { after: morning })
  expect earlier.press("[").contains(with_next)
}

test "a fill that's clear in its own week can flag the next, if that has fewer crews or less room" {
  // The fill's showing ends at 07:55, and Sala 1 and Sala 2 then both need a crew at once.
  var next = cinema_with([
    showing(0, "08:15"),
    showing(1, "06:10", film: 1),
    Showing { ..showing(1, "08:15"), percent_full: 25 },
  ])

  (house, trouble) = each(
    (House { crews: 1 }, "No free crew"),
    (House { lobby_capacity: 150 }, "Lobby: 200 people arrive together"),
  )

  next.house = house
  expect Plan.new(next).flagged() == []

  var night = Desk.new(cinema(), Neighbors { after: next })
  expect night.press(fill_keys(first_day: "w", hours: ("0555", "0555"))).contains("Added 1;")
  expect night.app.flagged.is_empty()

  var morning = Desk.new(next, Neighbors { before: night.app.plan.week })
  expect morning.press("n").contains(trouble)
}

test "another week's showings aren't listed or drawn as this one's, and only premieres count" (
  ours: List<Booking>,
  theirs: List<Booking>,
) {
  var alone = Desk.new(booked(ours))
  var desk = Desk.new(booked(ours), Neighbors { before: booked(theirs), after: booked(theirs) })
  if premieres_by_hand(booked(theirs)).is_empty() { expect desk.press("2") == alone.press("2") }
  counted = booked(ours).showings + premieres_by_hand(booked(theirs))
  (film, version) = (each(0..2), each(Version.all))
  expect promises.progress(desk.app.plan, film, version).shown
    == counted.count(one => (one.film, one.version) == (film, version))
  expect listings.as_csv(desk.app.plan, first_date) == listings.as_csv(alone.app.plan, first_date)
  expect desk.press("4").count("Sala") == alone.press("4").count("Sala")
  expect desk.app.flagged.all(index => index < desk.app.plan.week.showings.size)
}

test "the grid scrolls to the cursor, and points to trouble that's out of sight" {
  var week = cinema_with(
    ["08:00", "11:00", "14:00", "17:00", "20:00", "21:00"].map(start => showing(0, start))
  )
  for number in 4..=20 {
    week.add_screen(Screen { name: "Sala {number}", seats: 9, cleaning_minutes: 9 })
  }

  var desk = Desk.new(week)
  expect desk.press("").contains("›\nDOB Río Bravo DOB Río Bravo DOB Río Bravo DOB Río Bravo !")
  expect desk.press(right.repeat(5)).contains("X21:00-23:00")
  expect desk.press(down.repeat(25)).contains("Sala 20 no showings")
}

test "plus and minus move a showing through midnight, but not out of its business day" {
  var desk = Desk.new(cinema_with([showing(0, "23:55"), showing(1, "05:55"), showing(1, "05:45")]))
  expect desk.press("++").contains("Thu 14 00:05 (early Fri 15)")
  expect desk.press("---").contains("Thu 14 23:50")
  expect desk.press("{down}++").contains("already has a showing at that very time")
  expect desk.press("{right}+").contains("another business day")
}

test "n finds each flag in turn, and s takes the suggestion" {
  var desk = Desk.new(cinema_with([
    showing(1, "22:00", day: 2),
    showing(1, "23:50", day: 2),
    showing(0, "12:00"),
  ]))

  expect desk.press("").contains("Fri 15 Sat 16! Sun 17 Mon 18 Tue 19 Wed 20 2 flagged 2 owed")
  expect desk.press("s").contains("There's no suggestion here")
  expect desk.press("n").contains("Nearest workable start: 21:30, 30 min earlier.")
  expect desk.press("n").contains("Nearest workable start: 00:20, 30 min later.")
  expect desk.press("n").contains("Sala 2, Sat 16 22:00")

  screen = desk.press("ns")
  expect screen.contains("Sala 2, Sat 16 00:20 (early Sun 17)") and screen.contains("0 flagged")
  expect desk.press("n").contains("Nothing is flagged")
  expect desk.press("u").contains("Nearest workable start: 00:20")
}

test "the start that's shown is the one that s takes, at any hour" (start: Time) {
  var week = cinema()
  week.house = House { first_start: at("06:00"), last_start: at("05:55") }
  for each in [start, if start == at("06:00") { start + 1 } else { start - 1 }] {
    week.add_showing(Showing { ..showing(0, "12:00"), start: each })
  }

  var desk = Desk.new(week)
  screen = desk.press("")
  index = desk.app.selected_showing() else panic("a showing is selected")
  expect desk.press("s").contains("0 flagged")
  taken = desk.app.plan.week.showings[index].start
  expect screen.contains("Nearest workable start: {calendar.clock_text(taken)},")
}

test "it says so if no start would help" {
  var week = cinema_with([showing(0, "12:00"), showing(0, "12:30"), showing(1, "18:00")])
  week.house = House { lobby_capacity: 99, first_start: at("12:00"), last_start: at("13:00") }
  var desk = Desk.new(week)
  expect desk.press("").contains("No start in 12:00-13:00 works for this one.")
  expect desk.press(down)
    .contains("100 people come for this alone, and it holds 99.\nNo other start")
  expect desk.press("s{up}s").contains("no suggestion") and desk.app.plan.week == week
}

test "the strips show when the lobby and the crews are overwhelmed" {
  var week = cinema_with([
    showing(0, "12:00"),
    showing(0, "14:20"),
    showing(1, "12:00"),
    showing(1, "14:30"),
  ])
  var calm = Desk.new(week)
  expect calm.press("").contains("Lobby ▅▅ ▅▅\nCrews ············22·")

  week.house = House { crews: 1, lobby_capacity: 150 }
  var desk = Desk.new(week)
  expect desk.press("").contains("Lobby !! !!\nCrews ············!!1")
}

test "the crews' tab lists each crew's round, and what it reaches too late" {
  var week = cinema_with([
    showing(1, "12:00"),
    showing(1, "14:30"),
    showing(0, "12:00"),
    showing(0, "14:20"),
  ])
  var desk = Desk.new(week)
  expect desk.press("4")
    .contains("Crew 1\n14:00-14:20 Sala 1\n16:20-16:40 Sala 1\nCrew 2\n14:00-14:20 Sala 2\n")
  expect desk.press("h\t1\r").contains("14:20-14:40 Sala 2 dirty from 14:00 too late\n")
  expect desk.press("]").contains("nothing to clean")
}

test "the crews' tab doesn't send a crew into a film without a warning" {
  var desk = Desk.new(cinema_with([showing(0, "12:00"), showing(0, each("13:00", "14:10"))]))
  expect desk.press("4").contains("Crew 1\n14:00-14:20 Sala 1 too late\n")
}

test "a cleaning is marked too late just when the next audience is in before it's done" (
  drafts: List<Draft>,
) {
  var desk = Desk.new(drafted(drafts))
  rows = desk.press("4").lines().filter(line => line.contains("Sala")).map(line => "{line}")
  plan = desk.app.plan
  for index, slot in plan.slots {
    cleaning = plan.rota[index]
    heading = "{calendar.clock_text(cleaning.until)} Sala {slot.screen + 1}"
    is_late = plan.slots.any(other => {
      other.screen == slot.screen and other.end > slot.end and other.start < cleaning.until
    })

    expect rows.any(row => row.contains(heading) and row.ends_with("too late") == is_late)
  }
}

test "the help lists the keys, and takes none of them while it's open" {
  var desk = Desk.new(cinema_with([showing(0, "12:00")]))
  expect desk.press("?d").contains("take the suggested start")
  expect desk.press(escape).contains("Sala 1 12:00-14:00")
}

// Each is a key, or enough keys to get through a form.
const moves = [
  "1",
  "2",
  "3",
  "4",
  "[",
  "]",
  "a",
  "e",
  "d",
  "u",
  "n",
  "s",
  "c",
  "f",
  "h",
  "?",
  "+",
  "-",
  "\r",
  "\t",
  "ñ",
  up,
  down,
  left,
  right,
  escape,
  "a\r",
  "ns",
  "ca\r",
  "f\r",
  "e0555\r",
  "e0600\r",
  "h1440\t1\t1\t1440\r",
  "2e\t1440\r1",
  "3e\t99999\t1440\r1",
]

test "whatever is typed, the flags and the advice are up to date, and it can all be undone" (
  drafts: List<Draft>,
  choices: List<u8>,
) {
  var desk = Desk.new(drafted(drafts))
  for choice in choices.first_items(25) {
    desk.session.send_keys(moves[Int(choice) % moves.size])
    _ = desk.frame()
    fresh = Plan.new(desk.app.plan.week)
    expect desk.app.flagged[..] == fresh.flagged()[..]
    if desk.app.place.tab == :grid and desk.app.selected_showing() is some(index) {
      expect desk.app.advice == suggest.advice(fresh, index)
    }
  }

  for _ in 0..50 { desk.app.undo() }
  expect desk.app.plan.week == drafted(drafts)
}

test "whenever a notice offers an undo, u takes back just what was done" (
  drafts: List<Draft>,
  choices: List<u8>,
) {
  var desk = Desk.new(drafted(drafts))
  for choice in choices.first_items(12) {
    before = desk.app.plan.week
    keys = ["+", "]", "d", "ns", "c\r", "ca\r", "f\r", "1", "2d", "3d"]
    if not desk.press(keys[Int(choice) % keys.size]).contains("u to undo") { continue }
    var undone = copy desk.app
    undone.undo()
    expect undone.plan.week == before and undone.notice == "Undone."
  }
}

test "every tab can be drawn on a terminal of any size" {
  var desk = Desk.new(cinema_with([showing(0, "06:00"), showing(0, "06:05"), showing(2, "05:59")]))
  desk.session.resize((each(1, 7, 30, 300), each(1, 12, 100)))
  for keys in [right, "2", "3", "4", "1a", escape, "?"] { _ = desk.press(keys) }

  desk.session.resize((80, 24))
  expect desk.press(escape).contains("Sala 1, Thu 14 06:05")
}
