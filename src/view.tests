// These tests type at the view, with no terminal.
import json
import ./calendar { Day, Time }
import ./desk { Desk }
import ./folder
import ./helpers {
  Booking, Draft, at, booked, cinema, cinema_of, cinema_with, drafted, film_titled, first_date,
  premieres_by_hand, showing,
}
import ./keystrokes { clear_field, down, escape, fill_keys, left, right, up }
import ./listings
import ./neighbors { Neighbors }
import ./plan { Plan }
import ./suggest
import ./week { Film, House, Screen, Showing, Version, Week }

test "the brackets go round the week's days" {
  var desk = Desk.new(cinema())
  expect desk.press("]]").contains("Week of Thu 14 Jan 2027")
  expect ui.highlighted_text(desk.frame()).contains("Sat 16")
  _ = desk.press("[[[")
  expect ui.highlighted_text(desk.frame()).contains("Wed 20")
}

test "the grid shows each showing's times, crew and version" {
  var desk =
    Desk.new(cinema_with([showing(0, "00:30", film: 1, version: :spanish), showing(0, "18:00")]))
  screen = desk.press("")
  expect screen.contains(
    "Sala 1 18:00-20:00 #1 00:30-02:15 #2\nDOB Río Bravo ESP La Niña\nSala 2 no showings"
  )
  expect screen.contains(
    "Film 18:15-20:00 after trailers. Crew 1 cleans 20:00-20:20. 100 expected."
  )
  expect desk.press(right + right).contains("Sala 1, Thu 14 00:30 (early Fri 15): La Niña, ESP")
  expect not desk.press("]").contains("00:30")
}

test "each kind of trouble is marked and explained" {
  var week = cinema_with([
    showing(0, "12:00"),
    showing(0, "14:20"),
    showing(1, "12:00"),
    showing(1, "14:30"),
    showing(2, "18:00"),
    showing(2, "19:00"),
    showing(2, "21:10"),
  ])

  week.house.crews = 1
  week.house.lobby_capacity = 150
  var desk = Desk.new(week)
  screen = desk.press(down)
  expect screen.contains("Sala 2 C12:00-14:00 #1 C14:30-16:30 #1\nLDOB Río Bravo LDOB Río Bravo")
  expect screen.contains("No free crew: none can clean until 14:20, too late for the 14:30.")
  expect screen.contains("Lobby: 200 people arrive together, and it holds 150.")
  expect desk.press(down)
    .contains("Overlap: the 18:00 plays until 20:00, and the next starts at 19:00.")
  expect desk.press(right + right)
    .contains("No time to clean: it takes 21:00-21:20, and the next starts at 21:10.")
}

test "a clash with another week says which, on either side" {
  (start, with_last, with_next) = each(
    (
      "06:30",
      "Overlap: last week's 05:00 plays until 07:00, and the next starts at 06:30.",
      "Overlap: the 05:00 plays until 07:00, and next week's starts at 06:30.",
    ),
    (
      "07:10",
      "No time to clean: last week's takes 07:00-07:20, and the next starts at 07:10.",
      "No time to clean: it takes 07:00-07:20, and next week's starts at 07:10.",
    ),
    (
      "07:30",
      "No free crew: none can clean last week's until 07:20, too late for the 07:30.",
      "No free crew: none can clean until 07:20, too late for next week's 07:30.",
    ),
  )

  var night = cinema_with([showing(0, "05:00", day: 6), showing(1, "05:00", day: 6)])
  var morning = cinema_with([showing(0, start), showing(1, "07:20")])
  (night.house.crews, morning.house.crews) = (1, 1)
  var later = Desk.new(morning, Neighbors { before: night })
  expect later.press("+u").contains(with_last)
  var earlier = Desk.new(night, Neighbors { after: morning })
  expect earlier.press("[").contains(with_next)
}

type WeekNumber = Int where 0 <= it < 4

// A row of the screens tab, or one of four names. With so few, edits often meet.
type Pick = Int where 0 <= it < 4
type ScreenEdit = add(name: Pick) | rename(screen: Pick, name: Pick) | delete(screen: Pick)

// Opens one of several weeks in a row, as the program would, changes its screens and saves it. No
// screen's seats are changed, so they tell which one it really is.
fn edit_screens(edit files: List<Week?>, number: Size, change: ScreenEdit, new_seats: Int) {
  opened = files[number] else panic("the week is there")
  var desk = Desk.new(copy opened, Neighbors {
    before: if number > 0 and files[number - 1] is some(week) { week } else { Week.new() },
    after: if files.get(number + 1) is some(some(week)) { week } else { Week.new() },
  })

  _ = desk.press(match change {
    :add(name) => "3a{clear_field}Sala {name + 1}\t{new_seats}\r"
    :rename(_, _) if opened.screens.is_empty() => ""
    :rename(screen, name) => "3{down.repeat(screen)}e{clear_field}Sala {name + 1}\r"
    :delete(screen) => "3{down.repeat(screen)}d"
  })

  files[number] = json.decode_saved<Week>(folder.as_saved(desk.app.plan.week))
}

// The screens on which a late film in one week keeps an early one in the next from starting. Each
// pair is given by its seats, and both weeks have to flag it.
fn shared_screens(earlier: Week, later: Week) -> List<(Int, Int)> {
  var pairs = List<(Int, Int)>()
  for first, last_night in earlier.screens {
    for second, next_morning in later.screens {
      var night = earlier, morning = later
      night.add_showing(showing(first, "05:00", day: 6))
      morning.add_showing(showing(second, "06:00"))
      clashes = Plan.new(night, Neighbors { after: morning }).flags(0).clash is not none
      expect clashes == (Plan.new(morning, Neighbors { before: night }).flags(0).clash is not none)
      if clashes { pairs.push((last_night.seats, next_morning.seats)) }
    }
  }

  pairs
}

// Each screen has as many seats as its number.
fn numbered(numbers: [Int]) -> Week {
  screens = numbers.map(seats => Screen { name: "Sala {seats}", seats, cleaning_minutes: 20 })
  cinema_of(screens, [film_titled("Cenote")])
}

// Two screens that were entered separately are taken for one once they've had the same name. Those
// `namesakes` are kept as the earlier week's number and the two screens' seats.
fn expect_true_matches(files: [Week?], edit namesakes: List<(Size, Int, Int)>) {
  for first in 0..files.size - 1 {
    (some(earlier), some(later)) = (files[first], files[first + 1]) else continue
    pairs = shared_screens(earlier, later)
    kept = earlier.screens.filter(one => later.screens.any(other => other.seats == one.seats))
    for one in earlier.screens {
      for other in later.screens {
        if one.name == other.name {
          expect pairs.any(each => each.0 == one.seats or each.1 == other.seats)
        }

        is_shared = pairs.has((one.seats, other.seats))
        key = (first, one.seats, other.seats)
        if is_shared and (one.name == other.name or kept.is_empty()) { namesakes.push(key) }
        expect is_shared == (one.seats == other.seats or namesakes.has(key))
      }
    }
  }
}

// Each edit is in one of four weeks in a row. The first two have older files, and the others none.
fn expect_screens_followed(edits: [(WeekNumber, ScreenEdit)]) {
  second = each(numbered([1, 2, 3]), numbered([3, 2]))
  var files: List<Week?> = [numbered([1, 2, 3]), second, none, none]
  var namesakes = List<(Size, Int, Int)>()
  for step, (number, change) in edits {
    if files[number] is none {
      files[number] = files[..number].filter_map(file => file).last()?.carried_over()
      expect_true_matches(files, edit namesakes)
    }

    edit_screens(edit files, number, change, 10 + step)
    expect_true_matches(files, edit namesakes)
  }
}

test "a screen stays the same screen, whatever is done to the screens in any week" (
  edits: [(WeekNumber, ScreenEdit); 8],
) {
  expect_screens_followed(edits)
}

test "so does one that's renamed in a week with no file, whose next week had entered it afresh" {
  expect_screens_followed([(3, :delete(1)), (3, :add(1)), (2, :rename(1, 0))])
}

test "a fill that's clear in its own week can flag the next, if that has fewer crews or less room" {
  // The fill's showing ends at 07:55, and Sala 1 and Sala 2 then both need a crew at once.
  var next = cinema_with([
    showing(0, "08:15"),
    showing(1, "06:10", film: 1),
    Showing { ..showing(1, "08:15"), percent_full: 25 },
  ])

  (house, trouble) = each(
    (House { crews: 1 }, "No free crew"),
    (House { lobby_capacity: 150 }, "Lobby: 200 people arrive together"),
  )

  next.house = house
  expect Plan.new(next).flagged() == []

  var night = Desk.new(cinema(), Neighbors { after: next })
  expect night.press(fill_keys(first_day: "w", hours: ("0555", "0555"))).contains("Added 1;")
  expect night.app.flagged.is_empty()

  var morning = Desk.new(next, Neighbors { before: night.app.plan.week })
  expect morning.press("n").contains(trouble)
}

test "another week's showings aren't listed or drawn as this one's, and only premieres count" (
  ours: List<Booking>,
  theirs: List<Booking>,
) {
  var alone = Desk.new(booked(ours))
  var desk = Desk.new(booked(ours), Neighbors { before: booked(theirs), after: booked(theirs) })
  if premieres_by_hand(booked(theirs)).is_empty() { expect desk.press("2") == alone.press("2") }
  counted = booked(ours).showings + premieres_by_hand(booked(theirs))
  (film, version) = (each(0..2), each(Version.all))
  expect promises.progress(desk.app.plan, film, version).shown
    == counted.count(one => (one.film, one.version) == (film, version))
  expect listings.as_csv(desk.app.plan, first_date) == listings.as_csv(alone.app.plan, first_date)
  expect desk.press("4").count("Sala") == alone.press("4").count("Sala")
  expect desk.app.flagged.all(index => index < desk.app.plan.week.showings.size)
}

test "the grid scrolls to the cursor, and points to trouble that's out of sight" {
  var week = cinema_with(
    ["08:00", "11:00", "14:00", "17:00", "20:00", "21:00"].map(start => showing(0, start))
  )
  for number in 4..=20 {
    week.add_screen(Screen { name: "Sala {number}", seats: 9, cleaning_minutes: 9 })
  }

  var desk = Desk.new(week)
  expect desk.press("").contains("›\nDOB Río Bravo DOB Río Bravo DOB Río Bravo DOB Río Bravo !")
  expect desk.press(right.repeat(5)).contains("X21:00-23:00")
  expect desk.press(down.repeat(25)).contains("Sala 20 no showings")
}

test "plus and minus move a showing through midnight, but not out of its business day" {
  var desk = Desk.new(cinema_with([showing(0, "23:55"), showing(1, "05:55"), showing(1, "05:45")]))
  expect desk.press("++").contains("Thu 14 00:05 (early Fri 15)")
  expect desk.press("---").contains("Thu 14 23:50")
  expect desk.press("{down}++").contains("already has a showing at that very time")
  expect desk.press("{right}+").contains("another business day")
}

test "n finds each flag in turn, and s takes the suggestion" {
  var desk = Desk.new(cinema_with([
    showing(1, "22:00", day: 2),
    showing(1, "23:50", day: 2),
    showing(0, "12:00"),
  ]))

  expect desk.press("").contains("Fri 15 Sat 16! Sun 17 Mon 18 Tue 19 Wed 20 2 flagged 2 owed")
  expect desk.press("s").contains("There's no suggestion here")
  expect desk.press("n").contains("Nearest workable start: 21:30, 30 min earlier.")
  expect desk.press("n").contains("Nearest workable start: 00:20, 30 min later.")
  expect desk.press("n").contains("Sala 2, Sat 16 22:00")

  screen = desk.press("ns")
  expect screen.contains("Sala 2, Sat 16 00:20 (early Sun 17)") and screen.contains("0 flagged")
  expect desk.press("n").contains("Nothing is flagged")
  expect desk.press("u").contains("Nearest workable start: 00:20")
}

test "the start that's shown is the one that s takes, at any hour" (start: Time) {
  var week = cinema()
  week.house = House { first_start: at("06:00"), last_start: at("05:55") }
  for each in [start, if start == at("06:00") { start + 1 } else { start - 1 }] {
    week.add_showing(Showing { ..showing(0, "12:00"), start: each })
  }

  var desk = Desk.new(week)
  screen = desk.press("")
  index = desk.app.selected_showing() else panic("a showing is selected")
  expect desk.press("s").contains("0 flagged")
  taken = desk.app.plan.week.showings[index].start
  expect screen.contains("Nearest workable start: {calendar.clock_text(taken)},")
}

test "it says so if no start would help" {
  var week = cinema_with([showing(0, "12:00"), showing(0, "12:30"), showing(1, "18:00")])
  week.house = House { lobby_capacity: 99, first_start: at("12:00"), last_start: at("13:00") }
  var desk = Desk.new(week)
  expect desk.press("").contains("No start in 12:00-13:00 works for this one.")
  expect desk.press(down)
    .contains("100 people come for this alone, and it holds 99.\nNo other start")
  expect desk.press("s{up}s").contains("no suggestion") and desk.app.plan.week == week
}

test "the strips show when the lobby and the crews are overwhelmed" {
  var week = cinema_with([
    showing(0, "12:00"),
    showing(0, "14:20"),
    showing(1, "12:00"),
    showing(1, "14:30"),
  ])
  var calm = Desk.new(week)
  expect calm.press("").contains("Lobby ▅▅ ▅▅\nCrews ············22·")

  week.house = House { crews: 1, lobby_capacity: 150 }
  var desk = Desk.new(week)
  expect desk.press("").contains("Lobby !! !!\nCrews ············!!1")
}

test "the crews' tab lists each crew's round, and what it reaches too late" {
  var week = cinema_with([
    showing(1, "12:00"),
    showing(1, "14:30"),
    showing(0, "12:00"),
    showing(0, "14:20"),
  ])
  var desk = Desk.new(week)
  expect desk.press("4")
    .contains("Crew 1\n14:00-14:20 Sala 1\n16:20-16:40 Sala 1\nCrew 2\n14:00-14:20 Sala 2\n")
  expect desk.press("h\t1\r").contains("14:20-14:40 Sala 2 dirty from 14:00 too late\n")
  expect desk.press("]").contains("nothing to clean")
}

test "the crews' tab doesn't send a crew into a film without a warning" {
  var desk = Desk.new(cinema_with([showing(0, "12:00"), showing(0, each("13:00", "14:10"))]))
  expect desk.press("4").contains("Crew 1\n14:00-14:20 Sala 1 too late\n")
}

test "a cleaning is marked too late just when the next audience is in before it's done" (
  drafts: List<Draft>,
) {
  var desk = Desk.new(drafted(drafts))
  rows = desk.press("4").lines().filter(line => line.contains("Sala")).map(line => "{line}")
  plan = desk.app.plan
  for index, slot in plan.slots {
    cleaning = plan.rota[index]
    heading = "{calendar.clock_text(cleaning.until)} Sala {slot.screen + 1}"
    is_late = plan.slots.any(other => {
      other.screen == slot.screen and other.end > slot.end and other.start < cleaning.until
    })

    expect rows.any(row => row.contains(heading) and row.ends_with("too late") == is_late)
  }
}

test "the help lists the keys, and takes none of them while it's open" {
  var desk = Desk.new(cinema_with([showing(0, "12:00")]))
  expect desk.press("?d").contains("take the suggested start")
  expect desk.press(escape).contains("Sala 1 12:00-14:00")
}

// Each is a key, or enough keys to get through a form.
const moves = [
  "1",
  "2",
  "3",
  "4",
  "[",
  "]",
  "a",
  "e",
  "d",
  "u",
  "n",
  "s",
  "c",
  "f",
  "h",
  "?",
  "+",
  "-",
  "\r",
  "\t",
  "ñ",
  up,
  down,
  left,
  right,
  escape,
  "a\r",
  "ns",
  "ca\r",
  "f\r",
  "e0555\r",
  "e0600\r",
  "h1440\t1\t1\t1440\r",
  "2e\t1440\r1",
  "3e\t99999\t1440\r1",
]

test "whatever is typed, the flags and the advice are up to date, and it can all be undone" (
  drafts: List<Draft>,
  choices: List<u8>,
) {
  var desk = Desk.new(drafted(drafts))
  for choice in choices.first_items(25) {
    desk.session.send_keys(moves[Int(choice) % moves.size])
    _ = desk.frame()
    fresh = Plan.new(desk.app.plan.week)
    expect desk.app.flagged[..] == fresh.flagged()[..]
    if desk.app.place.tab == :grid and desk.app.selected_showing() is some(index) {
      expect desk.app.advice == suggest.advice(fresh, index)
    }
  }

  for _ in 0..50 { desk.app.undo() }
  expect desk.app.plan.week == drafted(drafts)
}

test "whenever a notice offers an undo, u takes back just what was done" (
  drafts: List<Draft>,
  choices: List<u8>,
) {
  var desk = Desk.new(drafted(drafts))
  for choice in choices.first_items(12) {
    before = desk.app.plan.week
    keys = ["+", "]", "d", "ns", "c\r", "ca\r", "f\r", "1", "2d", "3d"]
    if not desk.press(keys[Int(choice) % keys.size]).contains("u to undo") { continue }
    var undone = copy desk.app
    undone.undo()
    expect undone.plan.week == before and undone.notice == "Undone."
  }
}

// Which of the week's showings to act on is given as a number, to be taken modulo their count.
type Edit =
  | add(Booking)
  | change(u8, Booking)
  | delete(u8)
  | copy_day(from: Day, to: Day)
  | copy_to_all(Day)
  | undo

// Puts the cursor on a day and a screen, and as far along as the showing at this start.
fn Desk.point_at(edit self, day: Day, screen: Size, start: Int = 0) {
  column = @app.plan.week.showings.count(
    each => (each.day, each.screen) == (day, screen) and each.start < start
  )
  turns = "]".repeat((day - @app.place.day).floor_mod(7))
  _ = @press(
    "{turns}{up.repeat(2)}{down.repeat(screen)}{left.repeat(@app.place.column)}{right.repeat(column)}"
  )
}

// Fills in the showing's form that's open, and leaves it even if it's refused.
fn Desk.fill_in(edit self, wanted: Showing) {
  some(:showing(_, shown)) = @app.dialog?.subject else panic("the form is open")
  fields = [
    calendar.clock_text(wanted.start),
    right.repeat((wanted.film - shown.film).floor_mod(2)),
    right.repeat((Int(wanted.version) - Int(shown.version)).floor_mod(3)),
    "",
    right.repeat((wanted.screen - shown.screen).floor_mod(3)),
    right.repeat((wanted.day - shown.day).floor_mod(7)),
  ]

  _ = @press("{fields.join("\t")}\r")
  if @app.dialog is not none { _ = @press(escape) }
}

fn with_day_copied(model: [Showing], from: Day, to: Day) -> List<Showing> {
  copies = model.filter(each => each.day == from).map(each => Showing { ..each, day: to })
  model.filter(each => each.day != to) + copies
}

fn is_free(model: [Showing], wanted: Showing) -> Bool {
  model.all(
    each => (each.day, each.screen, each.start) != (wanted.day, wanted.screen, wanted.start)
  )
}

// Types the keys for an edit, and returns the showings that there should then be.
fn Desk.make(edit self, edit_to_make: Edit, take model: List<Showing>) -> List<Showing> {
  match edit_to_make {
    :add(booking) => {
      wanted = booked([booking]).showings[0]
      _ = @press("a")
      @fill_in(wanted)
      if is_free(model, wanted) { model.push(wanted) }
    }
    :change(choice, booking) if not model.is_empty() => {
      (index, wanted) = (Int(choice) % model.size, booked([booking]).showings[0])
      @point_at(model[index].day, model[index].screen, model[index].start)
      _ = @press("e")
      @fill_in(wanted)
      if is_free(model[..index] + model[index + 1..], wanted) { model[index] = wanted }
    }
    :delete(choice) if not model.is_empty() => {
      gone = model.remove(Int(choice) % model.size)
      @point_at(gone.day, gone.screen, gone.start)
      _ = @press("d")
    }
    :copy_day(from, to) if from != to => {
      @point_at(from, 0)
      _ = @press("c{right.repeat((to - from - 1).floor_mod(7))}\r")
      model = with_day_copied(model, from, to)
    }
    :copy_to_all(from) => {
      @point_at(from, 0)
      _ = @press("ca\r")
      for step in 1..7 { model = with_day_copied(model, from, (from + step) % 7) }
    }
    :undo => _ = @press("u")
    :change(_, _) | :delete(_) | :copy_day(_, _) => {}
  }

  model
}

test "typed edits match a plain list of showings, and so does the number owed" (
  bookings: List<Booking>,
  edits: List<Edit>,
) {
  var desk = Desk.new(booked(bookings.first_items(6)))
  var model = copy desk.app.plan.week.showings, history = List<List<Showing>>()
  for each in edits.first_items(8) {
    next = desk.make(each, model)
    if each is :undo {
      model = history.pop() else model
    } else if next != model {
      history.push(replace(edit model, next))
    }

    expect desk.app.plan.week.showings == model
    promised: List<(Size, Version, Int)> = [(0, :dubbed, 2), (0, :subtitled, 1), (1, :spanish, 1)]
    owed = promised.sum(((film, version, count)) => {
      max(count - model.count(one => (one.film, one.version) == (film, version)), 0)
    })

    expect desk.press("").contains("flagged {owed} owed")
  }
}

test "every tab can be drawn on a terminal of any size" {
  var desk = Desk.new(cinema_with([showing(0, "06:00"), showing(0, "06:05"), showing(2, "05:59")]))
  desk.session.resize((each(1, 7, 30, 300), each(1, 12, 100)))
  for keys in [right, "2", "3", "4", "1a", escape, "?"] { _ = desk.press(keys) }

  desk.session.resize((80, 24))
  expect desk.press(escape).contains("Sala 1, Thu 14 06:05")
}
