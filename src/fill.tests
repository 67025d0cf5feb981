import ./desk { Desk }
import ./helpers {
  Cleanings, Draft, LateShow, ScreenNumber, at, booked_late, cenote, cinema, cinema_with,
  cleaned_in, drafted, first_date, premieres_by_hand, showing,
}
import ./keystrokes { down, escape, fill_keys, right }
import ./listings
import ./neighbors { Neighbors }
import ./week { Film, House, Promise }
import ./wording

// As many showings as fit on Thursday, of the first film on the first screen.
fn thursday(first_start: Str, last_start: Str) -> Request {
  Request {
    film: 0,
    version: :dubbed,
    screen: 0,
    percent_full: 50,
    first_day: 0,
    last_day: 0,
    first_start: at(first_start),
    last_start: at(last_start),
    amount: :all_that_fit,
  }
}

fn added(plan: Plan, request: Request) -> List<Showing> {
  copy filled(plan, request).week.showings[plan.week.showings.size..]
}

test "both ends of the hours count, and a start is on a five-minute mark" {
  plan = Plan.new(cinema())
  expect added(plan, thursday("11:00", "13:20")) == [showing(0, "11:00"), showing(0, "13:20")]
  expect added(plan, thursday("10:56", "13:19")) == [showing(0, "11:00")]
  expect added(plan, thursday("11:01", "11:04")) == []
  expect added(plan, thursday("05:55", "05:59")) == [showing(0, "05:55")]
  expect added(plan, thursday("05:56", "05:59")) == []
}

test "a day with no room drops out, and the others go on" {
  plan = Plan.new(cinema_with([showing(0, "12:00", film: 1)]))
  request = Request { ..thursday("11:00", "13:20"), last_day: 1, amount: :owed }
  expect added(plan, request) == [showing(0, "11:00", day: 1), showing(0, "13:20", day: 1)]
}

test "a showing isn't added if it would take the crew that another screen needs" {
  var week = cinema_with([showing(1, "12:00"), showing(1, "14:20"), showing(0, "14:20")])
  expect added(Plan.new(week), thursday("11:45", "12:00")) == [showing(0, "11:45")]

  week.house.crews = 1
  expect added(Plan.new(week), thursday("11:45", "12:00")) == []
}

test "it leaves time to clean before next week's first showing" {
  plan = Plan.new(cinema(), Neighbors { next_week: cinema_with([showing(0, "06:00")]) })
  expect added(plan, Request { ..thursday("03:40", "05:55"), first_day: 6, last_day: 6 })
    == [showing(0, "03:40", day: 6)]
  expect added(plan, Request { ..thursday("03:45", "05:55"), first_day: 6, last_day: 6 }) == []
}

// Each two showings that clash, by their screens and starts, since their positions change.
fn clashing(plan: Plan) -> List<(Size, Int, Int)> {
  var pairs = List<(Size, Int, Int)>()
  for a, first in plan.slots {
    for b, second in plan.slots {
      if clashes.is_clash(plan.slots, plan.rota, a, b) {
        pairs.push((first.screen, first.start, second.start))
      }
    }
  }

  pairs
}

// Tries the showing in the week itself, and returns the new plan if it's workable.
fn tried(before: Plan, wanted: Showing) -> Plan? {
  var week = copy before.week
  week.add_showing(wanted) catch _ { return none }
  after = Plan.new(week, copy before.neighbors)
  index = week.showings.size - 1
  flags = after.flags(index)
  if flags.clash is not none { return none }
  if flags.crowd is some(people) and people > after.slots[index].people { return none }
  old_clashes = clashing(before)
  if clashing(after).all(pair => old_clashes.has(pair)) { after } else { none }
}

// In a generated week, every film is promised this many in every version.
const promised = 9

// The steps in NOTES.md, followed to the letter.
fn filled_by_hand(take plan: Plan, request: Request) -> Week {
  Request { film, version, screen, percent_full, .. } = request
  premieres = premieres_by_hand(plan.neighbors.last_week)
    .count(each => (each.film, each.version) == (film, version))
  var latest = [0; 7], has_dropped_out = [false; 7]
  loop {
    alike = plan.week.showings.filter(each => (each.film, each.version) == (film, version))
    if request.amount == :owed and alike.size + premieres >= promised { return plan.week }

    var chosen: Day? = none, fewest = Int.max_value()
    for day in request.first_day..=request.last_day {
      count = alike.count(each => each.day == day)
      if not has_dropped_out[day] and count < fewest { (chosen, fewest) = (day, count) }
    }

    day = chosen else return plan.week
    has_dropped_out[day] = true
    for start in at("06:00")..=at("05:55") by 5 {
      if start < request.first_start or start > request.last_start or start <= latest[day] {
        continue
      }

      plan = tried(plan, Showing { film, version, screen, day, start, percent_full }) else continue
      (latest[day], has_dropped_out[day]) = (start, false)
      break
    }
  }
}

type MoreDays = Int where 0 <= it < 3
type Minutes = Int where 0 <= it <= 8 * 60

// A generated fill, over some of the days and hours that a generated week is busy in.
data Trial {
  drafts: [Draft; 12],
  night_before: List<LateShow>,
  cleanings: Cleanings,
  has_two_crews: Bool,
  has_small_lobby: Bool,
  is_short: Bool,
  version: Version,
  screen: ScreenNumber,
  percent_full: Percent,
  more_days: MoreDays,
  opens_after: Minutes,
  lasts: Minutes,
  amount: Amount,
}

// The showings are on Thursday, and the same again on Saturday.
fn Trial.plan(self) -> Plan {
  var week = cleaned_in(drafted(@drafts), @cleanings)
  week.copy_day(0, 2)
  week.house.crews = if @has_two_crews { 2 } else { 1 }
  week.house.lobby_capacity = if @has_small_lobby { 120 } else { 250 }
  promise = Promise { dubbed: promised, subtitled: promised, spanish: promised }
  for film in 0..2 { week.change_film(film, Film { ..week.films[film], promise }) }
  Plan.new(week, Neighbors { last_week: booked_late(@night_before) })
}

fn Trial.request(self) -> Request {
  Request {
    film: if @is_short { 1 } else { 0 },
    version: @version,
    screen: @screen,
    percent_full: @percent_full,
    first_day: 0,
    last_day: @more_days,
    first_start: at("13:00") + @opens_after,
    last_start: at("13:00") + @opens_after + @lasts,
    amount: @amount,
  }
}

test "it matches following the steps by hand" (trial: Trial) {
  (plan, request) = (trial.plan(), trial.request())
  expect filled(plan, request).week == filled_by_hand(plan, request)
}

test "it flags nothing that was clear, and a new showing only for its own audience" (trial: Trial) {
  before = trial.plan()
  after = filled(before, trial.request())
  expect after.week.showings[..before.week.showings.size] == before.week.showings[..]
  for index in after.flagged() {
    if index < before.week.showings.size {
      expect not before.flags(index).is_clear()
    } else {
      expect after.flags(index).clash is none
      expect after.flags(index).crowd == after.slots[index].people
    }
  }
}

// The rest of these tests ask for a fill as a manager does, through its form.

test "f fills what's owed, and one u takes it all back" {
  var desk = Desk.new(cenote())
  var screen = desk.press("f\r")
  expect screen.contains("Added 10; 0 still owed. Press u to undo.")
  expect screen.contains("Sala 1, Thu 14 11:00: Cenote, DOB")
    and screen.contains("0 flagged 4 owed")
  expect desk.starts_after(0)
    == "Thu 11:00, Thu 13:20, Fri 11:00, Fri 13:20, Sat 11:00, Sat 13:20, "
      + "Sun 11:00, Mon 11:00, Tue 11:00, Wed 11:00"

  expect desk.press("f").contains("Version ‹ Subtitled ›")
  screen = desk.press("\td\r")
  expect screen.contains("nothing is owed") and not screen.contains("Press u")
  expect desk.press("u").contains("Undone") and desk.app.plan.week == cenote()
}

test "a fill needs a screen and a film, and is only in the grid and the films tab" {
  var desk = Desk.new(Week.new())
  expect desk.press(each("f", "2f")).contains("Add a screen first: press 3.")
  expect desk.press("3a\r1f").contains("Add a film first: press 2.")
  expect desk.press("2f").contains("Add a film first: press a.")
  _ = desk.press("aRoma\t135\r3f4f")
  expect desk.app.dialog is none and desk.app.place.tab == :crews
  expect desk.press("?").contains("f fill a screen with a film's showings")
}

test "a fill's form opens on what's owed, and on the grid's screen" {
  var week = cinema_with([showing(0, "12:00"), showing(0, "18:00")])
  week.house = House { first_start: at("10:10"), last_start: at("01:15") }
  var desk = Desk.new(week)
  var screen = desk.press("2{down}1]{down}f")
  for row in [
    "Film ‹ Río Bravo ›",
    "Version ‹ Subtitled ›",
    "Screen ‹ Sala 2 ›",
    "Expected % full 50",
    "First day ‹ Thu 14 Jan ›",
    "Last day ‹ Wed 20 Jan ›",
    "First start 10:10",
    "Last start 01:15",
    "How many ‹ What's owed ›",
  ] {
    expect screen.contains(row)
  }

  // That meets the first film's promise, and the next fill meets the second's.
  screen = desk.press("\rf")
  expect screen.contains("‹ La Niña ›") and screen.contains("‹ In Spanish ›")
  screen = desk.press("\rf")
  expect screen.contains("‹ Río Bravo ›") and screen.contains("‹ Dubbed ›")
  _ = desk.press(escape)
  screen = desk.press("2f")
  expect screen.contains("‹ La Niña ›") and screen.contains("‹ Dubbed ›")
}

test "a fill's days or hours are refused if they end before they begin" {
  (keys, field, message) = each(
    ("\t\t\t\t\t\t0100\t2200", "fill_until", "The last start is before the first."),
    ("\t\t\t\tm\tf", "last_day", "The last day is before the first."),
    ("\t\t\t\t\t\t2400\t", "fill_from", "First start must be a time"),
    ("\t\t\t101\t", "percent_full", "Expected % full must be a whole number"),
  )

  var desk = Desk.new(cenote())
  expect desk.press("f{keys}\r").contains(message)
  expect desk.session.focused_name() == field and desk.app.plan.week == cenote()
}

test "a fill evens out the days, counting that version's showings on every screen" {
  others = [showing(1, "18:00"), showing(1, "21:00"), showing(1, "18:00", 1, version: :subtitled)]
  var desk = Desk.new(cenote(others, dubbed: 5))
  screen = desk.press(fill_keys(last_day: "s", hours: ("1200", "")))
  expect desk.starts_after(3) == "Fri 12:00, Fri 14:20, Sat 12:00"
  expect screen.contains("Added 3; 0 still owed.") and screen.contains("Sala 1, Fri 15 12:00")
}

test "a fill waits for the crew, and says when there's no room for more" {
  var desk = Desk.new(cenote([showing(1, "11:00"), showing(1, "13:20")]))
  screen = desk.press(fill_keys(version: "s", last_day: "t", hours: ("1100", "1500")))
  expect desk.starts_after(2) == "Thu 11:00, Thu 13:40"
  expect screen.contains("Added 2; 2 still owed, no room for more.")
    and screen.contains("0 flagged")
}

test "a fill waits for room in the lobby" {
  var desk = Desk.new(cenote([Showing { ..showing(1, "11:00"), percent_full: 100 }]))
  screen = desk.press(fill_keys("s", "60", last_day: "t", hours: ("1100", "1200")))
  expect desk.starts_after(1) == "Thu 11:20"
  expect screen.contains("Added 1; 3 still owed") and screen.contains("0 flagged")
}

test "a fill gives the lobby to an audience that overfills it alone, and says that it's flagged" {
  var week = cenote([showing(1, "11:00")])
  week.house.lobby_capacity = 150
  var desk = Desk.new(week)
  screen = desk.press(fill_keys("s", "100", last_day: "t", hours: ("1100", "1200")))
  expect desk.starts_after(1) == "Thu 11:20" and desk.app.flagged[..] == [1]
  expect screen.contains("Added 1 (1 flagged); 3 still owed, no room for more.")
}

test "a fill goes past midnight and the house's hours, on the same business day" {
  var desk = Desk.new(cenote())
  _ = desk.press(fill_keys(version: "s", first_day: "f", last_day: "f", hours: ("2202", "0100")))
  expect desk.starts_after(0) == "Fri 22:05, Fri 00:25"
  expect listings.as_csv(desk.app.plan, first_date).lines()[2]
    == "2027-01-15,2027-01-16,00:25,02:25,Sala 1,Cenote,SUB"
}

test "as many as fit ignores the promise, and goes round an old clash" {
  var desk = Desk.new(cenote([showing(0, "15:00"), showing(0, "16:00")]))
  screen = desk.press(fill_keys(version: "i", last_day: "t", amount: "a"))
  expect desk.starts_after(2) == "Thu 11:00, Thu 18:20, Thu 20:40, Thu 23:00"
  expect desk.app.flagged[..] == [0, 1] and screen.contains("2 flagged 12 owed")
  expect screen.contains("Added 4; 0 still owed. Press u to undo.")
}

test "a fill with no room says so, and leaves nothing to undo" {
  var desk = Desk.new(cenote([showing(0, "12:00")]))
  (version, amount) = each(("", ""), ("i", "a"))
  expect desk.press(fill_keys(version, last_day: "t", hours: ("1100", "1400"), amount: amount))
    .contains("Added 0: there's no room")
  expect desk.press("u").contains("nothing to undo")
  _ = desk.press(fill_keys(version, last_day: "t", hours: ("1100", "1420"), amount: amount))
  expect desk.starts_after(1) == "Thu 14:20"
}

test "after a fill, the grid has the cursor on the earliest showing, whichever was added first" {
  var desk = Desk.new(cenote([showing(1, "08:00")]))
  screen = desk.press("2f\t\t{right}\r")
  expect desk.app.plan.week.showings[1] == showing(1, "11:00", day: 1)
  expect screen.contains("Sala 2, Thu 14 11:00: Cenote, DOB")
}

test "a fill's message is whole on one line, with the largest numbers" {
  var desk = Desk.new(cenote(dubbed: 99_999))
  _ = desk.press("f")
  some(:fill(request)) = desk.app.dialog?.subject else panic("the form is open")
  desk.app.dialog = none

  // That's a showing at every five-minute mark of the week.
  desk.app.notice = wording.fill_outcome(desk.app.plan, request, 2016, 2016)
  expect desk.press("")
    .contains("Added 2016 (2016 flagged); 99999 still owed, no room for more. Press u to undo.")
}
