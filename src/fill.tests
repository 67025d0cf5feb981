import ./clashes
import ./helpers {
  Cleanings, Draft, LateShow, ScreenNumber, at, booked_late, cinema, cinema_with, cleaned_in,
  drafted, premieres_by_hand, showing,
}
import ./neighbors { Neighbors }
import ./week { Film, Promise, Screen }

// As many showings as fit on Thursday, of the first film on the first screen.
fn thursday(first_start: Str, last_start: Str) -> Request {
  Request {
    film: 0,
    version: :dubbed,
    screen: 0,
    percent_full: 50,
    first_day: 0,
    last_day: 0,
    first_start: at(first_start),
    last_start: at(last_start),
    amount: :all_that_fit,
  }
}

fn added(plan: Plan, request: Request) -> List<Showing> {
  copy filled(plan, request).week.showings[plan.week.showings.size..]
}

test "both ends of the hours count, and a start is on a five-minute mark" {
  plan = Plan.new(cinema())
  expect added(plan, thursday("11:00", "13:20")) == [showing(0, "11:00"), showing(0, "13:20")]
  expect added(plan, thursday("10:56", "13:19")) == [showing(0, "11:00")]
  expect added(plan, thursday("11:01", "11:04")) == []
  expect added(plan, thursday("05:55", "05:59")) == [showing(0, "05:55")]
  expect added(plan, thursday("05:56", "05:59")) == []
}

test "a day with no room drops out, and the others go on" {
  plan = Plan.new(cinema_with([showing(0, "12:00", film: 1)]))
  request = Request { ..thursday("11:00", "13:20"), last_day: 1, amount: :owed }
  expect added(plan, request) == [showing(0, "11:00", day: 1), showing(0, "13:20", day: 1)]
}

test "a showing isn't added if it would take the crew that another screen needs" {
  var week = cinema_with([showing(1, "12:00"), showing(1, "14:20"), showing(0, "14:20")])
  expect added(Plan.new(week), thursday("11:45", "12:00")) == [showing(0, "11:45")]

  week.house.crews = 1
  expect added(Plan.new(week), thursday("11:45", "12:00")) == []
}

test "it leaves time to clean before next week's first showing" {
  plan = Plan.new(cinema(), Neighbors { after: cinema_with([showing(0, "06:00")]) })
  expect added(plan, Request { ..thursday("03:40", "05:55"), first_day: 6, last_day: 6 })
    == [showing(0, "03:40", day: 6)]
  expect added(plan, Request { ..thursday("03:45", "05:55"), first_day: 6, last_day: 6 }) == []
}

// Each two showings that clash, by their screens and starts, since their positions change.
fn clashing(plan: Plan) -> List<(Size, Int, Int)> {
  var pairs = List<(Size, Int, Int)>()
  for a, first in plan.slots {
    for b, second in plan.slots {
      if clashes.is_clash(plan.slots, plan.rota, a, b) {
        pairs.push((first.screen, first.start, second.start))
      }
    }
  }

  pairs
}

// Tries the showing in the week itself, and returns the new plan if it's workable.
fn tried(before: Plan, wanted: Showing) -> Plan? {
  var week = copy before.week
  week.add_showing(wanted) catch _ { return none }
  after = Plan.new(week, copy before.neighbors)
  index = week.showings.size - 1
  flags = after.flags(index)
  if flags.clash is not none { return none }
  if flags.crowd is some(people) and people > after.slots[index].people { return none }
  old_clashes = clashing(before)
  if clashing(after).all(pair => old_clashes.has(pair)) { after } else { none }
}

// In a generated week, every film is promised this many in every version.
const promised = 9

// The steps in NOTES.md, followed to the letter.
fn filled_by_hand(take plan: Plan, request: Request) -> Week {
  Request { film, version, screen, percent_full, .. } = request
  premieres = premieres_by_hand(plan.neighbors.before)
    .count(each => (each.film, each.version) == (film, version))
  var latest = [0; 7], has_dropped_out = [false; 7]
  loop {
    alike = plan.week.showings.filter(each => (each.film, each.version) == (film, version))
    if request.amount == :owed and alike.size + premieres >= promised { return plan.week }

    var chosen: Day? = none, fewest = Int.max_value()
    for day in request.first_day..=request.last_day {
      count = alike.count(each => each.day == day)
      if not has_dropped_out[day] and count < fewest { (chosen, fewest) = (day, count) }
    }

    day = chosen else return plan.week
    has_dropped_out[day] = true
    for start in at("06:00")..=at("05:55") by 5 {
      if start < request.first_start or start > request.last_start or start <= latest[day] {
        continue
      }

      plan = tried(plan, Showing { film, version, screen, day, start, percent_full }) else continue
      (latest[day], has_dropped_out[day]) = (start, false)
      break
    }
  }
}

type MoreDays = Int where 0 <= it < 3
type Minutes = Int where 0 <= it <= 8 * 60

// A generated fill, over some of the days and hours that a generated week is busy in.
data Trial {
  drafts: [Draft; 12],
  night_before: List<LateShow>,
  cleanings: Cleanings,
  has_two_crews: Bool,
  has_small_lobby: Bool,
  is_short: Bool,
  version: Version,
  screen: ScreenNumber,
  percent_full: Percent,
  more_days: MoreDays,
  opens_after: Minutes,
  lasts: Minutes,
  amount: Amount,
}

// The showings are on Thursday, and the same again on Saturday.
fn Trial.plan(self) -> Plan {
  var week = cleaned_in(drafted(@drafts), @cleanings)
  week.copy_day(0, 2)
  week.house.crews = if @has_two_crews { 2 } else { 1 }
  week.house.lobby_capacity = if @has_small_lobby { 120 } else { 250 }
  promise = Promise { dubbed: promised, subtitled: promised, spanish: promised }
  for film in 0..2 { week.change_film(film, Film { ..week.films[film], promise }) }
  Plan.new(week, Neighbors { before: booked_late(@night_before) })
}

fn Trial.request(self) -> Request {
  Request {
    film: if @is_short { 1 } else { 0 },
    version: @version,
    screen: @screen,
    percent_full: @percent_full,
    first_day: 0,
    last_day: @more_days,
    first_start: at("13:00") + @opens_after,
    last_start: at("13:00") + @opens_after + @lasts,
    amount: @amount,
  }
}

test "it matches following the steps by hand" (trial: Trial) {
  (plan, request) = (trial.plan(), trial.request())
  expect filled(plan, request).week == filled_by_hand(plan, request)
}

test "it flags nothing that was clear, and a new showing only for its own audience" (trial: Trial) {
  before = trial.plan()
  after = filled(before, trial.request())
  expect after.week.showings[..before.week.showings.size] == before.week.showings[..]
  for index in after.flagged() {
    if index < before.week.showings.size {
      expect not before.flags(index).is_clear()
    } else {
      expect after.flags(index).clash is none
      expect after.flags(index).crowd == after.slots[index].people
    }
  }
}
