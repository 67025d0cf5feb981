// Fills a screen with a film's showings, one at a time, each at the earliest start that's workable.
import ./calendar { Day, Time }
import ./crews { Cleaning }
import ./plan { Plan }
import ./promises
import ./timeline
import ./week { Percent, Showing, Version, Week }
import ./workable { is_workable, step_minutes }

pub table Amount | title: Str {
  owed           | "What's owed"
  all_that_fit   | "As many as fit"
}

// The days and the starts include both of their ends.
pub data Request {
  film: Size,
  version: Version,
  screen: Size,
  percent_full: Percent,
  first_day: Day,
  last_day: Day,
  first_start: Time,
  last_start: Time,
  amount: Amount,
} where first_day <= last_day and first_start <= last_start

fn Request.showing(self, day: Day, start: Time) -> Showing {
  Showing {
    film: @film,
    version: @version,
    screen: @screen,
    day,
    start,
    percent_full: @percent_full,
  }
}

// A day that hasn't dropped out, and the first minute at which its next showing may start.
data OpenDay { day: Day, from: Int }

// The plan with the new showings after the week's own, in the order that they were added.
pub fn filled(plan: Plan, request: Request) -> Plan {
  require request.film < plan.week.films.size and request.screen < plan.week.screens.size

  var so_far = copy plan
  var open = List<OpenDay>()
  for day in request.first_day..=request.last_day {
    open.push(OpenDay { day, from: request.first_start })
  }

  while wants_more(so_far.week, request) {
    at = open.find_min_by(each => (showings_on(so_far.week, request, each.day), each.day))
      else break
    if earliest_start(so_far, request, open[at].day, open[at].from) is some(start) {
      so_far = with_showing(so_far, request.showing(open[at].day, start))
      open[at].from = start + 1
    } else {
      open.remove(at)
    }
  }

  so_far
}

pub fn wants_more(week: Week, request: Request) -> Bool {
  require request.film < week.films.size

  request.amount == :all_that_fit
    or promises.progress(week, request.film, request.version).missing() > 0
}

// How many showings a day has of that film in that version, on any screen.
fn showings_on(week: Week, request: Request, day: Day) -> Size {
  week.showings.count(
    each => each.day == day and each.film == request.film and each.version == request.version
  )
}

fn earliest_start(plan: Plan, request: Request, day: Day, from: Int) -> Time? {
  require request.film < plan.week.films.size and request.screen < plan.week.screens.size

  for start in from..=request.last_start {
    if start % step_minutes == 0 and works(plan, request.showing(day, start)) { return start }
  }

  none
}

// A new showing goes after the week's own, and before those of its neighbors.
fn works(plan: Plan, showing: Showing) -> Bool {
  require showing.film < plan.week.films.size and showing.screen < plan.week.screens.size

  index = plan.week.showings.size
  var slots = plan.slots, old_rota = plan.rota
  slots.insert(index, timeline.slot_of(plan.week, showing))
  old_rota.insert(index, Cleaning { crew: 0, from: 0, until: 0 })
  is_workable(plan.week.house, slots, index, old_rota)
}

fn with_showing(plan: Plan, showing: Showing) -> Plan {
  require showing.film < plan.week.films.size and showing.screen < plan.week.screens.size

  var week = copy plan.week
  week.add_showing(showing) catch _ { panic("nothing else starts at a workable start") }
  Plan.new(week, copy plan.neighbors)
}
