// Fills a screen with a film's showings, one at a time, each at the earliest start that's workable.
import ./calendar { Day, Time }
import ./clashes { stay_apart }
import ./crews
import ./lobby { headcount }
import ./neighbors { Side }
import ./plan { Plan }
import ./promises
import ./spillover
import ./timeline { Slot }
import ./week { Percent, Showing, Version, Week, same_cinema }
import ./workable { is_workable, step_minutes }

pub table Amount | title: Str {
  owed           | "What's owed"
  all_that_fit   | "As many as fit"
}

// The days and the starts include both of their ends.
pub data Request {
  film: Size,
  version: Version,
  screen: Size,
  percent_full: Percent,
  first_day: Day,
  last_day: Day,
  first_start: Time,
  last_start: Time,
  amount: Amount,
} where first_day <= last_day and first_start <= last_start

fn Request.showing(self, day: Day, start: Time) -> Showing {
  Showing {
    film: @film,
    version: @version,
    screen: @screen,
    day,
    start,
    percent_full: @percent_full,
  }
}

// A day that hasn't dropped out, and the first minute at which its next showing may start.
data OpenDay { day: Day, from: Int }

// The plan with the new showings after the week's own, in the order that they were added.
pub fn filled(plan: Plan, request: Request) -> Plan {
  require request.film < plan.week.films.size and request.screen < plan.week.screens.size

  claim only_adds(plan.week, result.week, request) and result.neighbors == plan.neighbors
  claim is_harmless(plan, result)
  claim if request.amount == :owed { stays_within_promise(plan, result, request) }
  claim terminates

  // It only comes back with nothing if nothing is wanted, or no start on any of the days would do.
  claim if result.week.showings.size == plan.week.showings.size and wants_more(plan, request) {
    every day in request.first_day..=request.last_day { has_no_room(plan, request, day) }
  }

  var so_far = copy plan
  var open = List<OpenDay>()
  for day in request.first_day..=request.last_day {
    open.push(OpenDay { day, from: request.first_start })
  }

  while wants_more(so_far, request) {
    invariant only_adds(plan.week, so_far.week, request) and so_far.neighbors == plan.neighbors

    // Each showing does no harm to the plan before it, so together they do none to the first.
    invariant is_harmless(plan, so_far)

    // A showing is only added while one is owed, so the last can't go past the promise.
    invariant if request.amount == :owed { stays_within_promise(plan, so_far, request) }
    invariant every each in open {
      request.first_day <= each.day <= request.last_day and each.from >= request.first_start
    }

    invariant if so_far.week.showings.size == plan.week.showings.size {
      so_far == plan and every day in request.first_day..=request.last_day {
        open.has(OpenDay { day, from: request.first_start }) or has_no_room(plan, request, day)
      }
    }

    decreases open.sum(each => max(calendar.day_closes + 2 - each.from, 1))

    at = open.find_min_by(each => (showings_on(so_far.week, request, each.day), each.day))
      else break
    if earliest_start(so_far, request, open[at].day, open[at].from) is some(start) {
      spec previous = so_far
      so_far = with_showing(so_far, request.showing(open[at].day, start))
      proof harmless_in_turn(plan, previous, so_far)
      open[at].from = start + 1
    } else {
      open.remove(at)
    }
  }

  so_far
}

pub fn wants_more(plan: Plan, request: Request) -> Bool {
  require request.film < plan.week.films.size

  request.amount == :all_that_fit
    or promises.progress(plan, request.film, request.version).missing() > 0
}

// How many showings a day has of that film in that version, on any screen.
fn showings_on(week: Week, request: Request, day: Day) -> Size {
  week.showings.count(
    each => each.day == day and each.film == request.film and each.version == request.version
  )
}

fn earliest_start(plan: Plan, request: Request, day: Day, from: Int) -> Time? {
  require request.film < plan.week.films.size and request.screen < plan.week.screens.size

  claim if result is some(start) {
    from <= start <= request.last_start
      and start % 5 == 0
      and works(plan, request.showing(day, start)) returns _
      and works(plan, request.showing(day, start))
  }

  // No workable start is passed over, so a day only drops out when it has none left.
  claim every other: Time {
    if from <= other <= request.last_start
        and other % 5 == 0
        and works(plan, request.showing(day, other)) {
      result is some(start) and start <= other
    }
  }

  for start in from..=request.last_start {
    if start % step_minutes == 0 and works(plan, request.showing(day, start)) { return start }
  }

  none
}

// A new showing goes after the week's own, and before those of its neighbors.
fn works(plan: Plan, showing: Showing) -> Bool {
  require showing.film < plan.week.films.size and showing.screen < plan.week.screens.size

  index = plan.week.showings.size
  var slots = plan.slots, old_rota = plan.rota
  slots.insert(index, timeline.slot_of(plan.week, showing))

  // The rota has to line up with the slots, though the new showing had no cleaning until now.
  old_rota.insert(index, crews.unassigned)
  is_workable(plan.week.house, slots, index, old_rota)
}

fn with_showing(plan: Plan, showing: Showing) -> Plan {
  require showing.film < plan.week.films.size and showing.screen < plan.week.screens.size

  proved require works(plan, showing)

  claim result.week.showings == plan.week.showings + [showing]
  claim same_cinema(plan.week, result.week) and result.neighbors == plan.neighbors
  claim is_harmless(plan, result)

  var week = copy plan.week
  week.add_showing(showing) catch _ {
    prove false  // The panic can't be reached.
    panic("nothing else starts at a workable start")
  }

  after = Plan.new(week, copy plan.neighbors)
  proof works_if_harmless(plan, after, showing)
  after
}

spec fn is_asked_for(showing: Showing, request: Request) -> Bool {
  showing.film == request.film
    and showing.version == request.version
    and showing.screen == request.screen
    and showing.percent_full == request.percent_full
    and request.first_day <= showing.day <= request.last_day
    and request.first_start <= showing.start <= request.last_start
    and showing.start % 5 == 0
}

// Everything that was there is as it was, and the rest are showings that were asked for.
pub spec fn only_adds(before: Week, after: Week, request: Request) -> Bool {
  same_cinema(before, after)
    and before.showings.is_prefix_of(after.showings)
    and every i in before.showings.size..after.showings.size {
      is_asked_for(after.showings[i], request)
    }
}

// If there's a new showing, the week has no more of that film and version than were promised.
pub spec fn stays_within_promise(before: Plan, after: Plan, request: Request) -> Bool {
  after.week.showings.size == before.week.showings.size
    or (request.film < after.week.films.size
      and promises.progress(after, request.film, request.version).shown
        <= promises.progress(after, request.film, request.version).promised)
}

spec fn has_no_room(plan: Plan, request: Request, day: Day) -> Bool {
  earliest_start(plan, request, day, request.first_start) is none
}

spec fn is_new(before: Plan, after: Plan, index: Int) -> Bool {
  before.week.showings.size <= index < after.week.showings.size
}

// Where a slot was in the plan before. The neighbors' come after the new ones, so they've moved up.
spec fn was_at(before: Plan, after: Plan, index: Int) -> Int {
  if index < before.week.showings.size {
    index
  } else {
    index - (after.slots.size - before.slots.size)
  }
}

spec fn keeps_slots(before: Plan, after: Plan) -> Bool {
  before.week.showings.size <= after.week.showings.size
    and after.slots.size - before.slots.size == after.week.showings.size - before.week.showings.size
    and every i in 0..after.slots.size {
      is_new(before, after, i) or after.slots[i] == before.slots[was_at(before, after, i)]
    }
}

// Any two showings that clash, in this week or those beside it, were there and clashed before.
spec fn makes_no_clash(before: Plan, after: Plan) -> Bool {
  every a in 0..after.slots.size {
    every b in 0..after.slots.size {
      if is_new(before, after, a)
          or is_new(before, after, b)
          or stay_apart(
            before.slots,
            before.rota,
            was_at(before, after, a),
            was_at(before, after, b),
          ) {
        stay_apart(after.slots, after.rota, a, b)
      }
    }
  }
}

// While this audience waits, the lobby is only overfull with a crowd that was as large before, or
// if the audience is new, with that audience alone.
spec fn is_in_no_new_crowd(before: Plan, after: Plan, index: Int) -> Bool {
  (house, slot) = (before.week.house, after.slots[index])
  every minute in slot.start - house.arrival_minutes..slot.start {
    headcount(after.slots, house.arrival_minutes, minute) <= max(
      house.lobby_capacity,
      if is_new(before, after, index) {
        slot.people
      } else {
        headcount(before.slots, house.arrival_minutes, minute)
      },
    )
  }
}

pub spec fn is_harmless(before: Plan, after: Plan) -> Bool {
  after.week.house == before.week.house
    and keeps_slots(before, after)
    and makes_no_clash(before, after)
    and every i in 0..after.slots.size { is_in_no_new_crowd(before, after, i) }
}

// A start is found to be workable just when the week with that showing in it is none the worse.
proof fn works_if_harmless(before: Plan, after: Plan, showing: Showing) {
  require showing.film < before.week.films.size and showing.screen < before.week.screens.size
  require same_cinema(before.week, after.week) and after.neighbors == before.neighbors
  require after.week.showings == before.week.showings + [showing]

  claim if works(before, showing) returns it_works { it_works == is_harmless(before, after) }

  spec index = before.week.showings.size
  spec slot = timeline.slot_of(before.week, showing)
  spec arrival = before.week.house.arrival_minutes
  prove spillover.slots(before.week, before.neighbors)
    == spillover.slots(after.week, after.neighbors)
  prove after.slots == before.slots[..index] + [slot] + before.slots[index..]
  prove keeps_slots(before, after)
  prove every minute: Int {
    headcount(after.slots, arrival, minute)
      == headcount(before.slots, arrival, minute)
        + if lobby.is_waiting(slot, arrival, minute) { slot.people } else { 0 }
  }
}

proof fn harmless_in_turn(first: Plan, second: Plan, third: Plan) {
  require is_harmless(first, second) and is_harmless(second, third)

  claim is_harmless(first, third)
}

// What a manager sees of it: no flag on a showing that had none, whether for a clash or the lobby,
// and a new showing is only flagged for a crowd that's its own audience.
pub proof fn it_flags_nothing_else(before: Plan, after: Plan, index: Size) {
  require is_harmless(before, after) and index < after.slots.size

  spec now = after.flags(index)
  claim if is_new(before, after, index) {
    now.clash is none and (now.crowd is none or now.crowd == after.slots[index].people)
  }

  claim if not is_new(before, after, index)
      and before.flags(was_at(before, after, index)).clash is none {
    now.clash is none
  }

  claim if not is_new(before, after, index)
      and before.flags(was_at(before, after, index)).crowd is none {
    now.crowd is none
  }
}

// A new showing leaves time to clean between it and any on its screen in the week before or after.
pub proof fn it_allows_for_neighbors(before: Plan, after: Plan, index: Size, side: Side, at: Size) {
  require is_harmless(before, after) and is_new(before, after, index)

  spec ours = after.week.showings[index]

  require spillover.is_on_screen(after.week, after.neighbors, side, at, ours.screen)

  claim if spillover.slots(after.week, after.neighbors) returns _ {
    spillover.leaves_time(after.week, ours, after.neighbors, side, at)
  }

  spillover.slots_are_enough(after.week, ours, after.neighbors, side, at)
}
