// Finds the nearest workable start for a showing, leaving every other showing where it is.
import ./calendar { Time }
import ./clashes { stay_apart }
import ./crews { Cleaning }
import ./lobby
import ./neighbors { Side }
import ./plan { Plan }
import ./spillover
import ./timeline { Slot, describes }
import ./week { House, Showing, Week, is_moved }
import ./workable { has_room_in_lobby, is_workable, step_minutes }

fn may_be_offered(house: House, start: Int) -> Bool {
  claim result == (house.first_start <= start <= house.last_start and start % 5 == 0)

  house.first_start <= start <= house.last_start and start % step_minutes == 0
}

pub type Advice = move_to(Time) | no_workable_start | audience_too_large

// What to do about a showing's flags, or none if it has none.
pub fn advice(plan: Plan, index: Size) -> Advice? {
  require index < plan.week.showings.size

  claim if result is some(:move_to(start)) { nearest_start(plan, index) == some(start) }
  claim if result is some(:no_workable_start) { nearest_start(plan, index) is none }
  claim if plan.flags(index).clash is not none { result is some(:move_to(_) | :no_workable_start) }
  claim (result is none) == (plan.flags(index).clash is none and plan.flags(index).crowd is none)

  claim terminates
  claim never panics except [lobby.peak]

  // Taking a suggestion always changes something.
  claim if result is some(:move_to(start)) { start != plan.week.showings[index].start }

  // "No other start would help" is for an audience that overfills the lobby with nobody else there.
  claim (result is some(:audience_too_large))
    == (plan.flags(index).clash is none
      and plan.slots[index].people > plan.week.house.lobby_capacity
      and has_room_in_lobby(plan.week.house, plan.slots, index))

  flags = plan.flags(index)
  if flags.is_clear() { return none }
  if flags.clash is none and flags.crowd == plan.slots[index].people { return :audience_too_large }
  if nearest_start(plan, index) is some(start) { :move_to(start) } else { :no_workable_start }
}

// Of two starts that are equally near, this gives the later, so that nobody who has seen the old
// time misses the film.
pub fn nearest_start(plan: Plan, index: Size) -> Time? {
  require index < plan.week.showings.size

  spec house = plan.week.house
  spec now = plan.week.showings[index].start
  claim if result is some(start) {
    may_be_offered(house, start)
      and works(plan, index, start) returns _
      and works(plan, index, start)
  }

  claim every other: Time {
    if may_be_offered(house, other) and works(plan, index, other) {
      result is some(start) and (start - now).abs() <= (other - now).abs()
    }
  }

  claim every other: Time {
    if result is some(start) and other > start and other - now == now - start {
      not (may_be_offered(house, other) and works(plan, index, other))
    }
  }

  current = plan.week.showings[index].start
  for distance in 0..calendar.minutes_per_day {
    // No nearer start works.
    invariant every other: Time {
      if (other - now).abs() < distance {
        not (may_be_offered(house, other) and works(plan, index, other))
      }
    }

    (later, earlier) = (current + distance, current - distance)
    if may_be_offered(plan.week.house, later) and works(plan, index, later) { return later }
    if may_be_offered(plan.week.house, earlier) and works(plan, index, earlier) { return earlier }
  }

  none
}

// The week's slots, with one showing at another start on its business day.
fn moved(plan: Plan, index: Size, start: Time) -> List<Slot> {
  require index < plan.week.showings.size

  spec showings = plan.week.showings
  claim result.size == plan.slots.size
  claim every i in showings.size..result.size { result[i] == plan.slots[i] }
  claim every i in 0..showings.size {
    describes(
      result[i],
      if i == index { Showing { ..showings[i], start } } else { showings[i] },
      plan.week,
    )
  }

  shift = start - plan.week.showings[index].start
  slot = plan.slots[index]
  var slots = plan.slots
  slots[index] = Slot { ..slot, start: slot.start + shift, end: slot.end + shift }
  slots
}

// The showing that moved clashes with nothing, and no two others have begun to clash.
spec fn adds_no_clash(plan: Plan, slots: [Slot], rota: [Cleaning], index: Int) -> Bool {
  every a in 0..slots.size {
    every b in 0..slots.size {
      if a == index or stay_apart(plan.slots, plan.rota, a, b) { stay_apart(slots, rota, a, b) }
    }
  }
}

fn works(plan: Plan, index: Size, start: Time) -> Bool {
  require index < plan.week.showings.size

  spec after = moved(plan, index, start)
  claim if crews.assign(after, plan.week.house.crews) returns new_rota {
    result
      == (has_room_in_lobby(plan.week.house, after, index)
        and adds_no_clash(plan, after, new_rota, index))
  }

  is_workable(plan.week.house, moved(plan, index, start), index, plan.rota)
}

// Wherever such an audience is moved to, it's flagged, and the crowd that it's in is no smaller.
pub proof fn no_other_start_helps(before: Plan, after: Plan, index: Size, start: Time) {
  require index < before.week.showings.size and advice(before, index) is some(:audience_too_large)
  require is_moved(before.week, after.week, index, start) and after.neighbors == before.neighbors

  claim before.flags(index).crowd is some(now)
    and after.flags(index).crowd is some(then)
    and then >= now
}

// The week never refuses a suggested start.
pub proof fn it_is_not_taken(plan: Plan, index: Size, start: Time) {
  require index < plan.week.showings.size and nearest_start(plan, index) == some(start)

  claim not plan.week.is_taken(index, start)
}

// What a manager needs of the plan that's worked out afresh, once one showing has moved.
pub spec fn is_safe_move(before: Plan, after: Plan, index: Size) -> Bool {
  slots = after.slots
  index < slots.size
    and before.slots.size == slots.size
    // Between this showing and any other on its screen, the first ends and then a crew cleans.
    and (every other in 0..slots.size {
      if other != index and slots[other].screen == slots[index].screen {
        cleaned_between(after, other, index) or cleaned_between(after, index, other)
      }
    })
    // That crew isn't wanted anywhere else at the time.
    and crews.is_sound(after.rota, slots, after.week.house.crews)
    and adds_no_clash(before, slots, after.rota, index)
    and has_room_in_lobby(after.week.house, slots, index)
}

pub proof fn taking_it_is_safe(before: Plan, after: Plan, index: Size, start: Time) {
  require index < before.week.showings.size and nearest_start(before, index) == some(start)
  require is_moved(before.week, after.week, index, start) and after.neighbors == before.neighbors

  claim is_safe_move(before, after, index)

  slots_after_move(before, after, index, start)
}

// It leaves time to clean between this showing and any on its screen in the week before or after.
pub proof fn it_allows_for_neighbors(plan: Plan, index: Size, start: Time, side: Side, at: Size) {
  require index < plan.week.showings.size and nearest_start(plan, index) == some(start)

  spec ours = Showing { ..plan.week.showings[index], start }

  require spillover.is_on_screen(plan.week, plan.neighbors, side, at, ours.screen)

  claim if spillover.slots(plan.week, plan.neighbors) returns _ {
    spillover.leaves_time(plan.week, ours, plan.neighbors, side, at)
  }

  spillover.slots_are_enough(plan.week, ours, plan.neighbors, side, at)
}

// It doesn't put a flag on any showing that had none, whether for a clash or for the lobby.
pub proof fn taking_it_flags_no_other(
  before: Plan,
  after: Plan,
  index: Size,
  start: Time,
  other: Size,
) {
  require index < before.week.showings.size and nearest_start(before, index) == some(start)
  require is_moved(before.week, after.week, index, start) and after.neighbors == before.neighbors
  require other < before.slots.size and other != index

  claim if before.flags(other).clash is none { after.flags(other).clash is none }
  claim if before.flags(other).crowd is none { after.flags(other).crowd is none }

  // This rules out a new clash, and leaves room in the lobby while the audience that moved waits.
  taking_it_is_safe(before, after, index, start)
  slots_after_move(before, after, index, start)
  spec arrival = before.week.house.arrival_minutes
  prove every minute in after.slots[other].start - arrival..after.slots[other].start {
    lobby.headcount(after.slots, arrival, minute)
      <= max(before.week.house.lobby_capacity, lobby.headcount(before.slots, arrival, minute))
  } by {
    lobby.wait_together(after.slots, arrival, minute, index, other)
    lobby.one_moves(before.slots, after.slots, arrival, minute, index)
  }
}

// The slots that a start is tried on are the ones that the week gets if the showing is moved there.
proof fn slots_after_move(before: Plan, after: Plan, index: Size, start: Time) {
  require index < before.week.showings.size
    and is_moved(before.week, after.week, index, start)
    and after.neighbors == before.neighbors

  claim after.slots == moved(before, index, start)
}

spec fn cleaned_between(plan: Plan, first: Int, second: Int) -> Bool {
  plan.slots[first].end <= plan.rota[first].from
    and plan.rota[first].from + plan.slots[first].cleaning_minutes <= plan.slots[second].start
}
