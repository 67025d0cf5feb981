// How busy the lobby and the crews are through a business day.
import ./calendar { Day, minute_of_week }
import ./clashes { is_clash }
import ./lobby
import ./plan { Plan }

// The whole hours in which the day's audiences arrive and its screens are cleaned, and at least
// those in which starts are suggested. They're minutes of the week.
pub fn working_hours(plan: Plan, day: Day) -> (Int, Int) {
  house = plan.week.house
  var from = minute_of_week(day, house.first_start)
  var until = minute_of_week(day, house.last_start) + 1
  for index, showing in plan.week.showings {
    if showing.day != day { continue }
    from = min(from, plan.slots[index].start - house.arrival_minutes)
    until = max(until, plan.rota[index].until)
  }

  (from.floor_div(60) * 60, until.round_up(60))
}

// The worst of a stretch of time. Crews are short if a screen waits for one, and then isn't ready.
pub data Activity { people: Int, busy_crews: Int, is_short_of_crews: Bool }

pub fn during(plan: Plan, from: Int, until: Int) -> Activity {
  cleanings = plan.rota.filter(each => each.from < until and from < each.until)
  var busy_crews = 0, is_short_of_crews = false
  for minute in from..until {
    busy_crews = max(busy_crews, cleanings.count(each => each.from <= minute < each.until))
  }

  for index, slot in plan.slots {
    is_waiting = max(from, slot.end) < min(until, plan.rota[index].from)
    if is_waiting and is_left_dirty(plan, index) {
      is_short_of_crews = true
      break
    }
  }

  people = lobby.peak(plan.slots, plan.week.house.arrival_minutes, from, until)
  Activity { people, busy_crews, is_short_of_crews }
}

// Whether a later showing on this one's screen would be on time but for the wait for a crew.
fn is_left_dirty(plan: Plan, index: Size) -> Bool {
  slot = plan.slots[index]
  for other, later in plan.slots {
    has_time = slot.end + slot.cleaning_minutes <= later.start
    if has_time and is_clash(plan.slots, plan.rota, index, other) { return true }
  }

  false
}
