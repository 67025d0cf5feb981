// The crews' rounds: what each cleans on a day, and whether it gets there in time.
import ./calendar { Day }
import ./plan { Plan }

// The positions of a day's showings, by crew, and then in the order that it cleans after them.
pub fn in_order(plan: Plan, day: Day) -> List<Int> {
  var order = List.filled_by(plan.week.showings.size, index => index)
  order.retain(index => plan.week.showings[index].day == day)
  order.sort_by(index => (plan.rota[index].crew, plan.rota[index].from))
  order
}

// Whether another audience is in before the cleaning after this showing is done, for any reason.
pub fn is_too_late(plan: Plan, index: Size) -> Bool {
  require index < plan.slots.size

  // Any other cleaning finds its screen empty throughout.
  claim result or every other in plan.slots {
    other.screen != plan.slots[index].screen
      or other.end <= plan.rota[index].from
      or other.start >= plan.rota[index].until
  }

  (slot, cleaning) = (plan.slots[index], plan.rota[index])
  plan.slots.any(other => {
    other.screen == slot.screen and other.end > slot.end and other.start < cleaning.until
  })
}
