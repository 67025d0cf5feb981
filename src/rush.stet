// Searches for an order in which the crews get every screen ready in time. It takes one rush at a
// time, which lasts until all the crews are free and no screen is waiting.
import ./timeline { Slot }

// There can be far too many orders to try them all. This many steps is enough for every order of
// five screens, and finds one for nearly every rush in a cinema of sixteen.
const max_steps = 500

spec fn are_slots(indexes: [Int], slots: [Slot]) -> Bool {
  every index in indexes { 0 <= index < slots.size }
}

// `dirty` has the slots that are left to clean, and the film that ends first is last.
pub fn is_lull(dirty: [Int], slots: [Slot], free_at: [Int]) -> Bool {
  proved require are_slots(dirty, slots)

  next = dirty.last() else return true
  free_at.all(minute => minute <= slots[next].end)
}

// The slots that have been cleaned so far, in order, and how that leaves the others and the crews.
type Attempt { order: List<Int>, dirty: List<Int>, free_at: List<Int> }
  claim not @free_at.is_empty()
  claim every minute in @free_at { minute <= timeline.last_minute + @order.size * 24 * 60 }

// From one lull to the next, the order in which the crew that's free first should take the slots.
// It's none if no order was found that has them all ready when they're needed.
pub fn order_in_time(dirty: [Int], slots: [Slot], needed_at: [Int], crews: Size) -> List<Int>? {
  proved require are_slots(dirty, slots) and needed_at.size == slots.size and crews > 0

  var attempts: List<Attempt> = [
    Attempt {
      order: [],
      dirty: copy dirty.last_items(max_steps),
      free_at: List.filled(crews, Int.min_value()),
    },
  ]

  for step in 0..max_steps {
    attempt = try attempts.pop()
    if step > 0 and is_lull(attempt.dirty, slots, attempt.free_at) { return attempt.order }
    attempts.append(next_steps(attempt, slots, needed_at))
  }

  none
}

// The ways to go on by one screen, with the likeliest last. There are none once a screen can no
// longer be ready in time.
fn next_steps(attempt: Attempt, slots: [Slot], needed_at: [Int]) -> List<Attempt> {
  proved require are_slots(attempt.dirty, slots) and needed_at.size == slots.size

  claim every each in result { are_slots(each.dirty, slots) }

  crew = attempt.free_at.find_min_by(minute => minute) else panic("there's a crew")
  now = attempt.free_at[crew]

  // It never helps to wait for one screen for so long that another could have been done.
  var choices = List<Size>(), first_done = Int.max_value()
  for at, index in reverse attempt.dirty {
    if slots[index].end >= first_done { break }
    if clean_at(slots[index], now) > needed_at[index] { return [] }
    first_done = min(first_done, clean_at(slots[index], now))
    choices.push(at)
  }

  choices.sort_by(at => (max(now, slots[attempt.dirty[at]].end), needed_at[attempt.dirty[at]]))
  choices.reversed().map(at => {
    var next = copy attempt
    index = next.dirty.remove(at)
    next.order.push(index)
    next.free_at[crew] = clean_at(slots[index], now)
    next
  })
}

fn clean_at(slot: Slot, free_at: Int) -> Int { max(free_at, slot.end) + slot.cleaning_minutes }
