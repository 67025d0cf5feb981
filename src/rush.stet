// Searches for an order in which the crews get every screen ready in time. It takes one rush at a
// time, which lasts until all the crews are free and no screen is waiting.
import ./timeline { Slot }

// There can be far too many orders to try them all. This many steps is enough for every order of
// five screens, and finds one for nearly every rush in a cinema of sixteen.
const max_steps = 500

spec fn are_slots(indexes: [Int], slots: [Slot]) -> Bool {
  every index in indexes { 0 <= index < slots.size }
}

// `dirty` has the slots that are left to clean, and the film that ends first is last.
pub fn is_lull(dirty: [Int], slots: [Slot], free_at: [Int]) -> Bool {
  proved require are_slots(dirty, slots)

  next = dirty.last() else return true
  free_at.all(minute => minute <= slots[next].end)
}

// A way to go on, once `depth` slots have been cleaned: by the one at this position of those left.
data Step { depth: Size, at: Size }

// A step that has been taken, and what's needed to take it back.
data Taken { index: Int, at: Size, crew: Size, was_free_at: Int }

// From one lull to the next, the order in which the crew that's free first should take the slots.
// It's none if no order was found that has them all ready when they're needed.
pub fn order_in_time(dirty: [Int], slots: [Slot], needed_at: [Int], crews: Size) -> List<Int>? {
  proved require are_slots(dirty, slots) and needed_at.size == slots.size and crews > 0

  claim never panics

  // These are changed in place and put back, since a copy for each step is several times slower.
  var left = copy dirty.last_items(max_steps), free_at = List.filled(crews, Int.min_value())
  var taken = List<Taken>()
  var steps = next_steps(left, slots, needed_at, Int.min_value(), 0)
  spec total = left.size
  for count in 1..max_steps {
    spec latest = timeline.last_minute + count * 24 * 60

    invariant free_at.size == crews
    invariant can_go_back(taken, left, slots, free_at, total, latest)
    invariant every each in steps { each.depth + each.at < total }

    step = try steps.pop()
    while taken.size > step.depth and taken.pop() is some(last) {
      invariant free_at.size == crews
      invariant can_go_back(taken, left, slots, free_at, total, latest)

      left.insert(last.at, last.index)
      free_at[last.crew] = last.was_free_at
    }

    prove taken.size <= step.depth and step.at < left.size
    (crew, index) = (first_free(free_at), left.remove(step.at))
    taken.push(Taken { index, at: step.at, crew, was_free_at: free_at[crew] })
    free_at[crew] = clean_at(slots[index], free_at[crew])
    if is_lull(left, slots, free_at) { return taken.map(each => each.index) }
    steps.append(next_steps(left, slots, needed_at, free_at[first_free(free_at)], taken.size))
  }

  none
}

// Each slot is either taken or left, and every position and minute is in range.
spec fn can_go_back(
  taken: [Taken],
  left: [Int],
  slots: [Slot],
  free_at: [Int],
  total: Int,
  latest: Int,
) -> Bool {
  taken.size + left.size == total
    and are_slots(left, slots)
    and (every minute in free_at { minute <= latest })
    and every depth, each in taken {
      0 <= each.index < slots.size
        and depth + each.at < total
        and each.crew < free_at.size
        and each.was_free_at <= latest
    }
}

fn first_free(free_at: [Int]) -> Size {
  free_at.find_min_by(minute => minute) else panic("there's a crew")
}

// The ways for a crew that's free now to go on by one screen, with the likeliest last. There are
// none once a screen can no longer be ready in time.
fn next_steps(left: [Int], slots: [Slot], needed_at: [Int], now: Int, depth: Size) -> List<Step> {
  proved require are_slots(left, slots) and needed_at.size == slots.size

  claim every each in result { each.depth == depth and each.at < left.size }

  // It never helps to wait for one screen for so long that another could have been done.
  var choices = List<Size>(), first_done = Int.max_value()
  for at, index in reverse left {
    invariant every each in choices { each < left.size }

    if slots[index].end >= first_done { break }
    if clean_at(slots[index], now) > needed_at[index] { return [] }
    first_done = min(first_done, clean_at(slots[index], now))
    choices.push(at)
  }

  choices.sort_by(at => (max(now, slots[left[at]].end), needed_at[left[at]]))
  choices.reversed().map(at => Step { depth, at })
}

fn clean_at(slot: Slot, free_at: Int) -> Int { max(free_at, slot.end) + slot.cleaning_minutes }
