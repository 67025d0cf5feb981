// Counts the people in the lobby. An audience waits there for some minutes, until its start.
import ./timeline { Slot }
import ./week { Length }

pub spec fn is_waiting(slot: Slot, arrival_minutes: Int, minute: Int) -> Bool {
  slot.start - arrival_minutes <= minute < slot.start
}

pub spec fn headcount(slots: [Slot], arrival_minutes: Int, minute: Int) -> Int {
  slots.sum(slot => if is_waiting(slot, arrival_minutes, minute) { slot.people } else { 0 })
}

// The most people who are in the lobby in any minute of `from..until`.
pub fn peak(slots: [Slot], arrival_minutes: Length, from: Int, until: Int) -> Int {
  require from < until

  claim every minute in from..until { headcount(slots, arrival_minutes, minute) <= result }
  claim any minute in from..until { headcount(slots, arrival_minutes, minute) == result }

  // A count can overflow, though only with trillions of showings.
  var counts = List.filled(until - from, 0)
  for done, slot in slots {
    invariant every at in 0..counts.size {
      counts[at] == headcount(slots[..done], arrival_minutes, from + at)
    }

    for minute in max(from, slot.start - arrival_minutes)..min(until, slot.start) {
      counts[minute - from] += slot.people
    }
  }

  counts.max() else panic("there's at least a minute")
}

// The most people who are in the lobby while this showing's audience is, counting that audience.
pub fn crowd_at(slots: [Slot], arrival_minutes: Length, index: Size) -> Int {
  require index < slots.size

  spec start = slots[index].start
  claim every minute in start - arrival_minutes..start {
    slots[index].people <= headcount(slots, arrival_minutes, minute) <= result
  }

  claim any minute in start - arrival_minutes..start {
    headcount(slots, arrival_minutes, minute) == result
  }

  peak(slots, arrival_minutes, slots[index].start - arrival_minutes, slots[index].start)
}

pub proof fn wait_together(slots: [Slot], arrival_minutes: Int, minute: Int, a: Size, b: Size) {
  require a < slots.size and b < slots.size and a != b

  claim if is_waiting(slots[a], arrival_minutes, minute)
      and is_waiting(slots[b], arrival_minutes, minute) {
    headcount(slots, arrival_minutes, minute) >= slots[a].people + slots[b].people
  }
}

// Moving one showing adds nobody to the lobby, except while its own audience waits.
pub proof fn one_moves(
  before: [Slot],
  after: [Slot],
  arrival_minutes: Int,
  minute: Int,
  index: Size,
) {
  require index < before.size and after.size == before.size
  require every i in 0..before.size { i == index or after[i] == before[i] }

  claim is_waiting(after[index], arrival_minutes, minute)
    or headcount(after, arrival_minutes, minute) <= headcount(before, arrival_minutes, minute)
}
