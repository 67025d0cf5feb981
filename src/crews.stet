// Gives each showing a crew to clean up after it.
import ./rush
import ./timeline { Slot }
import ./week { Capacity }

// Crews are numbered from 0. The crew is free again at `until`.
pub data Cleaning { crew: Size, from: Int, until: Int }

// Holds a showing's place in a rota until it has been given a crew.
pub const unassigned = Cleaning { crew: 0, from: 0, until: 0 }

// One of the crews cleans for as long as the screen needs, once the film is over.
pub spec fn cleans(cleaning: Cleaning, slot: Slot, crews: Int) -> Bool {
  cleaning.crew < crews
    and cleaning.from >= slot.end
    and cleaning.until == cleaning.from + slot.cleaning_minutes
}

pub spec fn can_both_be_done(a: Cleaning, b: Cleaning) -> Bool {
  a.crew != b.crew or a.until <= b.from or b.until <= a.from
}

// Every showing is cleaned up after, and no crew is in two places at once.
pub spec fn is_sound(rota: [Cleaning], slots: [Slot], crews: Int) -> Bool {
  rota.size == slots.size
    and (every i in 0..slots.size { cleans(rota[i], slots[i], crews) })
    and every i in 0..slots.size {
      every j in 0..slots.size { i == j or can_both_be_done(rota[i], rota[j]) }
    }
}

// At some point in `from..until`, the crew is cleaning after a showing other than this one.
pub spec fn is_busy(rota: [Cleaning], crew: Int, apart_from: Int, from: Int, until: Int) -> Bool {
  any j in 0..rota.size {
    j != apart_from and rota[j].crew == crew and max(from, rota[j].from) < min(until, rota[j].until)
  }
}

// No screen waits for its cleaning while any crew has a gap that's long enough to do it sooner.
pub spec fn is_prompt(rota: [Cleaning], slots: [Slot], crews: Int) -> Bool {
  rota.size == slots.size and every i in 0..slots.size {
    every crew in 0..crews { has_no_gap(rota, crew, i, slots[i], rota[i].from) }
  }
}

// The crew couldn't begin to clean after this showing before that minute, and do its other work.
pub spec fn has_no_gap(rota: [Cleaning], crew: Int, index: Int, slot: Slot, before: Int) -> Bool {
  every minute in slot.end..before {
    is_busy(rota, crew, index, minute, minute + slot.cleaning_minutes)
  }
}

// Returns a cleaning for each slot, in the same order. The crew that has been free the longest goes
// next. It follows an order that has every screen of the rush ready in time, or if none was found,
// takes the dirty screen that's needed soonest.
pub fn assign(slots: [Slot], crews: Capacity) -> List<Cleaning> {
  claim is_sound(result, slots, crews)
  claim is_prompt(result, slots, crews)
  claim terminates
  claim never panics

  needed_at = next_starts(slots)
  var rota = List.filled(slots.size, unassigned)
  var free_at = List.filled(min(crews, slots.size), Int.min_value())

  // The film that ends first is last. Ties don't depend on the order in which showings were
  // entered.
  var dirty = List.filled_by(slots.size, i => i)
  dirty.sort_by(i => (-slots[i].end, -slots[i].screen, -slots[i].start))

  // What's left of the order for this rush, with the next screen last.
  var planned = List<Int>()
  while not dirty.is_empty() {
    invariant every i in 0..slots.size {
      dirty.has(i)
        or (cleans(rota[i], slots[i], free_at.size) and rota[i].until <= free_at[rota[i].crew])
    }

    invariant every i in 0..slots.size {
      every j in 0..slots.size {
        i == j or dirty.has(i) or dirty.has(j) or can_both_be_done(rota[i], rota[j])
      }
    }

    invariant dirty.size <= slots.size
    invariant every minute in free_at {
      minute <= timeline.last_minute + (slots.size - dirty.size) * 24 * 60
    }

    invariant ends_first_last(dirty, slots)
    invariant dirty.all_distinct(i => i)
    invariant every i in dirty { rota[i].from == rota[i].until }

    // If there are more crews than showings, there's always one that hasn't begun.
    invariant free_at.size == crews or free_at.count(each => each == Int.min_value()) >= dirty.size

    invariant every i in dirty {
      every each in 0..free_at.size { has_no_gap(rota, each, i, slots[i], free_at[each]) }
    }

    invariant every i in 0..slots.size {
      dirty.has(i) or every each in 0..crews { has_no_gap(rota, each, i, slots[i], rota[i].from) }
    }

    if rush.is_lull(dirty, slots, free_at) {
      planned = (rush.order_in_time(dirty, slots, needed_at, free_at.size) else []).reversed()
    }

    crew = free_at.find_min_by(minute => minute) else panic("there's a crew")
    next = dirty.remove(next_for_crew(dirty, slots, needed_at, free_at[crew], planned.pop()))
    from = max(free_at[crew], slots[next].end)
    rota[next] = Cleaning { crew, from, until: from + slots[next].cleaning_minutes }
    free_at[crew] = rota[next].until
  }

  rota
}

spec fn ends_first_last(dirty: [Int], slots: [Slot]) -> Bool {
  (every index in dirty { 0 <= index < slots.size }) and every a in 0..dirty.size {
    every b in a..dirty.size { slots[dirty[b]].end <= slots[dirty[a]].end }
  }
}

spec fn fits(slot: Slot, from: Int, until: Int) -> Bool {
  max(from, slot.end) + slot.cleaning_minutes <= until
}

// The position in `dirty` of the screen for a crew that's free at this minute. It doesn't stand
// waiting for one if it could do another in the meantime.
fn next_for_crew(
  dirty: [Int],
  slots: [Slot],
  needed_at: [Int],
  free_at: Int,
  planned: Int?,
) -> Size {
  require not dirty.is_empty()

  proved require ends_first_last(dirty, slots)

  claim result < dirty.size
  claim every index in dirty { not fits(slots[index], free_at, slots[dirty[result]].end) }

  var chosen = if planned is some(index)
      and dirty.find_last_where(each => each == index) is some(at) {
    at
  } else {
    most_urgent(dirty, slots, needed_at, free_at)
  }

  loop {
    decreases slots[dirty[chosen]].end - Int.min_value()

    chosen =
      fits_between(dirty, slots, needed_at, free_at, slots[dirty[chosen]].end) else return chosen
  }
}

// The position of the screen that's needed soonest, of those that can be cleaned in this gap.
fn fits_between(dirty: [Int], slots: [Slot], needed_at: [Int], from: Int, until: Int) -> Size? {
  proved require ends_first_last(dirty, slots)

  claim if result is some(at) { at < dirty.size and fits(slots[dirty[at]], from, until) }
  claim (result is none) == every index in dirty { not fits(slots[index], from, until) }

  if until <= from { return none }
  var best: Size? = none
  for at, index in reverse dirty {
    if slots[index].end >= until { break }
    if max(from, slots[index].end) + slots[index].cleaning_minutes > until { continue }
    if best is some(found) and needed_at[dirty[found]] <= needed_at[index] { continue }
    best = at
  }

  best
}

// The position of the screen that matters most. If no film is over by the time that the crew is
// free, it waits for the first to end.
fn most_urgent(dirty: [Int], slots: [Slot], needed_at: [Int], free_at: Int) -> Size {
  require not dirty.is_empty()

  var best = dirty.size - 1
  now = max(free_at, slots[dirty[best]].end)
  for at, index in reverse dirty {
    if slots[index].end > now { break }
    if needed_at[index] < needed_at[dirty[best]] { best = at }
  }

  // It holds off for a film that's about to end, if that's what gets both screens ready in time.
  (ready, ready_due) = (slots[dirty[best]], needed_at[dirty[best]])
  busy_until = now + ready.cleaning_minutes
  for at, index in reverse dirty {
    (coming, due) = (slots[index], needed_at[index])
    if coming.end >= busy_until { break }
    if coming.end <= now { continue }
    clean_at = coming.end + coming.cleaning_minutes
    would_be_late = busy_until + coming.cleaning_minutes > due
    if would_be_late and clean_at <= due and clean_at + ready.cleaning_minutes <= ready_due {
      return at
    }
  }

  best
}

// The next start on each slot's screen that leaves time to clean. No crew can help one that's
// sooner, and a screen's last is never needed.
fn next_starts(slots: [Slot]) -> List<Int> {
  claim result.size == slots.size

  var order = List.filled_by(slots.size, i => i)
  order.sort_by(i => (slots[i].screen, slots[i].start))

  var starts = List.filled(slots.size, Int.max_value())
  for at, earlier in order {
    for later in order[at + 1..] {
      if slots[later].screen != slots[earlier].screen { break }
      if slots[later].start < slots[earlier].end + slots[earlier].cleaning_minutes { continue }
      starts[earlier] = slots[later].start
      break
    }
  }

  starts
}
