// Finds the showings that get in each other's way on a screen.
import ./crews { Cleaning }
import ./timeline { Slot }

// Two showings can share a screen if it's clean after one by the time that the other starts.
pub spec fn stay_apart(slots: [Slot], rota: [Cleaning], a: Int, b: Int) -> Bool {
  a == b
    or slots[a].screen != slots[b].screen
    or rota[a].until <= slots[b].start
    or rota[b].until <= slots[a].start
}

pub fn is_clash(slots: [Slot], rota: [Cleaning], a: Size, b: Size) -> Bool {
  require rota.size == slots.size and a < slots.size and b < slots.size

  claim result == not stay_apart(slots, rota, a, b)

  slots[a].screen == slots[b].screen
    and a != b
    and slots[b].start < rota[a].until
    and slots[a].start < rota[b].until
}

// From the mildest to the worst.
pub type Cause = no_free_crew | no_time_to_clean | still_playing

pub data Clash { other: Size, cause: Cause }

// The worst clash that a showing is in.
pub fn clash_of(slots: [Slot], rota: [Cleaning], index: Size) -> Clash? {
  require rota.size == slots.size and index < slots.size

  claim (result is none) == every other in 0..slots.size { stay_apart(slots, rota, index, other) }
  claim if result is some(clash) {
    clash.other < slots.size
      and not stay_apart(slots, rota, index, clash.other)
      and clash.cause == cause_of(slots[index], slots[clash.other])
      and every other in 0..slots.size {
        stay_apart(slots, rota, index, other)
          or Int(cause_of(slots[index], slots[other])) <= Int(clash.cause)
      }
  }

  var worst: Clash? = none
  for other in 0..slots.size {
    if not is_clash(slots, rota, index, other) { continue }
    cause = cause_of(slots[index], slots[other])
    if worst is some(found) and Int(found.cause) >= Int(cause) { continue }
    worst = Clash { other, cause }
  }

  worst
}

fn cause_of(a: Slot, b: Slot) -> Cause {
  claim (result == :still_playing) == (max(a.start, b.start) < min(a.end, b.end))

  // The crews are blamed just when there's time to clean.
  claim (result == :no_free_crew)
    == (a.end + a.cleaning_minutes <= b.start or b.end + b.cleaning_minutes <= a.start)

  (earlier, later) = if a.start <= b.start { (a, b) } else { (b, a) }
  if later.start < earlier.end { return :still_playing }
  if later.start < earlier.end + earlier.cleaning_minutes { return :no_time_to_clean }
  :no_free_crew
}
