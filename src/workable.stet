// Decides whether a start is workable for one showing, with every other left where it is.
import ./clashes { is_clash, stay_apart }
import ./crews { Cleaning }
import ./lobby
import ./timeline { Slot }
import ./week { House }

// Listings go by five minutes.
pub const step_minutes = 5

// An audience that's too large for the lobby by itself has to have it to itself.
pub spec fn has_room_in_lobby(house: House, slots: [Slot], index: Int) -> Bool {
  every minute in slots[index].start - house.arrival_minutes..slots[index].start {
    lobby.headcount(slots, house.arrival_minutes, minute)
      <= max(house.lobby_capacity, slots[index].people)
  }
}

// This showing clashes with nothing, and no two others that were apart with the old rota now clash.
pub spec fn keeps_apart(slots: [Slot], index: Int, old_rota: [Cleaning], rota: [Cleaning]) -> Bool {
  every a in 0..slots.size {
    every b in 0..slots.size {
      if a == index or stay_apart(slots, old_rota, a, b) { stay_apart(slots, rota, a, b) }
    }
  }
}

// `slots` has the showing at the start that's being tried. `old_rota` has the cleanings that the
// others had until now, and whatever it has for this one makes no difference.
pub fn is_workable(house: House, slots: [Slot], index: Size, old_rota: [Cleaning]) -> Bool {
  require index < slots.size and old_rota.size == slots.size

  claim if crews.assign(slots, house.crews) returns new_rota {
    result
      == (has_room_in_lobby(house, slots, index) and keeps_apart(slots, index, old_rota, new_rota))
  }

  // These two are much quicker than assigning the crews again, and rule out most starts.
  if in_the_way(slots, index) is some(other) {
    prove if crews.assign(slots, house.crews) returns any_rota {
      not stay_apart(slots, any_rota, index, other)
    }

    return false
  }

  crowd = lobby.crowd_at(slots, house.arrival_minutes, index)
  if crowd > max(house.lobby_capacity, slots[index].people) { return false }

  rota = crews.assign(slots, house.crews)
  clashes.clash_of(slots, rota, index) is none and not delays_into_clash(slots, old_rota, rota)
}

// Whether a screen is now cleaned too late for a showing that it used to be ready for.
fn delays_into_clash(slots: [Slot], old_rota: [Cleaning], rota: [Cleaning]) -> Bool {
  require old_rota.size == slots.size and rota.size == slots.size

  claim result == any a in 0..slots.size {
    rota[a].until > old_rota[a].until and any b in 0..slots.size {
      stay_apart(slots, old_rota, a, b) and not stay_apart(slots, rota, a, b)
    }
  }

  for delayed in 0..slots.size {
    if rota[delayed].until <= old_rota[delayed].until { continue }
    for other in 0..slots.size {
      if is_clash(slots, rota, delayed, other) and not is_clash(slots, old_rota, delayed, other) {
        return true
      }
    }
  }

  false
}

// A showing that this one would clash with even if a crew were always free.
fn in_the_way(slots: [Slot], index: Size) -> Size? {
  require index < slots.size

  slot = slots[index]
  for at, other in slots {
    if at != index
        and other.screen == slot.screen
        and slot.start < other.end + other.cleaning_minutes
        and other.start < slot.end + slot.cleaning_minutes {
      return at
    }
  }

  none
}
