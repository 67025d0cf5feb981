// A week, and all that the grid works out from it.
import ./clashes { Clash, stay_apart }
import ./crews { Cleaning }
import ./lobby
import ./neighbors { Neighbors }
import ./spillover
import ./timeline { Slot }
import ./week { Week }

// Each list has an item for each of the week's showings, and then for those of its neighbors.
pub type Plan {
  pub readonly week: Week,
  pub readonly neighbors: Neighbors,
  pub readonly slots: List<Slot>,
  pub readonly rota: List<Cleaning>,
}
  claim @slots.size >= @week.showings.size and @rota.size == @slots.size
  claim @slots == timeline.slots_of(@week) + spillover.slots(@week, @neighbors)
  claim @rota == crews.assign(@slots, @week.house.crews)

pub fn Plan.new(take week: Week, take neighbors: Neighbors = Neighbors {}) -> Plan {
  claim result.week == old week and result.neighbors == old neighbors
  claim terminates
  claim never panics

  slots = timeline.slots_of(week) + spillover.slots(week, neighbors)
  rota = crews.assign(slots, week.house.crews)
  Plan { week, neighbors, slots, rota }
}

// What's wrong with a showing. `crowd` is the most people in the lobby, if that's too many.
pub data Flags { clash: Clash?, crowd: Int? }

pub fn Flags.is_clear(self) -> Bool { @clash is none and @crowd is none }

// Whenever a crew might begin to clean after the first and be done by the second, it has other
// work.
spec fn no_crew_has_time(plan: Plan, first: Int, second: Int) -> Bool {
  needs = plan.slots[first].cleaning_minutes
  every crew in 0..plan.week.house.crews {
    every minute in plan.slots[first].end..=plan.slots[second].start - needs {
      crews.is_busy(plan.rota, crew, first, minute, minute + needs)
    }
  }
}

pub fn Plan.flags(self, index: Size) -> Flags {
  require index < @slots.size

  spec house = @week.house
  claim (result.clash is none)
    == every other in 0..@slots.size { stay_apart(@slots, @rota, index, other) }

  claim result.clash == clashes.clash_of(@slots, @rota, index)

  // A manager is never sent to mend a clash that an idle crew could have prevented.
  claim if result.clash is some(clash) {
    no_crew_has_time(self, index, clash.other) and no_crew_has_time(self, clash.other, index)
  }

  claim if result.crowd is some(people) {
    people == lobby.crowd_at(@slots, house.arrival_minutes, index)
  }

  claim (result.crowd is none)
    == every minute in @slots[index].start - house.arrival_minutes..@slots[index].start {
      lobby.headcount(@slots, house.arrival_minutes, minute) <= house.lobby_capacity
    }

  crowd = lobby.crowd_at(@slots, @week.house.arrival_minutes, index)
  Flags {
    clash: clashes.clash_of(@slots, @rota, index),
    crowd: if crowd > @week.house.lobby_capacity { crowd } else { none },
  }
}

// The positions of the week's own showings that have a flag, in the order that they start.
pub fn Plan.flagged(self) -> List<Size> {
  claim terminates
  claim never panics except [lobby.peak]
  claim every index in 0..@week.showings.size {
    result.has(index) == (@flags(index).clash is not none or @flags(index).crowd is not none)
  }

  var found = List<Size>()
  for index in 0..@week.showings.size {
    // The proof is far quicker with this.
    invariant every done in 0..@week.showings.size {
      found.has(done) == (done < index and not @flags(done).is_clear())
    }

    if not @flags(index).is_clear() { found.push(index) }
  }

  found.sorted_by(index => (@slots[index].start, @slots[index].screen))
}
