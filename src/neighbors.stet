// The weeks before and after, whose showings use the same screens, crews and lobby as this one's.
import ./calendar { minutes_per_day, minutes_per_week }
import ./timeline { Slot }
import ./week { Screen, Week }

// A week that has no file is empty.
pub data Neighbors { before: Week = Week.new(), after: Week = Week.new() }

// No cleaning and no wait in the lobby is longer than a day, so a showing that ended a day before
// this week opened is of no concern to it.
const long_ago = calendar.day_opens - minutes_per_day

// Which week a neighbor is, counting from this one.
pub type Side = Int where it == -1 or it == 1

// Their showings, on the timeline of a week that has these screens.
pub fn Neighbors.slots(self, screens: [Screen]) -> List<Slot> {
  claim every slot in seen_from(screens, @before, -1) {
    result.has(slot) or slot.end + 24 * 60 <= 6 * 60
  }

  claim every slot in seen_from(screens, @after, 1) { result.has(slot) }

  seen_from(screens, @before, -1).filter(slot => slot.end > long_ago)
    + seen_from(screens, @after, 1)
}

pub fn seen_from(screens: [Screen], other: Week, side: Side) -> List<Slot> {
  spec theirs = timeline.slots_of(other)
  claim result.size == other.showings.size
  claim every i in 0..result.size {
    result[i].start == theirs[i].start + side * 7 * 24 * 60
      and result[i].end == theirs[i].end + side * 7 * 24 * 60
      and result[i].cleaning_minutes == theirs[i].cleaning_minutes
      and result[i].people == theirs[i].people
      and result[i].screen == same_screen(screens, other.screens, theirs[i].screen)
  }

  timeline.slots_of(other).map(slot => Slot {
    ..slot,
    screen: same_screen(screens, other.screens, slot.screen),
    start: slot.start + side * minutes_per_week,
    end: slot.end + side * minutes_per_week,
  })
}

// Which of our screens is the one at this position in another week. It's the one with its name, or
// else one in the same position that has been renamed. If there's none, it's past the end of ours.
pub fn same_screen(ours: [Screen], theirs: [Screen], at: Size) -> Size {
  require at < theirs.size

  claim if ours.any(screen => screen.name == theirs[at].name) {
    result < ours.size and ours[result].name == theirs[at].name
  }

  if ours.find_where(screen => screen.name == theirs[at].name) is some(found) { return found }
  if at < ours.size and theirs.all(screen => screen.name != ours[at].name) { return at }
  ours.size + at
}
