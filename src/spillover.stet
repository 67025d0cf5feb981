// Puts the showings of the weeks on either side on this week's timeline, since they use the same
// screens, crews and lobby.
import ./calendar { minutes_per_day, minutes_per_week }
import ./identity { same_screens }
import ./neighbors { Neighbors, Side }
import ./timeline { Slot }
import ./week { Screen, Week }

// Those of their showings that come within a day of the week, on its timeline. No cleaning and no
// wait in the lobby is longer than that, and the rest would slow down every suggestion.
pub fn slots(week: Week, neighbors: Neighbors) -> List<Slot> {
  claim every slot in seen_from(week.screens, neighbors.last_week, :last_week) {
    result.has(slot) or slot.end + 24 * 60 <= 6 * 60
  }

  claim every slot in seen_from(week.screens, neighbors.next_week, :next_week) {
    result.has(slot) or slot.start - 24 * 60 >= latest_close(week)
  }

  (from, until) = (calendar.day_opens - minutes_per_day, latest_close(week) + minutes_per_day)
  seen_from(week.screens, neighbors.last_week, :last_week).filter(slot => slot.end > from)
    + seen_from(week.screens, neighbors.next_week, :next_week).filter(slot => slot.start < until)
}

// Wherever the week's showings are put, every screen could be clean by this minute.
fn latest_close(week: Week) -> Int {
  longest_film = week.films.map(film => film.minutes).max() else 0
  longest_cleaning = week.screens.map(screen => screen.cleaning_minutes).max() else 0
  calendar.day_opens
    + minutes_per_week
    + week.house.trailer_minutes
    + longest_film
    + longest_cleaning
}

// From the open week's first day to that neighbor's.
pub spec fn days_to(side: Side) -> Int {
  if side == :last_week { -7 } else { 7 }
}

// All of a neighbor's showings, by our minutes and screens. One on a screen that we don't have
// still needs a crew and the lobby. Each such screen gets its own number, past the end of ours, so
// that it isn't taken for one of ours or for another of theirs.
pub fn seen_from(screens: [Screen], other: Week, side: Side) -> List<Slot> {
  spec theirs = timeline.slots_of(other)
  claim result.size == other.showings.size
  claim every i in 0..result.size {
    result[i].start == theirs[i].start + days_to(side) * 24 * 60
      and result[i].end == theirs[i].end + days_to(side) * 24 * 60
      and result[i].cleaning_minutes == theirs[i].cleaning_minutes
      and result[i].people == theirs[i].people
      and result[i].screen
        == (same_screens(screens, other.screens, side)[theirs[i].screen]
          else (screens.size + theirs[i].screen))
  }

  ours = same_screens(screens, other.screens, side)
  timeline.slots_of(other).map(slot => Slot {
    ..slot,
    screen: ours[slot.screen] else (screens.size + slot.screen),
    start: slot.start + side.offset * minutes_per_week,
    end: slot.end + side.offset * minutes_per_week,
  })
}
