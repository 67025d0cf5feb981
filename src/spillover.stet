// Puts the showings of the weeks on either side on this week's timeline, since they use the same
// screens, crews and lobby.
import ./calendar { minutes_per_day, minutes_per_week }
import ./identity { same_screens }
import ./neighbors { Neighbors, Side }
import ./timeline { Slot, describes }
import ./week { Screen, Showing, Week }

// Those of their showings that come within a day of the week, on its timeline. No cleaning and no
// wait in the lobby is longer than that, and the rest would slow down every suggestion.
pub fn slots(week: Week, neighbors: Neighbors) -> List<Slot> {
  claim every slot in seen_from(week.screens, neighbors.last_week, :last_week) {
    result.has(slot) or slot.end + 24 * 60 <= 6 * 60
  }

  claim every slot in seen_from(week.screens, neighbors.next_week, :next_week) {
    result.has(slot) or slot.start - 24 * 60 >= latest_close(week)
  }

  (from, until) = (calendar.day_opens - minutes_per_day, latest_close(week) + minutes_per_day)
  seen_from(week.screens, neighbors.last_week, :last_week).filter(slot => slot.end > from)
    + seen_from(week.screens, neighbors.next_week, :next_week).filter(slot => slot.start < until)
}

// Wherever the week's showings are put, every screen could be clean by this minute.
fn latest_close(week: Week) -> Int {
  longest_film = week.films.map(film => film.minutes).max() else 0
  longest_cleaning = week.screens.map(screen => screen.cleaning_minutes).max() else 0
  calendar.day_opens
    + minutes_per_week
    + week.house.trailer_minutes
    + longest_film
    + longest_cleaning
}

// From the open week's first day to that neighbor's.
spec fn days_to(side: Side) -> Int {
  if side == :last_week { -7 } else { 7 }
}

// All of a neighbor's showings, by our minutes and screens. One on a screen that we don't have
// still needs a crew and the lobby. Each such screen gets its own number, past the end of ours, so
// that it isn't taken for one of ours or for another of theirs.
pub fn seen_from(screens: [Screen], other: Week, side: Side) -> List<Slot> {
  spec theirs = timeline.slots_of(other)
  claim result.size == other.showings.size
  claim every i in 0..result.size {
    result[i].start == theirs[i].start + days_to(side) * 24 * 60
      and result[i].end == theirs[i].end + days_to(side) * 24 * 60
      and result[i].cleaning_minutes == theirs[i].cleaning_minutes
      and result[i].people == theirs[i].people
      and result[i].screen
        == (same_screens(screens, other.screens, side)[theirs[i].screen]
          else (screens.size + theirs[i].screen))
  }

  ours = same_screens(screens, other.screens, side)
  timeline.slots_of(other).map(slot => Slot {
    ..slot,
    screen: ours[slot.screen] else (screens.size + slot.screen),
    start: slot.start + side.offset * minutes_per_week,
    end: slot.end + side.offset * minutes_per_week,
  })
}

// From a showing's start until its screen could be clean.
spec fn turnaround(week: Week, showing: Showing) -> Int {
  week.house.trailer_minutes
    + week.films[showing.film].minutes
    + week.screens[showing.screen].cleaning_minutes
}

// That neighbor has a showing at this position, and it's on this screen of ours.
pub spec fn is_on_screen(
  week: Week,
  neighbors: Neighbors,
  side: Side,
  at: Size,
  screen: Size,
) -> Bool {
  other = neighbors.on(side)
  at < other.showings.size
    and same_screens(week.screens, other.screens, side)[other.showings[at].screen] == screen
}

// Whichever starts first, ours or that neighbor's, there's time for it to end and be cleaned after.
pub spec fn leaves_time(
  week: Week,
  ours: Showing,
  neighbors: Neighbors,
  side: Side,
  at: Size,
) -> Bool {
  other = neighbors.on(side)
  theirs = other.showings[at]
  gap = ((days_to(side) + theirs.day - ours.day) * 24 * 60) + theirs.start - ours.start
  gap >= turnaround(week, ours) or -gap >= turnaround(other, theirs)
}

// A showing that's clear of the neighbors' slots on the timeline leaves time for any of their
// showings on its screen, even one that was too far off to get a slot.
pub proof fn slots_are_enough(
  week: Week,
  ours: Showing,
  neighbors: Neighbors,
  side: Side,
  at: Size,
) {
  require ours.film < week.films.size and ours.screen < week.screens.size
  require is_on_screen(week, neighbors, side, at, ours.screen)

  spec slot = timeline.slot_of(week, ours)

  require every theirs in slots(week, neighbors) {
    theirs.screen != slot.screen
      or slot.end + slot.cleaning_minutes <= theirs.start
      or theirs.end + theirs.cleaning_minutes <= slot.start
  }

  claim leaves_time(week, ours, neighbors, side, at)
}
