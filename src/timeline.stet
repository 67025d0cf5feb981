// Puts all of the week's showings on one line of minutes, so that a late showing and the next
// morning's can be compared like any other two.
import ./calendar
import ./week { Capacity, Length, Showing, Week }

// The line has room for the weeks before and after. Their last showing may have a day of trailers,
// and a film that's a day long.
const first_minute = -calendar.minutes_per_week

pub const last_minute =
  calendar.day_closes + 2 * calendar.minutes_per_week + calendar.minutes_per_day

pub type Minute = Int where first_minute <= it <= last_minute

// What the rules need to know about a showing. Its times are minutes of the week.
pub data Slot {
  screen: Size,
  start: Minute,
  end: Minute,
  cleaning_minutes: Length,
  people: Capacity,
} where start < end

pub spec fn describes(slot: Slot, showing: Showing, week: Week) -> Bool {
  showing.screen < week.screens.size
    and showing.film < week.films.size
    and slot.screen == showing.screen
    and slot.start == showing.day * 24 * 60 + showing.start
    and slot.end == slot.start + week.house.trailer_minutes + week.films[showing.film].minutes
    and slot.cleaning_minutes == week.screens[showing.screen].cleaning_minutes
    and 0 <= slot.people * 100 - week.screens[showing.screen].seats * showing.percent_full < 100
}

// A slot for each showing, in the same order.
pub fn slots_of(week: Week) -> List<Slot> {
  claim result.size == week.showings.size
  claim every i in 0..result.size { describes(result[i], week.showings[i], week) }

  week.showings.map(showing => slot_of(week, showing))
}

pub fn slot_of(week: Week, showing: Showing) -> Slot {
  require showing.screen < week.screens.size and showing.film < week.films.size

  screen = week.screens[showing.screen]
  start = calendar.minute_of_week(showing.day, showing.start)
  Slot {
    screen: showing.screen,
    start,
    end: start + week.house.trailer_minutes + week.films[showing.film].minutes,
    cleaning_minutes: screen.cleaning_minutes,
    people: (screen.seats * showing.percent_full).ceil_div(100),
  }
}
