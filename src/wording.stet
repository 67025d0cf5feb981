// The sentences that are put together from a plan: a showing's details, what's said about
// premieres, and what came of a fill.
import extra/tui
import ./calendar { Day, Thursday, Time, clock_text, short_date }
import ./clashes { Clash }
import ./fill { Request }
import ./names
import ./plan { Plan }
import ./promises
import ./suggest { Advice }

pub fn span(from: Int, until: Int) -> Text { "{clock_text(from)}-{clock_text(until)}" }

// Such as "Sala 1, Thu 14 00:30 (early Fri 15): Río Bravo, DOB".
pub fn headline(plan: Plan, first_date: Thursday, index: Size, columns: Size) -> Text {
  require index < plan.week.showings.size

  showing = plan.week.showings[index]
  film = plan.week.films[showing.film]
  when = day_and_time(first_date, showing.day, showing.start)
  (middle, end) = (", {when}: ", ", {showing.version.code}")

  // Each name has half of the room, and any that the other leaves.
  room = columns - middle.size - end.size
  screen = names.shortened(
    plan.week.screens[showing.screen].name,
    max(room / 2, room - tui.display_width(film.title)),
  )
  "{screen}{middle}{names.shortened(film.title, room - tui.display_width(screen))}{end}"
}

fn day_and_time(first_date: Thursday, day: Day, start: Time) -> Text {
  spec business = calendar.business_date(first_date, day)
  claim if start < 24 * 60 { result == "{short_date(business)} {clock_text(start)}" }
  claim if start >= 24 * 60 and business.plus_days(1) is some(next) {
    result == "{short_date(business)} {clock_text(start)} (early {short_date(next)})"
  }

  when = "{short_date(calendar.business_date(first_date, day))} {clock_text(start)}"
  if not calendar.is_after_midnight(start) { return when }
  "{when} (early {short_date(calendar.start_date(first_date, day, start))})"
}

pub fn timings(plan: Plan, index: Size) -> Text {
  (slot, cleaning) = (plan.slots[index], plan.rota[index])
  film = span(slot.start + plan.week.house.trailer_minutes, slot.end)
  crew = "Crew {cleaning.crew + 1} cleans {span(cleaning.from, cleaning.until)}"
  "Film {film} after trailers. {crew}. {slot.people} expected."
}

pub fn clash(plan: Plan, index: Size, found: Clash) -> Text {
  (earlier, later) = if plan.slots[index].start < plan.slots[found.other].start {
    (index, found.other)
  } else {
    (found.other, index)
  }

  (first, next) = (plan.slots[earlier], clock_text(plan.slots[later].start))
  is_last_weeks = earlier >= plan.week.showings.size
  is_next_weeks = later >= plan.week.showings.size
  the_next = if is_next_weeks { "next week's" } else { "the next" }
  match found.cause {
    :still_playing => {
      whose = if is_last_weeks { "last week's" } else { "the" }
      "Overlap: {whose} {clock_text(first.start)} plays until {clock_text(first.end)}, and {the_next} starts at {next}."
    }
    :no_time_to_clean => {
      which = if is_last_weeks { "last week's" } else { "it" }
      "No time to clean: {which} takes {span(first.end, first.end + first.cleaning_minutes)}, and {the_next} starts at {next}."
    }
    :no_free_crew => {
      what = if is_last_weeks { "clean last week's" } else { "clean" }
      whose = if is_next_weeks { "next week's" } else { "the" }
      "No free crew: none can {what} until {clock_text(plan.rota[earlier].from)}, too late for {whose} {next}."
    }
  }
}

pub fn crowd(plan: Plan, index: Size, people: Int) -> Text {
  who = if people > plan.slots[index].people { "arrive together" } else { "come for this alone" }
  "Lobby: {people} people {who}, and it holds {plan.week.house.lobby_capacity}."
}

pub fn advice(plan: Plan, index: Size, found: Advice) -> Text {
  match found {
    :move_to(start) => {
      shift = start - plan.week.showings[index].start
      direction = if shift > 0 { "later" } else { "earlier" }
      "Nearest workable start: {clock_text(start)}, {shift.abs()} min {direction}. Press s to take it."
    }
    :no_workable_start => {
      hours = span(plan.week.house.first_start, plan.week.house.last_start)
      "No start in {hours} works for this one. Move or delete another."
    }
    :audience_too_large => "No other start would help."
  }
}

// Such as "Includes 2 premieres from Wed 13 Jan."
pub fn premieres_included(first_date: Thursday, count: Int) -> Text {
  wednesday = first_date.plus_days(-1) else panic("a week isn't at the calendar's start")
  "Includes {count.with_noun("premiere", "premieres")} from {calendar.long_date(wednesday)}."
}

pub fn premiere_warning(count: Int) -> Text {
  "Careful: {count.with_noun("premiere no longer counts", "premieres no longer count")}."
}

// What came of a fill, given the plan that it left. With the largest numbers, it takes 79 columns.
pub fn fill_outcome(plan: Plan, request: Request, added: Size, flagged: Size) -> Text {
  owed = promises.progress(plan, request.film, request.version).missing()
  if added == 0 {
    if not fill.wants_more(plan, request) {
      return "Added 0: nothing is owed in that film and version."
    }

    return "Added 0: there's no room in those days and hours. {owed} still owed."
  }

  flags = if flagged > 0 { " ({flagged} flagged)" } else { "" }
  room = if request.amount == :owed and owed > 0 { ", no room for more" } else { "" }
  "Added {added}{flags}; {owed} still owed{room}. Press u to undo."
}
