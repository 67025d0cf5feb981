// The state of the interface, and what the manager can do to it. Nothing here uses a port.
import ./calendar { Day, Thursday, Time, days_per_week }
import ./entry { Subject }
import ./fill { Request }
import ./form { Form, Invalid, Label }
import ./identity
import ./neighbors { Neighbors }
import ./plan { Plan }
import ./premieres
import ./promises
import ./suggest { Advice }
import ./week { Film, House, Screen, Showing, Week, is_moved, is_removed }
import ./wording
import ./workable { step_minutes }

const usual_percent_full = 50

pub table Tab | title: Str {
  grid        | "Grid"
  films       | "Films"
  screens     | "Screens"
  crews       | "Crews"
}

// Where the manager is looking. A position is 0 if its list is empty. `column` counts along
// the screen's showings on that day.
pub data Place {
  tab: Tab = :grid,
  day: Day = 0,
  screen: Size = 0,
  column: Size = 0,
  film: Size = 0,
}

pub data Dialog { subject: Subject, form: Form, error: Text = "" }

// The state is copied at every key, so whatever is large is Frozen.
pub type App {
  pub readonly first_date: Thursday,
  pub readonly plan: Frozen<Plan>,
  // The showings that have a flag, in the order that they start.
  pub readonly flagged: Frozen<List<Size>>,
  pub readonly place: Place = Place {},
  // For the selected showing. It's too slow to work out each time that the screen is drawn.
  pub readonly advice: Advice? = none,
  pub dialog: Dialog? = none,
  pub is_showing_help: Bool = false,
  // What came of the last key.
  pub notice: Text = "",
  // How many premieres the last key's change cost. It's apart from the notice, so that no other
  // message can take its place.
  pub readonly lost_premieres: Int = 0,
  // Why the last change isn't saved. It stays until it is.
  pub save_problem: Text = "",
  // How things were before each change, for undo.
  past: List<(Frozen<Week>, Place)> = [],
}
  // Neither is ever out of date.
  claim @flagged == @plan.flagged() and @advice == advice_at(@plan, @place)

  // No change to this week loses sight of the weeks before and after.
  claim every method { @plan.neighbors == old @plan.neighbors }

  // No change but an undo costs a premiere without counting it. `restore` is only a part of one.
  claim every method except [undo, restore] {
    @plan.week == old @plan.week
      or @lost_premieres == premieres.lost_by_change(old @plan.week, @plan.week)
  }

pub fn App.new(first_date: Thursday, take week: Week, take neighbors: Neighbors) -> App {
  claim result.plan.week == old week and result.plan.neighbors == old neighbors

  plan = Frozen.of(Plan.new(week, neighbors))
  App { first_date, flagged: Frozen.of(plan.flagged()), advice: advice_at(plan, Place {}), plan }
}

// The place in this week that's nearest to that one.
fn nearest_place(week: Week, place: Place) -> Place {
  screen = nearest(place.screen, week.screens.size)
  Place {
    ..place,
    screen,
    column: nearest(place.column, week.lineup(place.day, screen).size),
    film: nearest(place.film, week.films.size),
  }
}

fn showing_at(week: Week, place: Place) -> Size? {
  claim if result is some(index) {
    index < week.showings.size
      and week.showings[index].day == place.day
      and week.showings[index].screen == place.screen
  }

  week.lineup(place.day, place.screen).get(place.column)
}

fn advice_at(plan: Plan, place: Place) -> Advice? {
  claim if place.tab == :grid and showing_at(plan.week, place) is some(index) {
    result == suggest.advice(plan, index)
  } else {
    result is none
  }

  if place.tab != :grid { return none }
  suggest.advice(plan, try showing_at(plan.week, place))
}

pub fn App.go_to(edit self, place: Place) {
  claim @plan == old @plan and @past == old @past

  @place = nearest_place(@plan.week, place)
  @advice = advice_at(@plan, @place)
}

fn App.go_to_showing(edit self, index: Size) {
  claim @plan == old @plan and @past == old @past

  showing = @plan.week.showings[index]
  column =
    @plan.week.lineup(showing.day, showing.screen).find(index) else panic("it's in its own lineup")
  @go_to(Place { ..@place, tab: :grid, day: showing.day, screen: showing.screen, column })
}

fn nearest(position: Int, count: Size) -> Size { max(min(position, count - 1), 0) }

pub fn App.move_cursor(edit self, across: Int, down: Int) {
  @go_to(Place {
    ..@place,
    column: max(@place.column + across, 0),
    screen: max(@place.screen + down, 0),
  })
}

pub fn App.selected_showing(self) -> Size? { showing_at(@plan.week, @place) }

// Goes forward or back by a day, and round from one end of the week to the other.
pub fn App.turn_day(edit self, step: Int) {
  @go_to(Place { ..@place, day: (@place.day + step).floor_mod(days_per_week) })
}

fn App.change_to(edit self, take week: Week) {
  claim @plan.week == old week
  claim if old week != old @plan.week {
    @past.size == old @past.size + 1
      and @past[..@past.size - 1] == old @past
      and @past[@past.size - 1].0 == old @plan.week
  }

  if week == @plan.week { return }
  @lost_premieres = premieres.lost_by_change(@plan.week, week)
  @past.push((Frozen.of(@plan.week), @place))
  @restore(week, @place)
}

fn App.restore(edit self, take week: Week, place: Place) {
  claim @plan.week == old week and @past == old @past

  @plan = Frozen.of(Plan.new(week, copy @plan.neighbors))
  @flagged = Frozen.of(@plan.flagged())
  @place = nearest_place(@plan.week, place)
  @advice = advice_at(@plan, @place)
}

pub fn App.undo(edit self) {
  claim if (old @past).last() is some((before, _)) {
    @plan.week == before and @past == (old @past)[..old @past.size - 1]
  } else {
    @plan == old @plan
  }

  (week, place) = @past.pop() else return @say("There's nothing to undo.")
  @restore(week, place)
  @say("Undone.")
}

fn App.say(edit self, notice: Str) { @notice = notice }

pub fn App.clear_notice(edit self) {
  @notice.clear()
  @lost_premieres = 0
}

fn App.open(edit self, subject: Subject) {
  @dialog = Dialog { subject, form: entry.form_for(@plan.week, @first_date, subject) }
}

pub fn App.open_house(edit self) { @open(:house) }

pub fn App.open_copy(edit self) { @open(:copy_day(@place.day)) }

// Why the week can't have a showing yet, with the key to press from this tab.
fn why_no_showings(week: Week, tab: Tab) -> Text? {
  if week.screens.is_empty() { return "Add a screen first: press 3." }
  if not week.films.is_empty() { return none }
  "Add a film first: press {if tab == :films { "a" } else { "2" }}."
}

pub fn App.open_new(edit self) {
  match @place.tab {
    :films => @open(:film(none))
    :screens => @open(:screen(none))
    :crews => {}
    :grid if why_no_showings(@plan.week, @place.tab) is some(refusal) => @say(refusal)
    :grid => @open(:showing(none, @likely_showing()))
  }
}

// A screen usually repeats its film, as soon as it's clean.
fn App.likely_showing(self) -> Showing {
  week = @plan.week
  if week.lineup(@place.day, @place.screen).last() is some(index) {
    last = week.showings[index]
    clean_at = last.start + @plan.rota[index].until - @plan.slots[index].start
    if Time.of(clean_at.round_up(step_minutes)) is some(start) { return Showing { ..last, start } }
  }

  Showing {
    film: @place.film,
    version: :dubbed,
    screen: @place.screen,
    day: @place.day,
    start: week.house.first_start,
    percent_full: usual_percent_full,
  }
}

pub fn App.open_fill(edit self) {
  match @place.tab {
    :screens | :crews => {}
    :grid | :films if why_no_showings(@plan.week, @place.tab) is some(refusal) => @say(refusal)
    :grid => @open(:fill(@likely_fill(promises.first_owed_film(@plan) else 0)))
    :films => @open(:fill(@likely_fill(@place.film)))
  }
}

fn App.likely_fill(self, film: Size) -> Request {
  week = @plan.week
  Request {
    film,
    version: promises.first_owed_version(@plan, film) else :dubbed,
    screen: @place.screen,
    percent_full: usual_percent_full,
    first_day: 0,
    last_day: days_per_week - 1,
    first_start: week.house.first_start,
    last_start: week.house.last_start,
    amount: :owed,
  }
}

// The thing that the cursor is on.
fn App.selection(self) -> Subject? {
  match @place.tab {
    :screens if not @plan.week.screens.is_empty() => :screen(@place.screen)
    :films if not @plan.week.films.is_empty() => :film(@place.film)
    :films | :screens | :crews => none
    :grid => @selected_showing().map(index => :showing(index, @plan.week.showings[index]))
  }
}

pub fn App.open_selection(edit self) { @open(@selection() else return @open_new()) }

pub fn App.delete_selection(edit self) {
  claim if (old @place).tab == :grid and (old self).selected_showing() is some(index) {
    is_removed(old @plan.week, @plan.week, index)
  }

  var week = copy @plan.week
  {
    match @selection() {
      some(:screen(some(index))) => identity.remove_screen(edit week, @plan.neighbors, index)
      some(:film(some(index))) => week.remove_film(index)
      some(:showing(some(index), _)) => week.remove_showing(index)
      else => return
    }
  } catch refusal {
    return @say(refusal.message)
  }

  @change_to(week)
  @say("Deleted. Press u to undo.")
}

// Moves the selected showing a step later, or with -1 earlier.
pub fn App.nudge(edit self, steps: Int) {
  index = @selected_showing() else return
  start = Time.of(@plan.week.showings[index].start + steps * step_minutes)
    else return @say("That would be on another business day. Press e to change the day.")

  @reschedule(index, start) catch refusal { @say(refusal.message) }
}

fn App.reschedule(edit self, index: Size, start: Time) {
  require index < @plan.week.showings.size

  claim fails == (old @plan.week).is_taken(index, start)
  claim if succeeds { is_moved(old @plan.week, @plan.week, index, start) }

  var week = copy @plan.week
  week.change_showing(index, Showing { ..week.showings[index], start })
  @change_to(week)
  @go_to_showing(index)
}

pub fn App.take_suggestion(edit self) {
  // It moves the selected showing to the start that was shown, and nothing else, and that's safe.
  claim if old @advice is some(:move_to(start)) {
    (old self).selected_showing() is some(index)
      and is_moved(old @plan.week, @plan.week, index, start)
      and suggest.is_safe_move(old @plan, @plan, index)
  } else {
    @plan == old @plan
  }

  (some(index), some(:move_to(start))) = (@selected_showing(), @advice)
    else return @say("There's no suggestion here. Press n for the next flag.")

  spec before = @plan
  proof suggest.it_is_not_taken(before, index, start)
  @reschedule(index, start) catch _ {
    prove false  // The panic can't be reached.
    panic("nothing else starts at a workable start")
  }

  proof suggest.taking_it_is_safe(before, @plan, index, start)
  @say("Moved to {calendar.clock_text(start)}. Press n for the next flag, or u to undo.")
}

// Goes round the week's flagged showings in order, from the selected one or else from this day.
pub fn App.go_to_next_flag(edit self) {
  first = @flagged.first() else return @say("Nothing is flagged.")
  slots = @plan.slots
  after = match @selected_showing() {
    some(index) => (slots[index].start, slots[index].screen)
    none => (calendar.minute_of_week(@place.day, calendar.day_opens), -1)
  }

  next = @flagged.first_where(index => (slots[index].start, slots[index].screen) > after) else first
  @go_to_showing(next)
}

// Closes the dialog and makes its change, or else says why not, and returns any field that's wrong.
pub fn App.submit(edit self) -> Label? {
  dialog = try @dialog.take()
  @apply(dialog.subject, dialog.form) catch invalid {
    @dialog = Dialog { ..dialog, error: invalid.message }
    return invalid.label
  }

  none
}

// If this fails, nothing has changed.
fn App.apply(edit self, subject: Subject, form: Form) {
  match subject {
    :screen(index) => @put_screen(index, entry.read_screen(form, @plan.week, index))
    :film(index) => @put_film(index, entry.read_film(form, @plan.week, index))
    :showing(index, _) => @put_showing(index, entry.read_showing(form))
    :house => @put_house(entry.read_house(form))
    :copy_day(from) => @copy_day(from, entry.read_copy(form, from))
    :fill(_) => @fill(entry.read_fill(form))
  }
}

// This and the next two replace what's at a position, or add one if that's none, and go to it.
fn App.put_screen(edit self, index: Size?, screen: Screen) {
  var week = copy @plan.week
  if index is some(at) {
    identity.change_screen(edit week, @plan.neighbors, at, screen)
  } else {
    identity.add_screen(edit week, @plan.neighbors, screen)
  }

  @change_to(week)
  @go_to(Place { ..@place, screen: index else @plan.week.screens.size - 1 })
}

fn App.put_film(edit self, index: Size?, take film: Film) {
  var week = copy @plan.week
  if index is some(at) { week.change_film(at, film) } else { week.add_film(film) }
  @change_to(week)
  @go_to(Place { ..@place, film: index else @plan.week.films.size - 1 })
}

fn App.put_showing(edit self, index: Size?, showing: Showing) {
  var week = copy @plan.week
  {
    if index is some(at) { week.change_showing(at, showing) } else { week.add_showing(showing) }
  } catch refusal {
    fail Invalid { label: :start, message: refusal.message }
  }

  @change_to(week)
  @go_to_showing(index else @plan.week.showings.size - 1)
}

fn App.put_house(edit self, house: House) {
  var week = copy @plan.week
  week.change_house(house)
  @change_to(week)
}

fn App.copy_day(edit self, from: Day, targets: [Day]) {
  var week = copy @plan.week
  for day in targets { week.copy_day(from, day) }
  if week == @plan.week {
    return @say("Nothing changed, since the showings were the same.")
  }

  @change_to(week)
  @say("Copied. Press u to undo.")
}

fn App.fill(edit self, request: Request) {
  require request.film < @plan.week.films.size and request.screen < @plan.week.screens.size

  claim fill.only_adds(old @plan.week, @plan.week, request)
  claim fill.is_harmless(old @plan, @plan)
  claim if request.amount == :owed { fill.stays_within_promise(old @plan, @plan, request) }

  // It's one change, so one undo takes it all back, and there's none to undo if nothing was added.
  claim if @plan.week.showings.size == old @plan.week.showings.size {
    @past == old @past
  } else {
    @past.size == old @past.size + 1 and @past[@past.size - 1].0 == old @plan.week
  }

  first_new = @plan.week.showings.size
  @change_to(fill.filled(@plan, request).week)
  added = List.filled_by(@plan.week.showings.size - first_new, at => first_new + at)
  if added.min_by(index => @plan.slots[index].start) is some(earliest) { @go_to_showing(earliest) }
  @say(
    wording.fill_outcome(@plan, request, added.size, @flagged.count(index => index >= first_new))
  )
}
