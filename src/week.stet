// One week's program, as the manager entered it. Everything else is worked out from this.
import json { Json }
import ./calendar { Day, Time }

pub type Name = Text where not it.is_blank(), "can't be blank"
pub type Minutes = Int where 0 <= it <= calendar.minutes_per_day
pub type Length = Int where 1 <= it <= calendar.minutes_per_day
pub type Percent = Int where 1 <= it <= 100

// No cinema comes near this many seats, crews or showings of a film.
pub const max_count = 99_999
pub type Count = Int where 0 <= it <= max_count
pub type Capacity = Int where 1 <= it <= max_count

// The codes are the ones that Mexican listings use.
pub table Version | code: Str | title: Str {
  dubbed          | "DOB"     | "Dubbed"
  subtitled       | "SUB"     | "Subtitled"
  spanish         | "ESP"     | "In Spanish"
}

// How many showings in each version the distributor was promised.
pub data Promise { dubbed: Count = 0, subtitled: Count = 0, spanish: Count = 0 }

pub fn Promise.in_version(self, version: Version) -> Size {
  match version {
    :dubbed => @dubbed
    :subtitled => @subtitled
    :spanish => @spanish
  }
}

pub data Film { title: Name, minutes: Length, promise: Promise = Promise {} }
pub type ScreenId = u32

// Who a screen is, whatever it's called. `name` is the one that it had when this was written, which
// gives away an edit by hand. The weeks on either side may know it by other ids.
pub data Identity {
  name: Name,
  id: ScreenId,
  last_week: ScreenId? = none,
  next_week: ScreenId? = none,
}

pub data Screen {
  name: Name,
  seats: Capacity,
  cleaning_minutes: Length,
  identity: Identity? = none,
}

// `film` and `screen` are positions in the week's lists. The trailers begin at `start`.
pub data Showing {
  film: Size,
  version: Version,
  screen: Size,
  day: Day,
  start: Time,
  percent_full: Percent,
}

pub data House {
  trailer_minutes: Minutes = 15,
  crews: Capacity = 2,
  lobby_capacity: Capacity = 300,
  // How long before its start an audience is in the lobby.
  arrival_minutes: Length = 20,
  // The hours within which a start may be suggested.
  first_start: Time = 11 * 60,
  last_start: Time = 24 * 60 + 30,
} where first_start <= last_start, "the first start is after the last"

pub type Week {
  pub house: House = House {},
  pub readonly screens: List<Screen> = [],
  pub readonly films: List<Film> = [],
  pub readonly showings: List<Showing> = [],
}
  claim every showing in @showings {
    showing.film < @films.size and showing.screen < @screens.size
  }

  // No showing is entered twice, which would count it twice toward its promise.
  // allow(slow-guard): The largest cinemas have under 2,000 showings in a week.
  claim every i in 0..@showings.size {
    every j in 0..@showings.size { i == j or not start_together(@showings[i], @showings[j]) }
  }

pub Week is Json { is_saved = true }

pub table Refusal | message: Str {
  start_taken     | "That screen already has a showing at that very time."
  in_use          | "It still has showings. Delete or change those first."
}

pub fn start_together(a: Showing, b: Showing) -> Bool {
  claim result == (a.screen == b.screen and a.day == b.day and a.start == b.start)

  (a.screen, a.day, a.start) == (b.screen, b.day, b.start)
}

// Another showing on this one's screen and day has that start.
pub spec fn Week.is_taken(self, index: Size, start: Time) -> Bool {
  index < @showings.size and any at in 0..@showings.size {
    at != index and start_together(@showings[at], Showing { ..@showings[index], start })
  }
}

pub fn Week.new() -> Week { Week {} }

// The start of a later week, with the same house, screens and films, and nothing promised or shown.
pub fn Week.carried_over(self) -> Week {
  claim result.house == @house and result.screens == @screens and result.showings.is_empty()
  claim result.films.size == @films.size
  claim every i in 0..@films.size { result.films[i] == Film { ..@films[i], promise: Promise {} } }

  Week { ..self, films: @films.map(film => Film { ..film, promise: Promise {} }), showings: [] }
}

// The two weeks have the same house rules, screens and films, though maybe not the same showings.
pub spec fn same_cinema(a: Week, b: Week) -> Bool {
  a.house == b.house and a.screens == b.screens and a.films == b.films
}

// The next four say all that a change to the showings does. Other modules' proofs start from them.
pub spec fn is_replaced(before: Week, after: Week, index: Size, showing: Showing) -> Bool {
  same_cinema(before, after)
    and index < before.showings.size
    and after.showings == before.showings[..index] + [showing] + before.showings[index + 1..]
}

pub spec fn is_moved(before: Week, after: Week, index: Size, start: Time) -> Bool {
  index < before.showings.size
    and is_replaced(before, after, index, Showing { ..before.showings[index], start })
}

pub spec fn is_removed(before: Week, after: Week, index: Size) -> Bool {
  same_cinema(before, after)
    and index < before.showings.size
    and after.showings == before.showings[..index] + before.showings[index + 1..]
}

pub spec fn is_copied(before: Week, after: Week, from: Day, to: Day) -> Bool {
  same_cinema(before, after)
    and after.showings
      == before.showings.filter(each => each.day != to)
        + before.showings.filter(each => each.day == from).map(each => Showing { ..each, day: to })
}

// If App set this field itself, the proof of Week's claims would take on App's assumptions.
pub fn Week.change_house(edit self, house: House) { @house = house }

pub fn Week.add_screen(edit self, take screen: Screen) {
  claim @screens == old @screens + [old screen]
  claim @house == old @house and @films == old @films and @showings == old @showings

  @screens.push(screen)
}

pub fn Week.change_screen(edit self, index: Size, take screen: Screen) {
  require index < @screens.size

  claim @screens == (old @screens)[..index] + [old screen] + (old @screens)[index + 1..]
  claim @house == old @house and @films == old @films and @showings == old @showings

  @screens[index] = screen
}

pub fn Week.remove_screen(edit self, index: Size) {
  require index < @screens.size

  claim fails == (old @showings).any(showing => showing.screen == index)
  claim if fails { self == old self }
  claim if succeeds {
    @screens == (old @screens)[..index] + (old @screens)[index + 1..]
  }

  claim @house == old @house and @films == old @films

  // Every showing stays on the screen that it was on, and is otherwise the same.
  claim @showings.size == old @showings.size
  claim every i in 0..@showings.size {
    @screens[@showings[i].screen] == (old @screens)[(old @showings)[i].screen]
      and @showings[i] == Showing { ..(old @showings)[i], screen: @showings[i].screen }
  }

  if @showings.any(showing => showing.screen == index) { fail Refusal.in_use }
  @screens.remove(index)
  @showings = @showings.map(each => Showing { ..each, screen: after_removal(each.screen, index) })
}

pub fn Week.add_film(edit self, take film: Film) {
  claim @films == old @films + [old film]
  claim @house == old @house and @screens == old @screens and @showings == old @showings

  @films.push(film)
}

pub fn Week.change_film(edit self, index: Size, take film: Film) {
  require index < @films.size

  claim @films == (old @films)[..index] + [old film] + (old @films)[index + 1..]
  claim @house == old @house and @screens == old @screens and @showings == old @showings

  @films[index] = film
}

pub fn Week.remove_film(edit self, index: Size) {
  require index < @films.size

  claim fails == (old @showings).any(showing => showing.film == index)
  claim if fails { self == old self }
  claim if succeeds { @films == (old @films)[..index] + (old @films)[index + 1..] }
  claim @house == old @house and @screens == old @screens

  // Every showing is still of the film that it was of, and is otherwise the same.
  claim @showings.size == old @showings.size
  claim every i in 0..@showings.size {
    @films[@showings[i].film] == (old @films)[(old @showings)[i].film]
      and @showings[i] == Showing { ..(old @showings)[i], film: @showings[i].film }
  }

  if @showings.any(showing => showing.film == index) { fail Refusal.in_use }
  @films.remove(index)
  @showings = @showings.map(each => Showing { ..each, film: after_removal(each.film, index) })
}

fn after_removal(position: Size, removed: Size) -> Size {
  if position > removed { position - 1 } else { position }
}

// A showing that clashes is accepted, since the manager may mean to move the other one.
pub fn Week.add_showing(edit self, showing: Showing) {
  require showing.film < @films.size and showing.screen < @screens.size

  claim fails == (old @showings).any(other => start_together(other, showing))
  claim @showings == if succeeds { old @showings + [showing] } else { old @showings }
  claim same_cinema(self, old self)

  if @showings.any(other => start_together(other, showing)) { fail Refusal.start_taken }
  @showings.push(showing)
}

pub fn Week.change_showing(edit self, index: Size, showing: Showing) {
  require index < @showings.size
  require showing.film < @films.size and showing.screen < @screens.size

  claim fails == any at in 0..old @showings.size {
    at != index and start_together((old @showings)[at], showing)
  }

  claim if fails { self == old self }
  claim if succeeds { is_replaced(old self, self, index, showing) }

  for at, other in @showings {
    if at != index and start_together(other, showing) { fail Refusal.start_taken }
  }

  @showings[index] = showing
}

pub fn Week.remove_showing(edit self, index: Size) {
  require index < @showings.size

  claim is_removed(old self, self, index)

  @showings.remove(index)
}

// Replaces one day's showings with copies of another's.
pub fn Week.copy_day(edit self, from: Day, to: Day) {
  claim is_copied(old self, self, from, to)

  copies = @showings.filter(each => each.day == from).map(each => Showing { ..each, day: to })
  @showings.retain(each => each.day != to)
  spec kept = @showings
  for done, showing in copies {
    invariant @showings == kept + copies[..done]

    @add_showing(showing) catch _ { panic("no two of one day's showings start together") }
  }
}

pub fn Week.count_showings(self, film: Size, version: Version) -> Size {
  @showings.count(showing => showing.film == film and showing.version == version)
}

// The positions of one screen's showings on one business day, earliest first.
pub fn Week.lineup(self, day: Day, screen: Size) -> List<Size> {
  claim every index in result { index < @showings.size }
  claim every index, showing in @showings {
    result.count_of(index) == if showing.day == day and showing.screen == screen { 1 } else { 0 }
  }

  claim every at in 1..result.size {
    @showings[result[at - 1]].start <= @showings[result[at]].start
  }

  var found = List<Size>()
  for index, showing in @showings {
    if showing.day == day and showing.screen == screen { found.push(index) }
  }

  found.sorted_by(index => @showings[index].start)
}
