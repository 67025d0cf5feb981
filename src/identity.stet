// Which screen is which from one week to the next. A name or a position can pass to another screen,
// so before either does, the week records who each of its screens is.
import crc
import ./neighbors { Neighbors, Side }
import ./week { Identity, Screen, ScreenId, Week }

// The list isn't from an older file, and none of its names was put there by hand.
fn is_recorded(screens: [Screen]) -> Bool {
  screens.all(screen => screen.identity is some(identity) and identity.name == screen.name)
}

// A list that isn't recorded gets its ids from what it says. So they're the same whenever it's
// read, and in each week that starts from it, though its file is never written. Saved weeks rely on
// that, so how they're worked out mustn't change.
fn identities(screens: [Screen]) -> List<Identity> {
  claim result.size == screens.size

  if is_recorded(screens) {
    return screens.map(screen => screen.identity else panic("each one is recorded"))
  }

  whole = checksum(screens)
  List.filled_by(screens.size, at => Identity {
    name: screens[at].name,
    id: crc.crc32(whole, u64(at).be_bytes()),
  })
}

fn checksum(screens: [Screen]) -> u32 {
  var sum: u32 = 0
  for screen in screens {
    sum = crc.crc32(crc.crc32(sum, screen.name), (screen.identity?.id else 0).be_bytes())
  }

  sum
}

// `theirs` is in the week on that side of ours.
fn is_same(ours: Identity, theirs: Identity, side: Side) -> Bool {
  ours.id == theirs.id or match side {
    :last_week => ours.last_week == theirs.id or theirs.next_week == ours.id
    :next_week => ours.next_week == theirs.id or theirs.last_week == ours.id
  }
}

// For each of another week's screens, which of ours it's recorded to be.
fn known_screens(ours: [Screen], theirs: [Screen], side: Side) -> List<Size?> {
  claim result.size == theirs.size

  if not is_recorded(ours) and not is_recorded(theirs) { return List.filled(theirs.size, none) }
  candidates = identities(ours)
  identities(theirs).map(other => candidates.find_where(each => is_same(each, other, side)))
}

// For each of another week's screens, which of ours it is, if any.
pub fn same_screens(ours: [Screen], theirs: [Screen], side: Side) -> List<Size?> {
  spec recorded = known_screens(ours, theirs, side)
  claim result.size == theirs.size
  claim every at in 0..theirs.size {
    if recorded[at] is some(found) {
      result[at] == found
    } else if any i in 0..ours.size { ours[i].name == theirs[at].name and not recorded.has(i) } {
      result[at] is some(index) and index < ours.size and ours[index].name == theirs[at].name
    }
  }

  // Between two older files, a screen always goes by its name.
  claim if ours.all(screen => screen.identity is none)
      and theirs.all(screen => screen.identity is none) {
    every at in 0..theirs.size {
      if ours.any(screen => screen.name == theirs[at].name) {
        result[at] is some(index) and index < ours.size and ours[index].name == theirs[at].name
      }
    }
  }

  known = known_screens(ours, theirs, side)
  List.filled_by(theirs.size, at => known[at] else likely_screen(ours, theirs, known, at))
}

// It's the one with its name, unless that's known to be another. Between weeks that know nothing of
// each other, it may also be one in the same position that has been renamed.
fn likely_screen(ours: [Screen], theirs: [Screen], known: [Size?], at: Size) -> Size? {
  require at < theirs.size

  for index, screen in ours {
    if screen.name == theirs[at].name and not known.has(index) { return index }
  }

  is_renamed = at < ours.size and theirs.all(screen => screen.name != ours[at].name)
  if is_renamed and known.all(each => each is none) { at } else { none }
}

// For each of our screens, its id in another week.
fn ids_in(ours: [Screen], theirs: [Screen], side: Side) -> List<ScreenId?> {
  (matches, found) = (same_screens(ours, theirs, side), identities(theirs))
  List.filled_by(ours.size, index => matches.find(index).map(at => found[at].id))
}

// Writes down who each screen is, here and in the weeks on either side.
fn record(edit week: Week, neighbors: Neighbors) {
  last_week = ids_in(week.screens, neighbors.last_week.screens, :last_week)
  next_week = ids_in(week.screens, neighbors.next_week.screens, :next_week)
  for at, own in identities(week.screens) {
    identity = Identity { ..own, last_week: last_week[at], next_week: next_week[at] }
    week.change_screen(at, Screen { ..week.screens[at], identity })
  }
}

pub fn add_screen(edit week: Week, neighbors: Neighbors, screen: Screen) {
  record(edit week, neighbors)

  // Every screen in the three weeks goes into the id, so that it doesn't repeat one of theirs.
  id = checksum(neighbors.last_week.screens + week.screens + neighbors.next_week.screens + [screen])
  week.add_screen(Screen { ..screen, identity: Identity { name: screen.name, id } })
}

pub fn change_screen(edit week: Week, neighbors: Neighbors, index: Size, screen: Screen) {
  require index < week.screens.size

  if screen.name == week.screens[index].name {
    return week.change_screen(index, Screen { ..screen, identity: week.screens[index].identity })
  }

  record(edit week, neighbors)
  identity = week.screens[index].identity.map(own => Identity { ..own, name: screen.name })
  week.change_screen(index, Screen { ..screen, identity })
}

pub fn remove_screen(edit week: Week, neighbors: Neighbors, index: Size) {
  require index < week.screens.size

  record(edit week, neighbors)
  week.remove_screen(index)
}
