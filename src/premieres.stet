// Finds the premieres, which are shown on a week's last night and count toward the next week's
// promises. A function whose name ends in `_spec` specifies the one that follows it.
import ./calendar { days_per_week }
import ./plan { Plan }
import ./week { Film, Showing, Version, Week }

// It starts after the week's last midnight, and no showing of its film starts before that.
spec fn is_premiere(week: Week, showing: Showing) -> Bool {
  showing.day == 6 and showing.start >= 24 * 60 and every other in week.showings {
    other.film != showing.film or other.day * 24 * 60 + other.start >= 7 * 24 * 60
  }
}

fn is_in_last_small_hours(showing: Showing) -> Bool {
  showing.day == days_per_week - 1 and calendar.is_after_midnight(showing.start)
}

fn is_shown_before_last_midnight(week: Week, film: Size) -> Bool {
  week.showings.any(each => each.film == film and not is_in_last_small_hours(each))
}

spec fn in_own_week_spec(week: Week, film: Int) -> Int {
  week.showings.count(each => each.film == film and is_premiere(week, each))
}

// How many premieres a film has in the week that shows them, in all versions and whatever is
// promised.
fn in_own_week(week: Week, film: Size) -> Size {
  claim result == in_own_week_spec(week, film)

  if is_shown_before_last_midnight(week, film) { return 0 }
  week.showings.count(each => each.film == film)
}

// How many of its own premieres one change to a week costs. A film that gains some doesn't make up
// for another.
pub fn lost_by_change(before: Week, after: Week) -> Int {
  claim if after.films.size >= before.films.size {
    result == range_list(0, before.films.size)
      .sum(film => max(in_own_week_spec(before, film) - in_own_week_spec(after, film), 0))
  }

  // Deleting a film moves the others up the list, but takes no showing from any of them.
  if after.films.size < before.films.size { return 0 }

  var total = 0
  for film in 0..before.films.size {
    total += max(in_own_week(before, film) - in_own_week(after, film), 0)
  }

  total
}

spec fn for_next_week_spec(week: Week, film: Int, version: Version) -> Int {
  if not 0 <= film < week.films.size { return 0 }
  found = week.showings.count(
    each => each.film == film and each.version == version and is_premiere(week, each)
  )

  max(found - week.films[film].promise.in_version(version), 0)
}

// How many of a film's premieres in one version a week passes on to the next. A showing only counts
// once, so it keeps those that its own promise needs.
fn for_next_week(week: Week, film: Size, version: Version) -> Size {
  require film < week.films.size

  claim result == for_next_week_spec(week, film, version)

  // No showing meets two promises: without these, its own week would be no shorter of its promise.
  spec had = week.showings.count(each => each.film == film and each.version == version)
  claim had - result >= min(had, week.films[film].promise.in_version(version))

  if is_shown_before_last_midnight(week, film) { return 0 }
  max(week.count_showings(film, version) - week.films[film].promise.in_version(version), 0)
}

// All that last week passes on under this film's title, if it's our first film with that title.
pub spec fn from_last_week_spec(ours: [Film], last_week: Week, film: Int, version: Version) -> Int {
  if not 0 <= film < ours.size { return 0 }
  if any at in 0..film { ours[at].title == ours[film].title } { return 0 }
  range_list(0, last_week.films.size).sum(at => {
    if last_week.films[at].title == ours[film].title {
      for_next_week_spec(last_week, at, version)
    } else {
      0
    }
  })
}

// How many of last week's premieres count toward the open week's promise for this film and version.
pub fn from_last_week(plan: Plan, film: Size, version: Version) -> Size {
  require film < plan.week.films.size

  claim result == from_last_week_spec(plan.week.films, plan.neighbors.last_week, film, version)

  (title, last_week) = (plan.week.films[film].title, plan.neighbors.last_week)

  // A file that was edited by hand may have a title twice, and a premiere mustn't count for both.
  if plan.week.films[..film].any(other => other.title == title) { return 0 }

  var total = 0
  for at, theirs in last_week.films {
    if theirs.title == title { total += for_next_week(last_week, at, version) }
  }

  total
}

// A premiere goes by its title, so it's never credited to two of the week's films.
pub proof fn premieres_count_once(plan: Plan, first: Size, second: Size, version: Version) {
  require first < second < plan.week.films.size
  require plan.week.films[first].title == plan.week.films[second].title

  claim from_last_week(plan, second, version) == 0
}
