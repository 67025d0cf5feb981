// Counts the week's showings, and the premieres from the night before it, toward what each
// distributor was promised.
import ./calendar { Day, days_per_week }
import ./plan { Plan }
import ./week { Film, Promise, Showing, Version, Week, is_copied, is_removed, is_replaced }

// `shown` includes the premieres.
pub data Progress { shown: Size, promised: Size }

pub fn Progress.missing(self) -> Size {
  claim result == if @shown >= @promised { 0 } else { @promised - @shown }

  max(@promised - @shown, 0)
}

fn promised_in(promise: Promise, version: Version) -> Size {
  match version {
    :dubbed => promise.dubbed
    :subtitled => promise.subtitled
    :spanish => promise.spanish
  }
}

fn shown(showings: [Showing], film: Size, version: Version) -> Size {
  showings.count(showing => showing.film == film and showing.version == version)
}

// It starts after the week's last midnight, and no showing of its film starts before that.
spec fn is_premiere(earlier: Week, showing: Showing) -> Bool {
  showing.day == 6 and showing.start >= 24 * 60 and every other in earlier.showings {
    other.film != showing.film or other.day * 24 * 60 + other.start >= 7 * 24 * 60
  }
}

// How many premieres a film has in one version, beyond those that their own week promised.
spec fn spare_premieres(earlier: Week, film: Int, version: Version) -> Int {
  if not 0 <= film < earlier.films.size { return 0 }
  found = earlier.showings.count(
    each => each.film == film and each.version == version and is_premiere(earlier, each)
  )

  max(found - promised_in(earlier.films[film].promise, version), 0)
}

// The spare premieres that have this film's title, if it's the first film with that title.
pub spec fn premieres_for(ours: [Film], earlier: Week, film: Int, version: Version) -> Int {
  if not 0 <= film < ours.size { return 0 }
  if any at in 0..film { ours[at].title == ours[film].title } { return 0 }
  range_list(0, earlier.films.size).sum(at => {
    if earlier.films[at].title == ours[film].title {
      spare_premieres(earlier, at, version)
    } else {
      0
    }
  })
}

fn is_in_last_small_hours(showing: Showing) -> Bool {
  showing.day == days_per_week - 1 and calendar.is_after_midnight(showing.start)
}

fn is_shown_before_last_midnight(week: Week, film: Size) -> Bool {
  week.showings.any(each => each.film == film and not is_in_last_small_hours(each))
}

spec fn premiere_count(week: Week, film: Int) -> Int {
  week.showings.count(each => each.film == film and is_premiere(week, each))
}

// How many premieres a film has in its own week, in all versions and whatever is promised.
fn own_premieres(week: Week, film: Size) -> Size {
  claim result == premiere_count(week, film)

  if is_shown_before_last_midnight(week, film) { return 0 }
  week.showings.count(each => each.film == film)
}

// How many premieres one change costs. A film that gains some doesn't make up for another.
pub fn lost_premieres(before: Week, after: Week) -> Int {
  claim if after.films.size >= before.films.size {
    result == range_list(0, before.films.size)
      .sum(film => max(premiere_count(before, film) - premiere_count(after, film), 0))
  }

  // Deleting a film moves the others up the list, but takes no showing from any of them.
  if after.films.size < before.films.size { return 0 }

  var total = 0
  for film in 0..before.films.size {
    total += max(own_premieres(before, film) - own_premieres(after, film), 0)
  }

  total
}

// How many premieres a week passes on to the next. A showing only counts once, so it keeps those
// that its own promise needs.
fn passed_on(earlier: Week, film: Size, version: Version) -> Size {
  require film < earlier.films.size

  claim result == spare_premieres(earlier, film, version)

  // No showing meets two promises: without these, its own week would be no shorter of its promise.
  spec had = earlier.showings.count(each => each.film == film and each.version == version)
  claim had - result >= min(had, promised_in(earlier.films[film].promise, version))

  if is_shown_before_last_midnight(earlier, film) { return 0 }
  max(shown(earlier.showings, film, version) - promised_in(earlier.films[film].promise, version), 0)
}

// How many premieres from the week before count toward this film's promise in this version.
pub fn premieres(plan: Plan, film: Size, version: Version) -> Size {
  require film < plan.week.films.size

  claim result == premieres_for(plan.week.films, plan.neighbors.last_week, film, version)

  (title, earlier) = (plan.week.films[film].title, plan.neighbors.last_week)

  // A file that was edited by hand may have a title twice, and a premiere mustn't count for both.
  if plan.week.films[..film].any(other => other.title == title) { return 0 }

  var total = 0
  for at, theirs in earlier.films {
    if theirs.title == title { total += passed_on(earlier, at, version) }
  }

  total
}

// All that counts toward a promise: the week's own showings, and the `earlier` week's premieres.
pub spec fn credited(week: Week, earlier: Week, film: Int, version: Version) -> Int {
  week.showings.count(each => each.film == film and each.version == version)
    + premieres_for(week.films, earlier, film, version)
}

pub fn progress(plan: Plan, film: Size, version: Version) -> Progress {
  require film < plan.week.films.size

  claim result.shown == credited(plan.week, plan.neighbors.last_week, film, version)
  claim if version == :dubbed { result.promised == plan.week.films[film].promise.dubbed }
  claim if version == :subtitled { result.promised == plan.week.films[film].promise.subtitled }
  claim if version == :spanish { result.promised == plan.week.films[film].promise.spanish }

  Progress {
    shown: shown(plan.week.showings, film, version) + premieres(plan, film, version),
    promised: promised_in(plan.week.films[film].promise, version),
  }
}

// A premiere goes by its title, so it's never credited to two of the week's films.
pub proof fn premieres_count_once(plan: Plan, first: Size, second: Size, version: Version) {
  require first < second < plan.week.films.size
  require plan.week.films[first].title == plan.week.films[second].title

  claim premieres(plan, second, version) == 0
}

// What one showing adds to the count for a film and version.
spec fn worth(showing: Showing, film: Int, version: Version) -> Int {
  if showing.film == film and showing.version == version { 1 } else { 0 }
}

// One more showing adds one to its own film and version, and nothing to any other.
pub proof fn counts_once(
  before: Week,
  after: Week,
  earlier: Week,
  added: Showing,
  film: Size,
  version: Version,
) {
  require film < before.films.size and after.films == before.films
  require after.showings == before.showings + [added]

  claim credited(after, earlier, film, version) - credited(before, earlier, film, version)
    == worth(added, film, version)
}

// A showing that's changed counts as what it has become, so moving it changes no count.
pub proof fn counts_as_changed(
  before: Week,
  after: Week,
  earlier: Week,
  index: Size,
  changed: Showing,
  film: Size,
  version: Version,
) {
  require film < before.films.size and is_replaced(before, after, index, changed)

  claim credited(after, earlier, film, version) - credited(before, earlier, film, version)
    == worth(changed, film, version) - worth(before.showings[index], film, version)
}

pub proof fn stops_counting(
  before: Week,
  after: Week,
  earlier: Week,
  index: Size,
  film: Size,
  version: Version,
) {
  require film < before.films.size and is_removed(before, after, index)

  claim credited(before, earlier, film, version) - credited(after, earlier, film, version)
    == worth(before.showings[index], film, version)
}

spec fn shown_on(week: Week, day: Int, film: Int, version: Version) -> Int {
  week.showings.count(each => each.day == day and each.film == film and each.version == version)
}

// A copied day counts in place of the day that it replaced, and not as well.
pub proof fn copies_count_instead(
  before: Week,
  after: Week,
  earlier: Week,
  from: Day,
  to: Day,
  film: Size,
  version: Version,
) {
  require film < before.films.size and is_copied(before, after, from, to)

  claim credited(after, earlier, film, version) - credited(before, earlier, film, version)
    == shown_on(before, from, film, version) - shown_on(before, to, film, version)
}

// How many more showings a film needs in one version to have as many as were promised.
pub spec fn short_of(plan: Plan, film: Int, version: Version, promised: Int) -> Int {
  max(promised - credited(plan.week, plan.neighbors.last_week, film, version), 0)
}

pub spec fn shortfall(plan: Plan, film: Int) -> Int {
  if not 0 <= film < plan.week.films.size { return 0 }
  promise = plan.week.films[film].promise
  short_of(plan, film, :dubbed, promise.dubbed)
    + short_of(plan, film, :subtitled, promise.subtitled)
    + short_of(plan, film, :spanish, promise.spanish)
}

// How many more showings a film needs. Extra ones in one version don't make up for another.
pub fn owed(plan: Plan, film: Size) -> Size {
  require film < plan.week.films.size

  claim result == shortfall(plan, film)
  claim (result == 0) == every version: Version {
    progress(plan, film, version).shown >= progress(plan, film, version).promised
  }

  progress(plan, film, :dubbed).missing()
    + progress(plan, film, :subtitled).missing()
    + progress(plan, film, :spanish).missing()
}

// Extra showings of one film don't make up for another either.
pub fn total_owed(plan: Plan) -> Int {
  claim result == range_list(0, plan.week.films.size).sum(film => shortfall(plan, film))

  // The week never looks finished while a distributor is owed a showing.
  claim (result == 0) == every film in 0..plan.week.films.size { owed(plan, film) == 0 }

  var total = 0
  for film in 0..plan.week.films.size { total += owed(plan, film) }
  total
}

pub fn first_owed_film(plan: Plan) -> Size? {
  for film in 0..plan.week.films.size {
    if owed(plan, film) > 0 { return film }
  }

  none
}

pub fn first_owed_version(plan: Plan, film: Size) -> Version? {
  require film < plan.week.films.size

  Version.all.first_where(version => progress(plan, film, version).missing() > 0)
}
