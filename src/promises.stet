// Counts the week's showings, and the premieres from the night before it, toward what each
// distributor was promised.
import ./calendar { Day, days_per_week }
import ./plan { Plan }
import ./week { Promise, Showing, Version, Week, is_copied, is_removed, is_replaced }

// `shown` includes the premieres.
pub data Progress { shown: Size, promised: Size }

pub fn Progress.missing(self) -> Size {
  claim result == if @shown >= @promised { 0 } else { @promised - @shown }

  max(@promised - @shown, 0)
}

fn promised_in(promise: Promise, version: Version) -> Size {
  match version {
    :dubbed => promise.dubbed
    :subtitled => promise.subtitled
    :spanish => promise.spanish
  }
}

fn shown(showings: [Showing], film: Size, version: Version) -> Size {
  showings.count(showing => showing.film == film and showing.version == version)
}

fn is_in_last_small_hours(showing: Showing) -> Bool {
  showing.day == days_per_week - 1 and calendar.is_after_midnight(showing.start)
}

// How many premieres a week passes on to the next. A showing only counts once, so it keeps those
// that its own promise needs.
fn passed_on(earlier: Week, film: Size, version: Version) -> Size {
  require film < earlier.films.size

  if earlier.showings.any(each => each.film == film and not is_in_last_small_hours(each)) {
    return 0
  }

  max(shown(earlier.showings, film, version) - promised_in(earlier.films[film].promise, version), 0)
}

// How many premieres from the week before count toward this film's promise in this version.
pub fn premieres(plan: Plan, film: Size, version: Version) -> Size {
  require film < plan.week.films.size

  (title, earlier) = (plan.week.films[film].title, plan.neighbors.before)

  // A file that was edited by hand may have a title twice, and a premiere mustn't count for both.
  if plan.week.films[..film].any(other => other.title == title) { return 0 }

  var total = 0
  for at, theirs in earlier.films {
    if theirs.title == title { total += passed_on(earlier, at, version) }
  }

  total
}

pub fn progress(plan: Plan, film: Size, version: Version) -> Progress {
  require film < plan.week.films.size

  claim result.shown
    == plan.week.showings.count(each => each.film == film and each.version == version)
      + premieres(plan, film, version)
  claim if version == :dubbed { result.promised == plan.week.films[film].promise.dubbed }
  claim if version == :subtitled { result.promised == plan.week.films[film].promise.subtitled }
  claim if version == :spanish { result.promised == plan.week.films[film].promise.spanish }

  Progress {
    shown: shown(plan.week.showings, film, version) + premieres(plan, film, version),
    promised: promised_in(plan.week.films[film].promise, version),
  }
}

// What one showing adds to the count for a film and version.
spec fn worth(showing: Showing, film: Int, version: Version) -> Int {
  if showing.film == film and showing.version == version { 1 } else { 0 }
}

// One more showing adds one to its own film and version, and nothing to any other.
pub proof fn counts_once(before: Plan, after: Plan, added: Showing, film: Size, version: Version) {
  require film < before.week.films.size and after.week.films == before.week.films
  require after.week.showings == before.week.showings + [added]
  require after.neighbors == before.neighbors

  claim progress(after, film, version).shown - progress(before, film, version).shown
    == worth(added, film, version)
}

// A showing that's changed counts as what it has become, so moving it changes no count.
pub proof fn counts_as_changed(
  before: Plan,
  after: Plan,
  index: Size,
  changed: Showing,
  film: Size,
  version: Version,
) {
  require film < before.week.films.size and is_replaced(before.week, after.week, index, changed)
  require after.neighbors == before.neighbors

  claim progress(after, film, version).shown - progress(before, film, version).shown
    == worth(changed, film, version) - worth(before.week.showings[index], film, version)
}

pub proof fn stops_counting(before: Plan, after: Plan, index: Size, film: Size, version: Version) {
  require film < before.week.films.size and is_removed(before.week, after.week, index)
  require after.neighbors == before.neighbors

  claim progress(before, film, version).shown - progress(after, film, version).shown
    == worth(before.week.showings[index], film, version)
}

spec fn shown_on(week: Week, day: Int, film: Int, version: Version) -> Int {
  week.showings.count(each => each.day == day and each.film == film and each.version == version)
}

// A copied day counts in place of the day that it replaced, and not as well.
pub proof fn copies_count_instead(
  before: Plan,
  after: Plan,
  from: Day,
  to: Day,
  film: Size,
  version: Version,
) {
  require film < before.week.films.size and is_copied(before.week, after.week, from, to)
  require after.neighbors == before.neighbors

  claim progress(after, film, version).shown - progress(before, film, version).shown
    == shown_on(before.week, from, film, version) - shown_on(before.week, to, film, version)
}

// How many more showings a film needs in one version to have as many as were promised.
pub spec fn short_of(plan: Plan, film: Int, version: Version, promised: Int) -> Int {
  if not 0 <= film < plan.week.films.size { return 0 }
  own = plan.week.showings.count(each => each.film == film and each.version == version)
  max(promised - own - premieres(plan, film, version), 0)
}

pub spec fn shortfall(plan: Plan, film: Int) -> Int {
  if not 0 <= film < plan.week.films.size { return 0 }
  promise = plan.week.films[film].promise
  short_of(plan, film, :dubbed, promise.dubbed)
    + short_of(plan, film, :subtitled, promise.subtitled)
    + short_of(plan, film, :spanish, promise.spanish)
}

// How many more showings a film needs. Extra ones in one version don't make up for another.
pub fn owed(plan: Plan, film: Size) -> Size {
  require film < plan.week.films.size

  claim result == shortfall(plan, film)
  claim (result == 0) == every version: Version {
    progress(plan, film, version).shown >= progress(plan, film, version).promised
  }

  progress(plan, film, :dubbed).missing()
    + progress(plan, film, :subtitled).missing()
    + progress(plan, film, :spanish).missing()
}

// Extra showings of one film don't make up for another either.
pub fn total_owed(plan: Plan) -> Int {
  claim result == range_list(0, plan.week.films.size).sum(film => shortfall(plan, film))

  // The week never looks finished while a distributor is owed a showing.
  claim (result == 0) == every film in 0..plan.week.films.size { owed(plan, film) == 0 }

  var total = 0
  for film in 0..plan.week.films.size { total += owed(plan, film) }
  total
}

pub fn first_owed_film(plan: Plan) -> Size? {
  for film in 0..plan.week.films.size {
    if owed(plan, film) > 0 { return film }
  }

  none
}

pub fn first_owed_version(plan: Plan, film: Size) -> Version? {
  require film < plan.week.films.size

  Version.all.first_where(version => progress(plan, film, version).missing() > 0)
}
