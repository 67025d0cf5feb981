// Counts the week's showings, and the premieres from the night before it, toward what each
// distributor was promised.
import ./calendar { Day, days_per_week }
import ./plan { Plan }
import ./premieres
import ./week { Showing, Version, Week, is_copied, is_removed, is_replaced }

// `shown` includes the premieres.
pub data Progress { shown: Size, promised: Size }

pub fn Progress.missing(self) -> Size {
  claim result == if @shown >= @promised { 0 } else { @promised - @shown }

  max(@promised - @shown, 0)
}

// All that counts toward a promise: the week's own showings, and last week's premieres.
pub spec fn credited(week: Week, last_week: Week, film: Int, version: Version) -> Int {
  week.showings.count(each => each.film == film and each.version == version)
    + premieres.from_last_week_spec(week.films, last_week, film, version)
}

pub fn progress(plan: Plan, film: Size, version: Version) -> Progress {
  require film < plan.week.films.size

  claim result.shown == credited(plan.week, plan.neighbors.last_week, film, version)
  claim if version == :dubbed { result.promised == plan.week.films[film].promise.dubbed }
  claim if version == :subtitled { result.promised == plan.week.films[film].promise.subtitled }
  claim if version == :spanish { result.promised == plan.week.films[film].promise.spanish }

  Progress {
    shown: plan.week.count_showings(film, version) + premieres.from_last_week(plan, film, version),
    promised: plan.week.films[film].promise.in_version(version),
  }
}

// What one showing adds to the count for a film and version.
spec fn worth(showing: Showing, film: Int, version: Version) -> Int {
  if showing.film == film and showing.version == version { 1 } else { 0 }
}

// One more showing adds one to its own film and version, and nothing to any other.
pub proof fn counts_once(
  before: Week,
  after: Week,
  last_week: Week,
  added: Showing,
  film: Size,
  version: Version,
) {
  require film < before.films.size and after.films == before.films
  require after.showings == before.showings + [added]

  claim credited(after, last_week, film, version) - credited(before, last_week, film, version)
    == worth(added, film, version)
}

// A showing that's changed counts as what it has become, so moving it changes no count.
pub proof fn counts_as_changed(
  before: Week,
  after: Week,
  last_week: Week,
  index: Size,
  changed: Showing,
  film: Size,
  version: Version,
) {
  require film < before.films.size and is_replaced(before, after, index, changed)

  claim credited(after, last_week, film, version) - credited(before, last_week, film, version)
    == worth(changed, film, version) - worth(before.showings[index], film, version)
}

pub proof fn stops_counting(
  before: Week,
  after: Week,
  last_week: Week,
  index: Size,
  film: Size,
  version: Version,
) {
  require film < before.films.size and is_removed(before, after, index)

  claim credited(before, last_week, film, version) - credited(after, last_week, film, version)
    == worth(before.showings[index], film, version)
}

spec fn shown_on(week: Week, day: Int, film: Int, version: Version) -> Int {
  week.showings.count(each => each.day == day and each.film == film and each.version == version)
}

// A copied day counts in place of the day that it replaced, and not as well.
pub proof fn copies_count_instead(
  before: Week,
  after: Week,
  last_week: Week,
  from: Day,
  to: Day,
  film: Size,
  version: Version,
) {
  require film < before.films.size and is_copied(before, after, from, to)

  claim credited(after, last_week, film, version) - credited(before, last_week, film, version)
    == shown_on(before, from, film, version) - shown_on(before, to, film, version)
}

// How many more showings a film needs in one version to have as many as were promised.
pub spec fn short_of(plan: Plan, film: Int, version: Version, promised: Int) -> Int {
  max(promised - credited(plan.week, plan.neighbors.last_week, film, version), 0)
}

pub spec fn shortfall(plan: Plan, film: Int) -> Int {
  if not 0 <= film < plan.week.films.size { return 0 }
  promise = plan.week.films[film].promise
  short_of(plan, film, :dubbed, promise.dubbed)
    + short_of(plan, film, :subtitled, promise.subtitled)
    + short_of(plan, film, :spanish, promise.spanish)
}

// How many more showings a film needs. Extra ones in one version don't make up for another.
pub fn owed(plan: Plan, film: Size) -> Size {
  require film < plan.week.films.size

  claim result == shortfall(plan, film)
  claim (result == 0) == every version: Version {
    progress(plan, film, version).shown >= progress(plan, film, version).promised
  }

  progress(plan, film, :dubbed).missing()
    + progress(plan, film, :subtitled).missing()
    + progress(plan, film, :spanish).missing()
}

// Extra showings of one film don't make up for another either.
pub fn total_owed(plan: Plan) -> Int {
  claim result == range_list(0, plan.week.films.size).sum(film => shortfall(plan, film))

  // The week never looks finished while a distributor is owed a showing.
  claim (result == 0) == every film in 0..plan.week.films.size { owed(plan, film) == 0 }

  var total = 0
  for film in 0..plan.week.films.size { total += owed(plan, film) }
  total
}

pub fn first_owed_film(plan: Plan) -> Size? {
  for film in 0..plan.week.films.size {
    if owed(plan, film) > 0 { return film }
  }

  none
}

pub fn first_owed_version(plan: Plan, film: Size) -> Version? {
  require film < plan.week.films.size

  Version.all.first_where(version => progress(plan, film, version).missing() > 0)
}
