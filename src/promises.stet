// Counts the week's showings toward what each distributor was promised.
import ./calendar { Day }
import ./week { Promise, Showing, Version, Week, is_copied, is_removed, is_replaced }

pub data Progress { shown: Size, promised: Size }

pub fn Progress.missing(self) -> Size {
  claim result == if @shown >= @promised { 0 } else { @promised - @shown }

  max(@promised - @shown, 0)
}

fn promised_in(promise: Promise, version: Version) -> Size {
  match version {
    :dubbed => promise.dubbed
    :subtitled => promise.subtitled
    :spanish => promise.spanish
  }
}

fn shown(showings: [Showing], film: Size, version: Version) -> Size {
  showings.count(showing => showing.film == film and showing.version == version)
}

pub fn progress(week: Week, film: Size, version: Version) -> Progress {
  require film < week.films.size

  claim result.shown == week.showings.count(each => each.film == film and each.version == version)
  claim if version == :dubbed { result.promised == week.films[film].promise.dubbed }
  claim if version == :subtitled { result.promised == week.films[film].promise.subtitled }
  claim if version == :spanish { result.promised == week.films[film].promise.spanish }

  Progress {
    shown: shown(week.showings, film, version),
    promised: promised_in(week.films[film].promise, version),
  }
}

// What one showing adds to the count for a film and version.
spec fn worth(showing: Showing, film: Int, version: Version) -> Int {
  if showing.film == film and showing.version == version { 1 } else { 0 }
}

// One more showing adds one to its own film and version, and nothing to any other.
pub proof fn counts_once(before: Week, after: Week, added: Showing, film: Size, version: Version) {
  require film < before.films.size and film < after.films.size
  require after.showings == before.showings + [added]

  claim progress(after, film, version).shown - progress(before, film, version).shown
    == worth(added, film, version)
}

// A showing that's changed counts as what it has become, so moving it changes no count.
pub proof fn counts_as_changed(
  before: Week,
  after: Week,
  index: Size,
  changed: Showing,
  film: Size,
  version: Version,
) {
  require film < before.films.size and is_replaced(before, after, index, changed)

  claim progress(after, film, version).shown - progress(before, film, version).shown
    == worth(changed, film, version) - worth(before.showings[index], film, version)
}

pub proof fn stops_counting(before: Week, after: Week, index: Size, film: Size, version: Version) {
  require film < before.films.size and is_removed(before, after, index)

  claim progress(before, film, version).shown - progress(after, film, version).shown
    == worth(before.showings[index], film, version)
}

spec fn shown_on(week: Week, day: Int, film: Int, version: Version) -> Int {
  week.showings.count(each => each.day == day and each.film == film and each.version == version)
}

// A copied day counts in place of the day that it replaced, and not as well.
pub proof fn copies_count_instead(
  before: Week,
  after: Week,
  from: Day,
  to: Day,
  film: Size,
  version: Version,
) {
  require film < before.films.size and is_copied(before, after, from, to)

  claim progress(after, film, version).shown - progress(before, film, version).shown
    == shown_on(before, from, film, version) - shown_on(before, to, film, version)
}

// How many more showings a film needs in one version to have as many as were promised.
pub spec fn short_of(week: Week, film: Int, version: Version, promised: Int) -> Int {
  max(promised - week.showings.count(each => each.film == film and each.version == version), 0)
}

pub spec fn shortfall(week: Week, film: Int) -> Int {
  if not 0 <= film < week.films.size { return 0 }
  promise = week.films[film].promise
  short_of(week, film, :dubbed, promise.dubbed)
    + short_of(week, film, :subtitled, promise.subtitled)
    + short_of(week, film, :spanish, promise.spanish)
}

// How many more showings a film needs. Extra ones in one version don't make up for another.
pub fn owed(week: Week, film: Size) -> Size {
  require film < week.films.size

  claim result == shortfall(week, film)
  claim (result == 0) == every version: Version {
    progress(week, film, version).shown >= progress(week, film, version).promised
  }

  progress(week, film, :dubbed).missing()
    + progress(week, film, :subtitled).missing()
    + progress(week, film, :spanish).missing()
}

// Extra showings of one film don't make up for another either.
pub fn total_owed(week: Week) -> Int {
  claim result == range_list(0, week.films.size).sum(film => shortfall(week, film))

  // The week never looks finished while a distributor is owed a showing.
  claim (result == 0) == every film in 0..week.films.size { owed(week, film) == 0 }

  var total = 0
  for film in 0..week.films.size { total += owed(week, film) }
  total
}

pub fn first_owed_film(week: Week) -> Size? {
  for film in 0..week.films.size {
    if owed(week, film) > 0 { return film }
  }

  none
}

pub fn first_owed_version(week: Week, film: Size) -> Version? {
  require film < week.films.size

  Version.all.first_where(version => progress(week, film, version).missing() > 0)
}
