// Counts the week's showings toward what each distributor was promised.
import ./week { Promise, Showing, Version, Week }

pub data Progress { shown: Size, promised: Size }

pub fn Progress.missing(self) -> Size { max(@promised - @shown, 0) }

fn promised_in(promise: Promise, version: Version) -> Size {
  match version {
    :dubbed => promise.dubbed
    :subtitled => promise.subtitled
    :spanish => promise.spanish
  }
}

fn shown(showings: [Showing], film: Size, version: Version) -> Size {
  showings.count(showing => showing.film == film and showing.version == version)
}

pub fn progress(week: Week, film: Size, version: Version) -> Progress {
  require film < week.films.size

  claim result.shown == week.showings.count(each => each.film == film and each.version == version)
  claim if version == :dubbed { result.promised == week.films[film].promise.dubbed }
  claim if version == :subtitled { result.promised == week.films[film].promise.subtitled }
  claim if version == :spanish { result.promised == week.films[film].promise.spanish }

  Progress {
    shown: shown(week.showings, film, version),
    promised: promised_in(week.films[film].promise, version),
  }
}

// One more showing adds one to its own film and version, and nothing to any other.
pub proof fn counts_once(before: Week, after: Week, added: Showing, film: Size, version: Version) {
  require film < before.films.size and film < after.films.size
  require after.showings == before.showings + [added]

  claim progress(after, film, version).shown - progress(before, film, version).shown
    == if (added.film, added.version) == (film, version) { 1 } else { 0 }
}

// How many more showings a film needs. Extra ones in one version don't make up for another.
pub fn owed(week: Week, film: Size) -> Size {
  require film < week.films.size

  claim (result == 0) == every version: Version {
    progress(week, film, version).shown >= progress(week, film, version).promised
  }

  progress(week, film, :dubbed).missing()
    + progress(week, film, :subtitled).missing()
    + progress(week, film, :spanish).missing()
}

pub fn total_owed(week: Week) -> Int {
  var total = 0
  for film in 0..week.films.size { total += owed(week, film) }
  total
}
