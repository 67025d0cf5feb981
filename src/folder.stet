// The cinema's folder, which has a file for each week, such as 2027-01-14.json, and its listings.
import io
import json
import time { Date }
import ./calendar { Thursday, days_per_week }
import ./listings
import ./neighbors { Neighbors }
import ./plan { Plan }
import ./week { Week }

pub data Unreadable { first_date: Date, reason: LogLine }

// A week that has no file yet starts from the latest one before it.
pub fn load(folder: Path, first_date: Thursday) -> Week {
  latest = saved_dates(folder).filter(date => date <= first_date).max() else return Week.new()
  saved = read_week(folder, latest)
  if latest == first_date { saved } else { saved.carried_over() }
}

pub fn load_neighbors(folder: Path, first_date: Thursday) -> Neighbors {
  var found = Neighbors {}
  for date in saved_dates(folder) {
    if date.plus_days(days_per_week) == first_date { found.before = read_week(folder, date) }
    if first_date.plus_days(days_per_week) == date { found.after = read_week(folder, date) }
  }

  found
}

fn saved_dates(folder: Path) -> List<Date> {
  io.list_names(folder).filter_map(name => Date.parse(try name.strip_suffix(".json")))
}

fn read_week(folder: Path, first_date: Date) -> Week {
  json.decode_saved<Week>(io.read("{folder}/{first_date}.json")) catch e {
    fail Unreadable { first_date, reason: "{e}" }
  }
}

pub fn save(folder: Path, first_date: Thursday, week: Week) {
  claim if succeeds { io.save returned _ }

  io.save("{folder}/{first_date}.json", as_saved(week))
}

pub fn as_saved(week: Week) -> Text { "{json.pretty(json.encode(week))}\n" }

// Returns the names of the files.
pub fn export(folder: Path, first_date: Thursday, plan: Plan) -> Text {
  name = "cartelera-{first_date}"
  io.save("{folder}/{name}.txt", listings.as_page(plan.week, first_date))
  io.save("{folder}/{name}.csv", listings.as_csv(plan, first_date))
  "{name}.txt and .csv"
}
