// The cinema's folder, which has a file for each week, such as 2027-01-14.json, and its listings.
import io
import json
import time { Date }
import ./calendar { Thursday }
import ./listings
import ./plan { Plan }
import ./week { Week }

pub data Unreadable { first_date: Date, reason: LogLine }

// A week that has no file yet starts from the latest one before it.
pub fn load(folder: Path, first_date: Thursday) -> Week {
  dates = io.list_names(folder).filter_map(name => Date.parse(try name.strip_suffix(".json")))
  latest = dates.filter(date => date <= first_date).max() else return Week.new()
  saved = json.decode_saved<Week>(io.read("{folder}/{latest}.json")) catch e {
    fail Unreadable { first_date: latest, reason: "{e}" }
  }

  if latest == first_date { saved } else { saved.carried_over() }
}

pub fn save(folder: Path, first_date: Thursday, week: Week) {
  claim if succeeds { io.save returned _ }

  io.save("{folder}/{first_date}.json", as_saved(week))
}

pub fn as_saved(week: Week) -> Text { "{json.pretty(json.encode(week))}\n" }

// Returns the names of the files.
pub fn export(folder: Path, first_date: Thursday, plan: Plan) -> Text {
  name = "cartelera-{first_date}"
  io.save("{folder}/{name}.txt", listings.as_page(plan.week, first_date))
  io.save("{folder}/{name}.csv", listings.as_csv(plan, first_date))
  "{name}.txt and .csv"
}
