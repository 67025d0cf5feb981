// The cinema's folder, which has a file for each week, such as 2027-01-14.json, and its listings.
import file_changes { Snapshot }
import io
import json
import time { Date }
import ./calendar { Thursday, days_per_week }
import ./listings
import ./neighbors { Neighbors }
import ./plan { Plan }
import ./week { Week }

pub data Unreadable { first_date: Date, reason: LogLine }

// What the program knows of the open week's file. The folder's lock doesn't keep out a backup, or
// another computer that the folder is synced with.
pub type WeekFile {
  first_date: Thursday,
  // What it last read or wrote there, if anything.
  ours: List<u8>? = none,
  // What it was writing when a save failed, which may have replaced the file even so.
  attempted: List<u8>? = none,
}

// A week that has no file yet starts from the latest one before it.
pub fn load(folder: Path, first_date: Thursday) -> (Week, WeekFile) {
  latest = saved_dates(folder).filter(date => date <= first_date).max()
    else return (Week.new(), WeekFile { first_date })

  (saved, contents) = read_week(folder, latest)
  if latest != first_date { return (saved.carried_over(), WeekFile { first_date }) }
  (saved, WeekFile { first_date, ours: contents })
}

pub fn load_neighbors(folder: Path, first_date: Thursday) -> Neighbors {
  var found = Neighbors {}
  for date in saved_dates(folder) {
    if date.plus_days(days_per_week) == first_date { found.last_week = read_week(folder, date).0 }
    if first_date.plus_days(days_per_week) == date { found.next_week = read_week(folder, date).0 }
  }

  found
}

fn saved_dates(folder: Path) -> List<Date> {
  io.list_names(folder).filter_map(name => Date.parse(try name.strip_suffix(".json")))
}

fn read_week(folder: Path, first_date: Date) -> (Week, List<u8>) {
  {
    contents = io.read("{folder}/{first_date}.json")
    (json.decode_saved<Week>(contents), contents)
  } catch e {
    fail Unreadable { first_date, reason: "{e}" }
  }
}

// Fails with `changed`, and leaves the file alone, if it was changed elsewhere.
pub fn save(folder: Path, edit file: WeekFile, week: Week) {
  claim if succeeds { Snapshot.replace_if_unchanged returned _ }

  // It only writes where there's no file, or over what the program itself has read or written.
  claim before Snapshot.replace_if_unchanged(found, _, _, _) {
    found.bytes is none or found.bytes == old file.ours or found.bytes == old file.attempted
  }

  // Nothing becomes its own just by being found there, and a save forgets what was there before.
  claim if fails {
    file.ours == old file.ours or file.ours == old file.attempted
  }

  claim if succeeds { file.ours == as_saved(week).bytes and file.attempted is none }

  path: Path = "{folder}/{file.first_date}.json"
  found = file_changes.snapshot(path)
  if found.bytes is some(there) {
    if there == file.attempted { file.ours = file.attempted }
    if there != file.ours { fail io.error(path, :changed) }
  }

  contents = as_saved(week).into_bytes()
  file.attempted = contents
  found.replace_if_unchanged(path, contents)
  (file.ours, file.attempted) = (contents, none)
}

pub fn as_saved(week: Week) -> Text { "{json.pretty(json.encode(week))}\n" }

// Returns the names of the files.
pub fn export(folder: Path, first_date: Thursday, plan: Plan) -> Text {
  name = "cartelera-{first_date}"
  io.save("{folder}/{name}.txt", listings.as_page(plan.week, first_date))
  io.save("{folder}/{name}.csv", listings.as_csv(plan, first_date))
  "{name}.txt and .csv"
}
