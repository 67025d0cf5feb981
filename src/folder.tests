import sim
import system { FakeDisk }
import ./helpers { Booking, Draft, booked, cinema, cinema_with, drafted, first_date, showing }

fn disk_with_week() -> FakeDisk {
  var disk = FakeDisk.new()
  disk.files["cine/2027-01-14.json"] = copy as_saved(cinema()).bytes
  disk
}

with Fs, Disk, FileInfo, FileControl = disk_with_week()

fn open_and_save(date: Thursday, week: Week) {
  var file = load("cine", date).1
  save("cine", edit file, week)
}

test "a week reads back as it was saved" (drafts: List<Draft>) {
  run_as_written()
  open_and_save(first_date, drafted(drafts))
  expect load("cine", first_date).0 == drafted(drafts)
}

test "so does one with any house rules, names and promises" (week: Week, bookings: List<Booking>) {
  run_as_written()
  for each in [week, booked(bookings)] {
    open_and_save(first_date, each)
    expect load("cine", first_date).0 == each
  }
}

test "a week is its own file, or else starts from the latest before it" {
  var later = cinema_with([showing(0, "12:00")])
  later.house.crews = 5
  open_and_save(Date { year: 2027, month: 1, day: 28 }, later)
  expect load("cine", first_date).0 == cinema()
  expect load("cine", Date { year: 2027, month: 1, day: 21 }).0 == cinema().carried_over()
  expect load("cine", Date { year: 2027, month: 1, day: 28 }).0 == later
  expect load("cine", Date { year: 2027, month: 2, day: 4 }).0 == later.carried_over()
}

test "a week's neighbors are the weeks just before and after it, if they have files" {
  later = cinema_with([showing(0, "12:00")])
  open_and_save(Date { year: 2027, month: 1, day: 28 }, later)
  expect load_neighbors("cine", first_date) == Neighbors {}
  expect load_neighbors("cine", Date { year: 2027, month: 1, day: 21 })
    == Neighbors { last_week: cinema(), next_week: later }
}

test "an export leaves the saved week alone" {
  _ = export("cine", first_date, Plan.new(cinema_with([showing(0, "12:00")])))
  expect load("cine", first_date).0 == cinema()
}

test "whatever fails in a save, the file has the old week or the new one" {
  changed = cinema_with([showing(0, "12:00")])
  is_saved = simulate(() => sim.with_crashes(() => {
    open_and_save(first_date, changed) catch _ { return false }
    true
  }))

  Disk.restart(Sim.below(9))
  found = load("cine", first_date).0
  expect found == changed or (found == cinema() and not is_saved)
}
