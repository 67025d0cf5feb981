import sim
import system { FakeDisk }
import ./helpers { Draft, cinema, cinema_with, drafted, first_date, showing }

fn disk_with_week() -> FakeDisk {
  var disk = FakeDisk.new()
  disk.files["cine/2027-01-14.json"] = copy as_saved(cinema()).bytes
  disk
}

with Fs, Disk, FileInfo, FileControl = disk_with_week()

test "a week reads back as it was saved" (drafts: List<Draft>) {
  run_as_written()
  save("cine", first_date, drafted(drafts))
  expect load("cine", first_date) == drafted(drafts)
}

test "whatever fails in a save, the file has the old week or the new one" {
  changed = cinema_with([showing(0, "12:00")])
  is_saved = simulate(() => sim.with_crashes(() => {
    save("cine", first_date, changed) catch _ { return false }
    true
  }))

  Disk.restart(Sim.below(9))
  found = load("cine", first_date)
  expect found == changed or (found == cinema() and not is_saved)
}
