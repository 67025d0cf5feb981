// These tests run the real main on a simulated machine, where waiting takes no time.
import tasks
import extra/tui
import server/scenarios {
  HostProcess, becomes_true, read_file, remove_file, start_command, write_file,
}
import ./calendar { Day }
import ./helpers {
  Draft, LateShow, at, booked_late, cenote, cinema, cinema_with, drafted, films_reversed, marathon,
  opening_week, premieres_by_hand, showing, wednesday, week_before, with_marathon, with_showings,
}
import ./keystrokes { alt, clear_field, control_c, down, escape, fill_keys, up }
import ./plan { Plan }
import ./suggest
import ./week { Film, House, Promise, Showing }

const earlier_file = "cine/2027-01-07.json"
const week_file = "cine/2027-01-14.json"
const later_file = "cine/2027-01-21.json"

fn with_saved_week(week: Week, scene: fn()) {
  scenarios.run(main, autostart: false, files: [(week_file, folder.as_saved(week))], scene)
}

fn screen(program: HostProcess) -> Text {
  var pane = tui.Pane.new(80, 24, 0)
  _ = pane.push(program.terminal_output().bytes)
  pane.frame(0).text()
}

// Types the keys, and waits for the screen to show the text.
fn press(program: HostProcess, keys: Str, expected: Str) {
  program.type_text(keys)
  expect becomes_true(2s, () => screen(program).contains(expected))
}

fn start(date: Str = "2027-01-14") -> HostProcess {
  start_command("cine --week {date}", has_terminal: true)
}

fn open(date: Str = "2027-01-14") -> HostProcess {
  program = start(date)
  expect becomes_true(2s, () => screen(program).contains("Week of"))
  program
}

fn quit(program: HostProcess) {
  program.type_text("q")
  expect program.wait_for_exit(2s) == 0
}

fn expect_failure(program: HostProcess, message: Str) {
  expect program.wait_for_exit(2s) == 1
  expect program.terminal_output().contains(message)
}

test "a week is entered from nothing, and is there the next time" with scenarios {
  scenarios.run(main, autostart: false, () => {
    first = open("2027-01-17")
    first.type_text("3a\r2aRoma\t135\r1a0030\r")
    quit(first)
    press(open(), "", "00:30-03:00")
  })
}

test "README.md's first week goes as it says" with scenarios {
  scenarios.run(main, autostart: false, () => {
    program = open()
    for (keys, expected) in [
      ("3a\ra\r", "Sala 2"),
      ("2aCenote\t105\t14\t7\r", "21 short"),
      ("1{up}a1600\r", "16:00-18:00"),
      ("a1800\r", "No time to clean"),
      ("", "Nearest workable start: 18:15"),
      ("s", " 0 flagged"),
      ("ca\r", " 7 owed"),
      (down, "Press a to add a showing here."),
      ("f\r", " 0 owed"),
      ("x", "Exported"),
    ] {
      press(program, keys, expected)
    }

    quit(program)
    expect (read_file("cine/cartelera-2027-01-14.txt") else "").starts_with("""
      CARTELERA

      Jueves 14 de enero de 2027
      Cenote  DOB  Sala 1  16:00  18:15
      Cenote  SUB  Sala 2  11:00

      """)
  })
}

const sample: Str = embed "../sample/2027-01-14.json"

test "the sample is finished by taking its suggestions and copying its day" with scenarios {
  scenarios.run(main, autostart: false, files: [(week_file, sample)], () => {
    program = open()
    press(program, "", " 8 flagged  92 owed")
    for notice in [
      "Moved to 12:45",
      "There's no suggestion here",
      "Moved to 16:25",
      "There's no suggestion here",
      "Moved to 18:50",
    ] {
      press(program, "ns", notice)
    }

    press(program, "ca\r", " 0 flagged  0 owed")
    press(program, "x", "Exported")
    expect not screen(program).contains("Careful")
  })
}

test "with no date, it opens the week that starts next Thursday" with scenarios {
  with_saved_week(cinema(), () => {
    _ = tasks.sleep(24h * each(0..7))
    var next = time.date(Clock.now() + 24h)
    while next.weekday() != 4 {
      next = next.plus_days(1) else panic("it's not the year 9999")
    }

    press(start_command("cine", has_terminal: true), "", "Week of {calendar.long_date(next)}")
  })
}

test "in the small hours of Thursday, the coming week is the one that starts that morning"
    with scenarios {
  with_saved_week(cinema(), () => {
    (minutes, first_day) = each((-1, "4"), (0, "4"), (359, "4"), (360, "11"))
    thursday = Date { year: 2027, month: 3, day: 4 }
    _ = tasks.sleep(thursday.start_of_day() + 1m * minutes - Clock.now())
    press(start_command("cine", has_terminal: true), "", "Week of Thu {first_day} Mar")
  })
}

test "a change is kept however the program is stopped" with scenarios {
  with_saved_week(cinema(), () => {
    program = open()
    press(program, "a\r", "11:00-13:00")
    match each("Ctrl-C", "hangup", "kill") {
      "Ctrl-C" => {
        program.type_text(control_c)
        expect program.wait_for_exit(2s) == 130
      }
      "hangup" => program.signal(:hup)
      else => {
        _ = tasks.sleep(save_interval * 2)
        program.signal(:kill)
      }
    }

    expect program.wait_for_exit(10s) is not none
    expect read_file(week_file) == folder.as_saved(cinema_with([showing(0, "11:00")]))
  })
}

test "a new week has the last one's screens and films, and leaves it alone" with scenarios {
  earlier = cinema_with([showing(0, "12:00")])
  with_saved_week(earlier, () => {
    later = open("2027-01-28")
    press(later, "", "0 owed")
    press(later, "a\r", "11:00-13:00")
    expect not screen(later).contains("12:00-14:00")
    quit(later)
    expect read_file(week_file) == folder.as_saved(earlier)
    press(open("2027-01-07"), "", "Start with the screens")
  })
}

test "a suggestion waits for the last film of the week before" with scenarios {
  // The marathon and its trailers end at 11:51 on Thursday.
  var earlier = cinema_with([showing(0, "23:30", day: 6)])
  earlier.change_film(0, Film { title: "Maratón", minutes: 726 })
  with_saved_week(cinema_with([showing(0, "13:00"), showing(0, "13:30")]), () => {
    write_file("cine/2027-01-07.json", folder.as_saved(earlier))
    press(open(), "s", "Moved to 15:50.")
  })
}

test "a fill waits for the week before, and is saved and exported" with scenarios {
  var earlier = cenote([showing(0, "01:00", day: 6)])
  earlier.change_film(0, Film { title: "Maratón", minutes: 600 })
  with_saved_week(cenote(), () => {
    write_file("cine/2027-01-07.json", folder.as_saved(earlier))
    program = open()
    press(program, fill_keys(last_day: "f", hours: ("1100", "1200")), "Added 2; 8 still owed")
    press(program, "x", "Exported")
    quit(program)
    expect read_file(week_file)
      == folder.as_saved(cenote([showing(0, "11:35"), showing(0, "11:00", day: 1)]))
    expect (read_file("cine/cartelera-2027-01-14.txt") else "").contains("Sala 1  11:35")
  })
}

test "a renamed screen waits for last week's film, though another screen is deleted"
    with scenarios {
  earlier = folder.as_saved(with_marathon([marathon(2)]))
  scenarios.run(main, autostart: false, files: [(earlier_file, earlier)], () => {
    program = open()
    press(program, "3d{down}e IMAX\r1{fill_keys(amount: "a")}", "Sala 3 IMAX, Thu 14 12:05")
    press(program, "ua1330\ra1200\r", "Nearest workable start: 15:50")
    quit(program)

    again = open()
    press(again, down, "Nearest workable start: 15:50")
    quit(again)
    expect read_file(earlier_file) == earlier
    press(open("2027-01-07"), "[", "X00:30-11:45")
  })
}

test "a renamed screen waits for last week's film, and not the one that has its old name"
    with scenarios {
  earlier = folder.as_saved(with_marathon([marathon(0)]))
  scenarios.run(main, autostart: false, files: [(earlier_file, earlier)], () => {
    program = open()
    press(program, "3e{clear_field}VIP\r{down}e{clear_field}Sala 1\r", "VIP")
    press(program, "1{fill_keys(amount: "a")}", "Sala 1, Thu 14 11:00")
    press(program, "u{up}a1330\ra1200\r", "VIP, Thu 14 12:00")
    press(program, "", "Nearest workable start: 15:50")
  })
}

fn saved_week_before(showings: [Showing]) -> Text {
  folder.as_saved(films_reversed(week_before(showings)))
}

test "premieres count in the export's warning, and are only listed in their own week"
    with scenarios {
  earlier = saved_week_before([wednesday(0, "00:05"), wednesday(1, "00:30", :subtitled)])
  with_saved_week(opening_week(), () => {
    write_file(earlier_file, earlier)
    program = open()
    press(program, "x", "Careful: 0 flagged, 12 owed.")
    quit(program)
    expect read_file("cine/cartelera-2027-01-14.txt") is some(page) and not page.contains("Cenote")
    expect read_file("cine/cartelera-2027-01-14.csv") is some(rows) and rows.lines().size == 1

    press(open("2027-01-07"), "x", "Exported")
    expect read_file("cine/cartelera-2027-01-07.csv") is some(own) and own.count("Cenote") == 2
  })
}

test "working on a week leaves the files of the weeks around it as they were" with scenarios {
  // The blank line would be lost if the file were saved again.
  other = saved_week_before([wednesday(0, "00:05"), wednesday(1, "00:30", :subtitled)])
  (paths, contents) = ([earlier_file, later_file], "{other}\n")
  with_saved_week(opening_week(), () => {
    for path in paths { write_file(path, contents) }
    program = open()
    for (keys, expected) in [
      ("f\r", " 3 owed"),
      ("u", " 12 owed"),
      ("2e 2\r1", " 14 owed"),
      ("u2d1x", "Exported"),
    ] {
      press(program, keys, expected)
      _ = tasks.sleep(save_interval * 2)
      for path in paths { expect read_file(path) == contents }
    }

    quit(program)
    for path in paths { expect read_file(path) == contents }
  })
}

test "a week with no file counts its premieres, for as long as the title is the same"
    with scenarios {
  earlier = saved_week_before([wednesday(0, "00:05")])
  scenarios.run(main, autostart: false, files: [(earlier_file, earlier)], () => {
    program = open()
    press(program, "2{down}e\t\t10\r", " 1/10")
    press(program, "1", " 9 owed")
    press(program, "2e 2\r", " 0/10")
    expect screen(program).contains("Cenote 2") and not screen(program).contains("Includes")
    press(program, "1", " 10 owed")
    press(program, "u", " 1/10")
    quit(program)
    expect read_file(earlier_file) == earlier
  })
}

test "retitling a premiere's film gives no warning, though the next week's count falls"
    with scenarios {
  with_saved_week(with_showings(cenote().carried_over(), [wednesday(0, "00:05")]), () => {
    write_file(later_file, folder.as_saved(cenote()))
    next_week = open("2027-01-21")
    press(next_week, "2", " 1/10")
    quit(next_week)

    program = open()
    press(program, "2e 2\r", "Cenote 2")
    quit(program)
    expect not program.terminal_output().contains("Careful")
    press(open("2027-01-21"), "2", " 0/10")
  })
}

test "the header, the films tab, the export's warning and a fill agree on what's owed" (
  shows: [LateShow; 6],
) with scenarios {
  // No night has enough premieres to meet this promise.
  var week = cinema().carried_over()
  week.change_film(1, Film { ..week.films[1], promise: Promise { spanish: 7 } })
  earlier = booked_late(shows)
  owed = 7 - premieres_by_hand(earlier).count(each => (each.film, each.version) == (1, :spanish))
  with_saved_week(week, () => {
    write_file(earlier_file, folder.as_saved(earlier))
    program = open()
    press(program, "", " {owed} owed")
    press(program, "2", " {owed} short")
    press(program, "x", "Careful: 0 flagged, {owed} owed.")
    press(program, "1f\r", "Added {owed}; 0 still owed.")
    press(program, "", " 0 owed")
  })
}

test "only the week just before has premieres" with scenarios {
  with_saved_week(opening_week(), () => {
    write_file(each("cine/2026-12-31.json", later_file), saved_week_before([wednesday(0, "00:05")]))

    program = open()
    press(program, "", " 14 owed")
    press(program, "2", " 0/10")
  })
}

// A short-handed cinema that's open all night, with showings from 03:00 to 09:00. Those before
// 06:00 are on one day and the rest on another, or are left out if it's none.
fn around_dawn(drafts: [Draft], night: Day?, morning: Day?) -> Week {
  var built = cinema()
  built.house = House {
    crews: 1,
    lobby_capacity: 200,
    first_start: at("06:00"),
    last_start: at("05:55"),
  }

  for each in drafted(drafts).showings {
    clock = 3 * 60 + (each.start - at("15:00")) * 3 / 5
    day = (if clock < 6 * 60 { night } else { morning }) else continue
    start = if clock < 6 * 60 { clock + 24 * 60 } else { clock }
    built.add_showing(Showing { ..each, day, start })
  }

  built
}

test "the night between two weeks gets the same flags and suggestions as any other" (
  drafts: [Draft; 6],
) with scenarios {
  // The same showings, on Thursday night and Friday morning of one week.
  midweek = Plan.new(around_dawn(drafts, 0, 1))
  (day, date) = each((0, "2027-01-14"), (1, "2027-01-21"))
  flagged = midweek.flagged().filter(index => midweek.week.showings[index].day == day)
  notice = match midweek.week.lineup(day, 0).first() {
    some(index) if suggest.advice(midweek, index) is some(:move_to(start)) =>
      "Moved to {calendar.clock_text(start)}."
    else => "There's no suggestion"
  }

  with_saved_week(around_dawn(drafts, 6, none), () => {
    write_file(later_file, folder.as_saved(around_dawn(drafts, none, 0)))
    program = open(date)
    press(program, "", " {flagged.size} flagged")
    press(program, if day == 0 { "[s" } else { "s" }, notice)
  })
}

test "x exports the listings, and warns if the week isn't finished" with scenarios {
  with_saved_week(cinema_with([showing(0, "12:00"), showing(0, "13:00")]), () => {
    program = open()
    press(program, "x", "Exported cartelera-2027-01-14.txt and .csv. Careful: 2 flagged, 2 owed.")
    press(program, "nsx", "Careful: 0 flagged, 2 owed.")
    expect (read_file("cine/cartelera-2027-01-14.txt") else "").contains("12:00  14:20")
    expect (read_file("cine/cartelera-2027-01-14.csv") else "").contains("14:20,16:20,Sala 1")

    scenarios.main_host().edit_disk(disk => disk.free_bytes = 0)
    press(program, "x", "Not exported")
  })
}

test "the export warns of flags when nothing is owed, and not of a finished week" with scenarios {
  with_saved_week(cinema_with([showing(0, "12:00"), showing(0, "13:00")]), () => {
    program = open()
    press(program, "2e\t\t\t0\r{down}e\t\t\t\t0\r1x", "Careful: 2 flagged, 0 owed.")
    press(program, "ns", "0 flagged")
    press(program, "x", "Exported")
    expect not screen(program).contains("Careful")
  })
}

test "Alt-D in a showing's form doesn't delete it, and Esc alone cancels" with scenarios {
  with_saved_week(cenote([showing(0, "12:00")]), () => {
    program = open()
    press(program, "e", "Edit the showing")
    program.type_text(alt('d'))
    expect scenarios.consistently(1s, () => screen(program).contains("Edit the showing"))
    program.type_text(escape)
    expect becomes_true(1s, () => not screen(program).contains("Edit the showing"))
    quit(program)
    expect read_file(week_file) == cenote_at("12:00")
  })
}

test "Alt-F in a film's form keeps the typing, and fills nothing" with scenarios {
  with_saved_week(cenote([showing(0, "12:00")]), () => {
    program = open()
    press(program, "2e 2{alt('f')}\r", "Cenote 2")
    quit(program)
    expect read_file(week_file) == cenote_at("12:00").replace("Cenote", "Cenote 2")
  })
}

test "in any form, Alt with any letter leaves it open and the week as it was" with scenarios {
  with_saved_week(cenote([showing(0, "12:00")]), () => {
    program = open()
    press(program, each("a", "e", "e\t", "f", "c", "h", "2a", "2e", "3a", "3e"), "Esc cancel")
    for letter in "abcdefghijklmnopqrstuvwxyzñABCDEFGHIJKLMNOPQRSTUVWXYZÑ".chars {
      program.type_text(alt(letter))
      _ = tasks.sleep(save_interval * 2)
      expect screen(program).contains("Esc cancel")
    }

    // An impatient Esc, pressed twice, isn't Alt.
    program.type_text(escape.repeat(each(1, 2)))
    expect becomes_true(1s, () => not screen(program).contains("Esc cancel"))
    quit(program)
    expect read_file(week_file) == cenote_at("12:00")
  })
}

test "in the grid, Alt-D deletes nothing and Alt-Q doesn't quit" with scenarios {
  with_saved_week(cenote([showing(0, "12:00")]), () => {
    program = open()
    program.type_text(alt('d') + alt('q'))
    expect program.wait_for_exit(1s) is none
    expect screen(program).contains("12:00-14:00") and read_file(week_file) == cenote_at("12:00")
  })
}

test "a second copy is kept out until the first has gone" with scenarios {
  with_saved_week(cinema(), () => {
    first = open()
    expect_failure(start(), "open in another showgrid")
    press(first, "a\r", "11:00-13:00")
    quit(first)
    press(open(), "", "11:00-13:00")
  })
}

test "a damaged week is refused, and isn't saved over" with scenarios {
  (good, bad) = each(
    ("\"crews\": 2", "\"crews\": 0"),
    ("\"film\": 0", "\"film\": 2"),
    ("\"start\": 725", "\"start\": 720"),
    ("\"films\"", "\"flims\""),
    ("]", ""),
  )

  damaged =
    folder.as_saved(cinema_with([showing(0, "12:00"), showing(0, "12:05")])).replace(good, bad)
  with_saved_week(cinema(), () => {
    write_file(week_file, damaged)
    expect_failure(
      start(each("2027-01-14", "2027-01-07", "2027-01-21")),
      "the file for 2027-01-14 isn't valid",
    )
    expect read_file(week_file) == damaged
  })
}

test "a full disk is reported, and the week is saved or else printed" with scenarios {
  with_saved_week(cinema(), () => {
    program = open()
    scenarios.main_host().edit_disk(disk => disk.free_bytes = 0)
    press(program, "a\r", "Not saved")
    expect read_file(week_file) == folder.as_saved(cinema())

    if each(true, false) {
      program.type_text("q")
      expect_failure(program, "\"start\": 660")
    } else {
      scenarios.main_host().edit_disk(disk => disk.free_bytes = 1 << 30)
      expect becomes_true(2s, () => not screen(program).contains("Not saved"))
      expect read_file(week_file) == folder.as_saved(cinema_with([showing(0, "11:00")]))
    }
  })
}

test "an undo is saved even if it follows a save that failed halfway" with scenarios {
  with_saved_week(cinema(), () => {
    program = open()

    // The new file takes the old one's place, and then the folder can't be synced.
    scenarios.main_host().edit_disk(disk => disk.syncs_before_failure = 1)
    press(program, "a\r", "Not saved")
    press(program, "u", "Undone")
    scenarios.main_host().edit_disk(disk => disk.syncs_before_failure = none)
    quit(program)
    expect read_file(week_file) == folder.as_saved(cinema())
  })
}

test "wherever a save fails, the file ends up with the week that was on the screen" with scenarios {
  with_saved_week(cinema_with([showing(0, "12:00")]), () => {
    program = open()

    // A save makes about five changes to the disk.
    good_changes = each(0..8)
    scenarios.main_host().edit_disk(disk => disk.failing_changes = [good_changes])
    program.type_text("+")

    // That's time for one try, and not for a second.
    _ = tasks.sleep(save_interval * 3 / 2)
    (keys, start) = each(("", "12:05"), ("+", "12:10"), ("-", "12:00"), ("u", "12:00"))
    program.type_text(keys)
    scenarios.main_host().edit_disk(disk => disk.failing_changes = [])
    if each(true, false) { quit(program) } else { _ = tasks.sleep(save_interval * 2) }
    expect read_file(week_file) == folder.as_saved(cinema_with([showing(0, start)]))
  })
}

fn cenote_at(start: Str) -> Text { folder.as_saved(cenote([showing(0, start)])) }

test "a week that was changed elsewhere is left alone, and this one is printed" with scenarios {
  theirs = folder.as_saved(cenote([showing(0, "12:00"), showing(1, "18:00")]))
  (file, keys) = each((week_file, "+"), (earlier_file, "a1200\r+"))
  scenarios.run(main, autostart: false, files: [(file, cenote_at("12:00"))], () => {
    program = open()
    write_file(week_file, theirs)
    press(program, keys, "Not saved: the week's file was changed elsewhere")
    program.type_text("q")
    expect_failure(program, "\"start\": 725")
    expect read_file(week_file) == theirs
  })
}

test "a file that's replaced by an exact copy, or removed, is saved as usual" with scenarios {
  with_saved_week(cenote([showing(0, "12:00")]), () => {
    program = open()
    remove_file(week_file)
    if each(true, false) { write_file(week_file, cenote_at("12:00")) }
    for start in ["12:05", "12:10"] {
      program.type_text("+")
      expect becomes_true(2s, () => read_file(week_file) == cenote_at(start))
    }

    quit(program)
    expect not program.terminal_output().contains("Not saved")
  })
}

type Steps = Int where 0 <= it < 4

// What the manager does, or someone else does to the file. A week that's put there may well be one
// that the program had before, as a backup is.
type Happening = later | earlier | put_week(Steps) | add_blank_line | damage | remove

fn moved_by(steps: Int) -> Text { cenote_at(calendar.clock_text(at("12:00") + steps * 5)) }

test "a save only ever replaces what the program last read or wrote" (happenings: [Happening; 8])
    with scenarios {
  with_saved_week(cenote([showing(0, "12:00")]), () => {
    program = open()
    var steps = 0, is_unsaved = false, last_known = moved_by(0), in_file: Text? = moved_by(0)
    for each in happenings {
      match each {
        :later | :earlier => {
          program.type_text(if each is :later { "+" } else { "-" })
          steps += if each is :later { 1 } else { -1 }
          is_unsaved = true
        }
        :put_week(theirs) => in_file = moved_by(theirs)
        :add_blank_line => in_file = "{last_known}\n"
        :damage => in_file = ""
        :remove => in_file = none
      }

      if each is not :later | :earlier {
        if in_file is some(text) { write_file(week_file, text) } else { remove_file(week_file) }
      }

      if is_unsaved and (in_file is none or in_file == last_known) {
        (in_file, last_known, is_unsaved) = (moved_by(steps), moved_by(steps), false)
      }

      _ = tasks.sleep(save_interval * 5 / 2)
      expect read_file(week_file) == in_file
      expect screen(program).contains("changed elsewhere") == is_unsaved
    }

    program.type_text("q")
    expect program.wait_for_exit(2s) == if is_unsaved { 1 } else { 0 }
    expect read_file(week_file) == in_file
  })
}

test "a file that's changed elsewhere after a save has failed is left alone too" with scenarios {
  with_saved_week(cenote([showing(0, "12:00")]), () => {
    program = open()
    good_changes = each(0..8)
    scenarios.main_host().edit_disk(disk => disk.failing_changes = [good_changes])
    program.type_text("+")
    _ = tasks.sleep(save_interval * 3 / 2)
    scenarios.main_host().edit_disk(disk => disk.failing_changes = [])
    write_file(week_file, cenote_at("18:00"))
    press(program, "+", "changed elsewhere")
    expect read_file(week_file) == cenote_at("18:00")
  })
}

test "it says so if there's no terminal, or no such week" with scenarios {
  with_saved_week(cinema(), () => {
    result = scenarios.run_command("cine --week 2027-01-14")
    expect result.exit_code == 1 and result.stderr.contains("can't use the terminal")
    expect_failure(start("9999-12-31"), "too near the calendar's end")
  })
}
