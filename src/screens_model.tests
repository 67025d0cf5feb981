// Types random edits to four weeks' screens, and compares them with a model of which is which.
import json
import ./desk { Desk }
import ./folder
import ./helpers { cinema_of, film_titled, showing }
import ./keystrokes { clear_field, down }
import ./neighbors { Neighbors }
import ./plan { Plan }
import ./week { Screen, Week }

type WeekNumber = Int where 0 <= it < 4

// A row of the screens tab, or one of four names. With so few, edits often meet.
type Pick = Int where 0 <= it < 4
type ScreenEdit = add(name: Pick) | rename(screen: Pick, name: Pick) | delete(screen: Pick)

// Opens one of several weeks in a row, as the program would, changes its screens and saves it. No
// screen's seats are changed, so they tell which one it really is.
fn edit_screens(edit files: List<Week?>, number: Size, change: ScreenEdit, new_seats: Int) {
  opened = files[number] else panic("the week is there")
  var desk = Desk.new(copy opened, Neighbors {
    last_week: if number > 0 and files[number - 1] is some(week) { week } else { Week.new() },
    next_week: if files.get(number + 1) is some(some(week)) { week } else { Week.new() },
  })

  _ = desk.press(match change {
    :add(name) => "3a{clear_field}Sala {name + 1}\t{new_seats}\r"
    :rename(_, _) if opened.screens.is_empty() => ""
    :rename(screen, name) => "3{down.repeat(screen)}e{clear_field}Sala {name + 1}\r"
    :delete(screen) => "3{down.repeat(screen)}d"
  })

  files[number] = json.decode_saved<Week>(folder.as_saved(desk.app.plan.week))
}

// The screens on which a late film in one week keeps an early one in the next from starting. Each
// pair is given by its seats, and both weeks have to flag it.
fn shared_screens(earlier: Week, later: Week) -> List<(Int, Int)> {
  var pairs = List<(Int, Int)>()
  for first, last_night in earlier.screens {
    for second, next_morning in later.screens {
      var night = earlier, morning = later
      night.add_showing(showing(first, "05:00", day: 6))
      morning.add_showing(showing(second, "06:00"))
      clashes = Plan.new(night, Neighbors { next_week: morning }).flags(0).clash is not none
      expect clashes
        == (Plan.new(morning, Neighbors { last_week: night }).flags(0).clash is not none)
      if clashes { pairs.push((last_night.seats, next_morning.seats)) }
    }
  }

  pairs
}

// Each screen has as many seats as its number.
fn numbered(numbers: [Int]) -> Week {
  screens = numbers.map(seats => Screen { name: "Sala {seats}", seats, cleaning_minutes: 20 })
  cinema_of(screens, [film_titled("Cenote")])
}

// Two screens that were entered separately are taken for one once they've had the same name. Those
// `namesakes` are kept as the earlier week's number and the two screens' seats.
fn expect_true_matches(files: [Week?], edit namesakes: List<(Size, Int, Int)>) {
  for first in 0..files.size - 1 {
    (some(earlier), some(later)) = (files[first], files[first + 1]) else continue
    pairs = shared_screens(earlier, later)
    kept = earlier.screens.filter(one => later.screens.any(other => other.seats == one.seats))
    for one in earlier.screens {
      for other in later.screens {
        if one.name == other.name {
          expect pairs.any(each => each.0 == one.seats or each.1 == other.seats)
        }

        is_shared = pairs.has((one.seats, other.seats))
        key = (first, one.seats, other.seats)
        if is_shared and (one.name == other.name or kept.is_empty()) { namesakes.push(key) }
        expect is_shared == (one.seats == other.seats or namesakes.has(key))
      }
    }
  }
}

// Each edit is in one of four weeks in a row. The first two have older files, and the others none.
fn expect_screens_followed(edits: [(WeekNumber, ScreenEdit)]) {
  second = each(numbered([1, 2, 3]), numbered([3, 2]))
  var files: List<Week?> = [numbered([1, 2, 3]), second, none, none]
  var namesakes = List<(Size, Int, Int)>()
  for step, (number, change) in edits {
    if files[number] is none {
      files[number] = files[..number].filter_map(file => file).last()?.carried_over()
      expect_true_matches(files, edit namesakes)
    }

    edit_screens(edit files, number, change, 10 + step)
    expect_true_matches(files, edit namesakes)
  }
}

test "a screen stays the same screen, whatever is done to the screens in any week" (
  edits: [(WeekNumber, ScreenEdit); 8],
) {
  expect_screens_followed(edits)
}

test "so does one that's renamed in a week with no file, whose next week had entered it afresh" {
  expect_screens_followed([(3, :delete(1)), (3, :add(1)), (2, :rename(1, 0))])
}
