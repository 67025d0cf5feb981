import json
import ./helpers { cinema, cinema_of, screens_named }

fn matched(ours: [Str]) -> List<Size?> {
  same_screens(screens_named(ours), screens_named(["A", "B", "C"]), :last_week)
}

test "a screen is known by its name, or by its position if it has been renamed" {
  expect matched(["A", "B", "C", "D"]) == [0, 1, 2]
  expect matched(["C", "A", "B"]) == [1, 2, 0]
  expect matched(["A", "Macro", "C"]) == [0, 1, 2]
}

test "a screen that has been deleted isn't taken for another" {
  expect matched(["B", "C"]) == [none, 0, 1]
  expect matched(["A", "B"]) == [0, 1, none]
}

fn rename(edit week: Week, index: Size, name: Str, neighbors: Neighbors = Neighbors {}) {
  change_screen(edit week, neighbors, index, Screen { ..week.screens[index], name })
}

// Sala 1 is deleted, and the other two are numbered afresh.
fn renumbered() -> Week {
  var week = cinema()
  remove_screen(edit week, Neighbors {}, 0)
  for at in 0..2 { rename(edit week, at, "Sala {at + 1}") }
  week
}

test "a screen that's added isn't taken for one that was deleted, unless it has its name" {
  (name, position) = each(("Sala 3", some(2)), ("Terraza", none))
  var week = cinema()
  remove_screen(edit week, Neighbors { last_week: cinema() }, 2)
  add_screen(edit week, Neighbors { last_week: cinema() }, screens_named([name])[0])
  expect same_screens(week.screens, cinema().screens, :last_week) == [0, 1, position]
}

test "a screen that an older file had renamed is still matched after other changes" {
  neighbors = Neighbors { last_week: cinema_of(screens_named(["A", "B", "C"])) }
  var week = cinema_of(screens_named(["A", "B", "Macro"]))
  remove_screen(edit week, neighbors, 0)
  rename(edit week, 1, "IMAX", neighbors)
  expect same_screens(week.screens, neighbors.last_week.screens, :last_week) == [none, 0, 1]
}

test "a week that's written by hand with the new names is matched by them" {
  expect same_screens(renumbered().screens, cinema().screens, :last_week) == [none, 0, 1]
  expect same_screens(renumbered().screens, screens_named(["Sala 1", "Sala 2"]), :next_week)
    == [0, 1]
}

test "a list of screens that's edited by hand goes by its names" {
  var week = renumbered()
  week.add_screen(Screen {
    ..week.screens[0],
    name: "Sala 3",
    identity: each(none, week.screens[0].identity),
  })

  expect same_screens(week.screens, cinema().screens, :last_week) == [0, 1, 2]
  expect same_screens(week.screens, renumbered().screens, :next_week) == [0, 1]
  expect same_screens(renumbered().screens, week.screens, :last_week) == [0, 1, none]
}

test "a change of seats keeps a screen's record, and adds none" {
  var week = each(cinema(), renumbered())
  expected = Screen { ..week.screens[0], seats: 100, cleaning_minutes: 10 }
  change_screen(edit week, Neighbors {}, 0, Screen { ..expected, identity: none })
  expect week.screens[0] == expected
}

test "an id that has been saved still names its screen in an older file" {
  saved = json.decode_saved<Week>(
    `{"screens": [{"name": "IMAX", "seats": 9, "cleaning_minutes": 9,`
      + `"identity": {"name": "IMAX", "id": 773209710}}]}`
  )

  expect same_screens(saved.screens, cinema().screens, :last_week) == [none, none, 0]
}
