import ./calendar { clock_text }
import ./helpers { Cleanings, Draft, cinema_with, cleaned_in, drafted, showing }
import ./week { Screen, Showing }

// Each showing's crew, and when it starts to clean.
fn rota_for(crews: Capacity, showings: [Showing]) -> List<Text> {
  assign(timeline.slots_of(cinema_with(showings)), crews)
    .map(cleaning => "{cleaning.crew} at {clock_text(cleaning.from)}")
}

test "screens that empty together wait only if the crews run out" {
  together = [showing(0, "12:00"), showing(1, "12:00"), showing(2, "12:05")]
  expect rota_for(1, together) == ["0 at 14:00", "0 at 14:20", "0 at 14:40"]
  expect rota_for(2, together) == ["0 at 14:00", "1 at 14:00", "0 at 14:20"]
  expect rota_for(each(3, 99_999), together) == ["0 at 14:00", "1 at 14:00", "2 at 14:05"]
  expect rota_for(1, []) == []
}

test "the screen that's needed soonest is cleaned first" {
  expect rota_for(1, [showing(0, "12:00"), showing(1, "12:00"), showing(1, "14:20")])
    == ["0 at 14:20", "0 at 14:00", "0 at 16:20"]
}

test "a crew holds off for a screen that can't wait, if the other can" {
  showings = [showing(0, "11:55"), showing(1, "12:00"), showing(1, "14:20")]
  expect rota_for(1, showings)[..2] == ["0 at 14:20", "0 at 14:00"]
  expect rota_for(1, showings + [showing(0, "14:40")])[..2] == ["0 at 14:20", "0 at 14:00"]
  expect rota_for(1, showings + [showing(0, "14:39")])[..2] == ["0 at 13:55", "0 at 14:15"]
}

test "a crew that's holding off does a quick screen in the meantime" {
  var week = cinema_with([
    showing(0, "11:50"),
    showing(0, "15:00"),
    showing(1, "12:10"),
    showing(1, "14:30"),
    showing(2, "11:50"),
    showing(2, "15:00"),
  ])

  // The crew is idle from 13:50 until the second screen empties at 14:10.
  (minutes, starts) = each((5, "13:50"), (20, "13:50"), (21, "15:00"))
  week.change_screen(0, Screen { name: "Macro", seats: 200, cleaning_minutes: 30 })
  week.change_screen(2, Screen { name: "VIP", seats: 20, cleaning_minutes: minutes })
  rota = assign(timeline.slots_of(week), 1)
  expect [0, 2, 4].map(index => clock_text(rota[index].from)) == ["14:30", "14:10", starts]
}

test "if only one of two quick screens fits in the meantime, it's the one that's needed sooner" {
  slots = [
    Slot { screen: 0, start: 0, end: 100, cleaning_minutes: 30, people: 1 },
    Slot { screen: 1, start: 0, end: 120, cleaning_minutes: 20, people: 1 },
    Slot { screen: 2, start: 0, end: 100, cleaning_minutes: 10, people: 1 },
    Slot { screen: 3, start: 0, end: 100, cleaning_minutes: 15, people: 1 },
  ]

  next = [(0, 170), (1, 140), (3, 175)].map(((screen, start)) => {
    Slot { screen, start, end: 300, cleaning_minutes: 20, people: 1 }
  })

  expect assign(slots + next, 1)[..4].map(cleaning => cleaning.from) == [140, 120, 170, 100]
}

test "a crew is still busy with the night before when a business day opens" {
  expect rota_for(1, [showing(0, "05:50"), showing(1, "06:00", day: 1)])
    == ["0 at 07:50", "0 at 08:10"]
}

type FewCrews = Int where 1 <= it <= 3

test "a screen waits only while every crew is busy, or will be before it could finish" (
  drafts: List<Draft>,
  cleanings: Cleanings,
  crews: FewCrews,
) {
  slots = timeline.slots_of(cleaned_in(drafted(drafts), cleanings))
  rota = assign(slots, crews)
  for index, slot in slots {
    for minute in slot.end..rota[index].from {
      engaged =
        rota.filter(each => each.from < minute + slot.cleaning_minutes and minute < each.until)
      expect Set.of(engaged.map(each => each.crew)).size == crews
    }
  }
}

test "the order of entry doesn't matter" (
  drafts: List<Draft>,
  cleanings: Cleanings,
  crews: FewCrews,
) {
  slots = timeline.slots_of(cleaned_in(drafted(drafts), cleanings))
  expect assign(slots.reversed(), crews).reversed() == assign(slots, crews)
}

type Offset = Int where 0 <= it <= 40
type QuickCleaning = Int where 10 <= it <= 25

// A screen whose film ends around the same time as the others'. If it has another showing, that
// leaves it some minutes to spare.
data Turnaround { ends: Offset, cleaning_minutes: QuickCleaning, spare: Offset? }

fn Turnaround.due(self) -> Int? { @ends + @cleaning_minutes + try @spare }

// Tries every order, with every crew.
fn can_be_done(left: [Turnaround], free_at: [Int]) -> Bool {
  for at, turn in left {
    for crew in 0..free_at.size {
      var after = copy free_at
      after[crew] = max(free_at[crew], turn.ends) + turn.cleaning_minutes
      if turn.due() is some(due) and after[crew] > due { continue }
      if can_be_done(left[..at] + left[at + 1..], after) { return true }
    }
  }

  left.is_empty()
}

test "every screen is ready in time if there's any way for the crews to do it" (
  turns: [Turnaround; 5],
) {
  var slots = List<Slot>(), next = List<Slot>()
  for screen, turn in turns {
    slot = Slot {
      screen,
      start: 0,
      end: 100 + turn.ends,
      cleaning_minutes: turn.cleaning_minutes,
      people: 1,
    }

    slots.push(slot)
    if turn.due() is some(due) { next.push(Slot { ..slot, start: 100 + due, end: 500 }) }
  }

  crews = each(1, 2, 3)
  rota = assign(slots + next, crews)
  expect next.all(slot => rota[slot.screen].until <= slot.start)
    == can_be_done(turns, List.filled(crews, 0))
}
