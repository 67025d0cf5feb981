import ./calendar { clock_text }
import ./helpers { Draft, cinema_with, drafted, showing }
import ./week { Showing }

// Each showing's crew, and when it starts to clean.
fn rota_for(crews: Capacity, showings: [Showing]) -> List<Text> {
  assign(timeline.slots_of(cinema_with(showings)), crews)
    .map(cleaning => "{cleaning.crew} at {clock_text(cleaning.from)}")
}

test "screens that empty together wait only if the crews run out" {
  together = [showing(0, "12:00"), showing(1, "12:00"), showing(2, "12:05")]
  expect rota_for(1, together) == ["0 at 14:00", "0 at 14:20", "0 at 14:40"]
  expect rota_for(2, together) == ["0 at 14:00", "1 at 14:00", "0 at 14:20"]
  expect rota_for(each(3, 99_999), together) == ["0 at 14:00", "1 at 14:00", "2 at 14:05"]
  expect rota_for(1, []) == []
}

test "the screen that's needed soonest is cleaned first" {
  expect rota_for(1, [showing(0, "12:00"), showing(1, "12:00"), showing(1, "14:20")])
    == ["0 at 14:20", "0 at 14:00", "0 at 16:20"]
}

test "a crew holds off for a screen that can't wait, if the other can" {
  showings = [showing(0, "11:55"), showing(1, "12:00"), showing(1, "14:20")]
  expect rota_for(1, showings)[..2] == ["0 at 14:20", "0 at 14:00"]
  expect rota_for(1, showings + [showing(0, "14:40")])[..2] == ["0 at 14:20", "0 at 14:00"]
  expect rota_for(1, showings + [showing(0, "14:39")])[..2] == ["0 at 13:55", "0 at 14:15"]
}

test "a crew is still busy with the night before when a business day opens" {
  expect rota_for(1, [showing(0, "05:50"), showing(1, "06:00", day: 1)])
    == ["0 at 07:50", "0 at 08:10"]
}

type FewCrews = Int where 1 <= it <= 3

test "a screen waits only while every crew is busy, or will be before it could finish" (
  drafts: List<Draft>,
  crews: FewCrews,
) {
  slots = timeline.slots_of(drafted(drafts))
  rota = assign(slots, crews)
  for index, slot in slots {
    for minute in slot.end..rota[index].from by 5 {
      engaged =
        rota.filter(each => each.from < minute + slot.cleaning_minutes and minute < each.until)
      expect Set.of(engaged.map(each => each.crew)).size == crews
    }
  }
}

test "the order of entry doesn't matter" (drafts: List<Draft>, crews: FewCrews) {
  slots = timeline.slots_of(drafted(drafts))
  expect assign(slots.reversed(), crews).reversed() == assign(slots, crews)
}
