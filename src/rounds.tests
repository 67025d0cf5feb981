import ./desk { Desk }
import ./helpers { Draft, cinema_with, drafted, showing }

test "the crews' tab lists each crew's round, and what it reaches too late" {
  var week = cinema_with([
    showing(1, "12:00"),
    showing(1, "14:30"),
    showing(0, "12:00"),
    showing(0, "14:20"),
  ])
  var desk = Desk.new(week)
  expect desk.press("4")
    .contains("Crew 1\n14:00-14:20 Sala 1\n16:20-16:40 Sala 1\nCrew 2\n14:00-14:20 Sala 2\n")
  expect desk.press("h\t1\r").contains("14:20-14:40 Sala 2 dirty from 14:00 too late\n")
  expect desk.press("]").contains("nothing to clean")
}

test "the crews' tab doesn't send a crew into a film without a warning" {
  var desk = Desk.new(cinema_with([showing(0, "12:00"), showing(0, each("13:00", "14:10"))]))
  expect desk.press("4").contains("Crew 1\n14:00-14:20 Sala 1 too late\n")
}

test "a cleaning is marked too late just when the next audience is in before it's done" (
  drafts: List<Draft>,
) {
  var desk = Desk.new(drafted(drafts))
  rows = desk.press("4").lines().filter(line => line.contains("Sala")).map(line => "{line}")
  plan = desk.app.plan
  for index, slot in plan.slots {
    cleaning = plan.rota[index]
    heading = "{calendar.clock_text(cleaning.until)} Sala {slot.screen + 1}"
    is_late = plan.slots.any(other => {
      other.screen == slot.screen and other.end > slot.end and other.start < cleaning.until
    })

    expect rows.any(row => row.contains(heading) and row.ends_with("too late") == is_late)
  }
}
