// Whatever keys are typed, the interface's state stays right.
import ./desk { Desk }
import ./helpers { Draft, drafted }
import ./keystrokes { down, escape, left, right, up }

// Each is a key, or enough keys to get through a form.
const moves = [
  "1",
  "2",
  "3",
  "4",
  "[",
  "]",
  "a",
  "e",
  "d",
  "u",
  "n",
  "s",
  "c",
  "f",
  "h",
  "?",
  "+",
  "-",
  "\r",
  "\t",
  "ñ",
  up,
  down,
  left,
  right,
  escape,
  "a\r",
  "ns",
  "ca\r",
  "f\r",
  "e0555\r",
  "e0600\r",
  "h1440\t1\t1\t1440\r",
  "2e\t1440\r1",
  "3e\t99999\t1440\r1",
]

test "whatever is typed, the flags and the advice are up to date, and it can all be undone" (
  drafts: List<Draft>,
  choices: List<u8>,
) {
  var desk = Desk.new(drafted(drafts))
  for choice in choices.first_items(25) {
    desk.session.send_keys(moves[Int(choice) % moves.size])
    _ = desk.frame()
    fresh = Plan.new(desk.app.plan.week)
    expect desk.app.flagged[..] == fresh.flagged()[..]
    if desk.app.place.tab == :grid and desk.app.selected_showing() is some(index) {
      expect desk.app.advice == suggest.advice(fresh, index)
    }
  }

  for _ in 0..50 { desk.app.undo() }
  expect desk.app.plan.week == drafted(drafts)
}

test "whenever a notice offers an undo, u takes back just what was done" (
  drafts: List<Draft>,
  choices: List<u8>,
) {
  var desk = Desk.new(drafted(drafts))
  for choice in choices.first_items(12) {
    before = desk.app.plan.week
    keys = ["+", "]", "d", "ns", "c\r", "ca\r", "f\r", "1", "2d", "3d"]
    if not desk.press(keys[Int(choice) % keys.size]).contains("u to undo") { continue }
    var undone = copy desk.app
    undone.undo()
    expect undone.plan.week == before and undone.notice == "Undone."
  }
}
