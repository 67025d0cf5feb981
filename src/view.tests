// A Session runs the view with no terminal.
import time { Date }

fn frame_after(keys: Str) -> tui.Frame {
  var app = App.new(Date { year: 2027, month: 1, day: 14 }), session = ui.Session.new((80, 24))
  session.send_keys(keys)
  session.render((edit provider) => with ui.View = edit provider { show(edit app) })
}

test "the brackets go round the week's days" {
  expect frame_after("").text().contains("Week of Thu 14 Jan 2027")
  expect ui.highlighted_text(frame_after("]]")).contains("Sat 16")
  expect ui.highlighted_text(frame_after("[")).contains("Wed 20")
}
