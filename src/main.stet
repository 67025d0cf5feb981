// showgrid [--week DATE]
//
// Plans a cinema's week of showings on the terminal.
import cli
import io
import screen_io { ScreenIo }
import system
import terminal
import time { Date }
import zone
import extra/term_ui as ui
import ./app { App }
import ./calendar { Thursday }
import ./view
import ./week { Week }

// Plans a cinema's week of showings.
data Options {
  week: Date?,  // open the week that has this date, as YYYY-MM-DD, and not the coming week
}

Options is cli.Cli { week as "--week DATE" }

type Failure { message: LogLine }

// How long the program has to finish after a signal such as SIGTERM.
const time_to_stop = 5s

// Takes over the terminal, runs the view until it ends, and then puts the terminal back.
fn run_on_screen(edit app: App) -> ui.Ending {
  (ending, received) = terminal.full_screen(time_to_stop, screen => with ScreenIo = screen.io() {
    ui.run(edit app, (edit draft, edit provider) => with ui.View = edit provider {
      view.show(edit draft)
    })
  })

  // If a signal stopped the program, it exits by that signal once main has returned.
  if received is some(signal) { Signals.exit_with_signal(signal) }
  ending
}

fn chosen_week(options: Options) -> Thursday {
  date = options.week else a_week_from_today()
  calendar.week_of(date) else fail Failure { message: "{date} is too near the calendar's end" }
}

fn a_week_from_today() -> Date {
  here = zone.local(system.time_zone()) catch e {
    fail Failure { message: "can't tell today's date, so give --week: {e}" }
  }

  here.to_local(Clock.now() + 7 * 24h).date
}

fn run(options: Options) -> ui.Ending {
  var app = App.new(chosen_week(options), Week.new())
  run_on_screen(edit app) catch e { fail Failure { message: "can't use the terminal: {e}" } }
}

fn main() -> u8 {
  options = cli.read<Options>("showgrid") catch e { return cli.report(e) }
  ending = run(options) catch failure { return io.report(1, "showgrid: {failure.message}") }
  match ending {
    :quit => 0
    :interrupted => 130  // as a shell reports Ctrl-C
  }
}
