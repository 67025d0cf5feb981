// showgrid FOLDER [--week DATE]
//
// Plans a cinema's week of showings on the terminal, and saves it in FOLDER as it changes.
import cli
import file_changes
import io
import screen_io { ScreenIo }
import system
import terminal
import time { Date }
import zone
import extra/term_ui as ui
import ./app { App }
import ./calendar { Thursday }
import ./folder { WeekFile }
import ./identity
import ./promises
import ./view
import ./week { Week }

// A file is only ever replaced whole, and nothing is removed or renamed.
claim never uses files except [
  io.save,
  file_changes.snapshot,
  file_changes.Snapshot.replace_if_unchanged,
  io.read,
  io.list_names,
  io.make_folders,
  io.lock,
  system.time_zone,
]

// Only the listings are written without a look at what's there.
claim never uses io.save except [folder.export]
claim never uses file_changes.Snapshot.replace_if_unchanged except [folder.save]

// Nothing is saved if the folder couldn't be locked, or the week couldn't be read.
claim before folder.save(_, _, _) { io.lock returned _ and folder.load returned _ }

// No week is opened without the ones before and after it.
claim before App.new(date, _, neighbors) { folder.load_neighbors(_, date) returned neighbors }

// No screen is added, renamed or deleted without keeping track of which is which.
claim never uses Week.add_screen except [identity.add_screen]

claim never uses Week.change_screen except [
  identity.add_screen,
  identity.change_screen,
  identity.remove_screen,
]

claim never uses Week.remove_screen except [identity.remove_screen]

// Plans a cinema's week of showings.
data Options {
  folder: cli.File,  // where the cinema's weeks are kept
  week: Date?,       // open the week that has this date, as YYYY-MM-DD, and not the coming week
}

Options is cli.Cli { folder as "FOLDER", week as "--week DATE" }

type Failure { message: LogLine }

// How long the program has to finish after a signal such as SIGTERM.
const time_to_stop = 5s

const save_interval = 250ms

// `saved` is the week as it was last saved or loaded, or none if a save has failed since.
type State { app: App, file: WeekFile, saved: Week? }

fn State.is_saved(self) -> Bool { @app.plan.week == @saved }

fn save(path: Path, edit state: State) {
  // A save that fails may still have replaced the file, so no week counts as saved after one.
  claim if fails { state.saved is none }
  claim if succeeds {
    folder.save(week: state.app.plan.week) returned _ and state.is_saved()
  }

  state.saved = none
  folder.save(path, edit state.file, state.app.plan.week)
  state.saved = state.app.plan.week
}

// After a failure the manager can go on working, and the save is tried again.
fn autosave(path: Path, edit state: State) {
  if not state.is_saved() and ui.every("save", save_interval) {
    save(path, edit state) catch e { state.app.save_problem = "Not saved: {why_not_saved(e)}" }
  }

  if state.is_saved() { state.app.save_problem.clear() }
}

fn why_not_saved(problem: io.Error) -> LogLine {
  if problem.reason is :changed { "the week's file was changed elsewhere" } else { "{problem}" }
}

fn export(path: Path, edit app: App) {
  names = folder.export(path, app.first_date, app.plan) catch e {
    app.notice = "Not exported: {e}"
    return
  }

  app.notice = "Exported {names}."
  (flagged, owed) = (app.flagged.size, promises.total_owed(app.plan))
  if flagged > 0 or owed > 0 { app.notice.add(" Careful: {flagged} flagged, {owed} owed.") }
}

// Takes over the terminal, runs the view until it ends, and then puts the terminal back.
fn run_on_screen(path: Path, edit state: State) -> ui.Ending {
  (ending, received) = terminal.full_screen(time_to_stop, screen => with ScreenIo = screen.io() {
    options = ui.Options { uses_mouse: false }
    ui.run(edit state, options, (edit draft, edit provider) => with ui.View = edit provider {
      view.show(edit draft.app)
      if ui.is_pressed(:char('x')) { export(path, edit draft.app) }
      autosave(path, edit draft)
    })
  })

  // If a signal stopped the program, it exits by that signal once main has returned.
  if received is some(signal) { Signals.exit_with_signal(signal) }
  ending
}

fn chosen_week(options: Options) -> Thursday {
  date = options.week else return coming_week()
  calendar.week_of(date) else fail Failure { message: "{date} is too near the calendar's end" }
}

fn coming_week() -> Thursday {
  here = zone.local(system.time_zone()) catch e {
    fail Failure { message: "can't tell today's date, so give --week: {e}" }
  }

  now = here.to_local(Clock.now())
  calendar.coming_week(now.date, now.time.hour)
    else fail Failure { message: "{now.date} is too near the calendar's end" }
}

// Two copies would save over each other's changes.
fn lock_folder(path: Path) -> io.Lock {
  {
    io.make_folders(path)
    io.lock("{path}/", wait: 0s)
  } catch e {
    if e.reason is :busy {
      fail Failure { message: "that folder is open in another showgrid" }
    }

    fail Failure { message: "can't use the folder: {e}" }
  }
}

fn load(path: Path, first_date: Thursday) -> State {
  {
    (week, file) = folder.load(path, first_date)
    app = App.new(first_date, week, folder.load_neighbors(path, first_date))
    State { app, file, saved: week }
  } catch e {
    message: LogLine = match e {
      io.Error(problem) => "can't read the week: {problem}"
      folder.Unreadable(file) => "the file for {file.first_date} isn't valid: {file.reason}"
    }

    fail Failure { message }
  }
}

fn run(options: Options) -> ui.Ending {
  (path, first_date) = (options.folder.path(), chosen_week(options))
  _lock = lock_folder(path)
  var state = load(path, first_date)
  ending = run_on_screen(path, edit state) catch e {
    save_or_print(path, edit state)
    fail Failure { message: "can't use the terminal: {e}" }
  }

  save_or_print(path, edit state)
  ending
}

// This is the last chance to keep the manager's work.
fn save_or_print(path: Path, edit state: State) {
  claim if succeeds { state.is_saved() } else { Console.print called }

  if state.is_saved() { return }
  save(path, edit state) catch e {
    Console.print(folder.as_saved(state.app.plan.week))
    fail Failure { message: "can't save the week, so it's printed above: {why_not_saved(e)}" }
  }
}

fn main() -> u8 {
  options = cli.read<Options>("showgrid") catch e { return cli.report(e) }
  ending = run(options) catch failure { return io.report(1, "showgrid: {failure.message}") }
  match ending {
    :quit => 0
    :interrupted => 130  // as a shell reports Ctrl-C
  }
}
