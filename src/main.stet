// breakclock COMPANY FOLDER [--date YYYY-MM-DD]
//
// Shows the rehearsal board on the terminal. The day's sign-ins are saved in FOLDER as they're
// made, and if some are there already, the day carries on from them. Any call sheet for the day is
// read from there too.
import cli
import io
import json
import screen_io { ScreenIo }
import system
import terminal
import time
import zone
import extra/term_ui as ui
import ./alerts
import ./app { App }
import ./board
import ./call_sheet { CallSheet }
import ./company { Company }
import ./day { Day }
import ./day_files { DayFiles }
import ./entry { Entry }
import ./timeline { Second }
import ./view
import ./wall_clock { WallClock }
import ./wording

// Follows dancers across studios, and warns when a room must stop for someone's rest.
data Options {
  company: cli.File,  // the company's rules, studios and dancers
  folder: cli.File,   // where each day's calls, sign-ins and hours are kept
  date: time.Date?,   // open an earlier day in place of today
}

Options is cli.Cli { company as "COMPANY", folder as "FOLDER" }

// How long the program has to finish after a signal such as SIGTERM.
const time_to_stop = 5s
const retry_interval = 2s

data Failure { message: Text }

data State {
  app: App,
  // What the file of sign-ins held after the last save that succeeded.
  saved: List<Entry>,
  // The rooms that had to stop, when the bell was last checked.
  stopped: List<Text> = [],
}

fn load_company(path: Path) -> Company {
  contents = io.read(path) catch e {
    fail Failure { message: "can't read the company: {e.unquoted()}" }
  }

  Company.parse(contents) catch e { fail Failure { message: "{path.display()}: {e.message}" } }
}

fn load_calls(company: Company, files: DayFiles, clock: WallClock) -> CallSheet {
  written = files.read_calls() catch e {
    fail Failure { message: "can't read the call sheet: {e.unquoted()}" }
  }

  contents = written else return CallSheet {}
  CallSheet.parse(contents, company, clock) catch e {
    fail Failure { message: "{files.calls().display()}: {e.message}" }
  }
}

fn load_day(take company: Company, files: DayFiles, clock: WallClock) -> Day {
  saved = files.read_sign_ins() catch e {
    fail Failure { message: "can't read the sign-ins: {e.unquoted()}" }
  }

  contents = saved else return Day.new(company, files.date)
  Day.parse(company, files.date, contents) catch e {
    reason = match e {
      json.Error(problem) => "{problem}"
      board.Refusal(refusal) => wording.refusal(refusal, clock)
    }

    fail Failure { message: "{files.sign_ins().display()}: {reason}" }
  }
}

// Rehearsals won't wait for a full disk, so a failure is only noted, for the screen to show.
fn State.save_changes(edit self, files: DayFiles) {
  claim identical(@app.day, old @app.day)

  // Unless a failure is noted, these entries were saved, either now or by the last try.
  claim if @app.save_failure is none {
    @saved == @app.day.entries
      and ((old @app.save_failure is none and @saved == old @saved)
        or any DayFiles.save_sign_ins(_, written) returned _ { written.entries == @saved })
  }

  if @app.day.entries == @saved and @app.save_failure is none { return }
  files.save_sign_ins(@app.day) catch e {
    @app.save_failure = "{e.unquoted()}"
    return
  }

  @saved = @app.day.entries
  @app.save_failure = none
}

// The stage manager is watching the dancers, so the terminal's bell rings when a room has to stop.
fn State.ring_for_new_stops(edit self, now: Second) {
  claim every studio: Text {
    @stopped.has(studio) == @app.day.board.must_stop(studio, now)
  }

  claim (ScreenIo.write("\x07") called) == any studio in @stopped { not (old @stopped).has(studio) }

  stopped = alerts.current(@app.day.board, now)
    .filter(alert => alert.tone is :stop)
    .map(alert => alert.studio)
  if stopped.any(studio => not @stopped.has(studio)) { ScreenIo.write("\x07") }
  @stopped = stopped
}

// A change is saved before the frame that confirms it is drawn.
fn State.show(edit self, files: DayFiles) {
  if @app.save_failure is none or ui.every("retry", retry_interval) { @save_changes(files) }
  now = Clock.now().seconds()
  if ui.every("bell", 1s) { @ring_for_new_stops(now) }
  view.show(edit @app, now, contents => files.save_hours(contents))
}

// Takes over the terminal, runs the view until it ends, and then puts the terminal back.
fn run_on_screen(edit state: State, files: DayFiles) -> ui.Ending {
  (ending, received) = terminal.full_screen(time_to_stop, screen => with ScreenIo = screen.io() {
    // No key uses Alt, so a key that follows Esc quickly should still count.
    ui.run(
      edit state,
      ui.Options { uses_alt: false },
      (edit draft, edit provider) => with ui.View = edit provider { draft.show(files) },
    )
  }) catch e {
    fail Failure { message: "can't use the terminal: {e}" }
  }

  // If a signal stopped the program, it exits by that signal once main has returned.
  if received is some(signal) { Signals.exit_with_signal(signal) }
  ending
}

fn run(options: Options) -> ui.Ending {
  company = load_company(options.company.path())
  local_zone = zone.local(system.time_zone()) catch e { fail Failure { message: "{e}" } }
  today = local_zone.to_local(Clock.now()).date
  files = DayFiles { folder: options.folder.path(), date: options.date else today }
  if files.date > today { fail Failure { message: "{files.date} hasn't come yet" } }

  _lock = files.lock() catch e {
    if e.reason is :busy {
      fail Failure { message: "the board for {files.date} is already open" }
    }

    fail Failure { message: "can't use the folder: {e.unquoted()}" }
  }

  clock = WallClock { date: files.date, zone: local_zone }
  call_sheet = load_calls(company, files, clock)
  day = load_day(company, files, clock)
  var state = State { saved: day.entries, app: App { day, zone: local_zone, call_sheet } }
  if not files.may_have_hours() { state.app.hours_saved_for = List<Entry>() }
  ending = run_on_screen(edit state, files)

  state.save_changes(files)
  if state.app.save_failure is some(reason) {
    Console.print(state.app.day.to_json())
    fail Failure { message: "can't save the sign-ins, so they're printed above: {reason}" }
  }

  ending
}

fn main() -> u8 {
  options = cli.read<Options>("breakclock") catch e { return cli.report(e) }
  ending = run(options) catch failure {
    return io.report(1, "breakclock: {system.unquoted_line(failure.message)}")
  }

  match ending {
    :quit => 0
    :interrupted => 130  // as a shell reports Ctrl-C
  }
}
