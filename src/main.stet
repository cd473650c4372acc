// breakclock COMPANY
//
// Shows the rehearsal board on the terminal.
import cli
import io
import screen_io { ScreenIo }
import system
import terminal
import zone
import extra/term_ui as ui
import ./app { App }
import ./company { Company }
import ./day { Day }
import ./view

// Follows dancers across studios, and warns when a room must stop for someone's rest.
data Options {
  company: cli.File,  // the company's rules, studios and dancers
}

Options is cli.Cli { company as "COMPANY" }

// How long the program has to finish after a signal such as SIGTERM.
const time_to_stop = 5s

data Failure { message: Text }

fn load_company(path: Path) -> Company {
  contents = io.read(path) catch e {
    fail Failure { message: "can't read the company: {e.unquoted()}" }
  }

  Company.parse(contents) catch e { fail Failure { message: "{path.display()}: {e.message}" } }
}

// Takes over the terminal, runs the view until it ends, and then puts the terminal back.
fn run_on_screen(edit app: App) -> ui.Ending {
  (ending, received) = terminal.full_screen(time_to_stop, screen => with ScreenIo = screen.io() {
    // No key uses Alt, so a key that follows Esc quickly should still count.
    ui.run(
      edit app,
      ui.Options { uses_alt: false },
      (edit draft, edit provider) => with ui.View = edit provider {
        view.show(edit draft, Clock.now().seconds())
      },
    )
  }) catch e {
    fail Failure { message: "can't use the terminal: {e}" }
  }

  // If a signal stopped the program, it exits by that signal once main has returned.
  if received is some(signal) { Signals.exit_with_signal(signal) }
  ending
}

fn run(options: Options) -> ui.Ending {
  company = load_company(options.company.path())
  local_zone = zone.local(system.time_zone()) catch e { fail Failure { message: "{e}" } }
  date = local_zone.to_local(Clock.now()).date
  var app = App { day: Day.new(company, date), zone: local_zone }
  run_on_screen(edit app)
}

fn main() -> u8 {
  options = cli.read<Options>("breakclock") catch e { return cli.report(e) }
  ending = run(options) catch failure {
    return io.report(1, "breakclock: {system.unquoted_line(failure.message)}")
  }

  match ending {
    :quit => 0
    :interrupted => 130  // as a shell reports Ctrl-C
  }
}
