// Runs a board with no terminal, for the tests of each screen.
import zone { Zone }
import extra/term_ui as ui
import ./app { App }
import ./company { Company }
import ./day { Day }
import ./fixtures { example_calls, example_company, first_day, test_company }
import ./saved_rows { Row, row_for }
import ./spreadsheet
import ./view

pub data Desk { app: App, session: ui.Session, now: Int, screen: Text = "" }

// The clock starts at 10:00.
pub fn Desk.of(take company: Company, size: (Int, Int) = (80, 24)) -> Desk {
  app = App { day: Day.new(company, first_day), zone: Zone.new_utc() }
  var desk = Desk { app, session: ui.Session.new(size), now: 10 * 3600 }
  desk.render()
  desk
}

pub fn Desk.new(size: (Int, Int) = (80, 24)) -> Desk { Desk.of(test_company(), size) }

// Returns the example company's board, after these keys at these times, such as 1030 for 10:30.
pub fn Desk.example(steps: [(Int, Str)], size: (Int, Int) = (80, 24)) -> Desk {
  var desk = Desk.of(example_company(), size)
  desk.app.call_sheet = example_calls()
  for (time, keys) in steps { desk.press_at(time, keys) }
  desk
}

// Like `example`, but it's 19:00, and the keys are entered late, each at the time that `t` sets.
pub fn Desk.evening(steps: [(Int, Str)]) -> Desk {
  var desk = Desk.example([(1900, "")])
  for (time, keys) in steps { desk.enter_late(time, keys) }
  desk
}

pub fn Desk.enter_late(edit self, time: Int, keys: Str) { @press("t{time.zero_pad(4)}\r{keys}") }

// Reads the day back from what would be saved, as a board that's opened again does.
pub fn Desk.restart(edit self) {
  @app.day = Day.parse(@app.day.board.company, @app.day.date, @app.day.to_json())
}

pub fn Desk.render(edit self) {
  frame = @session.render((edit provider) => with ui.View = edit provider {
    view.show(edit @app, @now, _ => "hours.csv")
  })

  @screen = frame.text()
}

pub fn Desk.press(edit self, keys: Str) {
  @session.send_keys(keys, uses_alt: false)
  @render()
}

pub fn Desk.press_at(edit self, time: Int, keys: Str) {
  @now = time / 100 * 3600 + time % 100 * 60
  @press(keys)
}

pub fn Desk.wait(edit self, time: Duration) {
  @session.advance(time)
  @now += time.seconds()
  @render()
}

// Returns the screen with single spaces between its words, so that tests needn't know its columns.
pub fn Desk.text(self) -> Text {
  @screen.lines().map(line => line.words().list().join(" ")).join("\n")
}

// Returns the first names of the dancers in the selected studio.
pub fn Desk.room(self) -> Text {
  @app.day.board.dancers_in(@app.studio()).map(name => copy name.cut(' ').0).join(" ")
}

// Returns the title of the call that's running in the selected studio.
pub fn Desk.running(self) -> Text? { @app.day.board.running.get(@app.studio())?.title }

// Starts one of the example's calls at this time, with all of its cast.
pub fn Desk.start_at(edit self, time: Int, title: Str) {
  @press_at(time, "")
  call = @app.call_sheet.calls.first_where(call => call.slot.title == title)
    else panic("the example has that call")
  @app.start_call(call.slot, call.cast, @now)
  @render()
}

// Returns the words in these columns of the screen as one line, however they were wrapped.
pub fn Desk.prose(self, from: Size, to: Size) -> Text {
  rows = @screen.lines()
    .map(line => line.pad_end(to).char_list()[from..to].map(cell => "{cell}").join(""))
  rows.join(" ").words().list().join(" ")
}

// Returns the spreadsheet that `s` would save now.
pub fn Desk.spreadsheet(self) -> Text { spreadsheet.to_csv(@app.day, @app.zone, @now) }

pub fn Desk.row(self, first_name: Str) -> Row { row_for(first_name, @spreadsheet()) }

// Returns the minutes in that dancer's row: those worked, and those over.
pub fn Desk.minutes(self, first_name: Str) -> (Int, Int) {
  row = @row(first_name)
  (row.worked_minutes, row.overtime_minutes)
}
