// The main screen and its keys.
import io
import unicode
import extra/term_ui as ui
import extra/tui { Style }
import ./alert_lines
import ./app { App }
import ./call_dialog
import ./preview_dialog
import ./rooms
import ./roster
import ./timeline { Second }

const tick = 250ms
const notice_time = 8s
const min_roster_rows = 2  // its heading, and the selected dancer

// This runs again after every key or timer, so it changes the state only inside a handler.
pub fn show(edit app: App, now: Second, save_hours: fn(Str) -> Text fails io.Error) {
  _ = ui.every("clock", tick)
  ui.with_size((columns, rows) => {
    header(app, now)
    banners(app, now)
    ui.with_size((_, rows_left) => {
      rooms.show(app, now, columns, rows, max_rows: rows_left - min_roster_rows)
      ui.column(padding: (1, 0), () => roster.show(edit app, now))
    })

    ui.column(padding: (1, 0), () => {
      // Down here, alerts don't move the roster as they come and go, and dialogs cover them less.
      alert_lines.show(app, now)
      notice_line(edit app)
      key_line([
        ("←→ 1-9", "studio"),
        ("↑↓ A-Z", "dancer"),
        ("i", "sign in"),
        ("o", "sign out"),
        ("b", "break"),
        ("r", "resume"),
      ])
      key_line([
        ("c", "call"),
        ("e", "end call"),
        ("p", "preview"),
        ("t", "earlier time"),
        ("u", "undo"),
        ("s", "save hours"),
        ("q", "quit"),
      ])
    })
  })

  handle_keys(edit app, now, save_hours)
  dialog = app.dialog else return
  match dialog {
    :call(state) => call_dialog.show(edit app, state, app.backdated_to else now)
    :preview(state) => preview_dialog.show(edit app, state, now)
    :resting_plan => preview_dialog.show_resting(edit app, now)
    :backdate(typed) => backdate_dialog(edit app, typed, now)
    :quit => quit_dialog(edit app, now, save_hours)
  }
}

fn header(app: App, now: Second) {
  ui.row(gap: 2, padding: (1, 0), style: Style { bold: true }, () => {
    ui.label(app.day.board.company.name, width: :fill)
    ui.label("{app.day.date}")
    ui.label(app.clock().time(now, :seconds))
  })
}

fn banners(app: App, now: Second) {
  if app.save_failure is some(reason) { banner("Sign-ins NOT SAVED: {reason}") }
  if app.clock().days_after_date(now) != 0 {
    banner("This is the board for {app.day.date}, which isn't today.")
  }

  // A preview is about now, so an earlier time waits until it closes.
  if app.backdated_to is some(at) and app.dialog is not some(:preview(_) | :resting_plan) {
    banner(
      "Sign-ins and breaks are being recorded at {app.clock().dated_time(at)}. Esc returns to now."
    )
  }
}

fn banner(message: Str) {
  ui.label(" {message} ", style: Style { color: :yellow, bold: true, reverse: true })
}

fn notice_line(edit app: App) {
  notice = app.notice else return ui.label("")
  ui.text(notice.message, style: Style { color: if notice.is_warning { :yellow } else { :usual } })

  // The timer is named after the message, so a new one gets its full time.
  if ui.after(notice.message, notice_time) { app.notice = none }
}

fn key_line(keys: [(Str, Str)]) {
  ui.row(
    gap: 2,
    () => for (key, action) in keys {
      ui.row(gap: 1, () => {
        ui.label(key, style: Style { bold: true })
        ui.label(action, style: Style { dim: true })
      })
    },
  )
}

fn handle_keys(edit app: App, now: Second, save_hours: fn(Str) -> Text fails io.Error) {
  if ui.is_pressed(:left) { app.step_studio(-1) }
  if ui.is_pressed(:right) { app.step_studio(1) }
  for index, digit in "123456789".char_list().first_items(app.day.board.company.studios.size) {
    if ui.is_pressed(:char(digit)) { app.studio_index = index }
  }

  ui.on_event(event => {
    :key(:char(initial), :plain) = event else return false
    if not unicode.is_upper(initial) { return false }
    app.jump_to(initial)
    true
  })

  at = app.backdated_to else now
  if ui.is_pressed(:char('i')) { app.sign_in(at) }
  if ui.is_pressed(:char('o')) { app.sign_out(at) }
  if ui.is_pressed(:char('b')) { app.call_break(at) }
  if ui.is_pressed(:char('r')) { app.resume(at) }
  if ui.is_pressed(:char('c')) { app.open_calls(at) }
  if ui.is_pressed(:char('e')) { app.end_call(at) }

  if ui.is_pressed(:char('t')) { app.dialog = :backdate("") }
  if ui.is_pressed(:escape) { app.backdated_to = none }
  if ui.is_pressed(:char('u')) { app.undo() }
  if ui.is_pressed(:char('y')) { app.redo() }
  if ui.is_pressed(:char('p')) { app.open_preview(now) }
  if ui.is_pressed(:char('s')) { _ = app.save_hours(now, save_hours) }
  if ui.is_pressed(:char('q')) {
    if app.has_unsaved_hours() { app.dialog = :quit } else { ui.quit() }
  }
}

fn backdate_dialog(edit app: App, typed: Str, now: Second) {
  ui.dialog("backdate", "Record at an earlier time", gap: 1, () => {
    shown = typed.pad_start(4, '_')
    ui.label("{shown[..2]}:{shown[2..]}", style: Style { bold: true }, align: :center)
    for digit in "0123456789".chars {
      if typed.size < 4 and ui.is_pressed(:char(digit)) { app.dialog = :backdate("{typed}{digit}") }
    }

    if typed.size > 0 and ui.is_pressed(:backspace) {
      app.dialog = :backdate(typed[..typed.size - 1])
    }

    if ui.is_pressed(:enter, help: "use this time") { app.backdate(typed, now) }
    if ui.is_pressed(:escape, help: "cancel") { app.dialog = none }
    ui.key_help()
  })
}

fn quit_dialog(edit app: App, now: Second, save_hours: fn(Str) -> Text fails io.Error) {
  ui.dialog("quit", "Save the day's hours first?", gap: 1, () => {
    if app.still_signed_in() is some(reminder) {
      ui.text("{reminder} Their time keeps running while the board is closed.")
    }

    if ui.is_pressed(:char('s'), help: "save and quit") {
      if app.save_hours(now, save_hours) { ui.quit() } else { app.dialog = none }
    }

    if ui.is_pressed(:char('q'), help: "just quit") { ui.quit() }
    if ui.is_pressed(:escape, help: "stay") { app.dialog = none }
    ui.key_help()
  })
}
