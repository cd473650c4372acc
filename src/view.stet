// The main screen and its keys.
import io
import extra/term_ui as ui
import extra/tui { Style }
import ./alerts
import ./app { App }
import ./preview_dialog
import ./rooms
import ./roster
import ./timeline { Second }

const tick = 250ms
const notice_time = 8s
const max_alert_rows = 3

// This runs again after every key or timer, so it changes the state only inside a handler.
pub fn show(edit app: App, now: Second, save_hours: fn(Str) -> Text fails io.Error) {
  _ = ui.every("clock", tick)
  ui.with_size((columns, rows) => {
    header(app, now)
    if app.save_failure is some(reason) { banner("Sign-ins NOT SAVED: {reason}") }
    rooms.show(app, now, columns, rows)
    alert_lines(app, now)
    ui.column(padding: (1, 0), () => roster.show(edit app, now))
    notice_line(edit app)
    ui.label("←→ studio  ↑↓ dancer  i in  o out  b break  r resume  p preview  s save  q quit")
  })

  handle_keys(edit app, now, save_hours)
  dialog = app.dialog else return
  match dialog {
    :preview(state) => preview_dialog.show(edit app, state, now)
    :quit => quit_dialog(edit app, now, save_hours)
  }
}

fn header(app: App, now: Second) {
  ui.row(gap: 2, padding: (1, 0), style: Style { bold: true }, () => {
    ui.label(app.day.board.company.name, width: :fill)
    ui.label("{app.day.date}")
    ui.label(app.zone.format("%H:%M:%S", Moment.from_seconds(now)))
  })
}

fn banner(message: Str) {
  ui.label(" {message} ", style: Style { color: :yellow, bold: true, reverse: true })
}

fn alert_lines(app: App, now: Second) {
  all = alerts.current(app.day.board, now)
  for alert in all.first_items(max_alert_rows) {
    ui.label(" {alert.message(now)} ", style: Style {
      color: alert.tone.color,
      bold: true,
      reverse: alert.tone is :stop,
    })
  }

  if all.size > max_alert_rows { ui.label(" and {all.size - max_alert_rows} more") }
}

fn notice_line(edit app: App) {
  notice = app.notice else return ui.label("")
  ui.text(notice.message, style: Style { color: if notice.is_warning { :yellow } else { :usual } })

  // The timer is named after the message, so a new one gets its full time.
  if ui.after(notice.message, notice_time) { app.notice = none }
}

fn handle_keys(edit app: App, now: Second, save_hours: fn(Str) -> Text fails io.Error) {
  if ui.is_pressed(:left) { app.step_studio(-1) }
  if ui.is_pressed(:right) { app.step_studio(1) }
  for index, digit in "123456789".char_list().first_items(app.day.board.company.studios.size) {
    if ui.is_pressed(:char(digit)) { app.studio_index = index }
  }

  for initial in "ABCDEFGHIJKLMNOPQRSTUVWXYZ".chars {
    if ui.is_pressed(:char(initial)) { app.jump_to(initial) }
  }

  if ui.is_pressed(:char('i')) { app.sign_in(now) }
  if ui.is_pressed(:char('o')) { app.sign_out(now) }
  if ui.is_pressed(:char('b')) { app.call_break(now) }
  if ui.is_pressed(:char('r')) { app.resume(now) }
  if ui.is_pressed(:char('p')) { app.open_preview() }
  if ui.is_pressed(:char('s')) { _ = app.save_hours(now, save_hours) }
  if ui.is_pressed(:char('q')) {
    if app.has_unsaved_hours() { app.dialog = :quit } else { ui.quit() }
  }
}

fn quit_dialog(edit app: App, now: Second, save_hours: fn(Str) -> Text fails io.Error) {
  ui.dialog("quit", "Save the day's hours first?", gap: 1, () => {
    if app.still_signed_in() is some(reminder) {
      ui.text("{reminder} Their time keeps running while the board is closed.")
    }

    if ui.is_pressed(:char('s'), help: "save and quit") {
      if app.save_hours(now, save_hours) { ui.quit() } else { app.dialog = none }
    }

    if ui.is_pressed(:char('q'), help: "just quit") { ui.quit() }
    if ui.is_pressed(:escape, help: "stay") { app.dialog = none }
    ui.key_help()
  })
}
