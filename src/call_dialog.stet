// Lists the selected studio's calls, and lets the stage manager start one.
import extra/term_ui as ui
import extra/tui { Style }
import ./app { App, Calling }
import ./call_sheet { Call }
import ./timeline { Second }

const dialog_columns = 80
const cast_columns = 26
const max_call_rows = 4

// `at` is when the call would start, which is earlier than now if late sign-ins are being entered.
pub fn show(edit app: App, take state: Calling, at: Second) {
  // Nothing changes unless Enter is pressed.
  claim if App.start_call never called { identical(app.day, old app.day) }
  claim before App.start_call(_, _, _, started_at) {
    last ui.is_pressed(:enter) returned true and started_at == at
  }

  listed = app.call_sheet.calls_in(app.studio())
  call = listed[state.call_index]
  ticked = call.cast.filter(dancer => not state.unticked.has(dancer))
  title = "Start a call in {app.studio()} at {app.time_of_entry(at)}"
  ui.dialog("call", title, width: :fixed(dialog_columns), height: :fill, () => {
    call_list(app, listed, state.call_index)
    ui.separator()
    ui.row(height: :fill, gap: 1, () => { cast_list(call.cast, edit state) })

    ui.label("←→ call  ↑↓ dancer  Space tick  Enter start  Esc close", style: Style { dim: true })

    // Ticks aren't carried to another call, where they could be out of sight.
    for (key, step) in [(tui.Key.left, -1), (tui.Key.right, 1)] {
      if ui.is_pressed(key) and listed.size > 1 {
        state = Calling { call_index: (state.call_index + step).floor_mod(listed.size) }
      }
    }

    app.dialog = :call(state)
    if ui.is_pressed(:enter) { app.start_call(call.slot, ticked, at) }
    if ui.is_pressed(:escape) { app.dialog = none }
  })
}

// Shows the page of calls that has the selected one.
fn call_list(app: App, listed: [Call], selected: Size) {
  first = selected / max_call_rows * max_call_rows
  for index in first..min(first + max_call_rows, listed.size) {
    slot = listed[index].slot
    (start, end) = (app.time_of_entry(slot.start.seconds()), app.time_of_entry(slot.end.seconds()))
    ui.row(gap: 2, style: Style { bold: index == selected }, () => {
      ui.label("{if index == selected { "▸" } else { " " }} {start}-{end}")
      ui.label(slot.title, width: :fill)
      if slot.is_running(app.day.board.running.get(slot.studio)) { ui.label("running") }
      if index == selected { ui.label("{selected + 1} of {listed.size}") }
    })
  }
}

fn cast_list(cast: [Text], edit state: Calling) {
  ui.column(width: :fixed(cast_columns), () => {
    ui.label("{cast.size - state.unticked.size} of {cast.size} ticked", style: Style { bold: true })
    state.dancer_index = ui.list("cast", cast.size, state.dancer_index, index => {
      ui.text("[{if state.unticked.has(cast[index]) { " " } else { "x" }}] {cast[index]}")
    })
  })

  if ui.is_pressed(:char(' ')) {
    dancer = cast[state.dancer_index]
    if not state.unticked.swap_remove(dancer) { state.unticked.add(dancer) }
  }
}
