// Lists the selected studio's calls, and lets the stage manager start one.
import extra/term_ui as ui
import extra/tui { Style }
import ./app { App, Calling }
import ./board { Board, Move }
import ./call_sheet { Call, Slot }
import ./calls
import ./forecasts
import ./rest
import ./scroll_pane
import ./timeline { Second }
import ./wording

const dialog_columns = 80
const cast_columns = 26
const max_call_rows = 4

const warning = Style { color: :yellow }

// `at` is when the call would start, which is earlier than now if late sign-ins are being entered.
pub fn show(edit app: App, take state: Calling, at: Second) {
  // Nothing changes unless Enter is pressed.
  claim if App.start_call never called { identical(app.day, old app.day) }
  claim before App.start_call(_, _, _, started_at) {
    last ui.is_pressed(:enter) returned true and started_at == at
  }

  listed = app.call_sheet.calls_in(app.studio())
  call = listed[state.call_index]
  ticked = call.cast.filter(dancer => not state.unticked.has(dancer))
  clashes = app.call_sheet.clashes(call.slot, app.day.board.company)
  title = "Start a call in {app.studio()} at {app.clock().dated_time(at)}"
  ui.dialog("call", title, width: :fixed(dialog_columns), height: :fill, () => {
    call_list(app, listed, state.call_index)
    ui.separator()
    ui.row(height: :fill, gap: 1, () => {
      cast_list(call.cast, clashes, edit state)
      scroll_pane.show(
        "call {state.call_index}",
        :fill,
        1,
        _ => outcome(app, call, ticked, clashes, at),
      )
    })

    ui.label(
      "←→ call  ↑↓ dancer  Space tick  PgUp PgDn scroll  Enter start  Esc close",
      style: Style { dim: true },
    )

    // Ticks aren't carried to another call, where they could be out of sight.
    for (key, step) in [(tui.Key.left, -1), (tui.Key.right, 1)] {
      if ui.is_pressed(key) and listed.size > 1 {
        state = Calling { call_index: (state.call_index + step).floor_mod(listed.size) }
      }
    }

    app.dialog = :call(state)
    if ui.is_pressed(:enter) { app.start_call(call.slot, ticked, at) }
    if ui.is_pressed(:escape) { app.dialog = none }
  })
}

// Shows the page of calls that has the selected one.
fn call_list(app: App, listed: [Call], selected: Size) {
  first = selected / max_call_rows * max_call_rows
  for index in first..min(first + max_call_rows, listed.size) {
    slot = listed[index].slot
    ui.row(gap: 2, style: Style { bold: index == selected }, () => {
      ui.label("{if index == selected { "▸" } else { " " }} {times(app, slot)}")
      ui.label(slot.title, width: :fill)
      if slot.is_running(app.day.board.running.get(slot.studio)) { ui.label("running") }
      if index == selected { ui.label("{selected + 1} of {listed.size}") }
    })
  }
}

fn times(app: App, slot: Slot) -> Text {
  "{app.clock().dated_time(slot.start.seconds())}-{app.clock().dated_time(slot.end.seconds())}"
}

fn cast_list(cast: [Text], clashes: [Call], edit state: Calling) {
  ui.column(width: :fixed(cast_columns), () => {
    ui.label("{cast.size - state.unticked.size} of {cast.size} ticked", style: Style { bold: true })
    state.dancer_index = ui.list("cast", cast.size, state.dancer_index, index => {
      tick = if state.unticked.has(cast[index]) { "[ ]" } else { "[x]" }
      mark = if clashes.any(other => other.cast.has(cast[index])) { " !" } else { "" }
      ui.row(gap: 1, () => {
        ui.label(tick)
        ui.text("{cast[index]}{mark}", width: :fill)
      })
    })
  })

  if ui.is_pressed(:char(' ')) {
    dancer = cast[state.dancer_index]
    if not state.unticked.swap_remove(dancer) { state.unticked.add(dancer) }
  }
}

// Shows what would come of starting the call with those who are ticked.
fn outcome(app: App, call: Call, ticked: [Text], clashes: [Call], at: Second) {
  app.day.check_key(:change_call(ticked), call.slot.studio, at) catch refusal {
    return ui.text("This can't start then. {wording.refusal(refusal, app.clock())}", style: warning)
  }

  board = app.day.board
  moves = calls.moves_for_cast(board, call.slot.studio, ticked)
  for note, names in by_note(moves, move => departure(board, move)) { name_line(note, names) }
  for note, names in by_note(moves, move => short_break(board, move, at)) {
    name_line(note, names, warning)
  }

  for other in clashes {
    names = call.cast.filter(dancer => other.cast.has(dancer))
    if not names.is_empty() { name_line(clash(app, call.slot, other.slot), names, warning) }
  }

  forecasts.show_plan(app, call.slot, moves, at)
}

// Dancers with the same note share a line.
fn by_note(moves: [Move], note_for: fn(Move) -> Text?) -> Map<Text, List<Text>> {
  var names = Map<Text, List<Text>>()
  for move in moves {
    if note_for(move) is some(note) { names.get_or_insert(note, []).push(move.dancer) }
  }

  names
}

fn name_line(note: Str, names: [Text], style: Style = Style {}) {
  ui.text("{note}: {names.join(", ")}", style: style)
}

fn departure(board: Board, move: Move) -> Text? {
  :studio(to) = move.to else return "Signed out"
  if board.timeline(move.dancer).studio() is some(from) { return "Taken from {from}" }
  expected_in = try board.on_break_from.get(move.dancer)
  if expected_in == to { none } else { "Taken from a break in {expected_in}" }
}

fn short_break(board: Board, move: Move, at: Second) -> Text? {
  :studio(studio) = move.to else return none
  owed = try rest.owed_to_dancer(board, move.dancer, studio, at)
  "{wording.countdown(owed.until - at)} short of a full break ({owed.rule.title()})"
}

fn clash(app: App, slot: Slot, other: Slot) -> Text {
  problem = if other.overlaps(slot) { "which overlaps" } else { "with too little time to walk" }
  "! Also in {other.title} ({other.studio}, {times(app, other)}), {problem}"
}
