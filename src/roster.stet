// The list of dancers, with where each one is and how their day stands.
import extra/term_ui as ui
import extra/tui { Style }
import ./alerts { Tone, tone_of }
import ./app { App }
import ./hours { Hours }
import ./rest
import ./timeline { Second }
import ./wording

table Column | title: Str   | width: ui.Length | align: ui.Align {
  dancer     | "Dancer"     | :weighted(2)     | :left
  place      | "Where"      | :weighted(2)     | :left
  next_limit | "Next limit" | :weighted(3)     | :left
  worked     | "Worked"     | :fixed(7)        | :right
  overtime   | "Overtime"   | :fixed(8)        | :right
}

const muted = Style { dim: true }

pub fn show(edit app: App, now: Second) {
  columns = Column.all.map(column => ui.TableColumn {
    title: column.title,
    width: column.width,
    align: column.align,
  })

  dancers = app.day.board.company.dancers
  app.dancer_index = ui.table_list(
    "roster",
    columns,
    dancers.size,
    app.dancer_index,
    (row, column) => {
      (text, style) = cell(app, dancers[row].name, Column.all[column], now)
      ui.label(text, style: style, align: Column.all[column].align)
    },
  )
}

fn cell(app: App, dancer: Str, column: Column, now: Second) -> (Text, Style) {
  board = app.day.board
  match column {
    :dancer => (dancer, Style { bold: board.timeline(dancer).is_in(app.studio()) })
    :place => place(app, dancer)
    :next_limit => next_limit(app, dancer, now)
    :worked => (unless_zero(Hours.of(board, dancer, now).worked_minutes), Style {})
    :overtime => (
      unless_zero(Hours.of(board, dancer, now).overtime_minutes),
      Style { color: Tone.overtime.color },
    )
  }
}

fn unless_zero(minutes: Int) -> Text {
  if minutes == 0 { "" } else { wording.length(minutes) }
}

fn place(app: App, dancer: Str) -> (Text, Style) {
  if app.day.board.timeline(dancer).studio() is some(studio) {
    return (studio, Style { bold: studio == app.studio() })
  }

  (if app.day.board.on_break_from.has(dancer) { "on a break" } else { "out" }, muted)
}

// For a dancer who's signed out, this is the rest that they need before they join the selected
// studio.
fn next_limit(app: App, dancer: Str, now: Second) -> (Text, Style) {
  board = app.day.board
  if board.countdown_for(dancer) is some(limit) {
    style = Style { color: tone_of(board, limit, now).color }
    return ("{wording.countdown(limit.at - now).pad_start(5)} {limit.rule.title()}", style)
  }

  if rest.owed_to_dancer(board, dancer, app.studio(), now) is some(owed) {
    return ("rested in {wording.countdown(owed.until - now)}", Style { color: Tone.resting.color })
  }

  (if board.timeline(dancer).stints.is_empty() { "" } else { "rested" }, muted)
}
