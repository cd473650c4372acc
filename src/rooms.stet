// The countdown for each studio.
import extra/term_ui as ui
import extra/tui { Style }
import ./alerts { Tone, tone_of }
import ./app { App }
import ./board { Board, Limit }
import ./call_sheet { Slot }
import ./large_digits
import ./rest
import ./timeline { Second }
import ./wording

const min_card_columns = 20
const card_rows = 8
const next_break_rows = 2
const call_rows = 2

// The columns of a studio that has only one line.
const clock_columns = 8
const status_columns = 17
const gap_columns = 4

// Cards are drawn only if they leave this much for the rest of the screen. The rows for their calls
// may come out of it.
const other_rows = 14

// A page of studios is followed by a hint and a separator.
const rows_below_page = 2

// What the board says about one studio's countdown.
data Card {
  tone: Tone,
  clock: Text,
  status: Text,
  // These are the clock's.
  dancer: Text = "",
  rule: Text = "",
  // The limit that the status is about, if it isn't the clock's.
  next_break: Limit? = none,
}

// What the board says about a running call.
data CallNote { title: Text, ending: Text, style: Style }

// All that's drawn for one studio, whether as a card or as a row.
data Room { title: Text, is_selected: Bool, card: Card, call: CallNote? }

fn Room.of(app: App, index: Size, now: Second) -> Room {
  studio = app.day.board.company.studios[index]
  Room {
    title: "{index + 1} {studio}",
    is_selected: index == app.studio_index,
    card: card_for(app, studio, now),
    call: call_note(app, studio, now),
  }
}

// Cards that are side by side, and so have the same height.
data Tier { rooms: List<Room> }

fn Tier.rows_without_calls(self) -> Size {
  card_rows + if @rooms.all(room => room.card.next_break is none) { 0 } else { next_break_rows }
}

fn Tier.rows(self) -> Size {
  @rows_without_calls() + if @rooms.all(room => room.call is none) { 0 } else { call_rows }
}

fn call_note(app: App, studio: Str, now: Second) -> CallNote? {
  Slot { title, end, .. } = try app.day.board.running.get(studio)
  time = app.clock().time(end.seconds())
  if now < end.seconds() {
    return CallNote { title, ending: "Ends at {time}", style: Style {} }
  }

  CallNote { title, ending: "Past its {time} end", style: Style { color: :yellow, bold: true } }
}

fn card_for(app: App, studio: Str, now: Second) -> Card {
  // A daily limit that has passed never hides that the room must stop.
  claim (result.tone is :stop) == app.day.board.must_stop(studio, now)

  // Nor does it hide whose break is next.
  claim if app.day.board.countdown(studio) is some(first) {
    result.dancer == first.dancer
      and result.rule == first.rule.title()
      and if first.rule is not :rest(_) and first.at <= now {
        result.next_break == app.day.board.next_break(studio)
      }
  }

  board = app.day.board
  limit = board.countdown(studio) else return empty_room_card(app, studio, now)
  next_break = if tone_of(board, limit, now) is :overtime { board.next_break(studio) } else { none }
  (tone, status) = working_status(app, limit, next_break, now)
  Card {
    tone,
    clock: wording.countdown(limit.at - now),
    status,
    dancer: limit.dancer,
    rule: limit.rule.title(),
    next_break,
  }
}

fn working_status(app: App, limit: Limit, next_break: Limit?, now: Second) -> (Tone, Text) {
  tone = tone_of(app.day.board, limit, now)
  match tone {
    :stop => (tone, "STOP for a break")
    :overtime => overtime_status(next_break, now)
    _ if limit.rule is :rest(_) => (tone, "Break at {app.clock().time(limit.at)}")
    else => (tone, "Overtime at {app.clock().time(limit.at)}")
  }
}

// The large clock stays on a daily limit that has passed, so the status counts down to the break.
fn overtime_status(next_break: Limit?, now: Second) -> (Tone, Text) {
  due = next_break else return (:overtime, "In overtime")
  if due.at <= now { return (:stop, "STOP for a break") }
  (:overtime, "Break in {wording.countdown(due.at - now)}")
}

fn empty_room_card(app: App, studio: Str, now: Second) -> Card {
  claim (result.tone is :resting)
    == not rest.are_ready(app.day.board, app.day.board.dancers_on_break(studio), studio, now)

  if app.day.board.dancers_on_break(studio).is_empty() {
    return Card { tone: :idle, clock: "-:--", status: "Empty" }
  }

  owed = rest.owed_to_room(app.day.board, studio, now)
    else return Card { tone: :clear, clock: "-:--", status: "Ready to resume" }

  back_at = time_to_resume(app.day.board, studio, owed.until)

  // "Until" leaves no room on a narrow card for the seconds.
  until = if back_at.floor_mod(60) == 0 { "until" } else { "to" }
  Card {
    tone: :resting,
    clock: wording.countdown(owed.until - now),
    status: "Rest {until} {app.clock().time(back_at, :exact)}",
    dancer: owed.dancer,
    rule: owed.rule.title(),
  }
}

// Rounds the break's end up to a whole minute, unless a longer break would be due by then.
fn time_to_resume(board: Board, studio: Str, break_end: Second) -> Second {
  proved require rest.are_ready(board, board.dancers_on_break(studio), studio, break_end)

  // A room that comes back at the time shown is owed no rest.
  claim rest.are_ready(board, board.dancers_on_break(studio), studio, result)
  claim break_end <= result < break_end + 60

  rounded = break_end.round_up(60)
  if rest.owed_to_room(board, studio, rounded) is none { rounded } else { break_end }
}

// Draws a card for each studio, or a row for each if the screen is too small for that.
pub fn show(app: App, now: Second, screen_columns: Size, screen_rows: Size, max_rows: Int) {
  tiers = tiers_that_fit(app, now, screen_columns, screen_rows, max_rows) else {
    page_rows = max(min(screen_rows / 2, max_rows - rows_below_page), 1)
    return show_rows(app, now, screen_columns, page_rows)
  }

  for tier in tiers {
    ui.row(() => for room in tier.rooms { card_panel(room, tier.rows()) })
  }
}

// Shares the studios evenly among as few tiers as the width allows. Returns none if they're too
// tall.
fn tiers_that_fit(
  app: App,
  now: Second,
  screen_columns: Size,
  screen_rows: Size,
  max_rows: Int,
) -> List<Tier>? {
  studio_count = app.day.board.company.studios.size
  tier_count = studio_count.ceil_div(max(screen_columns / min_card_columns, 1))
  rows_for_cards = min(screen_rows - other_rows, max_rows)

  // This saves working out every card of a company that has too many to show.
  if tier_count * card_rows > rows_for_cards { return none }

  rooms = List.filled_by(studio_count, index => Room.of(app, index, now))
  tiers = rooms.chunks(studio_count.ceil_div(tier_count)).map(chunk => Tier { rooms: chunk })
  fits = tiers.sum(tier => tier.rows_without_calls()) <= rows_for_cards
    and tiers.sum(tier => tier.rows()) <= max_rows
  if fits { tiers } else { none }
}

// Shows the page of studios that has the selected one.
fn show_rows(app: App, now: Second, screen_columns: Size, page_rows: Size) {
  studios = app.day.board.company.studios

  // A studio with a call takes two rows, and any page may have all of those.
  per_page = max(page_rows - app.day.board.running.size, max(page_rows / 2, 1))
  first = app.studio_index / per_page * per_page
  for index in first..min(first + per_page, studios.size) {
    room = Room.of(app, index, now)
    card_row(room, screen_columns)
    if room.call is some(note) { call_row(note) }
  }

  if studios.size > per_page {
    ui.label("  ←→ for more studios", style: Style { dim: true })
  }

  ui.separator()
}

fn card_panel(room: Room, height: Size) {
  Room { title, is_selected, card, call } = room
  style = Style { color: card.tone.color, bold: card.tone is not :idle, dim: card.tone is :idle }
  border_style = Style { bold: is_selected, dim: not is_selected }
  ui.panel(
    "{if is_selected { "▸ " } else { "" }}{title}",
    width: :fill,
    height: :fixed(height),
    border_style: border_style,
    () => {
      ui.with_size(height: :fixed(3), (columns, _) => {
        large = large_digits.rows(card.clock)
        lines: List<Text> = if large[0].char_count() <= columns { large } else { ["", card.clock] }
        for line in lines { ui.label(line, style: style, align: :center) }
      })

      status_style = Style { ..style, reverse: card.tone is :stop }
      if card.next_break is some(due) {
        name_lines(card.dancer, card.rule)
        heading(card.status, status_style)
        name_lines(due.dancer, due.rule.title())
      } else {
        ui.label(card.status, style: status_style, align: :center)
        name_lines(card.dancer, card.rule)
      }

      if call is some(note) {
        ui.spacer()
        heading(note.title, Style { bold: true })
        ui.label(note.ending, style: note.style, align: :center)
      }
    },
  )
}

fn name_lines(dancer: Str, rule: Str) {
  ui.label(dancer, align: :center)
  ui.label(rule, align: :center)
}

// Draws a line across the card, with the title in its middle.
fn heading(title: Str, style: Style) {
  ui.with_size(height: :fixed(1), (columns, _) => {
    line = "─".repeat(max(columns - tui.display_width(title) - 2, 0) / 2)
    ui.label("{line} {title} {line}".trim(), style: style, align: :center)
  })
}

fn card_row(room: Room, screen_columns: Size) {
  Room { title, is_selected, card, .. } = room

  // This is fixed so that the clocks line up, whatever follows them.
  title_columns = max(screen_columns - clock_columns - status_columns - gap_columns, 0).ceil_div(3)
  style = Style { color: card.tone.color, bold: true }
  ui.row(gap: 1, () => {
    ui.label("{if is_selected { "▸" } else { " " }} {title}", width: :fixed(title_columns))
    ui.label(card.clock, style: style, align: :right, width: :fixed(clock_columns))
    if card.next_break is some(due) {
      ui.label("{card.dancer}, {card.rule}", width: :fill)
      ui.label("│ {card.status}", style: style)
      ui.label("{due.dancer}, {due.rule.title()}", width: :fill)
    } else {
      ui.label(card.status, style: style, width: :fixed(status_columns))
      ui.label(card.dancer, width: :fill)
      ui.label(card.rule, width: :fill)
    }
  })
}

// The title comes last, so that a long one can't push the end off the screen.
fn call_row(note: CallNote) {
  ui.label("    {note.ending}: {note.title}", style: note.style)
}
