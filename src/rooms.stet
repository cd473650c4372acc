// The countdown for each studio.
import extra/term_ui as ui
import extra/tui { Color, Style }
import ./app { App }
import ./board { Limit }
import ./rest
import ./timeline { Second }
import ./wording

pub table Tone | color: Color {
  stop         | :red
  soon         | :yellow
  overtime     | :magenta
  clear        | :green
  resting      | :blue
  idle         | :usual
}

// What the board says about one studio.
data Card { tone: Tone, clock: Text, status: Text, dancer: Text = "", rule: Text = "" }

pub fn tone_of(app: App, limit: Limit, now: Second) -> Tone {
  if limit.at <= now {
    return if limit.rule is :rest(_) { :stop } else { :overtime }
  }

  if limit.at - now <= app.day.board.company.warning_minutes * 60 { :soon } else { :clear }
}

fn card_for(app: App, studio: Str, now: Second) -> Card {
  limit = app.day.board.countdown(studio) else return empty_room_card(app, studio, now)
  tone = tone_of(app, limit, now)
  status = match tone {
    :stop => "STOP for a break"
    :overtime => "In overtime"
    _ if limit.rule is :rest(_) => "Break at {app.time_of_day(limit.at)}"
    else => "Overtime at {app.time_of_day(limit.at)}"
  }

  Card {
    tone,
    clock: wording.countdown(limit.at - now),
    status,
    dancer: limit.dancer,
    rule: limit.rule.title(),
  }
}

fn empty_room_card(app: App, studio: Str, now: Second) -> Card {
  if app.day.board.dancers_on_break(studio).is_empty() {
    return Card { tone: :idle, clock: "-:--", status: "Empty" }
  }

  owed = rest.owed_to_room(app.day.board, studio, now)
    else return Card { tone: :clear, clock: "-:--", status: "Ready to resume" }

  // This is rounded up, so that a room that goes by the time shown doesn't come back early.
  status = "Rest until {app.time_of_day(owed.until.round_up(60))}"
  Card {
    tone: :resting,
    clock: wording.countdown(owed.until - now),
    status,
    dancer: owed.dancer,
    rule: owed.rule.title(),
  }
}

pub fn show(app: App, now: Second) {
  for index, studio in app.day.board.company.studios {
    card_row("{index + 1} {studio}", card_for(app, studio, now), index == app.studio_index)
  }
}

fn card_row(title: Str, card: Card, is_selected: Bool) {
  style = Style { color: card.tone.color, bold: true }
  ui.row(gap: 1, () => {
    ui.label("{if is_selected { "▸" } else { " " }} {title}", width: :fill)
    ui.label(card.clock, style: style, align: :right, width: :fixed(8))
    ui.label(card.status, style: style, width: :fixed(17))
    ui.label(card.dancer, width: :fill)
    ui.label(card.rule, width: :fill)
  })
}
