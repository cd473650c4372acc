// The few lines below the roster that say which rooms need attention.
import extra/term_ui as ui
import extra/tui { Style }
import ./alerts { Alert, Tone }
import ./app { App }
import ./rest { LongerRest }
import ./timeline { Second }

const max_lines = 3

data Line { message: Text, tone: Tone, wraps: Bool = false }

pub fn show(app: App, now: Second) {
  lines = most_urgent_first(app, now)
  for line in lines.first_items(max_lines) {
    style = Style { color: line.tone.color, bold: true, reverse: line.tone is :stop }
    if line.wraps {
      ui.text(line.message, style: style)
    } else {
      ui.label(line.message, style: style)
    }
  }

  if lines.size > max_lines { ui.label("and {lines.size - max_lines} more") }
}

fn most_urgent_first(app: App, now: Second) -> List<Line> {
  current = alerts.current(app.day.board, now)
  stops_and_warnings = current.filter(alert => alert.tone is not :overtime)
  in_overtime = current.filter(alert => alert.tone is :overtime)
  lines_for(stops_and_warnings, now) + longer_rest_lines(app, now) + lines_for(in_overtime, now)
}

fn lines_for(listed: [Alert], now: Second) -> List<Line> {
  listed.map(alert => Line { message: alert.message(now), tone: alert.tone })
}

// The rest that's due soonest comes first.
fn longer_rest_lines(app: App, now: Second) -> List<Line> {
  app.day.board.company.studios
    .filter_map(studio => rest.nearly_due(app.day.board, studio, now).map(due => (studio, due)))
    .sorted_by(((_, longer)) => longer.limit.at)
    .map(((studio, longer)) => longer_rest_line(app, studio, longer))
}

// No card repeats this notice, so it wraps where the others are cut short.
fn longer_rest_line(app: App, studio: Str, longer: LongerRest) -> Line {
  LongerRest { limit, until } = longer
  message =
    "{studio}: {limit.dancer}'s {limit.rule.title()} is due at {app.clock().time(limit.at)}. "
      + "Staying out until {app.clock().time(until.round_up(60))} would count as it."
  Line { message, tone: :resting, wraps: true }
}
