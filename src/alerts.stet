// The warnings about rooms that have reached a limit, or soon will.
import extra/tui { Color }
import ./board { Board, Limit }
import ./timeline { Second }
import ./wording

// These are in order of urgency.
pub table Tone | color: Color {
  stop         | :red
  soon         | :yellow
  overtime     | :magenta
  clear        | :green
  resting      | :cyan
  idle         | :usual
}

pub data Alert { tone: Tone, studio: Text, limit: Limit }

pub fn tone_of(board: Board, limit: Limit, now: Second) -> Tone {
  if limit.at <= now {
    return if limit.rule is :rest(_) { :stop } else { :overtime }
  }

  if limit.at - now <= board.company.warning_minutes * 60 { :soon } else { :clear }
}

// Returns the most urgent first. A break doesn't lift a daily limit, so a room may work on past one
// for hours. Its rests get an alert of their own, so that they aren't hidden meanwhile.
pub fn current(board: Board, now: Second) -> List<Alert> {
  var alerts = List<Alert>()
  for studio in board.company.studios {
    for next in [board.next_break(studio), board.next_daily_limit(studio)] {
      limit = next else continue
      tone = tone_of(board, limit, now)
      if tone is not :clear { alerts.push(Alert { tone, studio, limit }) }
    }
  }

  alerts.sorted_by(alert => (Int(alert.tone), alert.limit.at))
}

pub fn Alert.message(self, now: Second) -> Text {
  left = wording.countdown(@limit.at - now)
  rule = @limit.rule.title()
  match @tone {
    :stop => "STOP {@studio}: {@limit.dancer} is due a rest ({rule})"
    :overtime => "{@studio} is in overtime for {@limit.dancer} ({rule})"
    _ if @limit.rule is :rest(_) => "{@studio} must stop in {left} for {@limit.dancer} ({rule})"
    else => "{@studio} goes into overtime in {left} for {@limit.dancer} ({rule})"
  }
}
