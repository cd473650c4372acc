// The warnings about rooms that have reached a limit, or soon will.
import extra/tui { Color }
import ./board { Board, Limit }
import ./timeline { Second }
import ./wording

// These are in order of urgency.
pub table Tone | color: Color {
  stop         | :red
  soon         | :yellow
  resting      | :cyan
  overtime     | :magenta
  clear        | :green
  idle         | :usual
}

pub data Alert { tone: Tone, studio: Text, limit: Limit }

pub fn tone_of(board: Board, limit: Limit, now: Second) -> Tone {
  if limit.at <= now {
    return if limit.rule is :rest(_) { :stop } else { :overtime }
  }

  if limit.at - now <= board.company.warning_minutes * 60 { :soon } else { :clear }
}

// These alerts say all that they should about this room, and no more.
pub spec fn are_right_for(alerts: [Alert], board: Board, studio: Str, now: Second) -> Bool {
  ahead = now + board.company.warning_minutes * 60
  board.must_stop(studio, now)
      == (any alert in alerts { alert.studio == studio and alert.tone is :stop })
    and board.is_past_daily_limit(studio, now)
      == (any alert in alerts { alert.studio == studio and alert.tone is :overtime })
    and board.must_stop(studio, ahead)
      == (any alert in alerts { alert.studio == studio and alert.limit.rule is :rest(_) })
    and board.is_past_daily_limit(studio, ahead)
      == (any alert in alerts { alert.studio == studio and alert.limit.rule is not :rest(_) })
}

// An alert names someone in its room, and a stop names someone whose rest is due.
spec fn Alert.names_who_is_due(self, board: Board, now: Second) -> Bool {
  board.is_limit_in(@studio, @limit)
    and if @tone is :stop { @limit.rule is :rest(_) and @limit.at <= now }
}

// Returns the most urgent first.
pub fn current(board: Board, now: Second) -> List<Alert> {
  // A room is told to stop exactly when someone in it is past a rest limit, and that it's in
  // overtime exactly when someone is past a daily one. It gets the company's warning of either.
  claim every studio: Text { are_right_for(result, board, studio, now) }

  claim every alert in result { alert.names_who_is_due(board, now) }

  // The screen has room for only a few, and no milder alert pushes a stop off it.
  claim every later in 0..result.size {
    every earlier in 0..later {
      if result[later].tone is :stop { result[earlier].tone is :stop }
    }
  }

  alerts = board.company.studios.flat_map(studio => for_room(board, studio, now))
  prove every alert in alerts {
    board.company.studios.has(alert.studio) and for_room(board, alert.studio, now).has(alert)
  }

  prove every studio in board.company.studios {
    every alert in for_room(board, studio, now) { alerts.has(alert) }
  }

  prove every studio in board.company.studios { are_right_for(alerts, board, studio, now) }
  prove every studio: Text { are_right_for(alerts, board, studio, now) }
  alerts.sorted_by(alert => (Int(alert.tone), alert.limit.at))
}

// A break doesn't lift a daily limit, so a room may work on past one for hours. Its rests get an
// alert of their own, so that they aren't hidden meanwhile.
fn for_room(board: Board, studio: Str, now: Second) -> List<Alert> {
  claim are_right_for(result, board, studio, now)
  claim every alert in result {
    alert.studio == studio and alert.names_who_is_due(board, now)
  }

  var alerts = List<Alert>()
  for next in [board.next_break(studio), board.next_daily_limit(studio)] {
    limit = next else continue
    tone = tone_of(board, limit, now)
    if tone is not :clear { alerts.push(Alert { tone, studio, limit }) }
  }

  alerts
}

pub fn Alert.message(self, now: Second) -> Text {
  left = wording.countdown(@limit.at - now)
  rule = @limit.rule.title()
  match @tone {
    :stop => "STOP {@studio}: {@limit.dancer} is due a rest ({rule})"
    :overtime => "{@studio} is in overtime for {@limit.dancer} ({rule})"
    _ if @limit.rule is :rest(_) => "{@studio} must stop in {left} for {@limit.dancer} ({rule})"
    else => "{@studio} goes into overtime in {left} for {@limit.dancer} ({rule})"
  }
}
