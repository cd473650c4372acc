// Sets out the ways to keep the selected room going, and lets the stage manager choose one.
import extra/term_ui as ui
import extra/tui { Style }
import ./alerts { Tone, tone_of }
import ./app { App, Previewing }
import ./preview { Recast }
import ./rest
import ./rules { PositiveMinutes }
import ./timeline { Second }
import ./wording
import ./board { Limit }

pub fn show(edit app: App, take state: Previewing, now: Second) {
  // Nothing changes unless Enter is pressed.
  claim if App.choose never called { identical(app.day, old app.day) }
  claim before App.choose(chooser, recast, at) {
    last ui.is_pressed(:enter) returned true
      and at == now
      and identical(chooser.day, old app.day)
      and any preview.recasts(board, _, asked_at) returned shown {
        identical(board, chooser.day.board) and asked_at == now and shown.has(recast)
      }
  }

  // A move that's made now can be refused only if the computer's clock has been set back.
  recasts = preview.recasts(app.day.board, app.studio(), now) catch refusal {
    app.dialog = none
    return app.warn(wording.refusal(refusal))
  }

  ui.dialog("preview", "Keep {app.studio()} going", width: :fixed(74), gap: 1, () => {
    ui.column(() => {
      countdown = app.day.board.countdown(app.studio())
      countdown_line(app, "As it is, the room", countdown, now)
      break_line(app, countdown, app.day.board.next_break(app.studio()), now)
    })

    // The order can change as understudies rest, so the selection goes by name.
    selected = recasts.find_where(recast => recast.choice == state.selected)
      else panic("nobody moves while the dialog is open")
    chosen = recasts[
      ui.list("recasts", recasts.size, selected, height: :at_most(10), index => {
        recast_item(app, recasts[index], now)
      })
    ]

    state.selected = chosen.choice
    run_over(app, state.extra_minutes, now)
    ui.label("↑↓ choose  Enter make the change  ←→ minutes over  Esc close", style: Style {
      dim: true,
    })

    if ui.is_pressed(:left) and PositiveMinutes.of(state.extra_minutes - 1) is some(fewer) {
      state.extra_minutes = fewer
    }

    if ui.is_pressed(:right) and PositiveMinutes.of(state.extra_minutes + 1) is some(more) {
      state.extra_minutes = more
    }

    app.dialog = :preview(state)
    if ui.is_pressed(:enter) { app.choose(chosen, now) }
    if ui.is_pressed(:escape) { app.dialog = none }
  })
}

fn recast_item(app: App, recast: Recast, now: Second) {
  if recast.choice.understudy is some(understudy) {
    ui.text("Use understudy {understudy} for {recast.choice.dancer}")
  } else {
    ui.label("Release {recast.choice.dancer}")
  }

  ui.column(padding: (2, 0), () => {
    if recast.choice.understudy is some(understudy)
        and drawback(app, understudy, now) is some(note) {
      ui.text(note)
    }

    countdown_line(app, "The room", recast.countdown, now)
    break_line(app, recast.countdown, recast.next_break, now)
  })
}

fn drawback(app: App, understudy: Str, now: Second) -> Text? {
  board = app.day.board
  if board.timeline(understudy).studio() is some(studio) { return "{understudy} leaves {studio}." }
  if rest.owed_before_setting_off(board, understudy, now) is some(owed) {
    return "{understudy} is {wording.countdown(owed.until - now)} short of a full break."
  }

  if board.on_break_from.get(understudy) is some(studio) and studio != app.studio() {
    return "{understudy} is expected back in {studio}."
  }

  none
}

fn countdown_line(app: App, subject: Str, countdown: Limit?, now: Second) {
  limit = countdown else return ui.text("{subject} is left empty.")
  standing = if limit.at < now {
    "is {wording.countdown(now - limit.at)} over"
  } else {
    "has {wording.countdown(limit.at - now)}, until {app.time_of_day(limit.at)}"
  }

  style = Style { color: tone_of(app.day.board, limit, now).color }
  ui.text("{subject} {standing}: {limit.dancer} ({limit.rule.title()})", style: style)
}

// A countdown to a daily limit doesn't say when the room must stop.
fn break_line(app: App, countdown: Limit?, next_break: Limit?, now: Second) {
  if next_break is not none and next_break != countdown {
    countdown_line(app, "Its break clock", next_break, now)
  }
}

fn run_over(app: App, minutes: PositiveMinutes, now: Second) {
  outcome = preview.run_over(app.day.board, app.studio(), minutes, now)
  total = wording.length(outcome.added_minutes.sum(((_, added)) => added))
  shares = outcome.added_minutes.map(((dancer, added)) => "{dancer} {wording.length(added)}")
  ui.column(() => {
    ui.label("Or run over by {wording.length(minutes)}, until {app.time_of_day(outcome.until)}")
    ui.column(height: :at_most(3), padding: (2, 0), () => {
      ui.text("That adds {total} of overtime: {shares.join(", ")}", style: Style {
        color: Tone.overtime.color,
      })
    })
  })
}
