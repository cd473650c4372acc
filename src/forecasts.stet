// What would come of carrying on, as the dialogs show it: a call's plan, or the cost of running
// over.
import extra/term_ui as ui
import extra/tui { Style }
import ./added_overtime { Gain }
import ./alerts { Tone }
import ./app { App }
import ./board { Move }
import ./call_sheet { Slot }
import ./plan { Plan }
import ./rules { PositiveMinutes }
import ./running_over
import ./timeline { Second }
import ./wording

// Shows the plan for a call that makes the `opening` moves at that time.
pub fn show_plan(app: App, slot: Slot, opening: [Move], at: Second) {
  end = slot.end.seconds()
  if end <= at {
    return ui.text("{slot.title} is past its {app.clock().dated_time(end)} end.")
  }

  plan = Plan.of(app.day.board, opening, slot.studio, at, end) catch refusal {
    return ui.text("There's no plan. {wording.refusal(refusal, app.clock())}")
  }

  ui.text("The plan for {slot.title}, until {app.clock().dated_time(end)}", style: Style {
    bold: true,
  })

  ui.column(padding: (2, 0), () => {
    breaks = plan.breaks.size
    ui.text(
      "{wording.countdown(plan.rehearsal_seconds)} of rehearsal, with "
        + if breaks == 0 { "no break" } else { breaks.with_noun("break", "breaks") }
    )

    for pause in plan.breaks {
      times = "{app.clock().time(pause.start, :exact)}-{app.clock().time(pause.end, :exact)}"
      ui.text("{times} {pause.dancer} ({pause.rule.title()})")
      if pause.length_rule is some(rule) { ui.text("  {rule.title()} sets its length") }
    }

    show_overtime(plan.gains)
  })
}

// Shows the plan for the selected studio's call, if it has one, and the cost of ignoring it.
pub fn show_running_call(app: App, now: Second) {
  board = app.day.board
  slot = board.running.get(app.studio()) else return
  show_plan(app, slot, [], now)

  end = slot.end.seconds()
  if now < end and board.countdown(app.studio()) is some(limit) and limit.at < end {
    outcome = running_over.run_until(board, app.studio(), end, now)
    ui.label("Or run on to the end at {app.clock().time(end)}, with no break")
    ui.column(padding: (2, 0), () => show_overtime(outcome.gains))
  }
}

pub fn show_run_over(app: App, minutes: PositiveMinutes, now: Second) {
  outcome = running_over.run_over(app.day.board, app.studio(), minutes, now)
  ui.label("Or run over by {wording.length(minutes)}, until {app.clock().time(outcome.until)}")
  ui.column(padding: (2, 0), () => show_overtime(outcome.gains))
}

fn show_overtime(gains: [Gain]) {
  if gains.is_empty() { return ui.text("That adds no overtime") }
  total = wording.length(gains.sum(gain => gain.minutes))
  shares = gains.map(gain => "{gain.dancer} {wording.length(gain.minutes)}")
  ui.text("That adds {total} of overtime: {shares.join(", ")}", style: Style {
    color: Tone.overtime.color,
  })
}
