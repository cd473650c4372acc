// What both dialogs show of a call: its plan, and lists of names that may not fit on the screen.
import extra/term_ui as ui
import extra/tui { Style }
import ./added_overtime { Gain }
import ./alerts { Tone }
import ./app { App }
import ./board { Move }
import ./call_sheet { Slot }
import ./plan { Plan }
import ./timeline { Second }
import ./wording

// This is less than a pane's height, so that no row is skipped.
const scroll_rows = 3

// Page Up and Page Down scroll this, while the arrows stay with the dialog's list.
pub fn pane(name: Str, height: ui.Length, section_count: Size, section: fn(Size)) {
  ui.intercept_keys(event => {
    match event {
      :key(:page_up, :plain) => ui.scroll_by(name, -scroll_rows)
      :key(:page_down, :plain) => ui.scroll_by(name, scroll_rows)
      else => return false
    }

    true
  })

  ui.scroll_list(name, section_count, takes_focus: false, height: height, index => section(index))
}

// Shows the plan for a call that makes the `opening` moves at that time.
pub fn show_plan(app: App, slot: Slot, opening: [Move], at: Second) {
  end = slot.end.seconds()
  if end <= at {
    return ui.text("{slot.title} is past its {app.clock().dated_time(end)} end.")
  }

  plan = Plan.of(app.day.board, opening, slot.studio, at, end) catch refusal {
    return ui.text("There's no plan. {wording.refusal(refusal, app.clock())}")
  }

  ui.text("The plan for {slot.title}, until {app.clock().dated_time(end)}", style: Style {
    bold: true,
  })

  ui.column(padding: (2, 0), () => {
    breaks = plan.breaks.size
    ui.text(
      "{wording.countdown(plan.rehearsal_seconds)} of rehearsal, with "
        + if breaks == 0 { "no break" } else { breaks.with_noun("break", "breaks") }
    )

    for pause in plan.breaks {
      times = "{app.clock().time(pause.start, :exact)}-{app.clock().time(pause.end, :exact)}"
      ui.text("{times} {pause.dancer} ({pause.rule.title()})")
      if pause.length_rule is some(rule) { ui.text("  {rule.title()} sets its length") }
    }

    show_overtime(plan.gains)
  })
}

pub fn show_overtime(gains: [Gain]) {
  if gains.is_empty() { return ui.text("That adds no overtime") }
  total = wording.length(gains.sum(gain => gain.minutes))
  shares = gains.map(gain => "{gain.dancer} {wording.length(gain.minutes)}")
  ui.text("That adds {total} of overtime: {shares.join(", ")}", style: Style {
    color: Tone.overtime.color,
  })
}
