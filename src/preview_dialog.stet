// Sets out the ways to keep the selected room going, and lets the stage manager choose one.
import extra/term_ui as ui
import extra/tui { Style }
import ./alerts { tone_of }
import ./app { App, Previewing }
import ./board { Limit }
import ./forecasts
import ./recasting { Choice, Recast }
import ./rest
import ./rules { PositiveMinutes }
import ./scroll_pane
import ./timeline { Second }
import ./wording

const dialog_columns = 74
const max_names_in_choice = 3
const key_style = Style { dim: true }

// The parts of the pane below the choices.
type Section = released | call | run_over

pub fn show(edit app: App, take state: Previewing, now: Second) {
  // Nothing changes unless Enter is pressed.
  claim if App.choose never called {
    identical(app.day, old app.day) and app.backdated_to == old app.backdated_to
  }

  claim before App.choose(chooser, recast, at) {
    last ui.is_pressed(:enter) returned true
      and at == now
      and identical(chooser.day, old app.day)
      and any recasting.recasts(board, _, asked_at) returned shown {
        identical(board, chooser.day.board) and asked_at == now and shown.has(recast)
      }
  }

  recasts = app.recasts(now) catch refusal {
    app.dialog = none
    return app.refuse(refusal)
  }

  // The order can change as understudies rest, so the selection goes by name. If it's no longer
  // offered, an Enter that was meant for it mustn't choose something else.
  selected = recasts.find_where(recast => recast.choice == state.selected) else {
    app.dialog = none
    return app.warn("The call's end has passed, so that release is no longer offered.")
  }

  (height, pane_height) = heights(app, recasts)
  ui.dialog("preview", "Keep {app.studio()} going", :fixed(dialog_columns), height, gap: 1, () => {
    room_as_it_is(app, now)
    chosen = recasts[choice_list(app, recasts, selected, now)]
    if chosen.choice != state.selected { scroll_to(:released) }
    state.selected = chosen.choice
    outcomes(app, state, pane_height, now)
    ui.label("↑↓ choose  Enter do it  ←→ minutes over  PgUp PgDn scroll  Esc close", key_style)
    handle_keys(edit app, edit state, chosen, now)
  })
}

// A room that's on a break has nobody to release, but its call still has a plan.
pub fn show_resting(edit app: App, now: Second) {
  claim identical(app.day, old app.day) and app.backdated_to == old app.backdated_to

  ui.dialog("plan", "{app.studio()} is on a break", :fixed(dialog_columns), :fill, gap: 1, () => {
    ui.text("This has the room resume as soon as its break is over.")
    scroll_pane.show("plan", :fill, 1, _ => forecasts.show_running_call(app, now))
    ui.label("PgUp PgDn scroll  Esc close", key_style)
    if ui.is_pressed(:escape) { app.dialog = none }
  })
}

// Returns the heights of the dialog and of its pane. A plan or a long list of names gets all the
// room there is. Otherwise the alerts stay in view.
fn heights(app: App, recasts: [Recast]) -> (ui.Length, ui.Length) {
  is_long =
    app.day.board.running.has(app.studio()) or recasts.any(recast => has_many_names(recast.choice))
  if is_long { (:fill, :fill) } else { (:fit, :at_most(4)) }
}

fn handle_keys(edit app: App, edit state: Previewing, chosen: Recast, now: Second) {
  proved require app.can_choose(chosen, now)

  for (key, step) in [(tui.Key.left, -1), (tui.Key.right, 1)] {
    if ui.is_pressed(key) and PositiveMinutes.of(state.extra_minutes + step) is some(minutes) {
      state.extra_minutes = minutes
      scroll_to(:run_over)
    }
  }

  app.dialog = :preview(state)
  if ui.is_pressed(:enter) { app.choose(chosen, now) }
  if ui.is_pressed(:escape) { app.dialog = none }
}

fn room_as_it_is(app: App, now: Second) {
  ui.column(() => {
    countdown = app.day.board.countdown(app.studio())
    countdown_line(app, "As it is, the room", countdown, now)
    break_line(app, countdown, app.day.board.next_break(app.studio()), now)
  })
}

// Returns the position that's selected once the arrows have been taken.
fn choice_list(app: App, recasts: [Recast], selected: Size, now: Second) -> Size {
  ui.list("recasts", recasts.size, selected, height: :at_most(10), index => {
    recast_item(app, recasts[index], now)
  })
}

fn outcomes(app: App, state: Previewing, height: ui.Length, now: Second) {
  scroll_pane.show("outcomes", height, Section.all.size, index => {
    match Section.all[index] {
      :released => released_names(state.selected)
      :call => forecasts.show_running_call(app, now)
      :run_over => forecasts.show_run_over(app, state.extra_minutes, now)
    }
  })
}

fn scroll_to(section: Section) { ui.scroll_to("outcomes", Int(section)) }

fn recast_item(app: App, recast: Recast, now: Second) {
  names = recast.choice.dancers.join(", ")
  if recast.choice.understudy is some(understudy) {
    ui.text("Use understudy {understudy} for {names}")
  } else if has_many_names(recast.choice) {
    ui.label("Release {recast.choice.dancers.size} dancers: {names}")
  } else {
    ui.text("Release {names}")
  }

  ui.column(padding: (2, 0), () => {
    if recast.choice.understudy is some(understudy)
        and drawback(app, understudy, now) is some(note) {
      ui.text(note)
    }

    countdown_line(app, "The room", recast.countdown, now)
    break_line(app, recast.countdown, recast.next_break, now)
  })
}

// The list of choices can't scroll within one, so a long release is spelled out in the pane.
fn has_many_names(choice: Choice) -> Bool { choice.dancers.size > max_names_in_choice }

fn released_names(choice: Choice) {
  if has_many_names(choice) {
    ui.text("The {choice.dancers.size} to release: {choice.dancers.join(", ")}")
  }
}

fn drawback(app: App, understudy: Str, now: Second) -> Text? {
  board = app.day.board
  if board.timeline(understudy).studio() is some(studio) { return "{understudy} leaves {studio}." }
  if rest.owed_before_setting_off(board, understudy, now) is some(owed) {
    return "{understudy} is {wording.countdown(owed.until - now)} short of a full break."
  }

  if board.on_break_from.get(understudy) is some(studio) and studio != app.studio() {
    return "{understudy} is expected back in {studio}."
  }

  none
}

fn countdown_line(app: App, subject: Str, countdown: Limit?, now: Second) {
  limit = countdown else return ui.text("{subject} is left empty.")
  standing = if limit.at < now {
    "is {wording.countdown(now - limit.at)} over"
  } else {
    "has {wording.countdown(limit.at - now)}, until {app.clock().time(limit.at)}"
  }

  style = Style { color: tone_of(app.day.board, limit, now).color }
  ui.text("{subject} {standing}: {limit.dancer} ({limit.rule.title()})", style: style)
}

// A countdown to a daily limit doesn't say when the room must stop.
fn break_line(app: App, countdown: Limit?, next_break: Limit?, now: Second) {
  if next_break is not none and next_break != countdown {
    countdown_line(app, "Its break clock", next_break, now)
  }
}
