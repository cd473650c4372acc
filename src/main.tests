// These tests run the real main on a simulated machine.
import time
import unix
import extra/tui
import server/scenarios {
  HostProcess, becomes_true, read_file, run_command, start_command, write_file,
}
import ./fixtures { company_json, example_calls_json, example_company_json, test_company }
import ./keys { down }
import ./saved_rows { Row, row_for, rows_in }
import ./spreadsheet

const command = "company.json days"

fn sign_ins_path() -> Text { "days/{time.date(Clock.now())}-sign-ins.json" }

fn calls_path() -> Text { "days/{time.date(Clock.now())}-calls.json" }

fn hours_path() -> Text { "days/{time.date(Clock.now())}-hours.csv" }

fn saved_row(name: Str, path: Str) -> Row {
  row_for(name, read_file(path) else panic("the hours weren't saved"))
}

fn on_machine(scene: fn()) {
  scenarios.run(main, autostart: false, () => {
    write_file("company.json", company_json)
    scene()
  })
}

fn screen(board: HostProcess) -> Text {
  var pane = tui.Pane.new(80, 24, 0)
  _ = pane.push(board.terminal_output().bytes)
  pane.frame(0).text()
}

// Types the keys, and waits for the screen to show the text.
fn press(board: HostProcess, keys: Str, expected: Str) {
  board.type_text(keys)
  expect becomes_true(3s, () => screen(board).contains(expected))
}

fn open_board(arguments: Str = command) -> HostProcess {
  board = start_command(arguments, has_terminal: true)
  press(board, "", "Test Ballet")
  board
}

test "q quits, but Ctrl-C isn't a success" with scenarios {
  on_machine(() => {
    for (key, code) in [("q", 0), ("\x03", 130)] {
      board = open_board()
      board.type_text(key)
      expect board.wait_for_exit(3s) == code
    }
  })
}

test "the terminal is put back after SIGTERM" with scenarios {
  on_machine(() => {
    board = open_board()
    board.signal(:term)
    leave_full_screen = "\x1b[?1049l"
    expect board.wait_for_exit(3s) == 143 and board.terminal_output().contains(leave_full_screen)
  })
}

test "it says so if there's no terminal" with scenarios {
  on_machine(() => {
    ended = run_command(command)
    expect ended.exit_code == 1 and ended.stderr.contains("can't use the terminal")
  })
}

test "it doesn't start with a mistake in the company's file" with scenarios {
  on_machine(() => {
    write_file("company.json", company_json.replace("Ben", "Ana"))
    ended = run_command(command)
    expect ended.exit_code == 1
    expect ended.stderr == "breakclock: company.json: the dancer Ana is listed twice\n"
  })
}

test "a sign-in that's been confirmed outlasts a power cut, and its clock keeps running"
    with scenarios {
  on_machine(() => {
    press(open_board(), "i", "Ana signed in to North")
    scenarios.power_loss()
    scenarios.wait(56m)
    press(open_board(), "", "STOP North: Ana is due a rest (Five)")
  })
}

test "whatever fails during a save, the day reopens with every confirmed sign-in" with scenarios {
  on_machine(() => {
    board = open_board()
    press(board, "i", "Ana signed in")
    simulate(() => {
      board.type_text("Bi")
      scenarios.wait(1s)
    })

    is_confirmed =
      screen(board).contains("Ben signed in") and not screen(board).contains("NOT SAVED")
    scenarios.power_loss()
    reopened = open_board()
    press(reopened, "i", "Ana is already in North")
    if is_confirmed { press(reopened, "Bi", "Ben is already in North") }
  })
}

test "a second board can't open the same day" with scenarios {
  on_machine(() => {
    first = open_board()
    second = run_command(command)
    expect second.exit_code == 1 and second.stderr.contains("is already open")
    press(first, "i", "Ana signed in")
  })
}

test "a full disk is shown, and the save is tried again" with scenarios {
  on_machine(() => {
    board = open_board()
    scenarios.set_disk_fault(:full)
    press(board, "i", "NOT SAVED")
    scenarios.set_disk_fault(:ok)
    expect becomes_true(5s, () => not screen(board).contains("NOT SAVED"))
    expect read_file(sign_ins_path()) is some(saved) and saved.contains("Ana")
  })
}

test "sign-ins that can't be saved are printed at the end" with scenarios {
  on_machine(() => {
    board = open_board()
    scenarios.set_disk_fault(:full)
    board.type_text("i\x03")
    expect board.wait_for_exit(3s) == 1 and board.terminal_output().contains(`"dancer": "Ana"`)
  })
}

test "sign-ins that couldn't be saved aren't lost to a signal" with scenarios {
  signal = each(unix.SignalKind.term, :hup)
  is_mended = each(true, false)
  on_machine(() => {
    board = open_board()
    scenarios.set_disk_fault(:full)
    press(board, "i", "NOT SAVED")
    if is_mended { scenarios.set_disk_fault(:ok) }
    board.signal(signal)
    expect board.wait_for_exit(6s) == if signal is :term { 143 } else { 129 }
    kept = if is_mended { read_file(sign_ins_path()) else "" } else { board.terminal_output() }
    expect kept.contains(`"dancer": "Ana"`)
  })
}

test "an undo and a redo outlast a power cut too" with scenarios {
  on_machine(() => {
    press(open_board(), "iBiCiuuy", "Ben signed in")
    scenarios.power_loss()
    reopened = open_board()
    press(reopened, "Bi", "Ben is already in North")
    press(reopened, "Co", "Cleo isn't signed in")
  })
}

test "an understudy who was sent for is still on their way after a power cut" with scenarios {
  on_machine(() => {
    board = open_board()
    press(board, "3i2Cio", "Cleo signed out")
    scenarios.move_clock(20m)
    press(board, "3p{down}\r", "Cleo signed in to Stage")
    scenarios.power_loss()
    reopened = open_board()
    scenarios.move_clock(30s)
    press(reopened, "3b", "rested in 10:")
  })
}

test "sign-ins that can't be read aren't taken for a new day" with scenarios {
  on_machine(() => {
    write_file("{sign_ins_path()}/in-a-folder", "")
    ended = run_command(command)
    expect ended.exit_code == 1 and ended.stderr.contains("can't read the sign-ins")
  })
}

test "a day isn't opened if the company has lost a name that's in it" with scenarios {
  (kind, name) = each(("dancer", "Ben"), ("studio", "North"))
  on_machine(() => {
    press(open_board(), "Bi", "Ben signed in")
    scenarios.power_loss()
    sign_ins = read_file(sign_ins_path())
    write_file("company.json", company_json.replace(name, "Other"))
    ended = run_command(command)
    expect ended.exit_code == 1 and ended.stderr.contains("has no {kind} called {name}.")
    expect read_file(sign_ins_path()) == sign_ins
  })
}

test "a damaged file of sign-ins is left alone" with scenarios {
  on_machine(() => {
    write_file(sign_ins_path(), "pointe shoes")
    ended = run_command(command)
    expect ended.exit_code == 1 and ended.stderr.contains(sign_ins_path())
    expect read_file(sign_ins_path()) == "pointe shoes"
  })
}

test "saving the hours again, even after a restart, records no overtime twice" with scenarios {
  on_machine(() => {
    board = open_board()
    press(board, "i", "Ana signed in")
    scenarios.move_clock(59m + 30s)
    press(board, "os", "Saved the day's hours in {hours_path()}.")
    saved = read_file(hours_path()) else panic("the hours weren't saved")
    expect rows_in(saved) is [row] and row.totals() == (60, 0, 5)
    board.type_text("sq")
    expect board.wait_for_exit(3s) == 0

    reopened = open_board()
    reopened.type_text("qs")
    expect reopened.wait_for_exit(3s) == 0 and read_file(hours_path()) == saved
  })
}

test "q asks about saved hours whose sign-ins were all undone after a restart" with scenarios {
  on_machine(() => {
    board = open_board()
    board.type_text("iosq")
    expect board.wait_for_exit(3s) == 0
    press(open_board(), "uuq", "Save the day's hours first?")
  })
}

// A day with no spreadsheet counts as one with no rows.
fn saved_hours_match_sign_ins() -> Bool {
  sign_ins = read_file(sign_ins_path()) else panic("the sign-ins weren't saved")
  day = Day.parse(test_company(), time.date(Clock.now()), sign_ins)
  saved = read_file(hours_path()) else return day.entries.is_empty()
  saved == spreadsheet.to_csv(day, zone.Zone.new_utc(), Clock.now().seconds())
}

test "whatever is changed around restarts, saying yes to q leaves the right hours" with scenarios {
  sessions = [each("io", "ios"), each("", "uu", "uus"), each("", "uu", "Bio")]
  on_machine(() => {
    for index, keys in sessions {
      is_last = index == sessions.size - 1
      board = open_board()
      board.type_text(keys + if is_last { "qs" } else { "\x03" })
      expect board.wait_for_exit(3s) == if is_last { 0 } else { 130 }
    }

    expect saved_hours_match_sign_ins()
  })
}

test "the board stays open if the hours can't be saved on the way out" with scenarios {
  on_machine(() => {
    board = open_board()
    press(board, "io", "Ana signed out")
    scenarios.set_disk_fault(:full)
    press(board, "qs", "The hours were NOT SAVED")
    scenarios.set_disk_fault(:ok)
    board.type_text("qs")
    expect board.wait_for_exit(3s) == 0 and read_file(hours_path()) is not none
  })
}

test "an earlier day can be opened to finish its hours, but a later one can't" with scenarios {
  on_machine(() => {
    yesterday = time.date(Clock.now() - 24h)
    board = open_board("{command} --date {yesterday}")
    press(board, "", "This is the board for {yesterday}, which isn't today.")
    press(board, "t1000\rit1100\ros", "Saved the day's hours")
    row = saved_row("Ana", "days/{yesterday}-hours.csv")
    expect (row.first_in, row.last_out) == ("10:00:00", "11:00:00") and row.totals() == (60, 0, 5)

    refused = run_command("{command} --date 9999-01-01")
    expect refused.exit_code == 1 and refused.stderr == "breakclock: 9999-01-01 hasn't come yet\n"
  })
}

test "the bell rings once when a room has to stop" with scenarios {
  on_machine(() => {
    board = open_board()
    press(board, "i", "Ana signed in")
    scenarios.move_clock(54m)
    scenarios.wait(3s)
    expect board.terminal_output().count("\x07") == 0
    scenarios.move_clock(1m)
    scenarios.wait(5s)
    expect board.terminal_output().count("\x07") == 1
  })
}

test "the bell rings for each room that has to stop, even while a dialog is open" with scenarios {
  on_machine(() => {
    board = open_board()
    press(board, "i", "Ana signed in")
    scenarios.move_clock(10m)
    press(board, "2Bip", "Keep South going")
    for (wait, rings) in [(45m, 1), (10m, 2)] {
      scenarios.move_clock(wait)
      scenarios.wait(3s)
      expect board.terminal_output().count("\x07") == rings
    }
  })
}

test "the bell rings again if a room comes back before it has had its break" with scenarios {
  on_machine(() => {
    board = open_board()
    press(board, "i", "Ana signed in")
    scenarios.move_clock(55m)
    for (key, rings) in [("", 1), ("b", 1), ("r", 2)] {
      board.type_text(key)
      scenarios.wait(3s)
      expect board.terminal_output().count("\x07") == rings
    }
  })
}

test "a notice of a longer rest rings no bell" with scenarios {
  on_machine(() => {
    board = open_board()
    press(board, "io", "Ana signed out")
    for keys in ["io", "io", "ib"] {
      scenarios.move_clock(57m)
      board.type_text(keys)
      scenarios.wait(3s)
    }

    expect screen(board).contains("North: Ana's Meal is due")
    expect board.terminal_output().count("\x07") == 0
  })
}

test "it doesn't start with a mistake in the call sheet" with scenarios {
  (part, replacement, message) = each(
    (`"start": "10:45"`, `"start": "10:44"`, "Pas de deux at 10:44 overlaps Class"),
    ("14:00", "13:32", "Solo at 13:32 ends at 13:32, which isn't after its start"),
    (`["Corps", "Ana Reyes"]`, `["Crops", "Ana Reyes"]`, "Act II at 10:50 has Crops in its cast"),
  )

  on_machine(() => {
    write_file("company.json", example_company_json)
    write_file(calls_path(), example_calls_json.replace(part, replacement))
    ended = run_command(command)
    expect ended.exit_code == 1
    expect ended.stderr.starts_with("breakclock: {calls_path()}: the call {message}")
  })
}

test "a call sheet that can't be read isn't taken for a day with no calls" with scenarios {
  on_machine(() => {
    write_file("{calls_path()}/in-a-folder", "")
    ended = run_command(command)
    expect ended.exit_code == 1 and ended.stderr.contains("can't read the call sheet")
  })
}

test "a call keeps running through a break and a restart, even without its sheet" with scenarios {
  on_machine(() => {
    write_file("company.json", example_company_json.replace("Harbour", "Test"))
    write_file(calls_path(), example_calls_json)
    scenarios.move_clock(Clock.now().round_down(24h) + 10h + 50m - Clock.now())
    board = open_board()
    press(board, "t1000\rc\rt1040\rb", "8 dancers left Main Studio for a break")
    scenarios.power_loss()
    scenarios.remove_file(calls_path())

    reopened = open_board()
    expect screen(reopened).contains("Class") and screen(reopened).contains("Past its 10:45 end")
    press(reopened, "c", "There are no calls in Main Studio.")
    press(reopened, "e", "Class ended in Main Studio, 8 signed out.")
    press(reopened, "r", "Nobody is on a break from Main Studio.")
    press(reopened, "s", "Saved the day's hours")
    expect read_file(hours_path()) is some(saved)
      and rows_in(saved).count(row => row.totals() == (40, 0, 0)) == 8
  })
}

test "overtime by call is the same on a later day, whatever has become of the sheet"
    with scenarios {
  is_removed = each(true, false)
  on_machine(() => {
    write_file("company.json", example_company_json.replace("Harbour", "Test"))
    write_file(calls_path(), example_calls_json)
    scenarios.move_clock(Clock.now().round_down(24h) + 12h - Clock.now())
    board = open_board()
    board.type_text("t1000\rc\rt1105\rc\rt1120\reqs")
    expect board.wait_for_exit(3s) == 0
    (date, hours) = (time.date(Clock.now()), hours_path())
    saved = read_file(hours) else panic("the hours weren't saved")
    expect saved.contains("Class: 10; Pas de deux: 15") and saved.count("Class: 10") == 8

    write_file(calls_path(), example_calls_json.replace("Class", "Barre").replace("10:45", "10:15"))
    if is_removed { scenarios.remove_file(calls_path()) }
    write_file(hours, "an older spreadsheet")
    scenarios.move_clock(24h)
    press(open_board("{command} --date {date}"), "s", "Saved the day's hours")
    expect read_file(hours) == saved
  })
}

// Gives the machine the example company, and sets its clock to 19:00.
fn in_the_evening(scene: fn()) {
  on_machine(() => {
    write_file("company.json", example_company_json.replace("Harbour", "Test"))
    scenarios.move_clock(Clock.now().round_down(24h) + 19h - Clock.now())
    scene()
  })
}

test "yesterday's call can run past midnight" with scenarios {
  in_the_evening(() => {
    yesterday = time.date(Clock.now() - 24h)
    calls = example_calls_json.replace("16:30", "23:30").replace("17:30", "24:45")
    write_file("days/{yesterday}-calls.json", calls)
    board = open_board("{command} --date {yesterday}")
    press(board, "t2410\r3c", "23:30-00:45 (+1 day)")
    press(board, "\r", "00:10 (+1 day): Notes started in Stage, 2 signed in.")
    expect screen(board).contains("Past its 00:45 end")
    press(board, "t2405\re", "Notes was started in Stage later than that, at 00:10 (+1 day).")
    press(board, "t2440\res", "Saved the day's hours")
    row = saved_row("Ana", "days/{yesterday}-hours.csv")
    expect (row.first_in, row.last_out) == ("00:10:00 (+1 day)", "00:40:00 (+1 day)")
    expect row.worked_minutes == 30
  })
}

test "an earlier day's hours go by today's rules, but only once they're saved again"
    with scenarios {
  in_the_evening(() => {
    (date, hours) = (time.date(Clock.now()), hours_path())
    board = open_board()
    board.type_text("t1000\rit1105\roqs")
    expect board.wait_for_exit(3s) == 0
    saved = read_file(hours) else panic("the hours weren't saved")
    expect row_for("Ana", saved).totals() == (65, 0, 10)

    write_file("company.json", example_company_json.replace("Harbour", "Test").replace("55", "50"))
    scenarios.move_clock(24h)
    reopened = open_board("{command} --date {date}")
    expect read_file(hours) == saved
    press(reopened, "s", "Saved the day's hours")
    row = saved_row("Ana", hours)
    expect row.totals() == (65, 0, 15) and row.overtime_periods == "10:50:00-11:05:00 Hourly five"
  })
}

test "quitting ends the chance to redo, but not to undo" with scenarios {
  in_the_evening(() => {
    write_file(calls_path(), example_calls_json)
    board = open_board()
    board.type_text("t1000\rc\rt1045\reuqq")
    expect board.wait_for_exit(3s) == 0

    reopened = open_board()
    press(reopened, "y", "There's nothing to redo.")
    expect screen(reopened).contains("─ Class ─")
    press(reopened, "q", "8 dancers are still signed in.")
    press(reopened, "\x1bu", "Undid 10:00: Class started in Main Studio, 8 signed in.")
  })
}

test "the first run in README.md goes as it's shown" with scenarios {
  in_the_evening(() => {
    yesterday = time.date(Clock.now() - 24h)
    write_file("days/{yesterday}-calls.json", example_calls_json)
    board = open_board("{command} --date {yesterday}")
    press(board, "t1000\rc\r", "10:00: Class started in Main Studio, 8 signed in.")
    press(board, "t1055\rb", "10:55: 8 dancers left Main Studio for a break.")
    press(board, "t1100\rr", "11:00: 8 dancers signed in to Main Studio.")
    press(board, "t1205\re", "12:05: Class ended in Main Studio, 8 signed out.")
    press(board, "s", "Saved the day's hours in days/{yesterday}-hours.csv.")
    board.type_text("q")
    expect board.wait_for_exit(3s) == 0
    expect read_file("days/{yesterday}-hours.csv") is some(saved)
      and saved.lines()[1]
        == "{yesterday},Ana Reyes,10:00:00,12:05:00,120,0,10,11:55:00-12:05:00 Hourly five,Class: 10"
  })
}
