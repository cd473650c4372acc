// These tests run the real main on a simulated machine.
import extra/tui
import server/scenarios { HostProcess, becomes_true, run_command, start_command, write_file }
import ./fixtures { company_json }

const command = "company.json"

fn on_machine(scene: fn()) {
  scenarios.run(main, autostart: false, () => {
    write_file("company.json", company_json)
    scene()
  })
}

fn screen(board: HostProcess) -> Text {
  var pane = tui.Pane.new(80, 24, 0)
  _ = pane.push(board.terminal_output().bytes)
  pane.frame(0).text()
}

// Types the keys, and waits for the screen to show the text.
fn press(board: HostProcess, keys: Str, expected: Str) {
  board.type_text(keys)
  expect becomes_true(3s, () => screen(board).contains(expected))
}

fn open_board(arguments: Str = command) -> HostProcess {
  board = start_command(arguments, has_terminal: true)
  press(board, "", "Test Ballet")
  board
}

test "q quits, but Ctrl-C isn't a success" with scenarios {
  on_machine(() => {
    for (key, code) in [("q", 0), ("\x03", 130)] {
      board = open_board()
      board.type_text(key)
      expect board.wait_for_exit(3s) == code
    }
  })
}

test "the terminal is put back after SIGTERM" with scenarios {
  on_machine(() => {
    board = open_board()
    board.signal(:term)
    leave_full_screen = "\x1b[?1049l"
    expect board.wait_for_exit(3s) == 143 and board.terminal_output().contains(leave_full_screen)
  })
}

test "it says so if there's no terminal" with scenarios {
  on_machine(() => {
    ended = run_command(command)
    expect ended.exit_code == 1 and ended.stderr.contains("can't use the terminal")
  })
}

test "it doesn't start with a mistake in the company's file" with scenarios {
  on_machine(() => {
    write_file("company.json", company_json.replace("Ben", "Ana"))
    ended = run_command(command)
    expect ended.exit_code == 1
    expect ended.stderr == "breakclock: company.json: the dancer Ana is listed twice\n"
  })
}
