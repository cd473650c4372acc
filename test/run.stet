// Types into the built program, PROGRAM, on a terminal of its own, and checks what it draws.
//
// It runs the example company, and then a day that's much busier than any real company's.
import csv
import exec
import io
import net
import settings
import tasks
import time
import extra/tui

const company: [u8] = embed "../example/company.json"

// Plays the program's output on `screen`, which is a terminal emulator, until that shows `text`.
fn wait_for(terminal: net.Conn, edit screen: tui.Pane, text: Str) {
  while not screen.frame(0).text().contains(text) {
    output = tasks.limit_waits(10s, () => terminal.next()) catch _ { none }
    _ = screen.push(output else panic("it didn't show {text}, but {screen.frame(0).text()}"))
  }
}

// Opens the board, types the keys, waits for the text, and then saves the hours and quits.
fn run_board(keys: Str, expected: Str) {
  program = settings.program("PROGRAM") else panic("PROGRAM isn't set")
  options = exec.Start {
    input: :terminal,
    output: :terminal,
    rows: 24,
    columns: 80,
    input_permit: exec.any_input(),
  }

  :started(child) = exec.start("{program} company.json days", options) else panic("it didn't start")
  terminal = Exec.stream(child, :input) else panic("it has no terminal")
  var screen = tui.Pane.new(80, 24, 0)
  wait_for(terminal, edit screen, "Harbour Ballet")
  terminal.add(keys.bytes)
  wait_for(terminal, edit screen, expected)
  terminal.add("qs".bytes)

  // Read to the end, since it can't end while the terminal's buffer is full.
  while tasks.limit_waits(10s, () => terminal.next()) is not none {}
  if not exec.wait_for_end(child) is :exited(0) { panic("it didn't end cleanly") }
}

data Row { overtime_minutes: Int, overtime_by_call: Text }
Row is csv.Csv

fn check_hours(dancer_count: Int) {
  names = io.list_names("days").filter(name => name.ends_with("-hours.csv"))
  rows = csv.decode<Row>(io.read_text("days/{names[0]}"), ',')
  if rows.size != dancer_count {
    panic("it saved hours for {rows.size} dancers, not {dancer_count}")
  }

  for row in rows {
    minutes = row.overtime_by_call.words().filter_map(word => word.trim_suffix(";").to_int())
    if row.overtime_minutes != minutes.sum() {
      panic("{row.overtime_by_call} doesn't add up to {row.overtime_minutes}")
    }
  }
}

fn call_entry(title: Str, studio: Str, at: Moment) -> Text {
  times = "\"start\": \"{at}\", \"end\": \"{at + 10m}\""
  slot = "\{\"title\": \"{title}\", \"studio\": \"{studio}\", {times}}"
  "\{\"at\": \"{at}\", \"moves\": [], \"call\": \{\"started\": {slot}}}"
}

// Writes a day on which 300 dancers move between 13 studios 40 times each, through 600 short calls,
// and then all have one long call.
fn write_busy_day() {
  var studios = List<Text>(), dancers = List<Text>(), entries = List<Text>()
  for number in 0..13 { studios.push("\"Studio {number}\", ") }
  for number in 0..300 {
    dancers.push("\{\"name\": \"Dancer {number}\", \"understudies\": [\"Jun Park\"]}, ")
  }

  io.save(
    "company.json",
    company.utf8_lossy()
      .replace(`"studios": [`, `"studios": [` + studios.join(""))
      .replace(`{ "name": "Ana Reyes"`, dancers.join("") + `{ "name": "Ana Reyes"`),
  )

  start = Clock.now() - 11h
  for number in 0..12_000 {
    move =
      "\{\"dancer\": \"Dancer {number % 300}\", \"to\": \{\"studio\": \"Studio {number % 13}\"}}"
    at = start + 3s * number
    entries.push("\{\"at\": \"{at}\", \"moves\": [{move}]}")
    if number % 20 == 0 {
      entries.push(call_entry("Scene-{number}", "Studio {number % 13}", at))
    }
  }

  // Whatever the time of day, this is later than any key.
  entries.push(call_entry("Encore", "Studio 1", Clock.now() + 1h))

  cast = List.filled_by(300, number => "\"Dancer {number}\"").join(", ")
  call = `"title": "Finale", "studio": "Studio 0", "start": "0:00", "end": "36:00"`

  // The board goes by the local date, which may be on either side of UTC's.
  for days in -1..=1 {
    date = time.date(Clock.now() + 24h * days)
    io.save("days/{date}-sign-ins.json", "\{\"entries\": [{entries.join(", ")}]}")
    io.save("days/{date}-calls.json", "\{\"calls\": [\{{call}, \"cast\": [{cast}]}]}")
  }
}

fn main() {
  io.save("company.json", company)
  run_board("i", "Hourly five")
  check_hours(1)

  io.remove_tree("days")
  io.make_folders("days")
  write_busy_day()
  run_board("bup\r", "signed out")
  run_board("c\rp\re", "Finale ended in Studio 0, 299 signed out")
  run_board("t0000\rbrec\r2e", "Encore was started in Studio 1 later than that")
  check_hours(300)
}
