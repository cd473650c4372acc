// The day's hours as a spreadsheet, with a row for each dancer who has signed in.
import csv
import zone { Zone }
import ./call_log { CallLog }
import ./charges
import ./day { Day }
import ./hours { Hours }
import ./timeline { Second }
import ./wall_clock { WallClock }

pub fn to_csv(day: Day, local_zone: Zone, now: Second) -> Text {
  var writer = csv.Writer.for_people(',')
  writer.write_row([
    "date", "dancer", "first_in", "last_out", "worked_minutes", "walking_minutes",
    "overtime_minutes", "overtime_periods", "overtime_by_call",
  ])

  clock = WallClock { date: day.date, zone: local_zone }
  log = CallLog.of(day.entries)
  for dancer, timeline in day.board.timelines {
    if timeline.stints.is_empty() { continue }
    hours = Hours.of(day.board, dancer, now)
    last_out = if timeline.is_signed_in {
      "still in at {clock.dated_time(now, :seconds)}"
    } else {
      clock.dated_time(timeline.stints[timeline.stints.size - 1].end, :seconds)
    }

    periods = hours.overtime.map(period => {
      start = clock.dated_time(period.start, :seconds)
      end = clock.dated_time(period.end, :seconds)
      "{start}-{end} {period.rule.title()}"
    })

    by_call = charges.by_call(log, dancer, timeline.stints_until(now), hours.overtime)
      .map(charge => "{charge.title else "(no call)"}: {charge.minutes}")

    writer.write_row([
      "{day.date}",
      dancer,
      clock.dated_time(timeline.stints[0].arrival, :seconds),
      last_out,
      "{hours.worked_minutes}",
      "{hours.walking_minutes}",
      "{hours.overtime_minutes}",
      periods.join("; "),
      by_call.join("; "),
    ])
  }

  // Without a byte-order mark, Excel garbles names that have accents.
  "\u{feff}{writer.take_text()}"
}
