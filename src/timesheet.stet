// The day's hours as a spreadsheet, with a row for each dancer who has signed in.
import csv
import zone { Zone }
import ./call_log { CallLog }
import ./charges
import ./day { Day }
import ./hours { Hours }
import ./timeline { Second }
import ./wording

pub fn to_csv(day: Day, local_zone: Zone, now: Second) -> Text {
  var writer = csv.Writer.for_people(',')
  writer.write_row([
    "date", "dancer", "first_in", "last_out", "worked_minutes", "walking_minutes",
    "overtime_minutes", "overtime_periods", "overtime_by_call",
  ])

  log = CallLog.of(day.entries)
  for dancer, timeline in day.board.timelines {
    if timeline.stints.is_empty() { continue }
    hours = Hours.of(day.board, dancer, now)
    last_out = if timeline.is_signed_in {
      "still in at {clock(day, local_zone, now)}"
    } else {
      clock(day, local_zone, timeline.stints[timeline.stints.size - 1].end)
    }

    periods = hours.overtime.map(period => {
      (start, end) = (clock(day, local_zone, period.start), clock(day, local_zone, period.end))
      "{start}-{end} {period.rule.title()}"
    })

    by_call = charges.by_call(log, dancer, timeline.stints_until(now), hours.overtime)
      .map(charge => "{charge.title else "(no call)"}: {charge.minutes}")

    writer.write_row([
      "{day.date}",
      dancer,
      clock(day, local_zone, timeline.stints[0].arrival),
      last_out,
      "{hours.worked_minutes}",
      "{hours.walking_minutes}",
      "{hours.overtime_minutes}",
      periods.join("; "),
      by_call.join("; "),
    ])
  }

  // Without a byte-order mark, Excel garbles names that have accents.
  "\u{feff}{writer.take_text()}"
}

fn clock(day: Day, local_zone: Zone, at: Second) -> Text {
  local_zone.format("%H:%M:%S", Moment.from_seconds(at))
    + wording.day_suffix(day.date, local_zone, at)
}
