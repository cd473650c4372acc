// Follows the example company's walks from the keys to the screen and the spreadsheet. Studio 1 is
// Main Studio, 2 is Garden Studio and 3 is Stage, which is six minutes from it.
import ./desk { Desk }
import ./timesheet

fn Desk.first_row(self) -> Text {
  timesheet.to_csv(@app.day, @app.zone, @now).lines()[1].replace(`"`, "")
}

test "a dancer who's signed out on their way finishes the walk, in overtime" {
  var desk = Desk.example([(1000, "2i"), (1054, "3i"), (1055, "o")])
  desk.wait(each(0m, 2m, 30m))
  expect desk.first_row()
    == "1970-01-01,Ana Reyes,10:00:00,10:55:00,60,6,5,10:55:00-11:00:00 Hourly five"
}

test "a walk that's finished on a break doesn't shorten the countdown after it" {
  var desk = Desk.example([(1000, "2i"), (1030, "3i"), (1031, "b")], (80, 16))
  expect desk.text().contains("Stage 10:00 Rest until 10:41")
  desk.press_at(1041, "r")
  expect desk.text().contains("Stage 55:00 Break at 11:36")
}

test "a second walk follows one that hasn't ended, whether or not it's entered late" {
  on_time = Desk.example([(1000, "2i"), (1030, "3i"), (1031, "o"), (1033, "1i"), (1050, "o")])
  late = Desk.example([(1200, "t1000\r2it1030\r3it1031\rot1033\r1it1050\ro")])
  for desk in [on_time, late] {
    expect desk.first_row() == "1970-01-01,Ana Reyes,10:00:00,10:50:00,50,8,0,"
  }
}
