// What stays in view when the screen is small or full.
import ./call_sheet { Slot }
import ./company { Company }
import ./desk { Desk }
import ./fixtures { company_json, test_company }
import ./keys { left }

test "the selected studio is shown even if there aren't rows for them all" {
  var desk = Desk.new((80, 5))
  desk.press("3")
  expect desk.text().contains("▸ 3 Stage")
}

// The studios that are added to the test company's are called Room 4 and so on.
fn company_with_studios(count: Int) -> Company {
  var company = test_company()
  for number in 4..=count { company.studios.push("Room {number}") }
  company
}

// A dancer has been in each of the first four studios since 10:00, and Dev, in Room 4, is selected.
fn busy_desk(take company: Company, size: (Int, Int)) -> Desk {
  var desk = Desk.of(company, size)
  desk.press("i2Bi3Ci4Di")
  desk
}

// Fills the screen with a failed save and a long notice, and expects that it still shows those, the
// keys, the selected studio and dancer, and these other words.
fn Desk.expect_nothing_crowded_out(edit self, others: [Str]) {
  @app.save_failure = "the disk is full"
  @app.warn("A notice can take two lines. ".repeat(4))
  @render()
  selected = "▸ {@app.studio_index + 1} {@app.studio()}"
  for shown in [selected, "\nDev Room 4", "NOT SAVED", "q quit"] { expect @text().contains(shown) }
  for shown in others { expect @text().contains(shown) }
}

test "twelve studios and their alerts leave room for the selected dancer" {
  var desk = busy_desk(company_with_studios(12), (80, 24))
  desk.wait(15h)
  desk.press("t1100\r")
  expect desk.text().contains("\nDev Room 4")
}

test "from 80 by 20 up, nothing crowds out the selections, a stop or a failed save" {
  company = company_with_studios(each(4, 8, 9, 12, 13, 30))
  var desk = busy_desk(company, (each(80, 160), each(20..=32)))
  desk.press_at(2500, "t1100\r")
  desk.expect_nothing_crowded_out(["▸ 4 Room 4", "STOP North"])
}

test "calls crowd out neither the selections, a stop nor a failed save" {
  var desk = busy_desk(company_with_studios(each(4, 8, 13)), (80, each(20..=26)))
  for studio in desk.app.day.board.company.studios.last_items(each(1, 5, 13)).map(name => name) {
    slot = Slot {
      title: "A long title ".repeat(9),
      studio,
      start: Moment.epoch(),
      end: Moment.epoch(),
    }

    desk.app.day.record([], desk.now, :started(slot))
  }

  desk.press_at(2500, "t1100\r1{left}")
  desk.expect_nothing_crowded_out(["Past its 00:00 end", "STOP North"])
}

test "notices of longer rests crowd out neither a stop, the selections nor a failed save" {
  stop_count = each(1..=3)
  rules = Company.parse(company_json.replace("Meal", "Meal with a name that wraps")).rules
  company = Company { ..company_with_studios(each(4, 5, 12)), rules }
  var desk = busy_desk(company, (80, each(20..=25)))
  desk.press_at(1252, "1b2b3b"[..(4 - stop_count) * 2] + "4t1100\r")
  desk.expect_nothing_crowded_out(["▸ 4 Room 4", "and 1 more"])
  expect desk.text().count("is due a rest") == stop_count
  expect desk.text().replace("\n", " ").count("Staying out until 13:52") == 3 - stop_count
}
