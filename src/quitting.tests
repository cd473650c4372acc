// When q asks about saving the hours.
import io
import ./desk { Desk }

test "q asks first only while there are hours to save" {
  var desk = Desk.new()
  desk.press("isq")
  expect desk.app.dialog == :quit and desk.text().contains("1 dancer is still signed in. Their")
  desk.press("\x1boq")
  expect desk.app.dialog == :quit and not desk.session.has_quit()
  desk.press("\x1bs")
  expect desk.text().contains("Saved the day's hours in hours.csv.")
  desk.press("q")
  expect desk.session.has_quit()
}

test "q asks after a save that failed, since that may have replaced the hours" {
  var desk = Desk.new()
  desk.press("iosBi")
  expect not desk.app.save_hours(desk.now, _ => fail io.error("hours.csv", :full))
  desk.press("uq")
  expect desk.app.dialog == :quit
}
