// The tests of each feature's keys and screens are in screen_tests/.
import ./samples { hilltop }
import ./screen_tests/desk { Desk }

test "any keys on any screen draw without a panic" (choices: List<u8>, columns: u8, rows: u8) {
  var desk = Desk(hilltop(), (columns, rows % 50))
  _ = desk.press("")
  for choice in choices.first_items(15) {
    events = desk.session.active_events()
    desk.session.send_event(events[choice % events.size])
    _ = desk.press("")
  }
}
