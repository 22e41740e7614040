import ./samples { hilltop }

fn booking(name: Str, start: Int, end: Int) -> Booking {
  Booking { object: hilltop().object_in(Slot { object: copy name, minutes: 1 }), start, end }
}

fn hidden_minute(name: Str, start: Int, end: Int, skyline: Str) -> Int? {
  booking(name, start, end).first_hidden_minute(Skyline.parse(skyline), Night.at(hilltop().site))
}

test "slots run back to back from the opening, and a break takes its time too" {
  sample = hilltop()
  bookings = timetable(sample.telescopes[1].slots, sample)
  expect bookings.map(each => (each.start, each.end))
    == [(0, 15), (15, 45), (45, 75), (75, 90), (90, 120), (120, 150)]
}

// These minutes were worked out separately, by rotating each object's direction with matrices.
test "an object that sets during its slot is caught, even in the last minute" {
  expect hidden_minute("M15", 100, 200, "all 0") == 162
  expect hidden_minute("M15", 100, 162, "all 0") == 162
  expect hidden_minute("M15", 100, 161, "all 0") is none
}

test "an object that passes behind a chimney is caught, though it starts and ends in view" {
  chimney = "chimney 220-221 60"
  expect hidden_minute("Saturn", 30, 90, chimney) == 57
  expect hidden_minute("Saturn", 30, 56, chimney) is none
  expect hidden_minute("Saturn", 60, 90, chimney) is none
}

test "bookings clash only if they share both an object and a minute" {
  expect booking("M15", 0, 30).clashes_with(booking("M15", each(0, 29), 40))
  expect not booking("M15", 0, 30).clashes_with(booking("M15", 30, 40))
  expect not booking("M15", 0, 30).clashes_with(booking("M37", 0, 30))
}

test "two breaks don't clash" {
  rest = Booking { object: none, start: 0, end: 5 }
  expect not rest.clashes_with(rest)
}
