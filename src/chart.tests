import ./samples { hilltop, schedule_with }
import ./schedule { Schedule }

fn picture(schedule: Schedule, row: Size) -> List<Text> {
  var frame = Frame.new((41, 7))
  draw(edit frame, schedule.plan.telescopes[0].skyline, schedule.night, schedule.bookings[0][row])
  frame.text().lines().map(line => copy line)
}

test "an object rises from behind the oaks" {
  expect picture(Schedule.of(hilltop()), 1) == [
    "90°",
    "",
    "60°",
    "          ▃▃▃▃▃▃▃··",
    "30°       █████✗✗            ▃▃▃▃▃",
    "    ▆▆▆▆▆▆█oaks██▆▆▆▆▆▆▆▆▆▆▆▆█████▆▆▆▆▆▆",
    "    N───NE───E───SE───S───SW───W───NW───",
  ]
}

test "an object that has set is on the compass line" {
  expect picture(schedule_with("18:15", "19:15"), 5)[6].contains("✗")
}

test "a southern site faces north" {
  expect picture(schedule_with("40.01 N", "40.01 S"), 0)[6].starts_with("    S───SW───W───NW───N")
}
