import ./samples { hilltop }

fn Planner.lane_text(self, lane: Size) -> Text {
  @schedule.bookings[lane]
    .map(booking => {
      "{@schedule.night.clock(booking.start)} {if booking.object is some(object) { object.name } else { "-" }}"
    })
    .join(", ")
}

test "moving an object down its lane changes its time, and can lift it clear of the trees" {
  var planner = Planner.new(hilltop())
  planner.move_cursor(:down)
  expect not planner.schedule.is_approved(0, 1)

  for _ in 0..3 { planner.move_slot(:down) }
  expect planner.lane_text(0)
    == "18:15 Saturn, 18:40 Andromeda, 19:05 Pleiades, 19:30 M37, 19:55 Orion Nebula, 20:20 M15"
  expect planner.cursor == Place { lane: 0, row: 4 } and planner.schedule.is_approved(0, 4)
}

test "moving an object to another lane retimes both, and judges it by the new skyline" {
  var planner = Planner.new(hilltop())
  planner.move_cursor(:down)
  planner.move_slot(:right)
  expect planner.lane_text(0).starts_with("18:15 Saturn, 18:40 Andromeda")
  expect planner.lane_text(1).starts_with("18:15 Albireo, 18:30 Orion Nebula, 18:55 Pleiades")
  expect planner.cursor == Place { lane: 1, row: 1 } and planner.schedule.is_approved(1, 1)
}

test "a slot stays put at an edge, and that isn't a step to undo" {
  var planner = Planner.new(hilltop())
  planner.move_slot(each(Direction.up, Direction.left))
  planner.lengthen_slot(-25)
  expect planner.plan() == hilltop() and planner.past.is_empty()
}

test "a new slot goes after the cursor, and is as long as the slot there" {
  var planner = Planner.new(hilltop())
  planner.lengthen_slot(-5)
  planner.add_slot(none)
  planner.add_slot("M81")
  expect planner.lane_text(0).starts_with("18:15 Saturn, 18:35 -, 18:55 M81, 19:15 Orion Nebula")
}

test "a lane can be emptied and filled again" {
  var planner = Planner.new(hilltop())
  for _ in 0..7 { planner.remove_slot() }
  expect planner.lane_text(0) == ""

  planner.add_slot("M81")
  expect planner.selected_slot() == Slot { object: "M81", minutes: 15 }
}

test "a new change can't be followed by a redo" {
  var planner = Planner.new(hilltop())
  planner.remove_slot()
  planner.undo()
  planner.lengthen_slot(5)
  planner.redo()
  expect planner.lane_text(0).starts_with("18:15 Saturn, 18:45 Orion Nebula")
}

type Step = cursor(Direction) | carry(Direction) | lengthen(i8) | remove | add_break

test "any changes can be undone and redone" (steps: List<Step>) {
  var planner = Planner.new(hilltop())
  for step in steps.first_items(20) {
    match step {
      :cursor(direction) => planner.move_cursor(direction)
      :carry(direction) => planner.move_slot(direction)
      :lengthen(minutes) => planner.lengthen_slot(minutes)
      :remove => planner.remove_slot()
      :add_break => planner.add_slot(none)
    }
  }

  edited = copy planner.plan()
  for _ in 0..20 { planner.undo() }
  expect planner.plan() == hilltop()

  for _ in 0..20 { planner.redo() }
  expect planner.plan() == edited
}
