import ./samples { hilltop }

fn Planner.lane_text(self, lane: Size) -> Text {
  @schedule.bookings[lane]
    .map(booking => {
      "{@schedule.night.clock(booking.start)} {if booking.object is some(object) { object.name } else { "-" }}"
    })
    .join(", ")
}

test "moving an object down its lane changes its time, and can lift it clear of the trees" {
  var planner = Planner.new(hilltop())
  planner.move_cursor(:down)
  expect not planner.schedule.is_approved(0, 1)

  for _ in 0..3 { planner.move_slot(:down) }
  expect planner.lane_text(0)
    == "18:15 Saturn, 18:40 Andromeda, 19:05 Pleiades, 19:30 M37, 19:55 Orion Nebula, 20:20 M15"
  expect planner.cursor == Place { lane: 0, row: 4 } and planner.schedule.is_approved(0, 4)
}

test "moving an object to another lane retimes both, and judges it by the new skyline" {
  var planner = Planner.new(hilltop())
  planner.move_cursor(:down)
  planner.move_slot(:right)
  expect planner.lane_text(0).starts_with("18:15 Saturn, 18:40 Andromeda")
  expect planner.lane_text(1).starts_with("18:15 Albireo, 18:30 Orion Nebula, 18:55 Pleiades")
  expect planner.cursor == Place { lane: 1, row: 1 } and planner.schedule.is_approved(1, 1)
}

test "a slot stays put at an edge, and that isn't a step to undo" {
  var planner = Planner.new(hilltop())
  planner.move_slot(each(Direction.up, Direction.left))
  planner.lengthen_slot(-25)
  expect planner.plan() == hilltop() and planner.past.is_empty()
}

test "a slot can be carried past one that's just like it" {
  var planner = Planner.new(hilltop())
  for _ in 0..2 { planner.add_slot(none) }
  for _ in 0..2 { planner.move_slot(:up) }
  expect planner.lane_text(0).starts_with("18:15 -, 18:40 Saturn, 19:05 -, 19:30 Orion Nebula")
}

test "a new slot goes after the cursor, and is as long as the slot there" {
  var planner = Planner.new(hilltop())
  planner.lengthen_slot(-5)
  planner.add_slot(none)
  planner.add_slot("M81")
  expect planner.lane_text(0).starts_with("18:15 Saturn, 18:35 -, 18:55 M81, 19:15 Orion Nebula")
}

test "a lane can be emptied and filled again" {
  var planner = Planner.new(hilltop())
  for _ in 0..7 { planner.remove_slot() }
  expect planner.lane_text(0) == ""

  planner.add_slot("M81")
  expect planner.selected_slot() == Slot { object: "M81", minutes: 15 }
}

test "a new change can't be followed by a redo" {
  var planner = Planner.new(hilltop())
  planner.remove_slot()
  planner.undo()
  planner.lengthen_slot(5)
  planner.redo()
  expect planner.lane_text(0).starts_with("18:15 Saturn, 18:45 Orion Nebula")
}

type Edit =
  | select(Direction)
  | carry(Direction)
  | lengthen(i8)
  | remove
  | add_break
  | add_object
  | remove_lane
  | pin

fn Planner.apply(edit self, step: Edit) {
  match step {
    :select(direction) => @move_cursor(direction)
    :carry(direction) => @move_slot(direction)
    :lengthen(minutes) => @lengthen_slot(minutes)
    :remove => @remove_slot()
    :add_break => @add_slot(none)
    :add_object => @add_slot("M81")
    :remove_lane => @remove_telescope()
    :pin => @toggle_pin()
  }
}

test "any changes can be undone and redone" (steps: List<Edit>) {
  var planner = Planner.new(hilltop())
  for step in steps.first_items(20) { planner.apply(step) }

  edited = copy planner.plan()
  for _ in 0..20 { planner.undo() }
  expect planner.plan() == hilltop()

  for _ in 0..20 { planner.redo() }
  expect planner.plan() == edited
}

// The lanes as plain lists, written from README.md's table of keys.
data Model { lanes: List<List<Slot>>, lane: Int = 0, row: Int = 0 }

fn Model.apply(edit self, step: Edit) {
  if @lanes.is_empty() { return }

  has_slot = not @lanes[@lane].is_empty()
  match step {
    :select(direction) => (@lane, @row) = (@lane + direction.lanes, @row + direction.rows)
    :carry(direction) => if has_slot { @carry(direction) }
    :lengthen(minutes) => if has_slot and 1 <= @lanes[@lane][@row].minutes + minutes <= 1440 {
      @lanes[@lane][@row].minutes += minutes
    }
    :remove => if has_slot { _ = @lanes[@lane].remove(@row) }
    :add_break | :add_object => {
      minutes = if has_slot { @lanes[@lane][@row].minutes } else { 15 }
      object: Name? = if step is :add_object { "M81" } else { none }
      if has_slot { @row += 1 }
      @lanes[@lane].insert(@row, Slot { object, minutes })
    }
    :remove_lane => _ = @lanes.remove(@lane)
    :pin => if has_slot {
      @lanes[@lane][@row].is_pinned = not @lanes[@lane][@row].is_pinned
    }
  }

  @lane = max(min(@lane, @lanes.size - 1), 0)
  @row = max(min(@row, (@lanes.get(@lane)?.size else 0) - 1), 0)
}

fn Model.carry(edit self, direction: Direction) {
  match direction {
    :up | :down => {
      to = if direction is :up { @row - 1 } else { @row + 1 }
      if to < 0 or to == @lanes[@lane].size { return }
      @lanes[@lane].swap(@row, to)
      @row = to
    }
    :left | :right => {
      to = if direction is :left { @lane - 1 } else { @lane + 1 }
      if to < 0 or to == @lanes.size { return }
      carried = @lanes[@lane].remove(@row)
      (@lane, @row) = (to, min(@row, @lanes[to].size))
      @lanes[to].insert(@row, carried)
    }
  }
}

// Starts with the cursor anywhere, since few generated steps would get it far from the corner.
test "each edit does to the selected slot what it does to plain lists" (
  across: u8,
  down: u8,
  steps: List<Edit>,
) {
  var planner = Planner.new(hilltop())
  var model = Model { lanes: hilltop().telescopes.map(telescope => telescope.slots) }
  start = List.filled(across % 3, Edit.select(:right)) + List.filled(down % 6, Edit.select(:down))
  for step in start + steps.first_items(20) {
    planner.apply(step)
    model.apply(step)
    expect planner.plan().telescopes.map(telescope => telescope.slots) == model.lanes
    expect planner.cursor == Place { lane: model.lane, row: model.row }
  }
}
