// The plan that's being edited, with a cursor and a history. Every change goes through `commit`,
// which works out the whole schedule again.
import ./arrangement { Arrangement, keeps_limits }
import ./faults { fault_counts }
import ./ordering
import ./objects { Name }
import ./pins { pins_hold }
import ./plan {
  Minutes, Place, Plan, Slot, Telescope, copies, differ_only_in_slots, have_same_slots,
  is_rearranged,
}
import ./schedule { Schedule }
import ./whole_night

pub table Direction | lanes: Int | rows: Int {
  up                | 0          | -1
  down              | 0          | 1
  left              | -1         | 0
  right             | 1          | 0
}

const usual_minutes = 15

type Version { plan: Frozen<Plan>, cursor: Place }

// The cursor is on a slot, or at the top of a lane that has none.
pub type Planner {
  pub readonly schedule: Frozen<Schedule>,
  pub readonly cursor: Place = Place { lane: 0, row: 0 },
  past: List<Version> = [],
  future: List<Version> = [],
}
  // No change is ever forgotten, so a plan that needs rescuing can't pass for one that doesn't.
  claim every method {
    if (old self).has_history() or @schedule.plan != old @schedule.plan { @has_history() }
  }

pub fn Planner.new(take plan: Plan) -> Planner {
  Planner { schedule: Frozen.of(Schedule.of(plan)) }
}

pub fn Planner.plan(self) -> read Plan { @schedule.plan }

// Whether the plan has ever been edited, even if that was undone.
pub fn Planner.has_history(self) -> Bool { not @past.is_empty() or not @future.is_empty() }

pub fn Planner.selected_slot(self) -> Slot? { @plan().slot_at(@cursor) }

pub fn Planner.selected_telescope(self) -> read Telescope? { @plan().telescopes.get(@cursor.lane) }

// Returns the place nearest to this one that the cursor can be at.
fn nearest_place(plan: Plan, lane: Int, row: Int) -> Place {
  if plan.telescopes.is_empty() { return Place { lane: 0, row: 0 } }

  nearest_lane = lane.clamp(0, plan.telescopes.size - 1)
  last_row = max(plan.telescopes[nearest_lane].slots.size - 1, 0)
  Place { lane: nearest_lane, row: row.clamp(0, last_row) }
}

pub fn Planner.move_cursor(edit self, direction: Direction) {
  @cursor = nearest_place(@plan(), @cursor.lane + direction.lanes, @cursor.row + direction.rows)
}

// Makes this the plan, as one step that can be undone.
pub fn Planner.commit(edit self, take changed: Plan, cursor: Place) {
  claim @schedule.plan == old changed
  claim if old changed != old @schedule.plan {
    @past == old @past + [(old self).version()] and @future.is_empty()
  }

  // A slot that's carried past its twin changes nothing but the cursor.
  if changed == @plan() {
    @cursor = nearest_place(changed, cursor.lane, cursor.row)
    return
  }

  @past.push(@version())
  @future.clear()
  @show(changed, cursor)
}

fn Planner.version(self) -> Version {
  claim result.plan == @schedule.plan

  Version { plan: Frozen.of(copy @plan()), cursor: @cursor }
}

fn Planner.show(edit self, take plan: Plan, cursor: Place) {
  proved require @has_history()

  @cursor = nearest_place(plan, cursor.lane, cursor.row)
  @schedule = Frozen.of(Schedule.of(plan))
}

pub fn Planner.undo(edit self) {
  // The last plan comes back, and this one is kept for a redo.
  claim if (old @past).last() is some(previous) {
    @schedule.plan == previous.plan
      and @past == (old @past)[..(old @past).size - 1]
      and @future == old @future + [(old self).version()]
  } else {
    @schedule.plan == old @schedule.plan
  }

  previous = @past.pop() else return
  @future.push(@version())
  @show(previous.plan, previous.cursor)
}

pub fn Planner.redo(edit self) {
  claim if (old @future).last() is some(next) {
    @schedule.plan == next.plan
      and @future == (old @future)[..(old @future).size - 1]
      and @past == old @past + [(old self).version()]
  } else {
    @schedule.plan == old @schedule.plan
  }

  next = @future.pop() else return
  @past.push(@version())
  @show(next.plan, next.cursor)
}

// Carries the selected slot one step, and the cursor with it. At an edge it stays where it is.
pub fn Planner.move_slot(edit self, direction: Direction) {
  claim every slot: Slot {
    copies(@schedule.plan.telescopes, slot) == copies(old @schedule.plan.telescopes, slot)
  }

  claim differ_only_in_slots(@schedule.plan, old @schedule.plan)

  if @selected_slot() is none { return }

  lane = Size.of(@cursor.lane + direction.lanes) else return
  row = Size.of(@cursor.row + direction.rows) else return
  count = (@plan().telescopes.get(lane) else return).slots.size
  if lane == @cursor.lane and row >= count { return }

  to = Place { lane, row: min(row, count) }
  var changed = copy @plan()
  changed.move_slot(@cursor, to)
  @commit(changed, to)
}

// A slot can't be shorter than a minute or longer than a day, so past those this does nothing.
pub fn Planner.lengthen_slot(edit self, minutes: Int) {
  slot = @selected_slot() else return
  var changed = copy @plan()
  changed.resize_slot(@cursor, Minutes.of(slot.minutes + minutes) else return)
  @commit(changed, @cursor)
}

pub fn Planner.toggle_pin(edit self) {
  if @selected_slot() is none { return }

  var changed = copy @plan()
  changed.toggle_pin(@cursor)
  @commit(changed, @cursor)
}

pub fn Planner.remove_slot(edit self) {
  if @selected_slot() is none { return }

  var changed = copy @plan()
  changed.remove_slot(@cursor)
  @commit(changed, @cursor)
}

// Adds an object or a break after the selected slot, and makes it as long as that one.
pub fn Planner.add_slot(edit self, take object: Name?) {
  if @plan().telescopes.is_empty() { return }

  selected = @selected_slot()
  place = Place { lane: @cursor.lane, row: if selected is none { 0 } else { @cursor.row + 1 } }
  slot = Slot { object, minutes: selected?.minutes else usual_minutes, is_pinned: false }
  var changed = copy @plan()

  // allow(slow-guard): working out the schedule again costs far more.
  changed.insert_slot(place, slot)
  @commit(changed, place)
}

pub fn Planner.remove_telescope(edit self) {
  if @selected_telescope() is none { return }

  var changed = copy @plan()
  changed.remove_telescope(@cursor.lane)
  @commit(changed, @cursor)
}

// Puts these lanes in their best order, one after another, as one step that can be undone.
pub fn Planner.order_lanes(edit self, lanes: [Size]) {
  claim have_same_slots(@schedule.plan.telescopes, old @schedule.plan.telescopes)
  claim differ_only_in_slots(@schedule.plan, old @schedule.plan)
  claim pins_hold(@schedule.plan.telescopes, old @schedule.plan.telescopes)
  claim fault_counts(Schedule.of(@schedule.plan)) <= fault_counts(Schedule.of(old @schedule.plan))

  var changed = copy @plan()
  _ = ordering.order_lanes(edit changed, lanes)
  @commit(changed, @cursor)
}

// Rearranges the whole night, as one step that can be undone, and the cursor follows its slot.
// Returns none, and changes nothing, if there's no better arrangement to be found.
pub fn Planner.plan_night(edit self) -> Arrangement? {
  // **Within the limits, and better.** No slot is lost either, and nothing else changes.
  claim if result is some(found) {
    is_rearranged(@schedule.plan, old @schedule.plan, found.origins)
      and keeps_limits(@schedule.plan, old @schedule, found.origins)
      and found.schedule.plan == @schedule.plan
      and fault_counts(found.schedule) < fault_counts(old @schedule)
  } else {
    identical(self, old self)
  }

  claim every slot: Slot {
    copies(@schedule.plan.telescopes, slot) == copies(old @schedule.plan.telescopes, slot)
  }

  found = try whole_night.better_arrangement(@schedule)
  prove every slot: Slot {
    copies(found.schedule.plan.telescopes, slot) == copies(@schedule.plan.telescopes, slot)
  } by {
    plan.rearranging_keeps_slots(found.schedule.plan, @schedule.plan, found.origins, slot)
  }

  var cursor = copy @cursor
  for lane, origins in found.origins {
    if origins.find(@cursor) is some(row) { cursor = Place { lane, row } }
  }

  @commit(copy found.schedule.plan, cursor)
  found
}
