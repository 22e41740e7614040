// Judges a proposal for the whole night: whether it keeps the five limits, and how good it is. The
// search is trusted with neither.
import ./faults { Faults, fault_counts }
import ./objects { are_one_object }
import ./pins { pins_hold, start_of }
import ./plan { Place, Plan, Slot, Telescope, is_rearranged }
import ./schedule { Schedule }

// Between arrangements with the same faults, the better has fewer slots on another telescope, and
// then fewer that start at another time.
pub data Score { faults: Faults = Faults {}, transferred: Int = 0, retimed: Int = 0 }

pub Score is Ordered

// `origins` has a list for each lane, which says where each of its slots was before.
pub data Arrangement { schedule: Schedule, origins: List<List<Place>>, score: Score }

// Returns none unless the proposal has every slot once, and keeps the limits.
pub fn Arrangement.of(before: Schedule, origins: [List<Place>]) -> Arrangement? {
  claim if result is some(made) { is_sound(made, before) }

  after = try before.plan.rearranged(origins)
  if not is_within_limits(after, before, origins) { return none }

  schedule = Schedule.of(after)
  Arrangement { score: score(schedule, before, origins), schedule, origins: copy origins }
}

pub spec fn is_sound(made: Arrangement, before: Schedule) -> Bool {
  is_rearranged(made.schedule.plan, before.plan, made.origins)
    and keeps_limits(made.schedule.plan, before, made.origins)
    and made.score.faults.counts() == fault_counts(made.schedule)
    and made.score.transferred >= 0
    and made.score.retimed >= 0
}

// **The five limits,** numbered as in NOTES.md.
pub spec fn keeps_limits(after: Plan, before: Schedule, origins: [List<Place>]) -> Bool {
  pins_hold(after.telescopes, before.plan.telescopes)  // 1
    and every lane, telescope in after.telescopes {
      (every row in 0..telescope.slots.size {
        origins[lane][row].lane == lane or is_welcome(after, telescope, row)
      }) and ends_in_time(telescope.slots, before.plan.telescopes[lane].slots, before.night.length)
    }
}

// Limits 2, 3 and 4, for a slot that has come from another telescope.
spec fn is_welcome(plan: Plan, telescope: Telescope, row: Int) -> Bool {
  plan.object_in(telescope.slots[row]) is some(object)
    and not (telescope.avoids is some(kinds) and kinds.has(object.kind))
    and every other_row, slot in telescope.slots {
      other_row == row
        or not (plan.object_in(slot) is some(other) and are_one_object(object, other))
    }
}

// Limit 5.
spec fn ends_in_time(after: [Slot], before: [Slot], closing: Int) -> Bool {
  (end, old_end) = (start_of(after, after.size), start_of(before, before.size))
  closing - 15 <= end <= closing or old_end <= end <= closing - 15 or closing <= end <= old_end
}

fn is_within_limits(after: Plan, before: Schedule, origins: [List<Place>]) -> Bool {
  proved require is_rearranged(after, before.plan, origins)

  claim if result { keeps_limits(after, before, origins) }

  pins.are_held(after.telescopes, before.plan.telescopes)
    and every lane, telescope in after.telescopes {
      is_in_time(telescope.slots, before, lane) and every row, origin in origins[lane] {
        origin.lane == lane or may_arrive(after, telescope, row)
      }
    }
}

fn is_in_time(slots: [Slot], before: Schedule, lane: Size) -> Bool {
  require lane < before.plan.telescopes.size

  claim result == ends_in_time(slots, before.plan.telescopes[lane].slots, before.night.length)

  (earliest, latest) = allowed_ends(before, lane)
  earliest <= end_of(slots) <= latest
}

fn may_arrive(plan: Plan, telescope: Telescope, row: Size) -> Bool {
  require row < telescope.slots.size

  claim result == is_welcome(plan, telescope, row)

  object = plan.object_in(telescope.slots[row]) else return false
  if telescope.does_avoid(object.kind) { return false }

  for other_row, slot in telescope.slots {
    if other_row != row and plan.object_in(slot) is some(other) and object.is_same_as(other) {
      return false
    }
  }

  true
}

const most_minutes_early = 15

// The first and the last minute when this lane may end.
pub fn allowed_ends(before: Schedule, lane: Size) -> (Int, Int) {
  (end, closing) = (end_of(before.plan.telescopes[lane].slots), before.night.length)
  (min(end, closing - most_minutes_early), max(end, closing))
}

fn end_of(slots: [Slot]) -> Int {
  claim result == start_of(slots, slots.size)

  pins.starts(slots)[slots.size]
}

fn score(after: Schedule, before: Schedule, origins: [List<Place>]) -> Score {
  claim result.faults.counts() == fault_counts(after)
  claim result.transferred >= 0 and result.retimed >= 0

  var transferred = 0, retimed = 0
  for lane, bookings in after.bookings {
    for row, booking in bookings {
      origin = origins[lane][row]
      if origin.lane != lane { transferred += 1 }
      if before.bookings[origin.lane][origin.row].start != booking.start { retimed += 1 }
    }
  }

  Score { faults: Faults.of(after), transferred, retimed }
}
