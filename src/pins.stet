// What it means for a search to leave pinned slots alone.
import ./plan { Slot, Telescope }

// In minutes since the opening. One row past the last gives the lane's end.
pub spec fn start_of(slots: [Slot], row: Int) -> Int { slots[..row].sum(slot => slot.minutes) }

// Returns when each slot starts, and then when the lane ends.
pub fn starts(slots: [Slot]) -> List<Int> {
  claim result.size == slots.size + 1
  claim every row in 0..=slots.size { result[row] == start_of(slots, row) }

  var times: List<Int> = [0]
  for row, slot in slots { times.push(times[row] + slot.minutes) }
  times
}

// **Pins hold.** Each slot that was pinned is on the same telescope, with the same start.
pub spec fn pins_hold(after: [Telescope], before: [Telescope]) -> Bool {
  after.size == before.size
    and every lane in 0..before.size { hold_in_lane(after[lane].slots, before[lane].slots) }
}

spec fn hold_in_lane(after: [Slot], before: [Slot]) -> Bool {
  every row, slot in before {
    if slot.is_pinned {
      any to in 0..after.size {
        after[to] == slot and start_of(after, to) == start_of(before, row)
      }
    }
  }
}

pub fn are_held(after: [Telescope], before: [Telescope]) -> Bool {
  claim if result { pins_hold(after, before) }

  after.size == before.size
    and every lane in 0..before.size { are_held_in_lane(after[lane].slots, before[lane].slots) }
}

fn are_held_in_lane(after: [Slot], before: [Slot]) -> Bool {
  claim if result { hold_in_lane(after, before) }

  (now, then) = (starts(after), starts(before))
  every row, slot in before {
    not slot.is_pinned or any to in 0..after.size { now[to] == then[row] and after[to] == slot }
  }
}
