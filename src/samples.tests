// Plans for tests to start from.
import ./plan { Plan }
import ./schedule { Schedule }

pub const hilltop_json: [u8] = embed "../examples/hilltop.json"

// Three telescopes near Boulder, on 9 January 2027 from 18:15 to 20:45.
pub fn hilltop() -> Plan {
  Plan.from_json(hilltop_json) catch e { panic("{e}") }
}

// Returns the sample's file with one piece of its text changed.
pub fn hilltop_json_with(before: Str, after: Str) -> List<u8> {
  require hilltop_json.contains(before)

  hilltop_json.replace(before, after)
}

pub fn schedule_with(before: Str, after: Str) -> Schedule {
  Schedule.of(Plan.from_json(hilltop_json_with(before, after)))
}
