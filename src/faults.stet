// Counts what's wrong with a night. The board shows these counts, and every search lowers them.
import ./schedule { Schedule, Verdict }

// Each field counts slots. One night is better than another by the first field in which they
// differ.
pub data Faults { hidden: Int = 0, clashing: Int = 0, bright_or_late: Int = 0, repeating: Int = 0 }

pub Faults is Ordered

// How many slots have each kind of fault, the most serious first.
pub spec fn fault_counts(schedule: Schedule) -> (Int, Int, Int, Int) {
  (
    schedule.verdicts.sum(lane => lane.count(each => each.hidden_at is not none)),
    schedule.verdicts.sum(lane => lane.count(each => each.clashing_lanes.size > 0)),
    schedule.verdicts.sum(lane => lane.count(each => each.is_too_bright or each.runs_late)),
    schedule.verdicts.sum(lane => lane.count(each => each.repeats_kind)),
  )
}

pub spec fn Faults.counts(self) -> (Int, Int, Int, Int) {
  (@hidden, @clashing, @bright_or_late, @repeating)
}

// The searches keep running counts of their own, and their answers are checked by this one.
pub fn Faults.of(schedule: Schedule) -> Faults {
  claim result.counts() == fault_counts(schedule)

  Faults.among(schedule.verdicts)
}

pub fn Faults.in_lane(schedule: Schedule, lane: Size) -> Faults {
  Faults.among(schedule.verdicts[lane..lane + 1])
}

fn Faults.among(lanes: [List<Verdict>]) -> Faults {
  Faults {
    hidden: count(lanes, each => each.hidden_at is not none),
    clashing: count(lanes, each => not each.clashing_lanes.is_empty()),
    bright_or_late: count(lanes, each => each.is_too_bright or each.runs_late),
    repeating: count(lanes, each => each.repeats_kind),
  }
}

fn count(lanes: [List<Verdict>], is_counted: fn(Verdict) -> Bool) -> Int {
  lanes.sum(lane => lane.count(is_counted))
}
