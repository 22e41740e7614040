// A set of minutes of the night, counted from the opening.

// Holds the first and last minute of each run, in order.
pub type MinuteSet { pub readonly runs: List<(Int, Int)> }

pub fn MinuteSet.empty() -> MinuteSet { MinuteSet { runs: [] } }

pub fn MinuteSet.up_to(last_minute: Int, is_wanted: fn(Int) -> Bool) -> MinuteSet {
  var runs = List<(Int, Int)>()
  for minute in 0..=last_minute {
    if not is_wanted(minute) { continue }

    if runs.last() is some((_, last)) and last == minute - 1 {
      runs[runs.size - 1].1 = minute
    } else {
      runs.push((minute, minute))
    }
  }

  MinuteSet { runs }
}

// Whether it has any minute of a slot, including the slot's last.
pub fn MinuteSet.meets(self, start: Int, end: Int) -> Bool {
  @runs.get(@runs.partition_point(run => run.1 < start)) is some((first, _)) and first <= end
}
