import ./samples { all_wrong, hilltop }

test "faults are counted over the night, or in one lane" {
  sample = Schedule.of(hilltop())
  expect Faults.of(sample) == Faults { hidden: 2, clashing: 2, repeating: 1 }
  expect [0, 1, 2].map(lane => Faults.in_lane(sample, lane))
    == [Faults { hidden: 2, clashing: 1, repeating: 1 }, Faults { clashing: 1 }, Faults {}]
}

test "a slot that's both too bright and late counts once" {
  expect Faults.of(Schedule.of(all_wrong()))
    == Faults { hidden: 8, clashing: 8, bright_or_late: 8, repeating: 4 }
}
