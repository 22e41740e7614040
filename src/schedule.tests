import ./objects { SkyObject }
import ./samples { hilltop, schedule_with }

// Returns the lane and row of each slot whose verdict passes the test.
fn Schedule.places(self, is_wanted: fn(Verdict) -> Bool) -> List<(Int, Int)> {
  var found = List<(Int, Int)>()
  for lane, verdicts in @verdicts {
    for row, verdict in verdicts {
      if is_wanted(verdict) { found.push((lane, row)) }
    }
  }

  found
}

test "each telescope is judged by its own skyline" {
  // The Orion Nebula starts behind the oaks, and M15 ends behind the library.
  schedule = Schedule.of(hilltop())
  expect schedule.places(verdict => verdict.hidden_at is not none) == [(0, 1), (0, 5)]
  expect not schedule.is_approved(0, 1) and schedule.is_approved(2, 4)
}

test "a break isn't approved" { expect not Schedule.of(hilltop()).is_approved(1, 3) }

test "both sides of a clash are flagged, each with the other's lane" {
  schedule = Schedule.of(hilltop())
  expect schedule.places(verdict => not verdict.clashing_lanes.is_empty()) == [(0, 2), (1, 2)]
  expect schedule.verdicts[0][2].clashing_lanes == [1]
  expect schedule.verdicts[1][2].clashing_lanes == [0]
}

test "one object under two names still clashes" {
  schedule =
    schedule_with(`"2 03 54", "declination": "+42 19 47"`, `"0 36 01", "declination": "1 15"`)
  expect schedule.verdicts[0][0].clashing_lanes == [2]
}

test "two of a kind in a row are noticed, even across a break" {
  expect Schedule.of(hilltop()).places(verdict => verdict.repeats_kind) == [(0, 4)]
  expect schedule_with(`"object": "Castor"`, `"object": "M81"`).verdicts[1][4].repeats_kind
}

test "in twilight a planet shows well, and a nebula doesn't" {
  expect Schedule.of(hilltop()).places(verdict => verdict.is_too_bright) == []
  expect schedule_with("18:15", "17:15").places(verdict => verdict.is_too_bright)
    == [(0, 1), (1, 0), (1, 1), (2, 0)]
}

fn is_bright_for(kind: Kind, start: Int, end: Int) -> Bool {
  sample = hilltop()
  booking = Booking { object: SkyObject { ..sample.objects[0], kind }, start, end }
  is_too_bright(booking, Night.at(sample.site))
}

// These minutes were worked out separately. The party opens at 18:15, so 724 is 06:19.
test "a slot that runs into dawn is too bright, even if that's only in its last minute" {
  (kinds, dawn): (List<Kind>, Int) = each(
    ([:cluster, :globular, :nebula, :galaxy, :comet], 724),
    ([:star, :double, :other], 758),
    ([:planet], 775),
    ([:moon], 793),
  )

  for kind in kinds {
    expect is_bright_for(kind, 700, dawn) and not is_bright_for(kind, 700, dawn - 1)
  }
}

test "a slot that starts in dusk is too bright, even if that's only in its first minute" {
  expect is_bright_for(:galaxy, -18, 30) and not is_bright_for(:galaxy, -17, 30)
}

test "a slot that lasts through the day is too bright, though it starts and ends in the dark" {
  expect is_bright_for(:galaxy, 0, 1440)
}

test "a slot runs late if it ends after closing" {
  expect Schedule.of(hilltop()).places(verdict => verdict.runs_late) == []
  expect schedule_with("20:45", "20:44").places(verdict => verdict.runs_late)
    == [(0, 5), (1, 5), (2, 4)]
}
