import ./samples { avoiding, short_night }

// A proposal is written as in "10 01, 00 11", with the old lane and row of each slot.
fn proposed(plan: Plan, written: Str) -> Arrangement? {
  origins = written.split(',').map(lane => {
    lane.words().map(word => Place { lane: Int(word[0] - '0'), row: Int(word[1] - '0') })
  })

  Arrangement.of(Schedule.of(copy plan), origins)
}

fn is_allowed(lanes: [Str], written: Str) -> Bool {
  proposed(short_night(lanes), written) is not none
}

test "a proposal is carried out and scored" {
  expect proposed(short_night(), "00 01, 10 11")?.score == Score { faults: Faults { hidden: 2 } }
  expect proposed(short_night(), "01 10, 00 11")?.score == Score { transferred: 2, retimed: 2 }
  expect proposed(short_night(), "01 10, 00 11")?.schedule.plan
    == short_night(["Andromeda, Saturn", "Orion Nebula, Pleiades"])
  expect proposed(short_night(["Pleiades, M37, -", "Pleiades"]), "00 01 02, 10")?.score
    == Score { faults: Faults { clashing: 2, bright_or_late: 1, repeating: 1 } }
}

test "a proposal has to have each lane, and each slot once" {
  written = each("00 01, 10", "00 00, 10 11", "00 01, 10 12", "00 01 10 11", "00 01, 10 11,")
  expect proposed(short_night(), written) is none
}

test "a pinned slot can't change its telescope or its start" {
  lanes = ["@Orion Nebula, Andromeda", "Saturn, Pleiades"]
  expect is_allowed(lanes, "00 10, 01 11")
  expect not is_allowed(lanes, each("01 00, 10 11", "10 01, 00 11"))
}

test "a break may move only within its lane" {
  lanes = ["Orion Nebula, Andromeda", "-, Pleiades"]
  expect is_allowed(lanes, "00 01, 11 10") and not is_allowed(lanes, "10 01, 00 11")
}

test "a slot may stay with a telescope that avoids it, and can't move to one" {
  expect proposed(avoiding(short_night(), 0, [:nebula]), "10 00, 01 11") is not none
  expect proposed(avoiding(short_night(), 1, [:comet, :nebula]), "10 01, 00 11") is none
}

test "a slot can't join the same object, whether that was there or has just come" {
  expect not is_allowed(["Saturn, M15", "Saturn, M37"], "00 10, 01 11")
  expect not is_allowed(["Saturn, Saturn", "M15, M37"], "10 11, 00 01")
  expect is_allowed(["Saturn, M15", "Saturn, M37"], "10 01, 00 11")
  expect is_allowed(["Saturn, Saturn, M15", "M81, M37"], "00 01 10, 02 11")
}

test "a lane ends in the last 15 minutes, or between them and where it does now" {
  (lanes, is_in_time) = each(
    (["M15, M37", ""], true),
    (["M15:14, M37:16", ""], false),
    (["M15:10, M37:4", ""], false),
    (["M15, M37:5", "M81:25"], true),
    (["M15, M37:6", "M81:25"], false),
    (["M15:35, M37:5", "M81:1"], true),
    (["M15, M37:5", "M81:40"], false),
  )

  expect is_allowed(lanes, if lanes[1] == "" { "00, 01" } else { "00, 10 01" }) == is_in_time
}
