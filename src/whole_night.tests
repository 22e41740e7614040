import random
import ./plan { Plan, Slot }
import ./samples { avoiding, random_night, short_night }

// Returns the lanes that planning gives, or none if it finds nothing better.
fn planned(take plan: Plan) -> List<Text>? {
  (try better_arrangement(Schedule.of(plan))).schedule.plan.telescopes.map(
    telescope => telescope.slots.map(slot => "{slot.object else "-"}").join(", ")
  )
}

test "objects trade telescopes, in a pair or around three" {
  expect planned(short_night()) == ["Saturn, Andromeda", "Orion Nebula, Pleiades"]
  expect planned(short_night(["Orion Nebula, Andromeda", "Saturn, Pleiades", "M81, Almach"]))
    == ["Saturn, Andromeda", "M81, Pleiades", "Orion Nebula, Almach"]
}

test "nothing moves to a telescope that avoids it" {
  picky = avoiding(short_night(), 1, [:nebula, :comet])
  lanes = planned(picky) else panic("nothing was found")
  expect lanes[0] is "Orion Nebula, Saturn" | "Saturn, Orion Nebula"
  expect lanes[1] is "Andromeda, Pleiades" | "Pleiades, Andromeda"
  expect planned(avoiding(picky, 0, [:planet])) is none
}

test "an empty lane takes a slot, unless the other would then end too early" {
  expect planned(short_night(["Orion Nebula, Andromeda", ""])) == ["Andromeda", "Orion Nebula"]
  expect planned(short_night(["Orion Nebula:16, Andromeda:14", ""])) is none
}

test "a telescope isn't given an object that it already has" {
  found = better_arrangement(Schedule.of(short_night(["Saturn, Andromeda", "Saturn, Pleiades"])))
  expect found?.score == Score { faults: Faults { hidden: 1 }, retimed: 2 }
}

test "a break stays with its telescope, which may not run late to make room" {
  expect planned(short_night(["Orion Nebula, Andromeda", "-, -"])) is none
}

test "a night with nothing to move is left alone" {
  lanes: List<Str> = each([], [""], ["", ""], ["Orion Nebula"], ["@Orion Nebula", "@Saturn"])
  expect planned(short_night(lanes)) is none
}

test "every arrangement is tried for up to 3 telescopes and 7 slots, whichever are pinned" {
  pins = each(0..=7)
  lane = List.filled_by(7, row => if row < pins { "@M15" } else { "M15" }).join(",")
  before = Schedule.of(short_night([lane[..], "", ""]))
  expect is_small(to_stretches(before.plan.places(), before))
}

// What follows is a slow model, written from the rules in README.md and NOTES.md.

// Returns every way to deal the plan's slots into its lanes.
fn all_deals(plan: Plan) -> List<List<List<Place>>> {
  var deals: List<List<List<Place>>> = [plan.telescopes.map(_ => List<Place>())]
  for place in plan.places().flat_map(lane => lane) {
    var longer = List<List<List<Place>>>()
    for deal in deals {
      for lane, places in deal {
        for at in 0..=places.size {
          var next = copy deal
          next[lane].insert(at, place)
          longer.push(next)
        }
      }
    }

    deals = longer
  }

  deals
}

// Returns the six counts, or none if the deal breaks a limit.
fn cost_of(deal: [List<Place>], before: Schedule) -> List<Int>? {
  var transferred = 0, retimed = 0
  for lane, places in deal {
    var time = 0
    for place in places {
      was = before.bookings[place.lane][place.row]
      slot = before.plan.telescopes[place.lane].slots[place.row]
      if slot.is_pinned and (place.lane != lane or was.start != time) { return none }
      if place.lane != lane {
        object = try was.object
        if (before.plan.telescopes[lane].avoids else []).has(object.kind) { return none }
        others = places.filter_map(other => before.bookings[other.lane][other.row].object)
        if others.count(other => other.is_same_as(object)) > 1 { return none }
        transferred += 1
      }

      if was.start != time { retimed += 1 }
      time += slot.minutes
    }

    ends = [before.bookings[lane].last()?.end else 0, before.night.length - 15, before.night.length]
    if ends.all(end => time < end) or ends.all(end => time > end) { return none }
  }

  verdicts = Schedule.of(try before.plan.rearranged(deal)).verdicts.flat_map(lane => lane)
  [
    verdicts.count(each => each.hidden_at is not none),
    verdicts.count(each => not each.clashing_lanes.is_empty()),
    verdicts.count(each => each.is_too_bright or each.runs_late),
    verdicts.count(each => each.repeats_kind),
    transferred,
    retimed,
  ]
}

test "a small night gets the best arrangement that there is" (seed: u32) {
  var rng = random.new(seed)
  (lanes, slots) = [(1, 4), (2, 5), (3, 4), (3, 5)][rng.below(4)]
  before = Schedule.of(random_night(lanes, slots, edit rng))
  found = better_arrangement(before)?.origins else before.plan.places()
  expect cost_of(found, before)
    == all_deals(before.plan).filter_map(deal => cost_of(deal, before)).min()
}

fn annealed(before: Schedule, work: Int) -> List<List<Place>> {
  to_origins(
    night_annealing.improve(Scorer(before), to_stretches(before.plan.places(), before), work),
    before,
  )
}

test "annealing keeps the limits on any night, never makes it worse, and repeats itself" (
  seed: u32,
) {
  var rng = random.new(seed)
  before = Schedule.of(random_night(1 + rng.below(6), rng.below(30), edit rng))
  found = annealed(before, 50_000)
  expect cost_of(found, before) is some(cost)
    and cost <= (cost_of(before.plan.places(), before) else [])
  expect annealed(before, 50_000) == found
}

test "annealing does as well as trying every arrangement, on nights where that can be done" {
  var rng = random.new(each(0..12))
  before = Schedule.of(random_night(3, 7, edit rng))
  best = to_origins(try_all(before, to_stretches(before.plan.places(), before)), before)
  expect cost_of(annealed(before, 1_000_000), before) == cost_of(best, before)
}

test "a night that's too large to try all of still has its objects traded" {
  plan = short_night([
    "Orion Nebula:10, Andromeda:10, Castor:10",
    "Saturn:10, Pleiades:10, @-:10",
    "M81:10, Almach:10, M37:10",
  ])

  before = Schedule.of(plan)
  expect not is_small(to_stretches(before.plan.places(), before))
  expect better_arrangement(before)?.score.faults.hidden == 0
}

test "a larger night is never worse than ordering each lane would make it" {
  var rng = random.new(each(0..3))
  before = Schedule.of(random_night(4, 12, edit rng))
  var ordered = copy before.plan
  _ = ordering.order_lanes(edit ordered, [0, 1, 2, 3])

  found = better_arrangement(before)?.schedule else before
  expect Faults.of(found) <= Faults.of(Schedule.of(ordered))
}
