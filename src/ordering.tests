import random
import ./lane_annealing { best_order }
import ./plan { Place, Plan, Slot, Telescope }
import ./samples { hilltop, hilltop_with, short_night, with_lane }
import ./site { ClockTime, Site }
import ./skyline { Skyline }

// Counts a lane's faults from its schedule, the most serious first. The clashing slots are the
// whole night's.
fn faults_in(sample: Plan, lane: Size) -> List<Int> {
  night = Schedule.of(sample).verdicts
  verdicts = night[lane]
  [
    verdicts.count(each => each.hidden_at is not none),
    night.flat_map(all => all).count(each => not each.clashing_lanes.is_empty()),
    verdicts.count(each => each.is_too_bright or each.runs_late),
    verdicts.count(each => each.repeats_kind),
  ]
}

fn ordered(take sample: Plan, lane: Size) -> Plan {
  sample.reorder(lane, best_order(Schedule.of(sample), lane))
  sample
}

// Tries every order of the slots from this row on.
fn fewest_faults(sample: Plan, lane: Size, row: Size) -> List<Int> {
  count = sample.telescopes[lane].slots.size
  if row >= count { return faults_in(sample, lane) }

  var results = List<List<Int>>()
  for from in row..count {
    var changed = copy sample
    changed.move_slot(Place { lane, row: from }, Place { lane, row })
    results.push(fewest_faults(changed, lane, row + 1))
  }

  results.sorted()[0]
}

// The sample with a fourth telescope. Each slot is written as in "Saturn:20", or "-:5" for a break.
fn with_fourth_lane(skyline: Str, slots: [Text]) -> Plan {
  fourth = Telescope { name: "Fourth", skyline: Skyline.parse(skyline) }
  with_lane(hilltop(), fourth, slots.join(","))
}

// The name of each of the sample's objects, and a break.
fn slot_names() -> List<Text> { hilltop().objects.map(object => "{object.name}") + ["-"] }

test "what's setting goes early, what's rising goes late, and the kinds alternate" {
  expect faults_in(hilltop(), 0) == [2, 2, 0, 1]

  // Once the Orion Nebula clears the oaks, it can't avoid the refractor's turn at it.
  expect fewest_faults(hilltop(), 0, 0) == [0, 2, 0, 0]
  expect faults_in(ordered(hilltop(), 0), 0) == [0, 2, 0, 0]
}

test "a lane with no faults is left alone" { expect ordered(hilltop(), 2) == hilltop() }

test "a short lane gets the best of all its orders" (picks: [(u8, u8); 4], from: u8, top: u8) {
  names = slot_names()
  sample = with_fourth_lane(
    "all 10, {from}-{Int(from) + 90} {top % 60}",
    picks.map(((index, minutes)) => "{names[index % names.size]}:{minutes % 50 + 5}"),
  )

  expect faults_in(ordered(sample, 3), 3) == fewest_faults(sample, 3, 0)
}

// Returns every order of this many rows.
fn orders(count: Size) -> List<List<Size>> {
  if count == 0 { return [[]] }

  var all = List<List<Size>>()
  for shorter in orders(count - 1) {
    for at in 0..count {
      var order = copy shorter
      order.insert(at, count - 1)
      all.push(order)
    }
  }

  all
}

// The faults that this order would have, and last how many slots it moves.
fn cost_of(order: [Size], take sample: Plan, lane: Size) -> List<Int> {
  sample.reorder(lane, order)
  var moved = 0
  for row, from in order {
    if row != from { moved += 1 }
  }

  faults_in(sample, lane) + [moved]
}

// The party opens in twilight and closes early, so that each kind of fault competes with the
// others.
test "the order follows the priorities of README.md and NOTES.md, down to the fewest moves" {
  var rng = random.new(each(0..40))
  names = ["Saturn", "Almach", "Andromeda", "Double Cluster", "Pleiades", "M81", "-"]
  picks = List.filled_by(4, _ => "{names[rng.below(names.size)]}:{10 + rng.below(30)}")
  var sample = with_fourth_lane("all 20", picks)
  sample.set_site(Site {
    ..sample.site,
    opens: ClockTime { hour: 17, minute: 15 + rng.below(30) },
    closes: ClockTime { hour: 18, minute: rng.below(60) },
  })

  fewest = orders(4).map(order => cost_of(order, sample, 3)).sorted()[0]
  expect cost_of(best_order(Schedule.of(sample), 3), sample, 3) == fewest
}

// Three telescopes share a few objects, so a slot often clashes with several others.
fn crowded_night(edit rng: random.Rng) -> Plan {
  names = ["Orion Nebula", "Pleiades", "M37", "Andromeda", "-"]
  lanes = List.filled_by(3, _ => {
    List
      .filled_by(2 + rng.below(3), _ => {
        pin = if rng.below(10) == 0 { "@" } else { "" }
        "{pin}{names[rng.below(names.size)]}:{10 + 5 * rng.below(6)}"
      })
      .join(",")
  })

  var sample = short_night(lanes.map(lane => lane[..]))
  sample.set_site(Site { ..sample.site, closes: ClockTime { hour: 20, minute: rng.below(60) } })
  sample
}

test "the clashes that count are the whole night's clashing slots" (seed: u32) {
  var rng = random.new(seed)
  (sample, lane) = (crowded_night(edit rng), rng.below(3))
  allowed = orders_keeping_pins(sample, lane)
  expect cost_of(best_order(Schedule.of(sample), lane), sample, lane)
    == allowed.map(order => cost_of(order, sample, lane)).sorted()[0]
}

test "ordering any lanes never leaves the night worse, by its most serious fault first" (
  seed: u32,
) {
  var rng = random.new(seed), sample = crowded_night(edit rng)
  before = Faults.of(Schedule.of(sample))
  lanes: List<Size> = if rng.below(2) == 0 { [rng.below(3)] } else { [0, 1, 2] }
  _ = order_lanes(edit sample, lanes)
  expect Faults.of(Schedule.of(sample)) <= before
}

test "a long lane that's the wrong way round is put right" {
  // Albireo and M15 set early, so they start at the end. The Orion Nebula rises late.
  names = [
    "Orion Nebula", "Orion Nebula", "Betelgeuse", "Castor", "Castor", "M81", "M81", "M37", "M37",
    "Pleiades", "Double Cluster", "Andromeda", "Almach", "Almach", "Saturn", "Saturn", "M15", "M15",
    "Albireo", "Albireo",
  ]
  sample = with_fourth_lane("all 10, oaks 60-130 30", names.map(name => "{name}:7"))
  expect faults_in(sample, 3)[0] >= 6

  // The Dob and the SCT both show Andromeda, whatever this lane does.
  expect faults_in(ordered(sample, 3), 3) == [0, 2, 0, 0]
}

fn pinned_starts(sample: Plan, lane: Size) -> List<(Int, Slot)> {
  var found = List<(Int, Slot)>(), start = 0
  for slot in sample.telescopes[lane].slots {
    if slot.is_pinned { found.push((start, slot)) }
    start += slot.minutes
  }

  found
}

fn orders_keeping_pins(sample: Plan, lane: Size) -> List<List<Size>> {
  orders(sample.telescopes[lane].slots.size).filter(order => {
    var changed = copy sample
    changed.reorder(lane, order)
    pinned_starts(changed, lane) == pinned_starts(sample, lane)
  })
}

test "a short lane gets the best of the orders that keep its pins' starts" (seed: u32) {
  var rng = random.new(seed)
  names = slot_names()
  var sample = with_fourth_lane(
    "all 10, oaks 60-130 35",
    List.filled_by(5, _ => "{names[rng.below(names.size)]}:{10 + 10 * rng.below(4)}"),
  )
  for _ in 0..1 + rng.below(2) { sample.toggle_pin(Place { lane: 3, row: rng.below(5) }) }

  allowed = orders_keeping_pins(sample, 3)
  found = best_order(Schedule.of(sample), 3)
  expect allowed.has(found)
  expect cost_of(found, sample, 3) == allowed.map(order => cost_of(order, sample, 3)).sorted()[0]
}

test "one long slot and many short ones trade sides of a pin" {
  // The Orion Nebula clears the oaks at 19:35, when the pinned break ends.
  sample = with_fourth_lane(
    "oaks 60-130 35",
    ["Orion Nebula:60", "@-:20"] + List.filled_by(12, _ => "-:5"),
  )
  expect best_order(Schedule.of(sample), 3).last_items(2) == [1, 0]
}

test "a lane that's all pinned is left alone" {
  var sample = hilltop()
  for row in 0..6 { sample.toggle_pin(Place { lane: 0, row }) }
  expect ordered(sample, 0) == sample
}

// These came from the program before it had pins.
test "lanes with no pins get the orders that they always did" {
  var sample = hilltop_with("18:15", "17:15")
  expect order_lanes(edit sample, [0, 1, 2])
    == [[0, 1, 3, 5, 4, 2], [3, 4, 2, 0, 1, 5], [0, 1, 2, 3, 4]]
}
