import ./plan { Place, Plan, Slot, Telescope }
import ./samples { hilltop, hilltop_json_with }
import ./site { ClockTime, Site }
import ./skyline { Skyline }

// Counts a lane's faults from its schedule, the most serious first.
fn faults_in(sample: Plan, lane: Size) -> List<Int> {
  verdicts = Schedule.of(sample).verdicts[lane]
  [
    verdicts.count(each => each.hidden_at is not none),
    verdicts.count(each => not each.clashing_lanes.is_empty()),
    verdicts.count(each => each.is_too_bright or each.runs_late),
    verdicts.count(each => each.repeats_kind),
  ]
}

fn ordered(take sample: Plan, lane: Size) -> Plan {
  sample.reorder(lane, best_order(Schedule.of(sample), lane))
  sample
}

// Tries every order of the slots from this row on.
fn fewest_faults(sample: Plan, lane: Size, row: Size) -> List<Int> {
  count = sample.telescopes[lane].slots.size
  if row >= count { return faults_in(sample, lane) }

  var results = List<List<Int>>()
  for from in row..count {
    var changed = copy sample
    changed.move_slot(Place { lane, row: from }, Place { lane, row })
    results.push(fewest_faults(changed, lane, row + 1))
  }

  results.sorted()[0]
}

// Adds a fourth telescope, whose slots are each an object's position and a length.
fn with_lane(skyline: Str, picks: [(Int, Int)]) -> Plan {
  var sample = hilltop()
  sample.add_telescope(Telescope { name: "Fourth", skyline: Skyline.parse(skyline) })
  for row, (index, minutes) in picks {
    sample.insert_slot(
      Place { lane: 3, row },
      Slot { object: sample.objects.get(index)?.name, minutes },
    )
  }

  sample
}

test "what's setting goes early, what's rising goes late, and the kinds alternate" {
  expect faults_in(hilltop(), 0) == [2, 1, 0, 1]

  // Once the Orion Nebula clears the oaks, it can't avoid the refractor's turn at it.
  expect fewest_faults(hilltop(), 0, 0) == [0, 1, 0, 0]
  expect faults_in(ordered(hilltop(), 0), 0) == [0, 1, 0, 0]
}

test "a lane with no faults is left alone" { expect ordered(hilltop(), 2) == hilltop() }

test "a short lane gets the best of all its orders" (picks: [(u8, u8); 4], from: u8, top: u8) {
  sample = with_lane(
    "all 10, {from}-{Int(from) + 90} {top % 60}",
    picks.map(((index, minutes)) => (Int(index % 13), Int(minutes % 50) + 5)),
  )

  expect faults_in(ordered(sample, 3), 3) == fewest_faults(sample, 3, 0)
}

// Returns every order of this many rows.
fn orders(count: Size) -> List<List<Size>> {
  if count == 0 { return [[]] }

  var all = List<List<Size>>()
  for shorter in orders(count - 1) {
    for at in 0..count {
      var order = copy shorter
      order.insert(at, count - 1)
      all.push(order)
    }
  }

  all
}

// The faults that this order would have, and last how many slots it moves.
fn cost_of(order: [Size], take sample: Plan, lane: Size) -> List<Int> {
  sample.reorder(lane, order)
  var moved = 0
  for row, from in order {
    if row != from { moved += 1 }
  }

  faults_in(sample, lane) + [moved]
}

// The party opens in twilight and closes early, so that each kind of fault competes with the
// others.
test "the order follows the priorities of NOTES.md, down to the fewest moves" {
  var rng = random.new(each(0..40))
  picks = List.filled_by(4, _ => ([0, 2, 5, 6, 7, 10, 12][rng.below(7)], 10 + rng.below(30)))
  var sample = with_lane("all 20", picks)
  sample.set_site(Site {
    ..sample.site,
    opens: ClockTime { hour: 17, minute: 15 + rng.below(30) },
    closes: ClockTime { hour: 18, minute: rng.below(60) },
  })

  fewest = orders(4).map(order => cost_of(order, sample, 3)).sorted()[0]
  expect cost_of(best_order(Schedule.of(sample), 3), sample, 3) == fewest
}

test "a long lane that's the wrong way round is put right" {
  // Albireo and M15 set early, so they start at the end. The Orion Nebula rises late.
  indexes = [8, 8, 3, 11, 11, 10, 10, 9, 9, 7, 6, 5, 2, 2, 0, 0, 4, 4, 1, 1]
  sample = with_lane("all 10, oaks 60-130 30", indexes.map(index => (index, 7)))
  expect faults_in(sample, 3)[0] >= 6
  expect faults_in(ordered(sample, 3), 3) == [0, 0, 0, 0]
}

fn pinned_starts(sample: Plan, lane: Size) -> List<(Int, Slot)> {
  var found = List<(Int, Slot)>(), start = 0
  for slot in sample.telescopes[lane].slots {
    if slot.is_pinned { found.push((start, slot)) }
    start += slot.minutes
  }

  found
}

test "a short lane gets the best of the orders that keep its pins' starts" (seed: u32) {
  var rng = random.new(seed)
  var sample = with_lane(
    "all 10, oaks 60-130 35",
    List.filled_by(5, _ => (rng.below(13), 10 + 10 * rng.below(4))),
  )
  for _ in 0..1 + rng.below(2) { sample.toggle_pin(Place { lane: 3, row: rng.below(5) }) }

  allowed = orders(5).filter(order => {
    var changed = copy sample
    changed.reorder(3, order)
    pinned_starts(changed, 3) == pinned_starts(sample, 3)
  })

  found = best_order(Schedule.of(sample), 3)
  expect allowed.has(found)
  expect cost_of(found, sample, 3) == allowed.map(order => cost_of(order, sample, 3)).sorted()[0]
}

test "one long slot and many short ones trade sides of a pin" {
  // The Orion Nebula clears the oaks at 19:35, when the pinned break ends.
  var sample = with_lane("oaks 60-130 35", [(8, 60), (12, 20)] + List.filled(12, (12, 5)))
  sample.toggle_pin(Place { lane: 3, row: 1 })
  expect best_order(Schedule.of(sample), 3).last_items(2) == [1, 0]
}

test "a lane that's all pinned is left alone" {
  var sample = hilltop()
  for row in 0..6 { sample.toggle_pin(Place { lane: 0, row }) }
  expect ordered(sample, 0) == sample
}

// These came from the program before it had pins.
test "lanes with no pins get the orders that they always did" {
  var sample = Plan.from_json(hilltop_json_with("18:15", "17:15"))
  expect order_lanes(edit sample, [0, 1, 2])
    == [[0, 1, 3, 5, 4, 2], [3, 4, 2, 0, 1, 5], [0, 1, 2, 3, 4]]
}
