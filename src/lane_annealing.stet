// The search behind `o` and `O`. It looks for the order of one lane that has the fewest faults, by
// simulated annealing. It only proposes an order, which ordering.stet checks.
import random
import ./bookings { Booking }
import ./cooling { Cooling }
import ./faults { Faults }
import ./objects { Kind, twins_of }
import ./plan { Slot }
import ./prospects { Prospect }
import ./schedule { Schedule, repeats }
import ./stretches { Spot, Trader }

// An order's faults, and how many slots it puts in another row. The clashing slots include those in
// other lanes that clash only with this one.
data LaneScore { faults: Faults = Faults {}, moved: Int = 0 }

LaneScore is Ordered

// A clash usually counts twice, once for each of its slots, so it outweighs a slot that's too
// bright or late. cooling.stet says why these aren't the weights for a whole night.
fn LaneScore.weight(self) -> F64 {
  Faults { hidden, clashing, bright_or_late, repeating } = @faults
  F64(120 * hidden + 30 * clashing + 40 * bright_or_late + 20 * repeating + @moved)
}

const lane_cooling = Cooling { first_temperature: 60.0, last_temperature: 0.5 }

// A fixed seed gives the same order for the same plan.
const seed = 1

// A long lane gets fewer tries, since each takes longer and the screen waits for them all.
const most_slots_judged = 4_000_000

// A slot in another lane. If it clashes with a third lane, no order of this one can mend that.
data Rival { booking: Booking, clashes_anyway: Bool }

// What comes of starting one slot at one time: its own faults, and which rivals it makes clash.
data Placing { faults: Faults, spoiled: List<Size> }

type LaneSearch {
  schedule: read Schedule,
  lane: Size,
  kinds: List<Kind?>,
  prospects: List<Prospect>,
  rivals: List<Rival>,
  // For each row, the rivals that show its object.
  twins: List<List<Size>>,
  // Each is worked out once, by the slot's row and its start.
  known: Map<(Size, Int), Placing> = Map(),
}

// Returns the lane's rows in their new order, which is the present one unless another is better.
pub fn best_order(schedule: Schedule, lane: Size) -> List<Size> {
  count = schedule.bookings[lane].size
  var order: List<Size> = List.filled_by(count, row => row)
  if count < 2 { return order }

  (booked, rivals) = (schedule.bookings[lane], rivals_of(schedule, lane))
  rival_objects = rivals.map(rival => rival.booking.object)
  var search = LaneSearch {
    schedule,
    lane,
    kinds: booked.map(each => each.object?.kind),
    prospects: prospects.of(
      booked.map(each => each.object),
      [schedule.plan.telescopes[lane].skyline],
      schedule.night,
      booked[count - 1].end,
    ),
    twins: booked.map(each => twins_of(each.object, rival_objects)),
    rivals,
  }

  var rng = random.new(seed), score = search.score_of(order)
  var best = copy order, fewest = score
  tries = min(400 * count * count, most_slots_judged / count)
  slots = schedule.plan.telescopes[lane].slots
  has_pins = slots.any(slot => slot.is_pinned)
  for tried in 0..tries {
    candidate = if has_pins {
      neighbor_around_pins(order, slots, edit rng) else continue
    } else {
      neighbor(order, edit rng)
    }

    found = search.score_of(candidate)
    if found < fewest { (best, fewest) = (candidate, found) }

    temperature = lane_cooling.temperature(tried, tries)
    if cooling.accepts(score.weight(), found.weight(), temperature, edit rng) {
      (order, score) = (candidate, found)
    }
  }

  best
}

// Those that clash anyway come last, since a slot only needs to find one of them.
fn rivals_of(schedule: Schedule, lane: Size) -> List<Rival> {
  var rivals = List<Rival>()
  for other, booked in schedule.bookings {
    if other == lane { continue }

    for row, booking in booked {
      clashes_anyway = schedule.verdicts[other][row].clashing_lanes.any(third => third != lane)
      rivals.push(Rival { booking, clashes_anyway })
    }
  }

  rivals.sort_by(rival => rival.clashes_anyway)
  rivals
}

// Swaps two slots, or carries one to another row.
fn neighbor(order: [Size], edit rng: random.Rng) -> List<Size> {
  var changed = copy order
  (from, to) = (rng.below(order.size), rng.below(order.size))
  if rng.below(2) == 0 {
    changed.swap(from, to)
  } else {
    carried = changed.remove(from)
    changed.insert(to, carried)
  }

  changed
}

// Moves slots so that each pin keeps its start. Returns none if the move that it tried can't.
fn neighbor_around_pins(order: [Size], slots: [Slot], edit rng: random.Rng) -> List<Size>? {
  var parts = stretches.cut(0, order, slots, 0, 0), trader = Trader()
  row = rng.below(order.size)
  stretch = try parts.find_where(part => part.numbers.has(row))
  from = Spot { stretch, at: try parts[stretch].numbers.find(row) }
  target = if rng.below(2) == 0 { stretch } else { rng.below(parts.size) }
  to = stretches.any_spot(parts, target, edit rng)
  if trader.trade(edit parts, slots, from, to, edit rng) { stretches.join(parts, 0) } else { none }
}

fn LaneSearch.score_of(edit self, order: [Size]) -> LaneScore {
  var total = Faults {}, moved = 0, start = 0, last_kind: Kind? = none
  var is_spoiled = List.filled(@rivals.size, false)
  for position, row in order {
    own = @placing(row, start)
    total.hidden += own.faults.hidden
    total.clashing += own.faults.clashing
    total.bright_or_late += own.faults.bright_or_late

    // A rival counts once, however many slots it clashes with.
    for rival in own.spoiled {
      total.clashing += Int(not replace(edit is_spoiled[rival], true))
    }

    if repeats(last_kind, @kinds[row]) { total.repeating += 1 }
    if position != row { moved += 1 }

    last_kind = @kinds[row] else last_kind
    start += @schedule.plan.telescopes[@lane].slots[row].minutes
  }

  LaneScore { faults: total, moved }
}

fn LaneSearch.placing(edit self, row: Size, start: Int) -> edit Placing {
  @known.get_or_insert_by((row, start), () => {
    end = start + @schedule.plan.telescopes[@lane].slots[row].minutes
    booking = Booking { ..@schedule.bookings[@lane][row], start, end }
    var clashes = false, spoiled = List<Size>()
    for twin in @twins[row] {
      if not booking.clashes_with(@rivals[twin].booking) { continue }

      clashes = true
      if @rivals[twin].clashes_anyway { break }
      spoiled.push(twin)
    }

    faults = Faults {
      hidden: Int(@prospects[row].hidden[0].meets(start, end)),
      clashing: Int(clashes),
      bright_or_late: Int(
        @prospects[row].too_bright.meets(start, end) or end > @schedule.night.length
      ),
    }

    Placing { faults, spoiled }
  })
}
