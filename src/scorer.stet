// Keeps the score of an arrangement while a search changes it, by looking only at the slots that
// have moved. Slots are numbered through the night as it was, lane by lane.
import ./arrangement { Score, allowed_ends }
import ./objects { Kind, twins_of }
import ./plan { Place, Slot }
import ./prospects { Prospect }
import ./schedule { Schedule, repeats }
import ./stretches { Spot, Stretch }

// What's true of a slot wherever it goes.
data Facts {
  home: Size,
  old_start: Int,
  kind: Kind?,
  // For each lane, whether limits 2 and 3 let the slot be there.
  may_enter: List<Bool>,
  // The other slots that have the same object.
  twins: List<Size>,
}

// Where a slot is now, and its faults there.
data Standing {
  lane: Size,
  start: Int,
  end: Int,
  is_hidden: Bool = false,
  is_bright_or_late: Bool = false,
  clashes: Int = 0,
}

pub type Scorer {
  pub readonly slots: List<Slot>,
  pub readonly score: Score = Score {},
  // How many breaches there are of limits 2, 3 and 4. The stretches' ranges stand for the others.
  pub readonly breaches: Int = 0,
  // How many slots have been looked at, which stands for the time that has been spent.
  pub readonly work: Int = 0,
  facts: List<Facts>,
  prospects: List<Prospect>,
  closing: Int,
  // A slot has none until its lane is first scored.
  standings: List<Standing?>,
  spots: List<Spot>,
  repeats_by_lane: List<Int>,
}

pub fn Scorer.new(before: Schedule) -> Scorer {
  telescopes = before.plan.telescopes
  places = before.plan.places().flat_map(lane => lane)
  objects = places.map(place => before.bookings[place.lane][place.row].object)
  facts = List.filled_by(places.size, number => {
    (home, kind) = (places[number].lane, objects[number]?.kind)
    Facts {
      home,
      old_start: before.bookings[home][places[number].row].start,
      kind,
      may_enter: List.filled_by(telescopes.size, lane => {
        lane == home or (kind is some(shown) and not telescopes[lane].does_avoid(shown))
      }),
      twins: twins_of(objects[number], objects).filter(other => other != number),
    }
  })

  last_minute = List.filled_by(telescopes.size, lane => allowed_ends(before, lane).1).max() else 0
  Scorer {
    slots: telescopes.flat_map(telescope => telescope.slots),
    facts,
    prospects: prospects.of(
      objects,
      telescopes.map(each => each.skyline),
      before.night,
      last_minute,
    ),
    closing: before.night.length,
    standings: List.filled_by(places.size, _ => none),
    spots: List.filled(places.size, Spot { stretch: 0, at: 0 }),
    repeats_by_lane: List.filled(telescopes.size, 0),
  }
}

// The score is right once this has been called for each lane that has changed.
pub fn Scorer.update(edit self, stretches: [Stretch], lane: Size) {
  var repeating = 0, last_kind: Kind? = none
  for index in stretches.partition_point(each => each.lane < lane)..stretches.size {
    stretch = stretches[index]
    if stretch.lane != lane { break }

    slot_count = stretch.numbers.size + Int(stretch.pin is not none)
    @work += slot_count
    var start = stretch.start
    for at in 0..slot_count {
      number = (stretch.numbers.get(at) else stretch.pin) else panic("the pin comes last")
      if not (@standings[number] is some(now) and now.lane == lane and now.start == start) {
        @put(number, lane, start)
      }

      @spots[number] = Spot { stretch: index, at }
      repeating += Int(repeats(last_kind, @facts[number].kind))
      last_kind = @facts[number].kind else last_kind
      start += @slots[number].minutes
    }
  }

  @score.faults.repeating += repeating - replace(edit @repeats_by_lane[lane], repeating)
}

pub fn Scorer.update_all(edit self, stretches: [Stretch]) {
  for lane in 0..@repeats_by_lane.size { @update(stretches, lane) }
}

pub fn Scorer.spot_of(self, number: Size) -> Spot { @spots[number] }

// The lane that a slot was in, and when it started.
pub fn Scorer.home_of(self, number: Size) -> (Size, Int) {
  (@facts[number].home, @facts[number].old_start)
}

pub fn Scorer.has_fault(self, number: Size) -> Bool {
  @standings[number] is some(now) and (now.is_hidden or now.clashes > 0 or now.is_bright_or_late)
}

fn Scorer.put(edit self, number: Size, lane: Size, start: Int) {
  if @standings[number].take() is some(previous) { _ = @count(number, previous, -1) }

  end = start + @slots[number].minutes
  var standing = Standing {
    lane,
    start,
    end,
    is_hidden: @prospects[number].hidden[lane].meets(start, end),
    is_bright_or_late: end > @closing or @prospects[number].too_bright.meets(start, end),
  }

  standing.clashes = @count(number, standing, 1)
  @standings[number] = standing
}

// Adds a slot's part in the score, or takes it away if `sign` is -1. Returns how many clashes it
// has.
fn Scorer.count(edit self, number: Size, standing: Standing, sign: Int) -> Int {
  is_away = standing.lane != @facts[number].home
  var clashes = 0
  @work += 2 + @facts[number].twins.size
  for twin in @facts[number].twins {
    edit other = @standings[twin] else continue
    if other.lane == standing.lane {
      if is_away or other.lane != @facts[twin].home { @breaches += sign }
    } else if other.start < standing.end and standing.start < other.end {
      @score.faults.clashing += Int(other.clashes + sign > 0) - Int(other.clashes > 0)
      other.clashes += sign
      clashes += 1
    }
  }

  @breaches += sign * Int(not @facts[number].may_enter[standing.lane])
  @score.faults.hidden += sign * Int(standing.is_hidden)
  @score.faults.clashing += sign * Int(clashes > 0)
  @score.faults.bright_or_late += sign * Int(standing.is_bright_or_late)
  @score.transferred += sign * Int(is_away)
  @score.retimed += sign * Int(standing.start != @facts[number].old_start)
  clashes
}

// Cuts each lane of an arrangement at its pins, with the ranges that limit 5 gives.
pub fn to_stretches(origins: [List<Place>], before: Schedule) -> List<Stretch> {
  slots = before.plan.telescopes.flat_map(telescope => telescope.slots)
  var numbers = Map<Place, Size>(), all = List<Stretch>()
  for number, place in before.plan.places().flat_map(lane => lane) { numbers[place] = number }

  for lane, places in origins {
    order = places.map(place => numbers[place])
    end = order.sum(number => Int(slots[number].minutes))
    (earliest, latest) = allowed_ends(before, lane)
    all.append(stretches.cut(lane, order, slots, end - earliest, latest - end))
  }

  all
}

pub fn to_origins(all: [Stretch], before: Schedule) -> List<List<Place>> {
  places = before.plan.places().flat_map(lane => lane)
  List.filled_by(
    before.bookings.size,
    lane => stretches.join(all, lane).map(number => places[number]),
  )
}
