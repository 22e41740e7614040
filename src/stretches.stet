// The parts of lanes that lie between pins, and random ways to trade slots among them. A search
// that keeps each stretch's length in its range can't disturb a pin, or end a lane at a wrong time.
import random
import ./plan { Slot }

pub data Stretch {
  lane: Size,
  start: Int,
  // The range for `length`. It's a single value, unless this is the last stretch in its lane.
  shortest: Int,
  longest: Int,
  length: Int = 0,
  // Slots are known by their positions in a list that the caller keeps.
  numbers: List<Size> = [],
  // The pinned slot that comes next. The last stretch in a lane has none.
  pin: Size? = none,
}

// How many minutes too long it is, which is negative if it's too short.
pub fn Stretch.excess(self) -> Int { @length - @length.clamp(@shortest, @longest) }

// Cuts a lane at its pins. Its last stretch may then end up to `early` minutes earlier than it
// does, or `late` minutes later.
pub fn cut(lane: Size, order: [Size], slots: [Slot], early: Int, late: Int) -> List<Stretch> {
  var stretches = List<Stretch>(), numbers = List<Size>(), start = 0, length = 0
  for number in order {
    if not slots[number].is_pinned {
      numbers.push(number)
      length += slots[number].minutes
      continue
    }

    stretches.push(Stretch {
      lane,
      start,
      shortest: length,
      longest: length,
      length,
      numbers,
      pin: number,
    })

    (start, length, numbers) = (start + length + slots[number].minutes, 0, [])
  }

  stretches.push(Stretch {
    lane,
    start,
    shortest: length - early,
    longest: length + late,
    length,
    numbers,
  })

  stretches
}

// Puts one lane back together.
pub fn join(stretches: [Stretch], lane: Size) -> List<Size> {
  var order = List<Size>()
  for stretch in stretches {
    if stretch.lane != lane { continue }

    order.extend(stretch.numbers)
    if stretch.pin is some(number) { order.push(number) }
  }

  order
}

// A position in a stretch, which may be just after its last slot.
pub data Spot { stretch: Size, at: Size }

pub fn any_spot(stretches: [Stretch], stretch: Size, edit rng: random.Rng) -> Spot {
  Spot { stretch, at: rng.below(stretches[stretch].numbers.size + 1) }
}

// How often slots may be sent back the other way, to even out what was traded.
const most_replies = 4

// Makes one trade at a time, and remembers it so that it can be undone.
pub type Trader {
  // Where slots are next taken from and put, in each stretch that's in the trade.
  pub readonly spots: List<Spot> = [],
  carries: List<(Spot, Spot)> = [],
}

pub fn Trader.new() -> Trader { Trader {} }

// Sends the slot at `from` to `to`, and then moves others until every stretch is in its range
// again. If that doesn't work out, it changes nothing and returns false.
pub fn Trader.trade(
  edit self,
  edit stretches: [Stretch],
  slots: [Slot],
  from: Spot,
  to: Spot,
  edit rng: random.Rng,
) -> Bool {
  @carries.clear()
  @spots.clear()
  @spots.push(from)
  if to.stretch == from.stretch {
    return @trade_within(edit stretches, slots, from, to, edit rng)
  }

  @spots.push(Spot { ..to, at: to.at + 1 })
  @carry(edit stretches, slots, from, to)

  // Some arrangements can only be reached by passing slots around three stretches at once.
  third = rng.below(stretches.size)
  if rng.below(4) == 0 and third != from.stretch and third != to.stretch {
    @spots.push(any_spot(stretches, third, edit rng))
    _ = @pass(edit stretches, slots, 1, 2, edit rng)
  }

  if rng.below(3) > 0 {
    _ = @pass(edit stretches, slots, @spots.size - 1, 0, edit rng)
  }

  if @even_out(edit stretches, slots, edit rng) { return true }

  @undo(edit stretches, slots)
  false
}

// Carries a slot to another position, or swaps it with the one that's there.
fn Trader.trade_within(
  edit self,
  edit stretches: [Stretch],
  slots: [Slot],
  from: Spot,
  to: Spot,
  edit rng: random.Rng,
) -> Bool {
  if to.at == from.at or to.at == stretches[to.stretch].numbers.size { return false }

  @carry(edit stretches, slots, from, to)
  if rng.below(2) == 0 {
    displaced = Spot { ..to, at: if from.at < to.at { to.at - 1 } else { to.at + 1 } }
    @carry(edit stretches, slots, displaced, from)
  }

  true
}

// Passes slots from the fullest stretch to the emptiest. Returns whether all are then in range.
fn Trader.even_out(
  edit self,
  edit stretches: [Stretch],
  slots: [Slot],
  edit rng: random.Rng,
) -> Bool {
  var replies = 0, last_giver: Size? = none
  loop {
    giver = @spots.find_max_by(spot => stretches[spot.stretch].excess()) else panic("no spots")
    taker = @spots.find_min_by(spot => stretches[spot.stretch].excess()) else panic("no spots")

    // If they're all out by the same amount, passing slots among them can't help.
    if giver == taker { return stretches[@spots[giver].stretch].excess() == 0 }

    if last_giver != giver { (replies, last_giver) = (replies + 1, giver) }
    if replies > most_replies or not @pass(edit stretches, slots, giver, taker, edit rng) {
      return false
    }
  }
}

// Passes a slot from one of the spots to another, and returns false if there's none. It's usually
// the next in line, since trading neighbors leaves the other slots' times alone.
fn Trader.pass(
  edit self,
  edit stretches: [Stretch],
  slots: [Slot],
  giver: Size,
  taker: Size,
  edit rng: random.Rng,
) -> Bool {
  var from = copy @spots[giver]
  count = stretches[from.stretch].numbers.size
  if count == 0 { return false }

  if from.at == count or rng.below(4) == 0 { from.at = rng.below(count) }
  @carry(edit stretches, slots, from, @spots[taker])
  if from.at < @spots[giver].at { @spots[giver].at -= 1 }
  @spots[taker].at += 1
  true
}

fn Trader.carry(edit self, edit stretches: [Stretch], slots: [Slot], from: Spot, to: Spot) {
  carry(edit stretches, slots, from, to)
  @carries.push((from, to))
}

pub fn Trader.undo(self, edit stretches: [Stretch], slots: [Slot]) {
  for (from, to) in reverse @carries { carry(edit stretches, slots, to, from) }
}

fn carry(edit stretches: [Stretch], slots: [Slot], from: Spot, to: Spot) {
  number = stretches[from.stretch].numbers.remove(from.at)
  stretches[from.stretch].length -= slots[number].minutes
  stretches[to.stretch].numbers.insert(to.at, number)
  stretches[to.stretch].length += slots[number].minutes
}
