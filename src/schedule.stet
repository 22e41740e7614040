// A plan, together with the time of each slot and what's wrong with it. The screen and the cards
// are drawn from this alone, and the only way to get one is to work it out from a whole plan.
import ./bookings {
  Booking, is_timetable, never_overlap, show_one_object_at_once, stays_in_view, timetable,
}
import ./objects { Kind, are_one_object, sameness_is_mutual }
import ./plan { Plan }
import ./site { Night }
import ./sky
import ./skyline { Skyline }

pub data Verdict {
  // The first minute when the object is behind the skyline.
  hidden_at: Int?,
  // The other lanes that show the same object during any of this slot.
  clashing_lanes: List<Size>,
  is_too_bright: Bool,
  repeats_kind: Bool,
  runs_late: Bool,
}

// `bookings` and `verdicts` each have a list for each telescope, with an item for each slot.
pub type Schedule {
  pub readonly plan: Plan,
  pub readonly night: Night,
  pub readonly bookings: List<List<Booking>>,
  pub readonly verdicts: List<List<Verdict>>,
}
  // **Never stale.** The night and the times are those of this plan.
  claim @night == Night.at(@plan.site)
  claim @bookings.size == @plan.telescopes.size and @verdicts.size == @bookings.size
  claim every lane in 0..@bookings.size {
    is_timetable(@bookings[lane], @plan.telescopes[lane].slots, @plan)
  }

  // **No overlap.** Slots in one lane never overlap.
  claim every lane in 0..@bookings.size { never_overlap(@bookings[lane]) }

  claim every lane in 0..@bookings.size {
    are_right(@verdicts[lane], @bookings, lane, @plan.telescopes[lane].skyline, @night)
  }

spec fn are_right(
  verdicts: [Verdict],
  lanes: [List<Booking>],
  lane: Int,
  skyline: Skyline,
  night: Night,
) -> Bool {
  verdicts.size == lanes[lane].size and every row in 0..verdicts.size {
    is_right(
      verdicts[row],
      lanes[lane][row],
      kind_before(lanes[lane], row),
      lanes,
      lane,
      skyline,
      night,
    )
  }
}

spec fn is_right(
  verdict: Verdict,
  booking: Booking,
  last_kind: Kind?,
  lanes: [List<Booking>],
  lane: Int,
  skyline: Skyline,
  night: Night,
) -> Bool {
  (booking.object is not none and verdict.hidden_at is none)
      == stays_in_view(booking, skyline, night)
    and verdict.hidden_at == booking.first_hidden_minute(skyline, night)
    and are_clashing_lanes(verdict.clashing_lanes, booking, lanes, lane)
    and verdict.is_too_bright == meets_bright_sky(booking, night)
    and verdict.runs_late == (booking.end > night.length)
    and verdict.repeats_kind == (booking.object is some(object) and last_kind == object.kind)
}

spec fn are_clashing_lanes(
  found: [Size],
  booking: Booking,
  lanes: [List<Booking>],
  lane: Int,
) -> Bool {
  (every other in found { other < lanes.size }) and every other in 0..lanes.size {
    found.has(other) == (other != lane and clashes_in(booking, lanes[other]))
  }
}

// **Too bright.** At some minute of the slot, the Sun isn't as far down as its object needs.
pub spec fn meets_bright_sky(booking: Booking, night: Night) -> Bool {
  opaque

  booking.object is some(object) and any minute in booking.start..=booking.end {
    night.observer.locate_sun(night.moment(minute)).height >= -100 * degrees_down(object.kind)
  }
}

// These are the limits of NOTES.md, and not those in the table of kinds.
spec fn degrees_down(kind: Kind) -> Int {
  match kind {
    :moon => 0
    :planet => 3
    :star | :double | :other => 6
    else => 12
  }
}

// The kind of the last object above this row, whatever breaks come between.
pub spec fn kind_before(lane: [Booking], row: Int) -> Kind? {
  if row <= 0 or row > lane.size { return none }
  if lane[row - 1].object is some(object) { object.kind } else { kind_before(lane, row - 1) }
}

spec fn clashes_in(booking: Booking, lane: [Booking]) -> Bool {
  any other in lane { show_one_object_at_once(booking, other) }
}

pub fn Schedule.of(take plan: Plan) -> Schedule {
  claim result.plan == old plan

  night = Night.at(plan.site)
  var lanes = List<List<Booking>>()
  for done, telescope in plan.telescopes {
    invariant lanes.size == done
    invariant every lane in 0..done {
      is_timetable(lanes[lane], plan.telescopes[lane].slots, plan) and never_overlap(lanes[lane])
    }

    lanes.push(timetable(telescope.slots, plan))
  }

  verdicts = List.filled_by(
    lanes.size,
    lane => judge_lane(lanes, lane, plan.telescopes[lane].skyline, night),
  )
  Schedule { plan, night, bookings: lanes, verdicts }
}

fn judge_lane(lanes: [List<Booking>], lane: Size, skyline: Skyline, night: Night) -> List<Verdict> {
  require lane < lanes.size

  claim are_right(result, lanes, lane, skyline, night)

  List.filled_by(
    lanes[lane].size,
    row => judge(lanes[lane][row], last_kind_above(lanes[lane], row), lanes, lane, skyline, night),
  )
}

// A break doesn't count as variety.
fn last_kind_above(lane: [Booking], row: Size) -> Kind? {
  require row <= lane.size

  claim result == kind_before(lane, row)

  for above in reverse 0..row {
    if lane[above].object is some(object) { return object.kind }
  }

  none
}

// `last_kind` is the kind of the object that this lane shows before this one.
pub fn judge(
  booking: Booking,
  last_kind: Kind?,
  lanes: [List<Booking>],
  lane: Size,
  skyline: Skyline,
  night: Night,
) -> Verdict {
  claim is_right(result, booking, last_kind, lanes, lane, skyline, night)

  Verdict {
    hidden_at: booking.first_hidden_minute(skyline, night),
    clashing_lanes: clashing_lanes(booking, lanes, lane),
    is_too_bright: is_too_bright(booking, night),
    repeats_kind: repeats(last_kind, booking.object?.kind),
    runs_late: booking.end > night.length,
  }
}

fn clashing_lanes(booking: Booking, lanes: [List<Booking>], lane: Size) -> List<Size> {
  claim are_clashing_lanes(result, booking, lanes, lane)

  var found = List<Size>()
  for done, others in lanes {
    if done != lane and others.any(other => booking.clashes_with(other)) { found.push(done) }
  }

  found
}

pub fn repeats(last_kind: Kind?, kind: Kind?) -> Bool { kind is not none and kind == last_kind }

fn is_too_bright(booking: Booking, night: Night) -> Bool {
  claim result == meets_bright_sky(booking, night)

  object = booking.object else return false
  for minute in booking.start..=booking.end {
    if outshines(night.observer.locate_sun(night.moment(minute)), object.kind) { return true }
  }

  false
}

pub fn outshines(sun: sky.Position, kind: Kind) -> Bool {
  sun.height >= kind.highest_sun * sky.hundredths_per_degree
}

// **Approval.** An object is approved exactly when it clears this telescope's skyline at every
// minute of its slot.
pub fn Schedule.is_approved(self, lane: Size, row: Size) -> Bool {
  require lane < @bookings.size, row < @bookings[lane].size

  claim result == stays_in_view(@bookings[lane][row], @plan.telescopes[lane].skyline, @night)

  @bookings[lane][row].object is not none and @verdicts[lane][row].hidden_at is none
}

pub fn Schedule.approved_count(self) -> Int {
  var approved = 0
  for lane, bookings in @bookings {
    for row in 0..bookings.size { approved += Int(@is_approved(lane, row)) }
  }

  approved
}

// **Clashes.** If there's a minute when two telescopes point at the same place, or at two entries
// for one object, both are flagged.
pub proof fn shared_minute_is_flagged(
  schedule: Schedule,
  a: Size,
  a_row: Size,
  b: Size,
  b_row: Size,
  minute: Int,
) {
  require a < schedule.bookings.size, a_row < schedule.bookings[a].size
  require b < schedule.bookings.size, b_row < schedule.bookings[b].size, a != b
  require schedule.bookings[a][a_row].start <= minute < schedule.bookings[a][a_row].end
  require schedule.bookings[b][b_row].start <= minute < schedule.bookings[b][b_row].end

  claim if schedule.bookings[a][a_row].object is some(mine)
      and schedule.bookings[b][b_row].object is some(theirs)
      and (are_one_object(mine, theirs)
        or (mine.right_ascension, mine.declination)
          == (theirs.right_ascension, theirs.declination)) {
    schedule.verdicts[a][a_row].clashing_lanes.has(b)
      and schedule.verdicts[b][b_row].clashing_lanes.has(a)
  }

  if schedule.bookings[a][a_row].object is some(mine)
      and schedule.bookings[b][b_row].object is some(theirs) {
    sameness_is_mutual(mine, theirs)
  }
}
