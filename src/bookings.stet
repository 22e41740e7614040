// Gives each slot in a lane its time, and says whether its object is in view for all of it.
import ./objects { SkyObject, are_one_object }
import ./plan { Plan, Slot }
import ./site { Night }
import ./skyline { Skyline, is_in_view }

// Times are minutes since the party opened. A booking with no object is a break.
pub data Booking { object: SkyObject?, start: Int, end: Int } where start < end

// The bookings are the slots, back to back from the opening.
pub spec fn is_timetable(bookings: [Booking], slots: [Slot], plan: Plan) -> Bool {
  bookings.size == slots.size and every i in 0..slots.size {
    bookings[i].object == plan.object_in(slots[i])
      and bookings[i].start == (if i == 0 { 0 } else { bookings[i - 1].end })
      and bookings[i].end == bookings[i].start + slots[i].minutes
  }
}

pub spec fn never_overlap(bookings: [Booking]) -> Bool {
  every later in 0..bookings.size {
    every earlier in 0..later { bookings[earlier].end <= bookings[later].start }
  }
}

pub fn timetable(slots: [Slot], plan: Plan) -> List<Booking> {
  claim is_timetable(result, slots, plan)
  claim never_overlap(result)

  var bookings = List<Booking>(), start = 0
  for done, slot in slots {
    invariant start == (if done == 0 { 0 } else { bookings[done - 1].end })

    bookings.push(Booking { object: plan.object_in(slot), start, end: start + slot.minutes })
    start += slot.minutes
  }

  bookings
}

// The minute when the booking ends counts too, since the object has to last until then.
pub spec fn stays_in_view(booking: Booking, skyline: Skyline, night: Night) -> Bool {
  opaque

  booking.object is some(object) and every minute in booking.start..=booking.end {
    is_in_view(skyline, object.position(night, minute))
  }
}

// Returns none for a break, and for an object that's never hidden.
pub fn Booking.first_hidden_minute(self, skyline: Skyline, night: Night) -> Int? {
  claim (@object is not none and result is none) == stays_in_view(self, skyline, night)
  claim if result is some(hidden) and @object is some(object) {
    @start <= hidden <= @end
      and not is_in_view(skyline, object.position(night, hidden))
      and every minute in @start..hidden { is_in_view(skyline, object.position(night, minute)) }
  }

  object = try @object
  for minute in @start..@end + 1 {
    if not skyline.is_cleared_by(object.position(night, minute)) { return minute }
  }

  none
}

// They have one object, and a minute in common.
pub spec fn show_one_object_at_once(a: Booking, b: Booking) -> Bool {
  max(a.start, b.start) < min(a.end, b.end)
    and a.object is some(first)
    and b.object is some(second)
    and are_one_object(first, second)
}

// One telescope may take up an object in the minute when another leaves it.
pub fn Booking.clashes_with(self, other: Booking) -> Bool {
  claim result == show_one_object_at_once(self, other)

  @start < other.end
    and other.start < @end
    and @object is some(mine)
    and other.object is some(theirs)
    and mine.is_same_as(theirs)
}
