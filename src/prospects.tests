import ./bookings { Booking }
import ./samples { schedule_with }
import ./schedule { judge }

// The party opens before sunset, and the minutes go on past dawn.
test "a prospect agrees with the verdict on a slot, whenever it starts" {
  sample = schedule_with("18:15", "16:30")
  (object, minutes) = (sample.plan.objects[each(0, 3, 8, 10)], each(1, 20))
  skylines = sample.plan.telescopes.map(telescope => telescope.skyline)
  [found, of_break, again] =
    of([object, none, object], skylines, sample.night, 920) else panic("not three")
  expect again == found and not of_break.too_bright.meets(0, 920)
  expect not of_break.hidden.any(hidden => hidden.meets(0, 920))

  for start in 0..=920 - minutes {
    booking = Booking { object, start, end: start + minutes }
    for lane, skyline in skylines {
      verdict = judge(booking, none, [], lane, skyline, sample.night)
      expect found.hidden[lane].meets(start, booking.end) == (verdict.hidden_at is not none)
      expect found.too_bright.meets(start, booking.end) == verdict.is_too_bright
    }
  }
}
