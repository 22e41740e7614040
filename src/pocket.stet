// The short card, to tape to a telescope's tube or read on a phone. It gives each slot a line.
import printf
import unicode
import ./bookings { Booking }
import ./cards
import ./plan { Telescope }
import ./schedule { Schedule }
import ./site { Night }
import ./sky { Position }

const card_width = 40

// Returns every telescope's card as plain text, with a form feed between them.
pub fn printout(schedule: Schedule) -> Text {
  List.filled_by(schedule.bookings.size, lane => page(schedule, lane)).join("\x0c")
}

fn page(schedule: Schedule, lane: Size) -> Text {
  require lane < schedule.bookings.size

  top(schedule, lane) + slots(schedule, lane) + ending(schedule.bookings[lane], schedule.night)
}

fn top(schedule: Schedule, lane: Size) -> Text {
  "{title(schedule.plan.telescopes[lane])}\n{schedule.night.heading()}\n"
}

// The two names share the line, so that a long one doesn't push the other off it.
fn title(telescope: Telescope) -> Text {
  (name, volunteer) = (printable(telescope.name), printable(telescope.volunteer))
  if volunteer.is_empty() { return unicode.truncate(name, card_width) }

  room = card_width - unicode.display_width(" · ")
  first = unicode.truncate(name, max(room - unicode.display_width(volunteer), room / 2))
  "{first} · {unicode.truncate(volunteer, room - unicode.display_width(first))}"
}

fn slots(schedule: Schedule, lane: Size) -> Text {
  require lane < schedule.bookings.size

  schedule.bookings[lane].map(booking => slot_line(booking, schedule.night)).join("")
}

// The name gets whatever room the time and the direction leave.
fn slot_line(booking: Booking, night: Night) -> Text {
  start = night.clock(booking.start)
  object = booking.object else return "{start} break\n"
  way = direction(object.position(night, booking.start))
  room = card_width - unicode.display_width("{start}  {way}")
  "{start} {unicode.fit(printable(object.name), room)} {way}\n"
}

// The full card's direction with less around it, as in "SW 215° 46° up" or "W 270° 12° below".
fn direction(position: Position) -> Text {
  cards.pointing(position).trim_suffix(" the horizon").replace(",", "")
}

fn ending(bookings: [Booking], night: Night) -> Text {
  last = bookings.last() else return "Nothing is lined up yet.\n"
  "{night.clock(last.end)} pack up\n"
}

// Text is measured only after this, since a control character's replacement takes a column.
fn printable(text: Str) -> Text { printf.replace_control_chars(text.trim()) }
