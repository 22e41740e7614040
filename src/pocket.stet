// The short card, to tape to a telescope's tube or read on a phone. It gives each slot a line,
// and keeps all of the full card's warnings.
import printf
import unicode
import unicode/wrapping
import ./bookings { Booking }
import ./plan { Telescope }
import ./schedule { Schedule }
import ./site { Night }
import ./sky { Position }
import ./warnings { Warning }

const card_width = 40

// A slot's warnings go under its name, so that only the slots' times are in the margin.
const margin_width = 6

// Returns every telescope's card as plain text, with a form feed between them.
pub fn printout(schedule: Schedule) -> Text {
  claim every lane in 0..schedule.bookings.size { result.contains(page(schedule, lane)) }

  List.filled_by(schedule.bookings.size, lane => page(schedule, lane)).join("\x0c")
}

fn page(schedule: Schedule, lane: Size) -> Text {
  require lane < schedule.bookings.size

  claim result.contains(entries(schedule, lane).join(""))

  // **No silent zone.** A zone that doesn't fit the site is on every card.
  claim if warnings.for_zone(schedule) is some(warning) { result.contains(wrapped(warning, 0)) }

  top(schedule, lane)
    + entries(schedule, lane).join("")
    + ending(schedule.bookings[lane], schedule.night)
}

fn top(schedule: Schedule, lane: Size) -> Text {
  heading = "{title(schedule.plan.telescopes[lane])}\n{schedule.night.heading()}\n"
  warning = warnings.for_zone(schedule) else return heading
  heading + wrapped(warning, 0)
}

// The two names share the line, so that a long one doesn't push the other off it.
fn title(telescope: Telescope) -> Text {
  (name, volunteer) = (printable(telescope.name), printable(telescope.volunteer))
  if volunteer.is_empty() { return unicode.truncate(name, card_width) }

  room = card_width - unicode.display_width(" · ")
  first = unicode.truncate(name, max(room - unicode.display_width(volunteer), room / 2))
  "{first} · {unicode.truncate(volunteer, room - unicode.display_width(first))}"
}

fn entries(schedule: Schedule, lane: Size) -> List<Text> {
  require lane < schedule.bookings.size

  // **Every slot, in order.** There's one entry for each, and no other.
  claim result.size == schedule.plan.telescopes[lane].slots.size
  claim every row in 0..result.size { result[row] == entry(schedule, lane, row) }

  List.filled_by(schedule.bookings[lane].size, row => entry(schedule, lane, row))
}

fn entry(schedule: Schedule, lane: Size, row: Size) -> Text {
  require lane < schedule.bookings.size, row < schedule.bookings[lane].size

  // **No hidden warning.** The slot's line comes first, and each of its warnings is with it.
  claim result.starts_with(slot_line(schedule.bookings[lane][row], schedule.night))
  claim every warning in warnings.for_slot(schedule, lane, row) {
    result.contains(warning_lines(warning))
  }

  slot_line(schedule.bookings[lane][row], schedule.night)
    + warnings.for_slot(schedule, lane, row).map(warning_lines).join("")
}

fn warning_lines(warning: Warning) -> Text { wrapped("{warning}", margin_width) }

// The name gets whatever room the time and the direction leave.
fn slot_line(booking: Booking, night: Night) -> Text {
  // **Never cut.** Whatever the name, the line has the whole start and the whole direction then.
  claim result.starts_with("{night.clock(booking.start)} ")
  claim if booking.object is some(object) {
    result.ends_with(" {direction(object.position(night, booking.start))}\n")
  }

  start = night.clock(booking.start)
  object = booking.object else return "{start} break\n"
  way = direction(object.position(night, booking.start))
  room = card_width - unicode.display_width("{start}  {way}")
  "{start} {unicode.fit(printable(object.name), room)} {way}\n"
}

// Says where to point in few columns, as in "SW 215° 46° up" or "W 270° 12° below".
fn direction(position: Position) -> Text {
  height = position.height_degrees().abs()
  side = if position.height > 0 { "up" } else { "below" }
  "{position.compass_point().label} {position.bearing_degrees()}° {height}° {side}"
}

fn ending(bookings: [Booking], night: Night) -> Text {
  last = bookings.last() else return "Nothing is lined up yet.\n"
  "{night.clock(last.end)} pack up\n"
}

// Breaks the text into lines that fit the card, at spaces where it can.
fn wrapped(text: Str, indent: Size) -> Text {
  room = card_width - indent
  wrapping
    .at_spaces(printable(text), F64(room), word => F64(unicode.display_width(word)))
    .flat_map(line => pieces(line, room))
    .map(piece => "{" ".repeat(indent)}{piece}\n")
    .join("")
}

// Splits a word that's wider than the room, between its characters.
fn pieces(word: Str, room: Int) -> List<Text> {
  var done = List<Text>(), piece = "", used = 0
  for character in unicode.graphemes(word) {
    // Enough Hangul jamo in a row make one character that's wider than the card.
    shown = unicode.truncate(character, room)
    width = unicode.display_width(shown)
    if used + width > room {
      done.push(piece)
      (piece, used) = ("", 0)
    }

    piece += shown
    used += width
  }

  done + [piece]
}

// Text is measured only after this, since a control character's replacement takes a column.
fn printable(text: Str) -> Text { printf.replace_control_chars(text.trim()) }
