// The card that a volunteer holds: when to show each object, where to point and what comes next.
import printf
import ./bookings { Booking }
import ./schedule { Schedule }
import ./site { Night }
import ./sky { Position }
import ./warnings { Concern, Warning }

pub type Emphasis = heading | plain | warning(Concern)

// `times` goes in a margin, and is empty except on the first line of a slot.
pub data Line { times: Text = "", text: Text = "", emphasis: Emphasis = :plain }

pub const margin_width = 13

// Says where to point, as in "SW 215°, 46° up".
pub fn pointing(position: Position) -> Text {
  height = position.height_degrees()
  side = if position.height > 0 { "up" } else { "below the horizon" }
  "{position.compass_point().label} {position.bearing_degrees()}°, {height.abs()}° {side}"
}

pub fn title(schedule: Schedule, lane: Size) -> Text {
  telescope = schedule.plan.telescopes[lane]
  if telescope.volunteer.is_empty() {
    telescope.name
  } else {
    "{telescope.name} · {telescope.volunteer}"
  }
}

// Returns the card's slots, each followed by a blank line.
pub fn lines(schedule: Schedule, lane: Size) -> List<Line> {
  require lane < schedule.bookings.size

  // **No hidden warning.** Every slot is on the card, with its own warnings under its heading.
  claim every row in 0..schedule.bookings[lane].size {
    any at in 0..result.size {
      result[at] == heading(schedule.bookings[lane][row], schedule.night)
        and every index, warning in warnings.for_slot(schedule, lane, row) {
          result.get(at + 1 + index) == warning_line(warning)
        }
    }
  }

  count = schedule.bookings[lane].size
  if count == 0 { return [Line { text: "Nothing is lined up yet." }, Line {}] }

  var card = List<Line>()
  for row in 0..count { card.append(slot_lines(schedule, lane, row)) }
  card
}

fn slot_lines(schedule: Schedule, lane: Size, row: Size) -> List<Line> {
  require lane < schedule.bookings.size, row < schedule.bookings[lane].size

  // The warnings come straight after the heading.
  claim result.first() == heading(schedule.bookings[lane][row], schedule.night)
  claim every index, warning in warnings.for_slot(schedule, lane, row) {
    result.get(1 + index) == warning_line(warning)
  }

  (bookings, night) = (schedule.bookings[lane], schedule.night)
  var card: List<Line> = [heading(bookings[row], night)]
  card.append(warnings.for_slot(schedule, lane, row).map(warning_line))
  card.append(directions(bookings[row], night).map(text => Line { text }))
  card.push(Line { text: what_follows(bookings.get(row + 1), night) })
  card.push(Line {})
  card
}

fn heading(booking: Booking, night: Night) -> Line {
  Line {
    times: "{night.clock(booking.start)}-{night.clock(booking.end)}",
    text: if booking.object is some(object) {
      "{object.name} ({object.kind.name})"
    } else {
      "Break"
    },
    emphasis: :heading,
  }
}

fn warning_line(warning: Warning) -> Line {
  claim result.text == "{warning.concern.title}: {warning.detail}"

  Line { text: "{warning}", emphasis: :warning(warning.concern) }
}

fn directions(booking: Booking, night: Night) -> List<Text> {
  object = booking.object else return []
  first = pointing(object.position(night, booking.start))
  last = pointing(object.position(night, booking.end))
  var texts: List<Text> = [
    "Point {first}. By {night.clock(booking.end)}: {last}.",
    "RA {object.right_ascension}, Dec {object.declination}",
  ]

  if not object.note.is_empty() { texts.push(object.note) }
  texts
}

fn what_follows(next: Booking?, night: Night) -> Text {
  booking = next else return "Next: pack up."
  clock = night.clock(booking.start)
  object = booking.object else return "Next: a break at {clock}."
  "Next: {object.name} at {clock}, {pointing(object.position(night, booking.start))}."
}

// Returns every telescope's card as plain text. A form feed starts each on a page of its own.
pub fn printout(schedule: Schedule) -> Text {
  claim every lane in 0..schedule.bookings.size { result.contains(page(schedule, lane)) }

  List.filled_by(schedule.bookings.size, lane => page(schedule, lane)).join("\x0c")
}

fn page(schedule: Schedule, lane: Size) -> Text {
  require lane < schedule.bookings.size

  // No line of the card is left off the paper, even if it's the same as an earlier one.
  claim result.ends_with(lines(schedule, lane).map(printed).join(""))

  // **No silent zone.** A zone that doesn't fit the site is on every page.
  claim if warnings.for_zone(schedule) is some(warning) { result.contains(safe_to_print(warning)) }

  var top: List<Text> = [
    title(schedule, lane),
    "{schedule.plan.site.name} · {schedule.night.heading()}",
  ]
  if warnings.for_zone(schedule) is some(warning) { top.push(warning) }
  top.append(["Bearings are clockwise from true north. A fist at arm's length is about 10°.", ""])
  (top.map(text => safe_to_print(text)) + lines(schedule, lane).map(printed)).join("")
}

fn printed(line: Line) -> Text { safe_to_print(line.times.pad_end(margin_width) + line.text) }

fn safe_to_print(text: Str) -> Text { printf.replace_control_chars(text.trim_end()) + "\n" }
