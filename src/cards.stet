// The card that a volunteer holds: when to show each object, where to point and what comes next.
import printf
import ./bookings { Booking }
import ./schedule { Schedule }
import ./site { Night }
import ./sky { Position }
import ./warnings { Concern }

pub type Emphasis = heading | plain | warning(Concern)

// `times` goes in a margin, and is empty except on the first line of a slot.
pub data Line { times: Text = "", text: Text = "", emphasis: Emphasis = :plain }

pub const margin_width = 13

// Says where to point, as in "SW 215°, 46° up".
pub fn pointing(position: Position) -> Text {
  height = position.height_degrees()
  side = if position.height > 0 { "up" } else { "below the horizon" }
  "{position.compass_point().label} {position.bearing_degrees()}°, {height.abs()}° {side}"
}

pub fn title(schedule: Schedule, lane: Size) -> Text {
  telescope = schedule.plan.telescopes[lane]
  if telescope.volunteer.is_empty() {
    telescope.name
  } else {
    "{telescope.name} · {telescope.volunteer}"
  }
}

// Returns the card's slots, each followed by a blank line.
pub fn lines(schedule: Schedule, lane: Size) -> List<Line> {
  (bookings, night) = (schedule.bookings[lane], schedule.night)
  if bookings.is_empty() { return [Line { text: "Nothing is lined up yet." }, Line {}] }

  var card = List<Line>()
  for row, booking in bookings {
    card.push(Line {
      times: "{night.clock(booking.start)}-{night.clock(booking.end)}",
      text: if booking.object is some(object) {
        "{object.name} ({object.kind.name})"
      } else {
        "Break"
      },
      emphasis: :heading,
    })

    for warning in warnings.for_slot(schedule, lane, row) {
      card.push(Line { text: "{warning}", emphasis: :warning(warning.concern) })
    }

    for text in directions(booking, night) { card.push(Line { text }) }
    card.push(Line { text: what_follows(bookings.get(row + 1), night) })
    card.push(Line {})
  }

  card
}

fn directions(booking: Booking, night: Night) -> List<Text> {
  object = booking.object else return []
  first = pointing(object.position(night, booking.start))
  last = pointing(object.position(night, booking.end))
  var texts: List<Text> = [
    "Point {first}. By {night.clock(booking.end)}: {last}.",
    "RA {object.right_ascension}, Dec {object.declination}",
  ]

  if not object.note.is_empty() { texts.push(object.note) }
  texts
}

fn what_follows(next: Booking?, night: Night) -> Text {
  booking = next else return "Next: pack up."
  clock = night.clock(booking.start)
  object = booking.object else return "Next: a break at {clock}."
  "Next: {object.name} at {clock}, {pointing(object.position(night, booking.start))}."
}

// Returns every telescope's card as plain text. A form feed starts each on a page of its own.
pub fn printout(schedule: Schedule) -> Text {
  var pages = List<Text>()
  for lane in 0..schedule.bookings.size {
    var page: List<Text> = [
      title(schedule, lane),
      "{schedule.plan.site.name} · {schedule.night.heading()}",
      "Bearings are clockwise from true north. A fist at arm's length is about 10°.",
      "",
    ]

    for line in lines(schedule, lane) { page.push(line.times.pad_end(margin_width) + line.text) }
    pages.push(page.map(text => printf.replace_control_chars(text.trim_end()) + "\n").join(""))
  }

  pages.join("\x0c")
}
