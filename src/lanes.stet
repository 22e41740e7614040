// Draws the lanes side by side, scrolled to keep the cursor in sight.
import extra/tui { Frame, Style }
import ./cards
import ./plan { Place }
import ./schedule { Schedule }
import ./styles
import ./warnings

const narrowest_lane = 26
const widest_lane = 44

// A lane this wide has room for each slot's kind and length.
const roomy_lane = 38

// It goes before the time, so it never takes the place of a warning's mark.
pub const pin_mark = "@"

pub fn draw(edit frame: Frame, schedule: Schedule, cursor: Place) {
  count = schedule.bookings.size
  shown = min(count, max((frame.columns + 1) / (narrowest_lane + 1), 1))
  if shown == 0 {
    return frame.put(1, 1, "Press n to add a telescope.", styles.accent)
  }

  width = min((frame.columns + 1) / shown - 1, widest_lane)
  first = first_shown(cursor.lane, shown, count)
  for index in 0..shown {
    var column = Frame.new((width, frame.rows))
    draw_lane(edit column, schedule, first + index, cursor)
    frame.put_frame(index * (width + 1), 0, column)
  }

  if first > 0 { frame.put(0, 0, "‹", styles.accent) }
  if first + shown < count { frame.put(shown * (width + 1) - 2, 0, "›", styles.accent) }
}

// Scrolls so that the wanted item is as near the middle as it can be.
fn first_shown(wanted: Int, room: Int, count: Int) -> Size {
  max(min(wanted - room / 2, count - room), 0)
}

fn draw_lane(edit frame: Frame, schedule: Schedule, lane: Size, cursor: Place) {
  is_current = lane == cursor.lane
  heading = if is_current { styles.accent } else { styles.strong }
  frame.put(0, 0, fitted(" {cards.title(schedule, lane)}", frame.columns), Style {
    ..heading,
    underline: true,
  })

  count = schedule.bookings[lane].size
  if count == 0 {
    if is_current {
      frame.put(0, 1, fitted(" a adds an object", frame.columns), Style { reverse: true })
    }

    return
  }

  room = max(frame.rows - 2, 1)
  first = first_shown(cursor.row, room, count)
  end = min(first + room, count)
  for row in first..end {
    draw_slot(
      edit frame,
      1 + row - first,
      schedule,
      Place { lane, row },
      is_current and row == cursor.row,
    )
  }

  footer = if first == 0 and end == count {
    ending(schedule, lane)
  } else {
    "↑ {first} more, ↓ {count - end} more"
  }

  frame.put(1, 1 + end - first, footer, styles.muted)
}

fn ending(schedule: Schedule, lane: Size) -> Text {
  end = schedule.bookings[lane].last()?.end else 0
  spare = schedule.night.length - end
  clock = schedule.night.clock(end)
  if spare == 0 { return "{clock} ends on time" }
  "{clock} ends {spare.abs()}m {if spare > 0 { "early" } else { "late" }}"
}

fn draw_slot(edit frame: Frame, at: Int, schedule: Schedule, place: Place, is_selected: Bool) {
  booking = schedule.bookings[place.lane][place.row]
  concerns = warnings.concerns(schedule, place.lane, place.row)
  approval = if schedule.is_approved(place.lane, place.row) { "✓" } else { "" }
  marks =
    (approval + concerns.map(concern => copy concern.mark).join("")).char_list().first_items(2)
  pin = if schedule.plan.telescopes[place.lane].slots[place.row].is_pinned { pin_mark } else { " " }
  left =
    "{pin}{schedule.night.clock(booking.start)} {marks.map(mark => "{mark}").join("").pad_end(2)}"

  length = "{booking.end - booking.start}m"
  var name = "break", right = length, style = styles.muted
  if booking.object is some(object) {
    name = object.name
    right = "{object.position(schedule.night, booking.start).height_degrees()}°"
    if frame.columns >= roomy_lane {
      right = "{object.kind.name} {length.pad_start(4)} {right.pad_start(4)}"
    }

    style = if concerns.first() is some(worst) { styles.of_concern(worst) } else { styles.good }
  }

  room = max(frame.columns - tui.display_width(left) - tui.display_width(right) - 1, 0)
  frame.put(0, at, "{left}{fitted(name, room)} {right}", Style { ..style, reverse: is_selected })
}

// Cuts or pads the text to exactly this many columns.
fn fitted(text: Str, columns: Size) -> Text {
  cut = tui.truncate(text, columns)
  cut + " ".repeat(max(columns - tui.display_width(cut), 0))
}
