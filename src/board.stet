// The main screen: the lanes, and below them all about the selected slot.
import extra/term_ui as ui
import extra/tui { Run }
import ./cards
import ./chart
import ./faults { Faults }
import ./lanes
import ./plan { Place }
import ./planner { Direction, Planner }
import ./schedule { Schedule }
import ./styles
import ./warnings

// The details keep this height unless they need more, so that the screen doesn't jump.
const detail_rows = 4

// If the board has fewer rows than this, the lanes get the chart's room. The footer takes a row
// too, so the screen needs 21, or more while a long notice or NOT SAVED is shown.
const fewest_rows_for_chart = 20

pub fn show(planner: Planner) {
  (schedule, cursor) = (planner.schedule, planner.cursor)
  ui.with_size((_, rows) => {
    header(schedule)
    if warnings.for_zone(schedule) is some(warning) {
      ui.column(padding: (1, 0), () => ui.text(warning, style: styles.bad))
    }

    ui.canvas((edit frame) => lanes.draw(edit frame, schedule, cursor))
    if rows >= fewest_rows_for_chart and planner.selected_telescope() is some(telescope) {
      booking = schedule.bookings[cursor.lane].get(cursor.row)

      // The sky takes a multiple of three rows, which puts 30° and 60° at the top of a row.
      ui.canvas(height: :fixed((rows - 8) / 6 * 3 + 1), (edit frame) => {
        chart.draw(edit frame, telescope.skyline, schedule.night, booking)
      })
    }

    if planner.selected_slot() is not none { details(schedule, cursor) }
  })
}

fn header(schedule: Schedule) {
  ui.row(gap: 1, () => {
    ui.styled_text(
      [
        Run { text: " {schedule.plan.site.name}", style: styles.strong },
        Run { text: " · {schedule.night.heading()}" },
      ],
      wraps: false,
      width: :fill,
    )

    ui.styled_text(tally(schedule), wraps: false, width: :fit)
  })
}

// Counts every lane, so a fault that's scrolled out of sight still shows.
fn tally(schedule: Schedule) -> List<Run> {
  Faults { hidden, clashing, .. } = Faults.of(schedule)
  approved = schedule.approved_count()
  style = if hidden == 0 { styles.good } else { styles.bad }
  var runs: List<Run> = [Run { text: "{approved}/{approved + hidden} approved ", style }]
  if clashing > 0 {
    runs.push(Run { text: "{clashing} clashing ", style: styles.of_concern(:clash) })
  }

  runs
}

fn details(schedule: Schedule, place: Place) {
  (booking, night) = (schedule.bookings[place.lane][place.row], schedule.night)
  times =
    "{night.clock(booking.start)}-{night.clock(booking.end)} ({booking.end - booking.start} min)"
  var rows = List<Run>()
  if booking.object is some(object) {
    skyline = schedule.plan.telescopes[place.lane].skyline
    in_view = object.times_in_view(skyline, night)
    first = cards.pointing(object.position(night, booking.start))
    last = cards.pointing(object.position(night, booking.end))
    rows.push(Run { text: "{object.name} · {object.kind.name} · {times}", style: styles.strong })
    rows.push(Run { text: "{first} → {last} · in view here: {in_view}" })
  } else {
    rows.push(Run { text: "Break · {times}", style: styles.strong })
  }

  if schedule.is_approved(place.lane, place.row) {
    rows.push(Run {
      text: "✓ Approved: it clears this skyline at every minute",
      style: styles.good,
    })
  }

  for warning in warnings.for_slot(schedule, place.lane, place.row) {
    rows.push(Run {
      text: "{warning.concern.mark} {warning}",
      style: styles.of_concern(warning.concern),
    })
  }

  ui.column(height: :fixed(max(rows.size, detail_rows)), padding: (1, 0), () => {
    for row in rows { ui.label(row.text, style: row.style) }
  })
}

table MotionKeys | direction: Direction | arrow: tui.Key | letter: Char | capital: Char {
  up             | :up                  | :up            | 'k'          | 'K'
  down           | :down                | :down          | 'j'          | 'J'
  left           | :left                | :left          | 'h'          | 'H'
  right          | :right               | :right         | 'l'          | 'L'
}

pub fn handle_keys(edit planner: Planner) {
  for keys in MotionKeys.all {
    if ui.is_pressed(keys.arrow) or ui.is_pressed(:char(keys.letter)) {
      planner.move_cursor(keys.direction)
    }

    if ui.is_pressed(keys.arrow, mods: :shift) or ui.is_pressed(:char(keys.capital)) {
      planner.move_slot(keys.direction)
    }
  }

  if ui.is_pressed(:char('+')) or ui.is_pressed(:char('=')) { planner.lengthen_slot(5) }
  if ui.is_pressed(:char('-')) { planner.lengthen_slot(-5) }
  if ui.is_pressed(:char('.')) { planner.lengthen_slot(1) }
  if ui.is_pressed(:char(',')) { planner.lengthen_slot(-1) }
  if ui.is_pressed(:char('p')) { planner.toggle_pin() }
  if ui.is_pressed(:char('b')) { planner.add_slot(none) }
  if ui.is_pressed(:char('x')) or ui.is_pressed(:delete) { planner.remove_slot() }
  if ui.is_pressed(:char('u')) { planner.undo() }
  if ui.is_pressed(:char('r')) { planner.redo() }
}
