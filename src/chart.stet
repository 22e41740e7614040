// Draws a telescope's skyline as a panorama, with the path that an object takes across it.
import extra/tui { Frame, Style }
import ./bookings { Booking }
import ./site { Night }
import ./sky { Bearing, CompassPoint, Position, full_turn }
import ./skyline { Skyline }
import ./styles

const scale_columns = 4
const zenith = 9000
const eighths = [" ", "▁", "▂", "▃", "▄", "▅", "▆", "▇", "█"]

// The part of the frame that shows the sky, which is right of the scale and above the compass.
data Panorama { columns: Size, rows: Size, left_bearing: Bearing } where columns > 0 and rows > 0

fn Panorama.column_of(self, bearing: Int) -> Int {
  scale_columns + (bearing - @left_bearing).floor_mod(full_turn) * @columns / full_turn
}

fn Panorama.row_of(self, height: Int) -> Int { @rows - 1 - min(height * @rows / zenith, @rows - 1) }

pub fn draw(edit frame: Frame, trees: Skyline, night: Night, booking: Booking?) {
  if frame.columns <= scale_columns + 1 or frame.rows < 2 { return }

  // It faces the equator, where most objects cross from one side to the other.
  panorama = Panorama {
    columns: frame.columns - scale_columns - 1,
    rows: frame.rows - 1,
    left_bearing: if night.observer.latitude.arcseconds < 0 { full_turn / 2 } else { 0 },
  }

  draw_scales(edit frame, panorama)
  draw_skyline(edit frame, panorama, trees)
  if booking is some(selected) { draw_path(edit frame, panorama, trees, night, selected) }
}

fn draw_scales(edit frame: Frame, panorama: Panorama) {
  for degrees in [30, 60, 90] {
    row = panorama.row_of(degrees * sky.hundredths_per_degree - 1)
    frame.put(0, row, "{degrees}°", styles.muted)
  }

  frame.put(scale_columns, panorama.rows, "─".repeat(panorama.columns), styles.muted)
  for point in CompassPoint.all {
    column = panorama.column_of(point.degrees() * sky.hundredths_per_degree)
    frame.put(column, panorama.rows, point.label, styles.strong)
  }
}

fn draw_skyline(edit frame: Frame, panorama: Panorama, trees: Skyline) {
  // Each column shows the tallest obstacle in it, so that a narrow chimney isn't skipped.
  var tops = List.filled(frame.columns, 0)
  for bearing in 50..full_turn by sky.hundredths_per_degree {
    obstacle = trees.obstacle_at(Position { bearing, height: 0 }) else continue
    column = panorama.column_of(bearing)
    tops[column] = max(tops[column], obstacle.top)
  }

  for column, top in tops {
    filled = (top * panorama.rows * 8).ceil_div(90)
    for level in 0..filled.ceil_div(8) {
      frame.put(
        column,
        panorama.rows - 1 - level,
        eighths[min(filled - level * 8, 8)],
        styles.trees,
      )
    }
  }

  for obstacle in trees.obstacles {
    room = obstacle.width() * panorama.columns / 360
    middle =
      panorama.column_of((obstacle.from * 2 + obstacle.width()) * sky.hundredths_per_degree / 2)
    width = tui.display_width(obstacle.name)
    column =
      (middle - width / 2).clamp(scale_columns, max(frame.columns - 1 - width, scale_columns))
    if width <= room {
      frame.put(column, panorama.rows - 1, obstacle.name, styles.tree_names)
    }
  }
}

// Dots mark the whole night's path. Where the slot's own minutes share a cell, a hidden one wins.
fn draw_path(
  edit frame: Frame,
  panorama: Panorama,
  trees: Skyline,
  night: Night,
  booking: Booking,
) {
  object = booking.object else return
  for minute in 0..=night.length {
    position = object.position(night, minute)
    if trees.is_cleared_by(position) { plot(edit frame, panorama, position, "·", styles.plain) }
  }

  path = List.filled_by(
    booking.end - booking.start + 1,
    offset => object.position(night, booking.start + offset),
  )
  for position in path {
    if trees.is_cleared_by(position) { plot(edit frame, panorama, position, "●", styles.good) }
  }

  for position in path {
    if not trees.is_cleared_by(position) { plot(edit frame, panorama, position, "✗", styles.bad) }
  }
}

// What has set is drawn on the compass line.
fn plot(edit frame: Frame, panorama: Panorama, position: Position, mark: Str, style: Style) {
  row = if position.height > 0 { panorama.row_of(position.height) } else { panorama.rows }
  frame.put(panorama.column_of(position.bearing), row, mark, style)
}
