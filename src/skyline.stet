// The trees and roofs around one telescope, written as in "all 10, oaks 60-120 35, roof W-N 25".
import unicode
import ./sky { CompassPoint, Position, full_turn, hundredths_per_degree }

// All are whole degrees. North is 0 where an obstacle begins, and 360 where it ends.
type LeftEdge = Int where 0 <= it < 360
type RightEdge = Int where 0 < it <= 360
type Top = Int where 0 <= it <= 90

// Hides the sky up to `top`, going clockwise from one bearing to the other. The name may be empty.
pub data Obstacle { name: Text, from: LeftEdge, to: RightEdge, top: Top } where from != to

pub data Skyline { obstacles: List<Obstacle> }

// A position is in view if it's above the horizon, and above or beside every obstacle.
pub spec fn is_in_view(skyline: Skyline, position: Position) -> Bool {
  position.height > 0 and every obstacle in skyline.obstacles {
    position.height > obstacle.top * 100 or is_beside(obstacle, position.bearing)
  }
}

// An obstacle's edges are part of it.
spec fn is_beside(obstacle: Obstacle, bearing: Int) -> Bool {
  if obstacle.from > obstacle.to { return obstacle.to * 100 < bearing < obstacle.from * 100 }
  if bearing == 0 { return obstacle.from != 0 and obstacle.to != 360 }
  bearing < obstacle.from * 100 or bearing > obstacle.to * 100
}

pub fn Obstacle.width(self) -> Int {
  (if @from < @to { @to } else { @to + 360 }) - @from
}

fn Obstacle.hides(self, position: Position) -> Bool {
  claim result == (position.height <= @top * 100 and not is_beside(self, position.bearing))

  past_left_edge = (position.bearing - @from * hundredths_per_degree).floor_mod(full_turn)
  past_left_edge <= @width() * hundredths_per_degree
    and position.height <= @top * hundredths_per_degree
}

pub fn Skyline.is_cleared_by(self, position: Position) -> Bool {
  claim result == is_in_view(self, position)

  position.height > 0 and not @obstacles.any(obstacle => obstacle.hides(position))
}

// Returns the tallest of the obstacles that hide this position.
pub fn Skyline.obstacle_at(self, position: Position) -> Obstacle? {
  @obstacles.filter(obstacle => obstacle.hides(position)).max_by(obstacle => obstacle.top)
}

// What a skyline's text may hold. A name is free text, so an obstacle that's mistyped can become
// part of the next one's name, and what it hides would then be approved. These refusals look for
// what it would leave there. The earliest that applies to any obstacle is the one that's given.
//
// The form makes them all. A file gets only the first, since plans that were saved before the
// others came in have to go on opening.
pub type Refusal =
  | bad_obstacle(text: Text)  // It can't be read, or a forgotten comma left a span in its name.
  | bearings_in_name(name: Text)  // They may be a span that's written another way.
  | digit_or_semicolon_in_name(name: Text)  // It may be a height, or stand for a comma.
  | empty  // If it was skipped by accident, all above the horizon would be approved.

// Reads a skyline that was typed in the form.
pub fn Skyline.parse_typed(text: Str) -> Skyline {
  typed = Skyline.parse(text) catch bad { fail Refusal.bad_obstacle(bad.text) }
  names = typed.obstacles.map(obstacle => obstacle.name)
  if names.first_where(name => has_two_bearings_in_a_row(name)) is some(odd) {
    fail Refusal.bearings_in_name(odd)
  }

  if names.first_where(name => has_digit_or_semicolon(name)) is some(odd) {
    fail Refusal.digit_or_semicolon_in_name(odd)
  }

  if names.is_empty() { fail Refusal.empty }
  typed
}

// However they're punctuated, as in "oaks NE to SE".
fn has_two_bearings_in_a_row(name: Str) -> Bool {
  var spaced = ""
  for char in name.lower_ascii().chars {
    is_in_word = unicode.is_letter(char) or char.is_digit() or char is '\'' | '’'
    spaced.push_char(if is_in_word { char } else { ' ' })
  }

  are_bearings = spaced.words()
    .filter(word => word != "to")
    .map(word => word == "all" or read_bearing(word) is not none)
  any at in 1..are_bearings.size { are_bearings[at - 1] and are_bearings[at] }
}

fn has_digit_or_semicolon(name: Str) -> Bool {
  name.char_list().any(char => unicode.is_digit(char) or char == ';')
}

pub data BadObstacle { text: Text }

// Reads a skyline as a file may have it.
pub fn Skyline.parse(text: Str) -> Skyline {
  var obstacles = List<Obstacle>()
  for part in text.split(',') {
    if part.is_blank() { continue }
    obstacles.push(read_obstacle(part) else fail BadObstacle { text: part.trim() })
  }

  Skyline { obstacles }
}

// Reads "NAME FROM-TO HEIGHT", where no word of the name is a span.
fn read_obstacle(text: Str) -> Obstacle? {
  var words = text.words().list()
  top = try Top.of(try (try words.pop()).trim_suffix("°").parse_digits(10))
  (from, to) = try read_span(try words.pop())
  if words.any(word => read_span(word) is not none) { return none }
  Obstacle { name: words.join(" "), from, to, top }
}

fn read_span(text: Str) -> (LeftEdge, RightEdge)? {
  if text.equals_no_case_ascii("all") { return (0, 360) }

  (left, some(right)) = text.cut('-') else return none
  (from, to) = (try read_bearing(left), try read_bearing(right))
  if from == to or (from, to) == (360, 0) { return none }
  (try LeftEdge.of(from % 360), try RightEdge.of(if to == 0 { 360 } else { to }))
}

fn read_bearing(text: Str) -> Int? {
  for point in CompassPoint.all {
    if text.equals_no_case_ascii(point.label) { return point.degrees() }
  }

  degrees = try text.trim_suffix("°").parse_digits(10)
  if degrees <= 360 { degrees } else { none }
}

fn Obstacle.text(self) -> Text {
  span = if @from == 0 and @to == 360 { "all" } else { "{@from}-{@to}" }
  if @name.is_empty() { "{span} {@top}" } else { "{@name} {span} {@top}" }
}

pub Skyline is Shown {
  fn text(self) -> Text { @obstacles.map(obstacle => obstacle.text()).join(", ") }
}

pub Skyline is FromText {
  misfit = "must be a skyline, such as all 10, oaks 60-120 35"

  fn read(text: Str) -> Skyline? {
    Skyline.parse(text) catch _ { return none }
  }
}
