import random
import ./sky { Position }

fn read_skyline(typed: Str) -> Skyline {
  var form = Form.for_new_telescope()
  form.values[:name] = "Dob"
  form.values[:skyline] = typed
  form.read_telescope([]).skyline
}

test "however an obstacle is mistyped, the skyline is refused or still has it" {
  (from, to) = each(("60", "120"), ("60°", "120°"), ("60.5", "120.5"), ("NE", "SE"), ("ENE", "SE"))
  span = "{from}{each("-", "\u{2013}", " - ", " to ", "..", "/", " ")}{to}"
  oaks = each("oaks {span} 35", "oaks ({span}) 35", "oaks:{span}:35", "oaks all:35")
  skyline = read_skyline("{oaks}{each(", ", "; ", " ", " and ", "\n")}roof 200-220 10") catch _ {
    return
  }

  expect not skyline.is_cleared_by(Position { bearing: 9000, height: 3000 })
}

test "each height that's typed is an obstacle's, or else the skyline is refused" (seed: u32) {
  var rng = random.new(seed), typed = "", heights = List<Int>()
  for _ in 0..1 + rng.below(3) {
    name = ["", "oaks", "gym roof", "E wing", "to the left"][rng.below(5)]
    span = if rng.below(2) == 0 {
      ["60-120", "NW-NE", "all"][rng.below(3)]
    } else {
      ["", "east", "ENE-SSE", "east-southeast", "by the gate", "NE to SE"][rng.below(6)]
    }

    height = rng.below(91)
    unit = ["", "", "°", "deg", " degrees"][rng.below(5)]
    gap = [", ", "; ", ";", " ", " and ", ". ", " / ", "\n"][rng.below(8)]
    typed.add("{name} {span} {height}{unit}{gap}")
    heights.push(height)
  }

  skyline = read_skyline("{typed}library 250-300 20") catch _ { return }
  expect skyline.obstacles.map(obstacle => Int(obstacle.top)) == heights + [20]
}

test "an obstacle's name may have a direction in it, or a number that's spelled out" {
  name = each("oaks", "Bob's two oaks", "building seven", "E wing", "half-built café", "")
  expect read_skyline("{name} 60-120 35").obstacles.map(obstacle => obstacle.name) == [name]
}

test "a name with a digit in any script or a semicolon is refused, though a file may have it" {
  name = each("Bob's 2 oaks", "building 7", "I-25 bridge", "lot 3 lights", "oaks ３５", "oaks;elms")
  typed = "all 10, {name} 60-120 35"
  expect read_skyline(typed) fails Mistake { field: :skyline, .. }
  expect Skyline.read(typed)?.text() == typed
}
