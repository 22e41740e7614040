import ./samples { hilltop, hilltop_json_with }

test "a plan reads back as it was saved" { expect Plan.from_json(hilltop().to_json()) == hilltop() }

test "a slot's object is found by its name, and a break has none" {
  plan = hilltop()
  slots = plan.telescopes[1].slots
  expect plan.object_in(slots[0])?.kind == :double
  expect plan.object_in(slots[3]) is none
}

test "a file that was edited wrongly is refused" {
  (before, after) = each(
    (`"object": "M15"`, `"object": "M16"`),
    ("M37", "M15"),
    (`"minutes": 15`, `"minutes": 0`),
    (`"volunteer"`, `"volunter"`),
    ("America/Denver", "Denver"),
    ("oaks 60-130 35", "oaks 35"),
    ("+41 16 09", "+91 16 09"),
  )

  expect Plan.from_json(hilltop_json_with(before, after)) fails json.Error { .. }
}

fn refusal(before: Str, after: Str) -> Text {
  _ = Plan.from_json(hilltop_json_with(before, after)) catch e { return "{e}" }
  "it was read"
}

test "a file that breaks one of a plan's rules is told which" {
  expect refusal("M37", "M15") == "two objects have the same name"
  expect refusal(`"object": "M15"`, `"object": "M16"`) == "a slot names an object that isn't listed"
  expect refusal(`"site"`, `"colour": 1, "site"`).contains("isn't known to this version")
}
