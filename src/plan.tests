import ./angles { Declination, RightAscension }
import ./samples { hilltop, hilltop_json_with }
import ./skyline { Obstacle }

test "a plan reads back as it was saved" { expect Plan.from_json(hilltop().to_json()) == hilltop() }

test "a slot's object is found by its name, and a break has none" {
  plan = hilltop()
  slots = plan.telescopes[1].slots
  expect plan.object_in(slots[0])?.kind == :double
  expect plan.object_in(slots[3]) is none
}

test "a file that was edited wrongly is refused" {
  (before, after) = each(
    (`"object": "M15"`, `"object": "M16"`),
    ("M37", "M15"),
    (`"minutes": 15`, `"minutes": 0`),
    (`"volunteer"`, `"volunter"`),
    ("America/Denver", "Denver"),
    ("oaks 60-130 35", "oaks 35"),
    ("+41 16 09", "+91 16 09"),
  )

  expect Plan.from_json(hilltop_json_with(before, after)) fails json.Error { .. }
}

fn refusal(before: Str, after: Str) -> Text {
  _ = Plan.from_json(hilltop_json_with(before, after)) catch e { return "{e}" }
  "it was read"
}

test "a file that breaks one of a plan's rules is told which" {
  expect refusal("M37", "M15") == "two objects have the same name"
  expect refusal(`"object": "M15"`, `"object": "M16"`) == "a slot names an object that isn't listed"
  expect refusal(`"site"`, `"colour": 1, "site"`).contains("isn't known to this version")
}

// The program wrote this file. Organizers have ones like it, so don't change it to suit new code.
const first_saved: [u8] = embed "golden/first_saved.json"

test "a file that was saved earlier still means what it did" {
  plan = Plan.from_json(first_saved)
  expect plan.site.name == `Playa "Norte"` and plan.site.time_zone == "Atlantic/St_Helena"
  expect (plan.site.latitude.arcseconds, plan.site.longitude.arcseconds) == (-121_928, -1815)
  expect "{plan.site.date} {plan.site.opens} {plan.site.closes}" == "2027-06-05 19:05 00:30"
  expect plan.objects == [
    SkyObject {
      name: "Moon",
      kind: :moon,
      right_ascension: RightAscension { seconds: 20_117 },
      declination: Declination { arcseconds: -1408 },
      note: "Use the filter.",
    },
    SkyObject {
      name: "ω Cen",
      kind: :globular,
      right_ascension: RightAscension { seconds: 48_407 },
      declination: Declination { arcseconds: -170_926 },
    },
  ]

  obstacles: List<Obstacle> = [
    Obstacle { name: "", from: 0, to: 360, top: 10 },
    Obstacle { name: "gym roof", from: 315, to: 45, top: 25 },
    Obstacle { name: "", from: 270, to: 360, top: 5 },
  ]

  expect plan.telescopes == [
    Telescope {
      name: "Dob",
      volunteer: "Tomás",
      skyline: Skyline { obstacles },
      slots: [Slot { object: "ω Cen", minutes: 1440 }, Slot { minutes: 1 }],
    },
    Telescope { name: "Spare", skyline: Skyline { obstacles: [] } },
  ]
}

test "a plan is written as it was before" {
  expect Plan.from_json(first_saved).to_json() == first_saved
}

test "any names, notes and coordinates read back as they were saved" (
  object: SkyObject,
  name: Name,
  volunteer: Text,
  minutes: Minutes,
  is_pinned: Bool,
) {
  var plan = Plan.new(Site { ..hilltop().site, name: volunteer })
  plan.add_object(object)
  plan.add_telescope(Telescope { name, volunteer, skyline: Skyline.parse("all 0") })
  plan.insert_slot(Place { lane: 0, row: 0 }, Slot { object: object.name, minutes, is_pinned })
  expect Plan.from_json(plan.to_json()) == plan
}

test "a file's avoided kinds are read back, and an unknown one is refused" {
  plan = Plan.from_json(hilltop_json_with(`"Maya",`, `"Maya", "avoids": ["nebula", "comet"],`))
  expect Kind.all.filter(kind => plan.telescopes[0].does_avoid(kind)) == [:nebula, :comet]
  expect Plan.from_json(plan.to_json()) == plan
  expect refusal(`"Maya",`, `"Maya", "avoids": ["nebulas"],`).contains("avoids")
}
