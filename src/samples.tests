// Plans for tests to start from, and ways to read back their files and cards.
import random
import system { FakeDisk }
import ./objects { Kind, Name, SkyObject }
import ./plan { Place, Plan, Slot, Telescope }
import ./schedule { Schedule }
import ./site { ClockTime, Site }
import ./skyline { Skyline }

pub const hilltop_json: [u8] = embed "../examples/hilltop.json"

// Three telescopes near Boulder, on 9 January 2027 from 18:15 to 20:45.
pub fn hilltop() -> Plan {
  Plan.from_json(hilltop_json) catch e { panic("{e}") }
}

// Returns the sample's file with one piece of its text changed.
pub fn hilltop_json_with(before: Str, after: Str) -> List<u8> {
  require hilltop_json.contains(before)

  hilltop_json.replace(before, after)
}

pub fn hilltop_with(before: Str, after: Str) -> Plan {
  Plan.from_json(hilltop_json_with(before, after))
}

pub fn schedule_with(before: Str, after: Str) -> Schedule {
  Schedule.of(hilltop_with(before, after))
}

// A disk with the sample in plan.json.
pub fn disk_with_plan() -> FakeDisk {
  var disk = FakeDisk.new()
  disk.files["plan.json"] = copy hilltop_json
  disk
}

// Four telescopes under tall trees show Andromeda and then M81, in a ten-minute party before
// sunset. So each lane's second slot has every warning that there is.
pub fn all_wrong() -> Plan {
  var plan = Plan.from_json(hilltop_json_with("18:15", "16:00").replace("20:45", "16:10")) catch e {
    panic("{e}")
  }

  for _ in 0..3 { plan.remove_telescope(0) }
  for lane, name in ["Ash", "Birch", "Cedar", "Dob"] {
    skyline = Skyline.read("oaks all 89") else panic("not a skyline")
    plan.add_telescope(Telescope { name, skyline })
    plan.insert_slot(Place { lane, row: 0 }, Slot { object: "Andromeda", minutes: 10 })
    plan.insert_slot(Place { lane, row: 1 }, Slot { object: "M81", minutes: 10 })
  }

  plan
}

// Adds a telescope whose lane is written as in "Saturn, @M15:20, -", where the second is pinned and
// lasts 20 minutes, and the third is a break. A slot lasts 15 minutes unless it says otherwise.
pub fn with_lane(take plan: Plan, telescope: Telescope, written: Str) -> Plan {
  lane = plan.telescopes.size
  plan.add_telescope(telescope)
  for row, part in written.split(',').filter(part => not part.is_blank()) {
    (name, minutes) = part.trim().trim_prefix("@").cut(':')
    plan.insert_slot(
      Place { lane, row },
      Slot {
        object: if name == "-" { none } else { Name.of(name) },
        minutes: (minutes else "15").to_int() else panic("not a length"),
        is_pinned: part.contains("@"),
      },
    )
  }

  plan
}

// The sample from 19:00 to 19:30, with these lanes in place of its own. `with_lane` says how
// they're written.
pub fn short_night(lanes: [Str] = ["Orion Nebula, Andromeda", "Saturn, Pleiades"]) -> Plan {
  var plan = hilltop()
  (opens, closes) = (ClockTime { hour: 19, minute: 0 }, ClockTime { hour: 19, minute: 30 })
  plan.set_site(Site { ..plan.site, opens, closes })
  for _ in 0..3 { plan.remove_telescope(0) }
  for lane, written in lanes { plan = with_lane(plan, hilltop().telescopes[lane], written) }
  plan
}

pub fn avoiding(take plan: Plan, lane: Size, take kinds: List<Kind>) -> Plan {
  plan.set_telescope(lane, Telescope { ..plan.telescopes[lane], avoids: kinds })
  plan
}

// A night of these many telescopes and slots, in which every limit and every fault is common. It
// may open in twilight, and its lanes end both before closing and after.
pub fn random_night(lanes: Size, slots: Size, edit rng: random.Rng) -> Plan {
  var plan = short_night([])
  plan.add_object(SkyObject { ..plan.objects[8], name: "M42", kind: :other })
  (hour, length) = (17 + rng.below(3), 12 * slots / lanes + rng.below(15))
  plan.set_site(Site {
    ..plan.site,
    opens: ClockTime { hour, minute: 30 },
    closes: ClockTime { hour: (hour + (30 + length) / 60) % 24, minute: (30 + length) % 60 },
  })

  for lane in 0..lanes {
    from = rng.below(360)
    plan.add_telescope(Telescope {
      name: "T{lane}",
      skyline: Skyline.parse("all 10, {from}-{(from + 150) % 360} {30 + rng.below(50)}"),
      avoids: rng.sample(Kind.all, rng.below(3)),
    })
  }

  for number in 0..slots {
    lane = if rng.below(4) == 0 { rng.below(lanes) } else { number % lanes }
    plan.insert_slot(
      Place { lane, row: 0 },
      Slot {
        object: plan.objects.get(rng.below(14))?.name,
        minutes: [5, 10, 10, 15, 15, 16, 20][rng.below(7)],
        is_pinned: rng.below(7) == 0,
      },
    )
  }

  plan
}

pub fn first_slot_minutes(file: [u8]?) -> Int {
  Plan.from_json(file else panic("the file is gone")).telescopes[0].slots[0].minutes
}

// Prints the full cards or the pocket ones, and returns each telescope's.
pub fn pages(printout: fn(Schedule) -> Text, plan: Plan) -> List<Text> {
  printout(Schedule.of(plan)).split('\x0c').map(page => copy page)
}
