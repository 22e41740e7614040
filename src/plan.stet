// All that the organizer has entered. A slot has a length and no time of its own, since its time
// follows from its place in the lane.
import json { Json }
import ./objects { Name, SkyObject }
import ./site { Site }
import ./skyline { Skyline }

// No slot is longer than a day.
pub type Minutes = Int where 1 <= it <= 1440

// A slot with no object is a break.
pub data Slot is Json { object: Name? = none, minutes: Minutes }

pub data Telescope is Json {
  name: Name,
  volunteer: Text = "",
  skyline: Skyline,
  slots: List<Slot> = [],
}

pub type Plan {
  pub readonly site: Site,
  pub readonly objects: List<SkyObject> = [],
  pub readonly telescopes: List<Telescope> = [],
}
  // allow(slow-guard): a club lists tens of objects, in a file of its own.
  claim every i in 0..@objects.size {
    every j in 0..i { @objects[i].name != @objects[j].name }
  },
    "two objects have the same name"

  // allow(slow-guard): a night has room for hundreds of slots at most.
  claim every telescope in @telescopes {
    every slot in telescope.slots { is_known(slot, @objects) }
  },
    "a slot names an object that isn't listed"

pub Plan is Json { is_saved = true }

pub fn is_known(slot: Slot, objects: [SkyObject]) -> Bool {
  slot.object is none or objects.any(object => slot.object == object.name)
}

pub fn Plan.new(take site: Site) -> Plan { Plan { site } }

// An unknown field is refused, because the next save would drop it.
pub fn Plan.from_json(bytes: [u8]) -> Plan { json.decode_saved<Plan>(bytes) }

pub fn Plan.to_json(self) -> Text { json.pretty(json.encode(self)) + "\n" }

// Returns none for a break.
pub fn Plan.object_in(self, slot: Slot) -> SkyObject? {
  claim if result is some(object) { slot.object == object.name and @objects.has(object) }
  claim if is_known(slot, @objects) { (result is none) == (slot.object is none) }

  @objects.first_where(object => slot.object == object.name)
}
