// All that the organizer has entered. A slot has a length and no time of its own, since its time
// follows from its place in the lane.
import json { Json }
import ./objects { Kind, Name, SkyObject }
import ./site { Site }
import ./skyline { Skyline }

// No slot is longer than a day.
pub type Minutes = Int where 1 <= it <= 1440

// A slot with no object is a break. No search changes a pinned slot's telescope or start.
pub data Slot { object: Name? = none, minutes: Minutes, is_pinned: Bool = false }

pub Slot is Json {
  is_pinned as "pinned"
  omits_defaults = true
}

// A slot's lane and its row in that lane.
pub data Place { lane: Size, row: Size }

pub data Telescope is Json {
  name: Name,
  volunteer: Text = "",
  skyline: Skyline,
  // The kinds that planning the night won't move here. It's optional so that a file only has the
  // field where it's used.
  avoids: List<Kind>? = none,
  slots: List<Slot> = [],
}

pub fn Telescope.does_avoid(self, kind: Kind) -> Bool { @avoids is some(kinds) and kinds.has(kind) }

// Give these claims no message. With one, stet can't compare a changed Plan with the layout in
// saved/, so `from_json` puts them into words instead.
pub type Plan {
  pub readonly site: Site,
  pub readonly objects: List<SkyObject> = [],
  pub readonly telescopes: List<Telescope> = [],
}
  // allow(slow-guard): a club lists tens of objects, in a file of its own.
  claim every i in 0..@objects.size {
    every j in 0..i { @objects[i].name != @objects[j].name }
  }

  // allow(slow-guard): a night has room for hundreds of slots at most.
  claim every telescope in @telescopes {
    every slot in telescope.slots { is_known(slot, @objects) }
  }

pub Plan is Json { is_saved = true }

pub fn is_known(slot: Slot, objects: [SkyObject]) -> Bool {
  slot.object is none or objects.any(object => slot.object == object.name)
}

pub fn Plan.new(take site: Site) -> Plan { Plan { site } }

// An unknown field is refused, because the next save would drop it.
pub fn Plan.from_json(bytes: [u8]) -> Plan {
  json.decode_saved<Plan>(bytes) catch e {
    if e.path.is_empty() and broken_claim(bytes) is some(reason) { fail json.Error { ..e, reason } }
    fail e
  }
}

// The parts of a file that Plan's claims are about, read without testing those claims.
data Unchecked is Json { objects: List<SkyObject> = [], telescopes: List<Telescope> = [] }

fn broken_claim(bytes: [u8]) -> LogLine? {
  Unchecked { objects, telescopes } = json.decode<Unchecked>(bytes) catch _ { return none }
  if Set.of(objects.map(object => object.name)).size < objects.size {
    return "two objects have the same name"
  }

  if telescopes.any(telescope => telescope.slots.any(slot => not is_known(slot, objects))) {
    return "a slot names an object that isn't listed"
  }

  none
}

pub fn Plan.to_json(self) -> Text { json.pretty(json.encode(self)) + "\n" }

pub fn Plan.set_site(edit self, take entered: Site) { @site = entered }

// Adds a telescope with an empty lane.
pub fn Plan.add_telescope(edit self, entered: Telescope) {
  @telescopes.push(Telescope { ..entered, slots: [] })
}

// The lane keeps the slots that it has.
pub fn Plan.set_telescope(edit self, lane: Size, entered: Telescope) {
  require lane < @telescopes.size

  claim @telescopes == (old @telescopes).with_item_at(lane, Telescope {
    ..entered,
    slots: (old @telescopes)[lane].slots,
  })

  @telescopes[lane] = Telescope { ..entered, slots: copy @telescopes[lane].slots }
}

pub fn Plan.remove_telescope(edit self, lane: Size) {
  require lane < @telescopes.size

  _ = @telescopes.remove(lane)
}

pub fn Plan.add_object(edit self, take entered: SkyObject) {
  require @objects.all(object => object.name != entered.name)

  @objects.push(entered)
}

// The slots that show this object follow it to its new name.
pub fn Plan.set_object(edit self, index: Size, take entered: SkyObject) {
  require index < @objects.size
  require every other in 0..@objects.size { other == index or @objects[other].name != entered.name }

  claim @objects == (old @objects).with_item_at(index, old entered)
  claim have_same_setup(@telescopes, old @telescopes)
  claim every lane, telescope in old @telescopes {
    @telescopes[lane].slots.size == telescope.slots.size and every row, slot in telescope.slots {
      @telescopes[lane].slots[row].minutes == slot.minutes
        and @telescopes[lane].slots[row].is_pinned == slot.is_pinned
        and @telescopes[lane].slots[row].object
          == if slot.object == (old @objects)[index].name {
            some((old entered).name)
          } else {
            slot.object
          }
    }
  }

  old_name = copy @objects[index].name
  @telescopes = @telescopes.map(telescope => Telescope {
    ..telescope,
    slots: telescope.slots.map(slot => {
      if slot.object == old_name { Slot { ..slot, object: entered.name } } else { slot }
    }),
  })

  @objects[index] = entered
}

pub data StillLinedUp { telescope: Name }

pub fn Plan.remove_object(edit self, index: Size) {
  require index < @objects.size

  claim @telescopes == old @telescopes
  claim @objects == if succeeds { (old @objects).without(index) } else { old @objects }

  for telescope in @telescopes {
    if telescope.slots.any(slot => slot.object == @objects[index].name) {
      fail StillLinedUp { telescope: telescope.name }
    }
  }

  _ = @objects.remove(index)
}

// Returns none for a break.
pub fn Plan.object_in(self, slot: Slot) -> SkyObject? {
  claim if result is some(object) { slot.object == object.name and @objects.has(object) }
  claim if is_known(slot, @objects) { (result is none) == (slot.object is none) }

  @objects.first_where(object => slot.object == object.name)
}

pub fn Plan.slot_at(self, place: Place) -> Slot? {
  (try @telescopes.get(place.lane)).slots.get(place.row)
}

// How many slots like this one there are, in all the lanes.
pub spec fn copies(telescopes: [Telescope], slot: Slot) -> Int {
  telescopes.sum(telescope => telescope.slots.count(each => each == slot))
}

pub fn Plan.insert_slot(edit self, place: Place, take slot: Slot) {
  require place.lane < @telescopes.size, place.row <= @telescopes[place.lane].slots.size
  require is_known(slot, @objects)

  claim @slot_at(place) == old slot
  claim every lane, telescope in old @telescopes {
    slots_but(@telescopes, lane, place) == telescope.slots
  }

  @telescopes[place.lane].slots.insert(place.row, slot)
}

pub fn Plan.remove_slot(edit self, place: Place) {
  require place.lane < @telescopes.size, place.row < @telescopes[place.lane].slots.size

  _ = @telescopes[place.lane].slots.remove(place.row)
}

pub fn Plan.resize_slot(edit self, place: Place, minutes: Minutes) {
  require place.lane < @telescopes.size, place.row < @telescopes[place.lane].slots.size

  @telescopes[place.lane].slots[place.row].minutes = minutes
}

pub fn Plan.toggle_pin(edit self, place: Place) {
  require place.lane < @telescopes.size, place.row < @telescopes[place.lane].slots.size

  edit slot = @telescopes[place.lane].slots[place.row]
  slot.is_pinned = not slot.is_pinned
}

spec fn slots_but(telescopes: [Telescope], lane: Int, place: Place) -> [Slot] {
  telescope = telescopes.get(lane) else return []
  slots = telescope.slots
  if lane == place.lane and place.row < slots.size { slots.without(place.row) } else { slots }
}

pub spec fn differ_only_in_slots(after: Plan, before: Plan) -> Bool {
  after.site == before.site
    and after.objects == before.objects
    and have_same_setup(after.telescopes, before.telescopes)
}

spec fn have_same_setup(after: [Telescope], before: [Telescope]) -> Bool {
  after.size == before.size and every lane in 0..after.size {
    after[lane].name == before[lane].name
      and after[lane].volunteer == before[lane].volunteer
      and after[lane].skyline == before[lane].skyline
      and after[lane].avoids == before[lane].avoids
  }
}

// `to` is where the slot ends up, in its own lane or another.
pub fn Plan.move_slot(edit self, from: Place, to: Place) {
  require from.lane < @telescopes.size, from.row < @telescopes[from.lane].slots.size
  require to.lane < @telescopes.size
  require to.row < @telescopes[to.lane].slots.size + (if to.lane == from.lane { 0 } else { 1 })

  // **Nothing lost.** The slot arrives as it was, and no slot is lost, repeated or resized.
  claim @slot_at(to) == (old self).slot_at(from)
  claim every slot: Slot { copies(@telescopes, slot) == copies(old @telescopes, slot) }
  claim differ_only_in_slots(self, old self)

  // The other slots stay in their lanes, and in their order.
  claim every lane in 0..@telescopes.size {
    slots_but(@telescopes, lane, to) == slots_but(old @telescopes, lane, from)
  }

  moved = @telescopes[from.lane].slots.remove(from.row)
  @telescopes[to.lane].slots.insert(to.row, moved)
}

// `order` has each of the lane's rows once, in the order that their slots should now come.
pub fn Plan.reorder(edit self, lane: Size, order: [Size]) {
  require lane < @telescopes.size

  // **Nothing lost.** Whatever order is asked for, each lane has the slots that it had.
  claim have_same_slots(@telescopes, old @telescopes)
  claim differ_only_in_slots(self, old self)

  @telescopes[lane].slots = reordered(@telescopes[lane].slots, order)
}

pub spec fn have_same_slots(after: [Telescope], before: [Telescope]) -> Bool {
  after.size == before.size
    and every lane in 0..after.size { is_permutation(after[lane].slots, before[lane].slots) }
}

fn reordered(slots: [Slot], order: [Size]) -> List<Slot> {
  claim is_permutation(result, slots)

  var placed = copy slots, rows = List.filled_by(slots.size, row => row)
  for row, wanted in order {
    found = rows.find(wanted) else panic("an order has only the lane's rows")
    rows.swap(row, found)
    placed.swap(row, found)
  }

  placed
}

// The place of each slot, lane by lane.
pub fn Plan.places(self) -> List<List<Place>> {
  claim result.size == @telescopes.size
  claim every lane, telescope in @telescopes {
    result[lane].size == telescope.slots.size
      and every row in 0..telescope.slots.size { result[lane][row] == Place { lane, row } }
  }

  List.filled_by(@telescopes.size, lane => {
    List.filled_by(@telescopes[lane].slots.size, row => Place { lane, row })
  })
}

// **Nothing lost.** `origins` names each of the old places once, each slot is the one that was at
// its origin, and nothing else has changed.
pub spec fn is_rearranged(after: Plan, before: Plan, origins: [List<Place>]) -> Bool {
  differ_only_in_slots(after, before)
    and is_permutation(origins.flat_map(lane => lane), before.places().flat_map(lane => lane))
    and origins.size == after.telescopes.size
    and every lane, telescope in after.telescopes {
      origins[lane].size == telescope.slots.size
        and every row, slot in telescope.slots { before.slot_at(origins[lane][row]) == slot }
    }
}

// So there are as many of each slot as there were.
pub proof fn rearranging_keeps_slots(
  after: Plan,
  before: Plan,
  origins: [List<Place>],
  slot: Slot,
) {
  require is_rearranged(after, before, origins)

  claim copies(after.telescopes, slot) == copies(before.telescopes, slot)

  copies_by_place(after.telescopes, origins, before, slot)
  copies_by_place(before.telescopes, before.places(), before, slot)
}

proof fn copies_by_place(telescopes: [Telescope], places: [List<Place>], plan: Plan, slot: Slot) {
  require places.size == telescopes.size
  require every lane, telescope in telescopes {
    places[lane].size == telescope.slots.size
      and every row, each in telescope.slots { plan.slot_at(places[lane][row]) == each }
  }

  claim copies(telescopes, slot)
    == places.flat_map(lane => lane).sum(place => Int(plan.slot_at(place) == slot))
}

// Fills each lane with the slots from these places. Returns none unless each is named once.
pub fn Plan.rearranged(self, origins: [List<Place>]) -> Plan? {
  claim if result is some(after) { is_rearranged(after, self, origins) }

  named = origins.flat_map(lane => lane).sorted_by(place => (place.lane, place.row))
  if origins.size != @telescopes.size or named != @places().flat_map(lane => lane) { return none }

  telescopes = List.filled_by(origins.size, lane => Telescope {
    ..@telescopes[lane],
    slots: origins[lane].map(place => @telescopes[place.lane].slots[place.row]),
  })

  Plan { ..self, telescopes }
}
