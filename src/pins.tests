import ./skyline { Skyline }

fn lanes(slots: [List<Slot>]) -> List<Telescope> {
  slots.map(each => Telescope { name: "Dob", skyline: Skyline { obstacles: [] }, slots: each })
}

test "a pin is held only on its own telescope, at its own start" {
  (short, long) = (Slot { minutes: 10 }, Slot { minutes: 20 })
  pinned = Slot { ..short, is_pinned: true }
  before = lanes([[long, pinned, short, short], [long]])
  expect are_held(lanes([[short, short, pinned, long], [long]]), before)
  expect not are_held(lanes([[short, pinned, long, short], [long]]), before)
  expect not are_held(lanes([[long, short, pinned, short], [long]]), before)
  expect not are_held(lanes([[long, short, short], [long, pinned]]), before)
}
