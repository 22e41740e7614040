test "a lane is cut at its pins, and joins up as it was" {
  (free, pinned) = (Slot { minutes: 10 }, Slot { minutes: 5, is_pinned: true })
  stretches = cut(0, [3, 2, 1, 0, 4], [free, pinned, pinned, free, free], 15, 2)
  expect stretches.map(each => (each.start, each.shortest, each.longest))
    == [(0, 10, 10), (15, 0, 0), (20, 5, 22)]
  expect join(stretches, 0) == [3, 2, 1, 0, 4]
}

test "a trade keeps every slot and every range, and can be undone" (seed: u32) {
  var rng = random.new(seed), trader = Trader()
  slots = List.filled_by(12, n => Slot { minutes: 1 + rng.below(6), is_pinned: n % 5 == 1 })
  var stretches =
    cut(0, [0, 1, 2, 3, 4, 5], slots, 0, 3) + cut(1, [6, 7, 8, 9, 10, 11], slots, 3, 0)
  for _ in 0..100 {
    before = copy stretches
    from = any_spot(stretches, rng.below(stretches.size), edit rng)
    to = any_spot(stretches, rng.below(stretches.size), edit rng)
    if from.at == stretches[from.stretch].numbers.size { continue }

    if not trader.trade(edit stretches, slots, from, to, edit rng) {
      expect stretches == before
    } else if rng.below(4) == 0 {
      trader.undo(edit stretches, slots)
      expect stretches == before
    }

    expect (join(stretches, 0) + join(stretches, 1)).sorted() == List.filled_by(12, n => n)
    for each in stretches {
      expect each.shortest <= each.numbers.sum(n => Int(slots[n].minutes)) <= each.longest
    }
  }
}
