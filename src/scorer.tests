import random
import ./arrangement { Arrangement }
import ./samples { random_night }
import ./stretches { Trader, any_spot }

test "after any trades, the running score and breaches agree with judging the whole night" (
  seed: u32,
) {
  var rng = random.new(seed), trader = Trader()
  before = Schedule.of(random_night(3, 10, edit rng))
  var scorer = Scorer(before), all = to_stretches(before.plan.places(), before)
  scorer.update_all(all)

  for _ in 0..40 {
    from = any_spot(all, rng.below(all.size), edit rng)
    to = any_spot(all, rng.below(all.size), edit rng)
    if from.at == all[from.stretch].numbers.size { continue }
    if not trader.trade(edit all, scorer.slots, from, to, edit rng) { continue }

    for spot in trader.spots { scorer.update(all, all[spot.stretch].lane) }
    expect Arrangement.of(before, to_origins(all, before))?.score
      == if scorer.breaches == 0 { some(scorer.score) } else { none }
  }
}
