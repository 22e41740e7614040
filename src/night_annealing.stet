// The search behind `P`, for a night that has too many arrangements to try them all. It works by
// simulated annealing, and only proposes an arrangement, which arrangement.stet checks.
import random
import ./arrangement { Score }
import ./cooling { Cooling }
import ./faults { Faults }
import ./scorer { Scorer }
import ./stretches { Spot, Stretch, Trader, any_spot }

// Each kind of fault weighs three times the next, and the least outweighs several changes of
// telescope. cooling.stet says why these aren't the weights for one lane.
fn weight(score: Score) -> F64 {
  Faults { hidden, clashing, bright_or_late, repeating } = score.faults
  faults = 27 * hidden + 9 * clashing + 3 * bright_or_late + repeating
  F64(30 * faults + 5 * score.transferred + score.retimed)
}

// Each round starts from the best arrangement so far. The second only tidies it.
table Round | cooling: Cooling | percent_of_work: Int {
  explore   | Cooling { first_temperature: 200.0, last_temperature: 0.5 } | 90
  tidy      | Cooling { first_temperature: 1.0, last_temperature: 0.2 } | 10
}

const temperatures_in_round = 100

// A fixed seed, and counting work in place of time, give the same result for the same plan.
const seed = 1

// Work is in the Scorer's units, of which 150 million take about a second.
const work_per_trade = 25

type NightSearch {
  scorer: Scorer,
  all: List<Stretch>,
  unpinned: List<Size>,
  best: List<Stretch>,
  fewest: Score,
  rng: random.Rng = random.new(seed),
  trader: Trader = Trader(),
  trades: Int = 0,
}

// Returns the best arrangement that it finds, which is `start` unless another is better.
pub fn improve(take scorer: Scorer, start: [Stretch], work: Int) -> List<Stretch> {
  scorer.update_all(start)
  unpinned = start.flat_map(stretch => stretch.numbers)
  if unpinned.is_empty() { return copy start }

  var search = NightSearch { fewest: scorer.score, scorer, all: [], unpinned, best: copy start }
  for round in Round.all { search.cool(round, work * round.percent_of_work / 100) }
  search.best
}

fn NightSearch.work_done(self) -> Int { @scorer.work + work_per_trade * @trades }

fn NightSearch.cool(edit self, round: Round, work: Int) {
  @all = copy @best
  @scorer.update_all(@all)
  began = @work_done()
  for step in 1..=temperatures_in_round {
    temperature = round.cooling.temperature(step, temperatures_in_round)
    while @work_done() - began < work * step / temperatures_in_round { @try_trade(temperature) }
  }
}

fn NightSearch.try_trade(edit self, temperature: F64) {
  @trades += 1
  number = @choose_slot()
  (from, to) = (@scorer.spot_of(number), @choose_spot(number))
  before = weight(@scorer.score)
  if not @trader.trade(edit @all, @scorer.slots, from, to, edit @rng) { return }

  @rescore()
  if @scorer.breaches == 0 {
    if @scorer.score < @fewest { (@best, @fewest) = (@all, @scorer.score) }
    if cooling.accepts(before, weight(@scorer.score), temperature, edit @rng) { return }
  }

  @trader.undo(edit @all, @scorer.slots)
  @rescore()
}

fn NightSearch.rescore(edit self) {
  for spot in @trader.spots { @scorer.update(@all, @all[spot.stretch].lane) }
}

// A slot that has a fault is about three times as likely as another.
fn NightSearch.choose_slot(edit self) -> Size {
  for _ in 0..2 {
    number = @unpinned[@rng.below(@unpinned.size)]
    if @scorer.has_fault(number) { return number }
  }

  @unpinned[@rng.below(@unpinned.size)]
}

// A slot is sometimes sent back to where it was, since chance would seldom undo a needless move.
fn NightSearch.choose_spot(edit self, number: Size) -> Spot {
  match @rng.below(100) {
    0..=14 => {
      (lane, minute) = @scorer.home_of(number)
      @spot_at(lane, minute)
    }
    15..=39 => any_spot(@all, @scorer.spot_of(number).stretch, edit @rng)
    else => any_spot(@all, @rng.below(@all.size), edit @rng)
  }
}

fn NightSearch.spot_at(self, lane: Size, minute: Int) -> Spot {
  stretch = @all.partition_point(each => (each.lane, each.start) <= (lane, minute)) - 1
  var end = @all[stretch].start
  for at, number in @all[stretch].numbers {
    end += @scorer.slots[number].minutes
    if end > minute { return Spot { stretch, at } }
  }

  Spot { stretch, at: @all[stretch].numbers.size }
}
