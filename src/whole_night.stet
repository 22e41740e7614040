// What `P` does: find the best arrangement of all the slots in all the lanes.
import ./arrangement { Arrangement, Score, is_sound }
import ./faults { Faults, fault_counts }
import ./night_annealing
import ./ordering
import ./plan { Place }
import ./schedule { Schedule }
import ./scorer { Scorer, to_origins, to_stretches }
import ./stretches { Stretch }

// Returns none if nothing better than the present one is found.
pub fn better_arrangement(before: Schedule) -> Arrangement? {
  claim if result is some(found) {
    is_sound(found, before) and fault_counts(found.schedule) < fault_counts(before)
  }

  ordered = checked(before, with_each_lane_ordered(before))
  searched = checked(before, search(before, ordered.origins))
  best = if searched.score < ordered.score { searched } else { ordered }
  if best.score.faults < Faults.of(before) { best } else { none }
}

fn checked(before: Schedule, origins: [List<Place>]) -> Arrangement {
  claim is_sound(result, before)

  Arrangement.of(before, origins) else panic("a search keeps every slot, and the limits")
}

// What `O` would make of the night.
fn with_each_lane_ordered(before: Schedule) -> List<List<Place>> {
  var plan = copy before.plan
  orders = ordering.order_lanes(edit plan, List.filled_by(plan.telescopes.size, lane => lane))
  List.filled_by(orders.size, lane => orders[lane].map(row => Place { lane, row }))
}

// Annealing gets about a second for 60 slots, and 4 for the largest night, since the screen waits.
const work_per_slot = 2_500_000
const most_work_to_anneal = 600_000_000

fn search(before: Schedule, start: [List<Place>]) -> List<List<Place>> {
  all = to_stretches(start, before)
  if is_small(all) { return to_origins(try_all(before, all), before) }

  work = min(work_per_slot * unpinned_count(all), most_work_to_anneal)
  to_origins(night_annealing.improve(Scorer(before), all, work), before)
}

fn unpinned_count(all: [Stretch]) -> Int { all.sum(stretch => stretch.numbers.size) }

// This takes in 3 telescopes with 7 slots, which have 181,440 arrangements.
const most_work_to_try_all = 5_000_000

// Whether there's time to try every arrangement. Each takes a look at every slot and stretch.
fn is_small(all: [Stretch]) -> Bool {
  var work = unpinned_count(all) + all.size
  for placed in 0..unpinned_count(all) {
    work *= all.size + placed
    if work > most_work_to_try_all { return false }
  }

  true
}

type Trial { scorer: Scorer, all: List<Stretch>, best: (Score, List<Stretch>)? = none }

fn try_all(before: Schedule, all: [Stretch]) -> List<Stretch> {
  var trial = Trial {
    scorer: Scorer(before),
    all: all.map(stretch => Stretch { ..stretch, numbers: [], length: 0 }),
  }

  trial.place(all.flat_map(stretch => stretch.numbers))
  (trial.best else panic("the present arrangement keeps the limits")).1
}

// Tries these slots at every position in every stretch.
fn Trial.place(edit self, numbers: [Size]) {
  number = numbers.first() else return @keep_if_best()
  minutes = @scorer.slots[number].minutes
  for stretch in 0..@all.size {
    if @all[stretch].length + minutes > @all[stretch].longest { continue }

    @all[stretch].length += minutes
    for at in 0..=@all[stretch].numbers.size {
      @all[stretch].numbers.insert(at, number)
      @place(numbers[1..])
      _ = @all[stretch].numbers.remove(at)
    }

    @all[stretch].length -= minutes
  }
}

fn Trial.keep_if_best(edit self) {
  if @all.any(stretch => stretch.excess() != 0) { return }

  @scorer.update_all(@all)
  if @scorer.breaches > 0 or (@best is some((fewest, _)) and fewest <= @scorer.score) { return }
  @best = (@scorer.score, @all)
}
