// What the two searches by simulated annealing share. Each takes any step for the better, and
// sometimes one for the worse, which becomes rarer as it cools.
//
// To say how much worse a step is, each turns its score into one number, its weight. Weights only
// guide a search, which chooses its answer by the scores themselves. They aren't shared, because
// the two set faults against different costs: a change of row for a lane, and a change of telescope
// or of start for a night. Each set goes with its own search's temperatures, and changing either
// changes the arrangements that plans get.
import random

pub data Cooling { first_temperature: F64, last_temperature: F64 }

// It falls by the same factor at each step.
pub fn Cooling.temperature(self, step: Int, steps: Int) -> F64 {
  @first_temperature * (@last_temperature / @first_temperature).pow(F64(step) / F64(steps))
}

// Whether to take a step that changes the weight from `before` to `after`.
pub fn accepts(before: F64, after: F64, temperature: F64, edit rng: random.Rng) -> Bool {
  rng.float() < ((before - after) / temperature).exp()
}
