// What `o` and `O` do: order lanes one at a time, and check what the search proposes.
import ./faults { Faults, fault_counts }
import ./lane_annealing
import ./pins { pins_hold }
import ./plan { Plan, differ_only_in_slots, have_same_slots }
import ./schedule { Schedule }

// Puts these lanes in their best order, one after another, and returns the order that each was
// given.
pub fn order_lanes(edit plan: Plan, lanes: [Size]) -> List<List<Size>> {
  claim have_same_slots(plan.telescopes, old plan.telescopes)
  claim differ_only_in_slots(plan, old plan)
  claim pins_hold(plan.telescopes, old plan.telescopes)

  // **Never worse,** over the whole night, taking the most serious kind of fault first.
  claim fault_counts(Schedule.of(plan)) <= fault_counts(Schedule.of(old plan))

  var before = copy plan.telescopes, orders = List<List<Size>>(), now = Schedule.of(copy plan)
  first_faults = Faults.of(now)
  for lane in lanes {
    order = lane_annealing.best_order(now, lane)
    plan.reorder(lane, order)
    orders.push(order)
    now = Schedule.of(copy plan)
  }

  if not pins.are_held(plan.telescopes, before) { panic("an order keeps each pin's start") }
  if Faults.of(now) > first_faults { panic("an order leaves the night no worse") }
  orders
}
