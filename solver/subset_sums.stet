// Lists what's left of a number after each way of subtracting some steps from it.

import big { Nat }
import ../arithmetic/naturals { subtract_mod }

// Returns `first` minus the sum of each subset of the steps, modulo the period, in ascending order.
pub fn subtract_subsets(first: Nat, steps: [Nat], period: Nat) -> List<Nat> {
  var found = [first].list()
  for step in steps {
    found.append(found.map(n => subtract_mod(n, step, period)))

    // The list is now three ascending runs, so this only has to merge them.
    found.sort_with((a, b) => a.compare(b) < 0)
  }

  found
}
