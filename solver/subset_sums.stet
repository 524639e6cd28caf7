// Lists what's left of a number after each way of subtracting some steps from it.

part proofs/subset_sums

import big { Nat }
import ../arithmetic/naturals { is_residue, subtract_mod }
import ../proofs/divisibility { Number, divides, shifted }

// How many subsets of the steps can be added to x to give a multiple of the period.
pub spec fn ways(x: Int, steps: [Nat], period: Int) -> Int {
  decreases steps.size

  step = steps.last() else return Int(divides(period, x))
  others = steps[..steps.size - 1]
  ways(x, others, period) + ways(x + step.value(), others, period)
}

// How many of the numbers leave the same residue as x.
pub spec fn matches(numbers: [Nat], x: Int, period: Int) -> Int {
  numbers.count(n => divides(period, x - n.value()))
}

// Whether these are `first` minus each subset of the steps, modulo the period.
pub spec fn are_differences(found: [Nat], first: Int, steps: [Nat], period: Int) -> Bool {
  every x: Number {
    matches(found, x.value, period) == ways(x.value - first, steps, period)
  }
}

pub spec fn are_sorted(numbers: [Nat]) -> Bool {
  every i in 0..numbers.size {
    every j in 0..i { numbers[j].value() <= numbers[i].value() }
  }
}

pub spec fn are_below(numbers: [Nat], period: Nat) -> Bool {
  every n in numbers { n.value() < period.value() }
}

// Returns `first` minus the sum of each subset of the steps, modulo the period, in ascending order.
pub fn subtract_subsets(first: Nat, steps: [Nat], period: Nat) -> List<Nat> {
  proved require first.value() < period.value() and are_below(steps, period)
  claim are_sorted(result) and are_below(result, period)
  claim are_differences(result, first.value(), steps, period.value())

  var found = [first].list()
  for i, step in steps {
    invariant are_sorted(found) and are_below(found, period)

    // It has one number for each subset of the steps so far.
    invariant are_differences(found, first.value(), steps[..i], period.value())

    spec before = found
    found.append(found.map(n => subtract_mod(n, step, period)))
    proof one_more_step(found, before, first.value(), steps[..i + 1], period)

    // The list is now three ascending runs, so this only has to merge them.
    spec unsorted = found
    found.sort_with((a, b) => a.compare(b) < 0)
    proof in_any_order(found, unsorted, first.value(), steps[..i + 1], period.value())
  }

  found
}
