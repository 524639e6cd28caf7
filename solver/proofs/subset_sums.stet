// Why each step doubles the list in the right way.

part of subset_sums

proof fn matches_move(moved: [Nat], numbers: [Nat], step: Int, period: Nat, x: Int) {
  require moved.size == numbers.size
  require every i, n in numbers { is_residue(moved[i], n.value() - step, period) }
  decreases numbers.size
  claim matches(moved, x, period.value()) == matches(numbers, x + step, period.value())

  if numbers.size > 0 {
    last = numbers.size - 1
    (from, to) = (numbers[last].value(), moved[last].value())
    matches_move(moved[..last], numbers[..last], step, period, x)
    shifted(period.value(), x - to, x + step - from, 1, from - step - to)
  }
}

proof fn one_more_step(found: [Nat], before: [Nat], first: Int, steps: [Nat], period: Nat) {
  spec last = steps.size - 1

  require last >= 0, are_differences(before, first, steps[..last], period.value())
  require found.size == 2 * before.size, found[..before.size] == before
  require every i, n in before {
    is_residue(found[before.size + i], n.value() - steps[last].value(), period)
  }

  claim are_differences(found, first, steps, period.value())

  prove every x: Number {
    matches(found, x.value, period.value()) == ways(x.value - first, steps, period.value())
  } by {
    matches_move(found[before.size..], before, steps[last].value(), period, x.value)
  }
}

proof fn in_any_order(found: [Nat], unsorted: [Nat], first: Int, steps: [Nat], period: Int) {
  require is_permutation(found, unsorted), are_differences(unsorted, first, steps, period)
  claim are_differences(found, first, steps, period)
}
