// Five puzzles that use the package.

import big { Nat }
import congruence { Condition, factored, linear, quadratic, remainder, solve, square }

const shown_solutions = 4

fn show(title: Str, conditions: [Condition]) {
  Console.print(title)
  match solve(conditions) {
    :solutions(solutions) => {
      Console.print("  {solutions}")
      Console.print("  {solutions.count()} below {solutions.modulus}:")

      // A set can be far too large to list, so only ask for as many as are needed.
      var walk = solutions.walk()
      for _ in 0..shown_solutions { Console.print("    {walk.next() else break}") }
    }
    :conflict(positions) => {
      Console.print("  There's no solution, because these conflict:")
      for position in positions { Console.print("    {conditions[position]}") }
    }
  }
}

// The plain walk would give these in no useful order, so ask by size.
fn show_first_from_a_billion() {
  Console.print("The first number from a billion on whose square ends in the same 10 digits")
  :solutions(solutions) =
    solve([quadratic(1, -1, 0, factored([(2, 10), (5, 10)]))]) else panic("0 is a solution")
  (billion, trillion) = (1_000_000_000, 1_000_000_000_000)
  Console.print("  {solutions.next(billion)}")
  Console.print("  It's one of {solutions.range_count(billion, trillion)} from there to a trillion")
  endings = solutions.reduce(1000).range_walk(0, 1000).list()
  Console.print("  By 1000, such a number can leave {endings}")
}

fn main() {
  // The moduli of linear conditions can share factors, and don't have to be factored.
  var eggs = [2, 3, 4, 5, 6].map(group => remainder(1, group))
  eggs.push(remainder(0, 7))
  show("Eggs that leave one over in twos to sixes, and none in sevens", eggs)

  // A quadratic's modulus is given by its factors. This one is 10^20.
  last_twenty_digits = factored([(2, 20), (5, 20)])
  show("Numbers whose squares end in the same 20 digits", [quadratic(1, -1, 0, last_twenty_digits)])
  show_first_from_a_billion()

  zeros = [square(0, factored([(2, 40), (5, 40)])), linear(3, 1, Nat.from_u64(7).pow(2))]
  show("Numbers whose squares end in 40 zeros, and whose triples leave 1 by 49", zeros)

  clash = [square(2, factored([(7, 1)])), remainder(3, 10), remainder(5, 21)]
  show("Numbers whose squares leave 2 by 7, that end in 3, and that leave 5 by 21", clash)
}
