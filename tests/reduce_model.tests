// A plain version of `reduce`, which tries every remainder, and the comparison with it.

import congruence { Solutions }
import ../test_helpers/sets { solved }
import ./model { Rule, combined_modulus, expect_set, members_below, search }
import ./printed_pieces { Piece, parse_pieces, print_pieces }

// Reduces the rules' solutions by the first modulus, that set by the second, and so on.
pub fn expect_reductions(rules: [Rule], moduli: [Int]) {
  var set = solved(rules.map(rule => rule.condition()))
  var modulus = combined_modulus(rules), members = search(rules)
  for m in moduli {
    // The solutions and their remainders both repeat by m times the old modulus.
    var is_left = List.filled(m, false)
    for x in members {
      for i in 0..m { is_left[(x + i * modulus) % m] = true }
    }

    reduced = set.reduce(m)
    expect_set(reduced, m, x => is_left[x.floor_mod(m)])
    expect_cut_down(set, reduced, m)
    (set, modulus, members) = (reduced, m, members_below(m, x => is_left[x]))
  }
}

fn expect_cut_down(set: Solutions, reduced: Solutions, m: Int) {
  expect reduced.range_count(0, reduced.period).to_u64() == u64(1 << "{reduced}".count(" or "))

  pieces =
    parse_pieces("{set}").map(piece => cut_piece(piece, m)).filter(piece => piece.modulus > 1)

  // README.md says how an idle "or" prints, and reduce.tests has examples.
  if pieces.any(piece => has_idle_or(piece)) { return }

  expect "{reduced}" == print_pieces(pieces)
}

fn cut_piece(piece: Piece, m: Int) -> Piece {
  modulus = m.gcd(piece.modulus)
  Piece { residues: piece.residues.map(residue => residue % modulus).sorted(), modulus }
}

// Whether it has an "or" that doesn't double the solutions in a smallest period.
fn has_idle_or(piece: Piece) -> Bool {
  piece.residues is [low, high] and 2 * (high - low) % piece.modulus == 0
}
