import random
import ../test_helpers/numbers { awkward, awkward_positive }

test "remainders agree with dividing by each modulus, for short and long numbers" (seed: Int) {
  var rng = random.new(seed)
  n = awkward(edit rng, 3 * short_bits / 64)
  moduli =
    List.filled_by(rng.below(60), i => awkward_positive(edit rng, if i == 20 { 70 } else { 3 }))
  expect remainders(n, moduli) == moduli.filter_map(modulus => n.div_rem(modulus)?.remainder)
}
