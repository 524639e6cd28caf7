// Residue classes for the solver's tests.

import ../solver/classes { Class }
import ./numbers { nat }

pub fn class_of(residue: Int, modulus: Int) -> Class {
  Class { residue: nat(residue), modulus: nat(modulus) }
}
