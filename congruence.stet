// Solves systems of linear and quadratic congruences over integers of any size.

pub module
