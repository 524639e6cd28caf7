# congruence

A Stet package that solves linear and quadratic congruences over integers of any size.
