// Why a linear congruence leaves one class, and why classes can be merged a batch at a time.

part of classes

proof fn no_solution(a: Int, b: Int, m: Int, gcd: Int) {
  require divides(gcd, a), divides(gcd, m), not divides(gcd, b)
  claim solves(none, a, b, m)

  prove every x: Number { not divides(m, a * x.value - b) } by {
    transitive(gcd, m, a * x.value - b)
    combination(gcd, b, x.value, a, -1, a * x.value - b)
  }
}

proof fn one_class(class: Class, a: Int, b: Int, m: Int, gcd: Int, multiplier: Int, target: Int) {
  spec period = class.modulus.value()

  require is_bezout(a, m, gcd, multiplier), b == gcd * target, m == gcd * period
  require class.has(multiplier * target)

  claim solves(class, a, b, m)

  // With the gcd divided out, the multiplier is the coefficient's inverse.
  unit = cofactor(gcd, a)
  scaled(gcd, period, multiplier * unit - 1)
  prove multiplier * a - gcd == gcd * (multiplier * unit - 1)
  prove every x: Number { class.has(x.value) == divides(m, a * x.value - b) } by {
    (error, gap) = (unit * x.value - target, x.value - multiplier * target)
    scaled(gcd, period, error)
    combination(period, gap, multiplier, error, -x.value, multiplier * unit - 1)
    class.compare_members(x.value, multiplier * target)
  }
}

pub proof fn Class.compare_members(self, x: Int, y: Int) {
  claim if @has(y) { @has(x) == divides(@modulus.value(), x - y) }
  claim if divides(@modulus.value(), x - y) { @has(x) == @has(y) }
}

// Whether these are just the t for which `origin + t * stride` is in every class.
spec fn are_steps(steps: Class?, classes: [Class], origin: Int, stride: Int) -> Bool {
  opaque

  every t: Number {
    is_in(t.value, steps) == is_in_all(origin + t.value * stride, classes)
  }
}

proof fn steps_close_gap(steps: Class?, class: Class, origin: Int, stride: Int, gap: Int) {
  spec m = class.modulus.value()

  require solves(steps, stride, gap, m), divides(m, class.residue.value() - origin - gap)

  claim are_steps(steps, [class], origin, stride)
}

proof fn Class.same_step(
  self,
  t: Int,
  origin: Int,
  stride: Int,
  long_origin: Int,
  long_stride: Int,
  m: Int,
) {
  require divides(@modulus.value(), m),
    divides(m, long_origin - origin),
    divides(m, long_stride - stride)
  claim @has(long_origin + t * long_stride) == @has(origin + t * stride)
}

proof fn same_steps(
  classes: [Class],
  origin: Int,
  stride: Int,
  long_origin: Int,
  long_stride: Int,
) {
  spec moduli = classes.map(class => class.modulus)

  require divides(product_of(moduli), long_origin - origin),
    divides(product_of(moduli), long_stride - stride)

  claim every steps: Class? {
    if are_steps(steps, classes, origin, stride) {
      are_steps(steps, classes, long_origin, long_stride)
    }
  } by {
    prove every t: Number {
      is_in(t.value, steps) == is_in_all(long_origin + t.value * long_stride, classes)
    } by {
      prove every i, class in classes {
        class.has(long_origin + t.value * long_stride) == class.has(origin + t.value * stride)
      } by {
        divides_product(moduli, i)
      }
    }
  }
}

proof fn never_reached(class: Class, other: Class, origin: Int, stride: Int) {
  spec (residue, modulus) = (class.residue.value(), class.modulus.value())

  require are_steps(none, [other], origin, stride)
  require divides(other.modulus.value(), residue - origin),
    divides(other.modulus.value(), modulus - stride)

  claim every x: Number { not (class.has(x.value) and other.has(x.value)) } by {
    t = cofactor(modulus, x.value - residue)
    other.same_step(t, origin, stride, residue, modulus, other.modulus.value())
  }
}

proof fn no_steps(classes: [Class], end: Int, origin: Int, stride: Int) {
  require 0 <= end <= classes.size
  claim if are_steps(none, classes[..end], origin, stride) {
    are_steps(none, classes, origin, stride)
  }
}

// Whether `narrowed` is what `class.narrow(steps)` gives, or both are none.
spec fn is_narrowed(narrowed: Class?, class: Class, steps: Class?) -> Bool {
  opaque

  claim if narrowed is none and steps is none { result }

  inner = steps else return narrowed is none
  narrowed is some(found)
    and found.residue.value()
      == class.residue.value() + class.modulus.value() * inner.residue.value()
    and found.modulus.value() == class.modulus.value() * inner.modulus.value()
}

proof fn narrowed_members(narrowed: Class?, class: Class, steps: Class?, x: Int) {
  spec t = cofactor(class.modulus.value(), x - class.residue.value())

  require is_narrowed(narrowed, class, steps)

  claim is_in(x, narrowed) == (class.has(x) and is_in(t, steps))

  unfold is_narrowed(narrowed, class, steps)
  if narrowed is some(found) and steps is some(inner) {
    m = class.modulus.value()
    multiple(m, found.modulus.value(), inner.modulus.value())
    transitive(m, found.modulus.value(), x - found.residue.value())
    scaled(m, inner.modulus.value(), t - inner.residue.value())
  }
}

// The steps into the first classes, narrowed by the steps from there into the rest, suit them all.
proof fn steps_compose(
  left: Class,
  classes: [Class],
  middle: Int,
  origin: Int,
  stride: Int,
  next_origin: Int,
  next_stride: Int,
) {
  require 0 <= middle <= classes.size, are_steps(left, classes[..middle], origin, stride)
  require next_origin == origin + stride * left.residue.value(),
    next_stride == stride * left.modulus.value()
  claim every right: Class? {
    every both: Class? {
      if is_narrowed(both, left, right)
          and are_steps(right, classes[middle..], next_origin, next_stride) {
        are_steps(both, classes, origin, stride)
      }
    }
  } by {
    prove every t: Number {
      is_in(t.value, both) == is_in_all(origin + t.value * stride, classes)
    } by {
      narrowed_members(both, left, right, t.value)
    }
  }

  claim if are_steps(none, classes[middle..], next_origin, next_stride) {
    are_steps(none, classes, origin, stride)
  }
}

// An intersection's modulus is the least common multiple of its classes' moduli.
pub proof fn common_period(common: Class, classes: [Class]) {
  require every x: Number { is_in_all(x.value, classes) == common.has(x.value) }
  claim every n: Number {
    divides(common.modulus.value(), n.value)
      == every class in classes { divides(class.modulus.value(), n.value) }
  } by {
    (first, later) =
      (Number { value: common.residue.value() }, Number { value: common.residue.value() + n.value })
    prove is_in_all(first.value, classes)
    prove is_in_all(later.value, classes) == common.has(later.value)
    prove every class in classes {
      class.has(later.value) == divides(class.modulus.value(), n.value)
    }
  }
}

// Classes with coprime moduli always meet, and this is an integer that's in all of them.
pub spec fn common_member(classes: [Class]) -> Number {
  opaque

  require are_all_coprime(classes.map(class => class.modulus))
  claim is_in_all(result.value, classes)

  last = classes.last() else return Number { value: 0 }
  others = classes[..classes.size - 1]
  moduli = others.map(class => class.modulus)
  prove moduli == classes.map(class => class.modulus)[..others.size]
  earlier = common_member(others).value
  coprime_to_product(last.modulus.value(), moduli)
  x = with_remainders(earlier, product_of(moduli), last.residue.value(), last.modulus.value())
  prove every i, class in others { class.has(x) } by {
    divides_product(moduli, i)
    transitive(class.modulus.value(), product_of(moduli), x - earlier)
    class.compare_members(x, earlier)
  }

  Number { value: x }
}

pub proof fn coprime_to_intersection(n: Int, common: Class, classes: [Class]) {
  require every x: Number { is_in_all(x.value, classes) == common.has(x.value) }
  require every class in classes { are_coprime(n, class.modulus.value()) }
  claim are_coprime(n, common.modulus.value())

  moduli = classes.map(class => class.modulus)
  product = Number { value: product_of(moduli) }
  coprime_to_product(n, moduli)
  common_period(common, classes)
  prove every i, class in classes { divides(class.modulus.value(), product.value) } by {
    divides_product(moduli, i)
  }

  coprime_to_divisor(n, common.modulus.value(), product.value)
}
