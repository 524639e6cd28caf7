// Why counting positions is the same as counting distances.

part of spacing

pub proof fn Spacing.keeps_order(self, n: Int, end: Int) {
  claim (n < @members_below(end)) == (@member_at(n) < end)
}

pub proof fn Spacing.counts_each_member(self, x: Int) {
  claim @members_below(x + 1) == @members_below(x) + Int(@has(x))
  claim if @has(x) { @member_at(@members_below(x)) == x }
}

pub proof fn Spacing.counts_strides(self, end: Int) {
  require divides(@stride(), end)
  claim end == @stride() * @members_below(end)
}
