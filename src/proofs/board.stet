// Why ranking by cross-multiplied fractions gives a true order.
part of board

proof fn ranking_is_transitive(a: Odds, b: Odds, c: Odds) {
  require is_no_worse(a, b), is_no_worse(b, c)
  claim is_no_worse(a, c)

  (whole_a, whole_b) = (power(certain, a.depth), power(certain, b.depth))
  whole_c = power(certain, c.depth)
  fractions_chain(
    a.on_time.value(),
    whole_a,
    b.on_time.value(),
    whole_b,
    c.on_time.value(),
    whole_c,
  )
  fractions_chain(
    c.stranded.value(),
    whole_c,
    b.stranded.value(),
    whole_b,
    a.stranded.value(),
    whole_a,
  )
}

// If a/p >= b/q >= c/r, then a/p >= c/r, and they're only equal if all three are.
proof fn fractions_chain(a: Int, p: Int, b: Int, q: Int, c: Int, r: Int) {
  require p > 0, q > 0, r > 0
  claim if a * q >= b * p and b * r >= c * q {
    a * r >= c * p and (a * r == c * p) == (a * q == b * p and b * r == c * q)
  }

  // The outer gap is a sum of the two inner ones, each with a positive factor.
  prove (a * r - c * p) * q == (a * q - b * p) * r + (b * r - c * q) * p
}
