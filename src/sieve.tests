import random

test "a sieve keeps each common value, and never overstates the strays" (seed: u64) {
  var rng = random.new(seed)
  (usual, rare, percent_rare) = (1 + rng.below(300), 1 + rng.below(3000), rng.below(100))
  var values = List.filled_by(rng.below(4000), _ => {
    u64(if rng.below(100) < percent_rare { usual + rng.below(rare) } else { rng.below(usual) })
  })

  // Values that come first have the most rounds to last through.
  sorted = rng.below(values.size + 1)
  values[..sorted].sort()

  var sieve = Sieve.new(Map()), exact = Map<Value, Int>()
  for first in values {
    value = Value { first }
    sieve.add(value)
    exact.increment(value)
    expect sieve.counts.size < 512
  }

  exact.retain((_, count) => 256 * count >= values.size)
  shortlist = sieve.shortlist(values.size)
  expect exact.all((value, _) => shortlist.has(value))
  expect sieve.fewest_strays() <= values.count(first => not exact.has(Value { first }))
}

test "a serial number or a day of the year soon shows that a fifth of its records are strays" {
  period = each(366, 600, 1_000_000)
  var sieve = Sieve.new(Map())
  for i in 0..2000 { sieve.add(Value { first: u64(i % period) }) }
  expect sieve.fewest_strays() >= 400
}
