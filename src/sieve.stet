// Finds the values that may be common in a field that has too many to count, in bounded memory and
// whatever their order. This is Misra and Gries's method.

import ./sites { Value }

// If a field has more values than this, only its common ones are codes. At most this many can be.
pub const max_codes = 256

pub fn is_common(count: Int, records: Int) -> Bool { count >= records.ceil_div(max_codes) }

// Room for `max_codes` values would do, but more soon gives away a field such as a serial number.
const capacity = 2 * max_codes

// In a *round*, a sieve that has more than `max_codes` values forgets one record of each. So there
// are fewer rounds than a common value has records, and no such value is lost.
pub type Sieve {
  counts: Map<Value, Int>,
  rounds: Int = 0,
  records_since_round: Int = 0,
  forgotten_strays: Int = 0,
}

// Carries on from exact counts.
pub fn Sieve.new(take counts: Map<Value, Int>) -> Sieve {
  require counts.size < capacity

  Sieve { counts }
}

pub fn Sieve.add(edit self, value: Value) {
  @counts.increment(value)
  @records_since_round += 1

  // A field that never fills the sieve, such as a day of the year, needs rounds to show its strays.
  is_due = @counts.size > max_codes and @records_since_round >= capacity
  if @counts.size < capacity and not is_due { return }
  @rounds += 1
  @records_since_round = 0
  @forgotten_strays = @fewest_strays()
  @counts.retain((_, count) => count > 1)
  for _, edit count in @counts { count -= 1 }
}

// At least this many of the records so far have a value that won't turn out to be common.
pub fn Sieve.fewest_strays(self) -> Int { @forgotten_strays + max(@counts.size - max_codes, 0) }

// Returns every value that's common among the records, and perhaps some others.
pub fn Sieve.shortlist(self, records: Int) -> List<Value> {
  @counts.filter_map((value, count) => if is_common(count + @rounds, records) {
    value
  } else {
    none
  })
}
