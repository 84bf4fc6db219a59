fn choice_for(copybook: Str, record: [u8], ruled: Int?, unless: [Int] = []) -> Choice {
  described = layout.parse(copybook)
  :overlay(overlay) = described.items[0].body else panic("the copybook has no overlay")
  rule = ruled.map(reading => Rule { reading, unless })
  choose(overlay, record, 0, rule)
}

const three_ways = "01 LETTERS PIC XX. 01 DIGITS PIC 99. 01 PACKED PIC S999 COMP-3."

test "without a rule, only a lone valid reading is chosen" {
  expect choice_for(three_ways, [0xC1, 0xC2], none) == :only_valid(0)
  expect choice_for(three_ways, [0x01, 0x2C], none) == :only_valid(2)
  expect choice_for(three_ways, [0xF1, 0xF2], none) == :ambiguous
  expect choice_for(three_ways, [0x40, 0x4C], none) == :ambiguous
  expect choice_for(three_ways, [0x01, 0x23], none) == :unreadable
}

test "a rule decides, unless its reading is invalid" {
  expect choice_for(three_ways, [0xF1, 0xF2], 1) == :by_rule(1)
  expect choice_for(three_ways, [0xC1, 0xC2], 1) == :conflict(1)
  expect choice_for(three_ways, [0x01, 0x23], 2) == :conflict(2)
}

test "a valid reading after `unless` turns a choice into a doubt, and a conflict stays one" {
  expect choice_for(three_ways, [0xC1, 0xC2], 0, [1, 2]) == :by_rule(0)
  expect choice_for(three_ways, [0xF1, 0xF2], 0, [1, 2]) == :ambiguous
  expect choice_for(three_ways, [0x40, 0x4C], 0, [1, 2]) == :ambiguous
  expect choice_for(three_ways, [0x40, 0x4C], 0, [1]) == :by_rule(0)
  expect choice_for(three_ways, [0x01, 0x2C], 0, [1, 2]) == :conflict(0)
}

test "every occurrence counts, and so does an overlay inside a reading" {
  nested = "01 A. 05 T OCCURS 2. 10 Z PIC 9. 10 P REDEFINES Z PIC S9 COMP-3. 01 B PIC XX."
  expect choice_for(nested, [0xF1, 0x1C], 0) == :by_rule(0)
  expect choice_for(nested, [0xF1, 0xC1], 0) == :conflict(0)
}
