// Decides which reading of an overlay a record gets.

import ./field
import ./layout { Item, Overlay, Reading }

// Chooses `reading`, but leaves a record in doubt if it's also valid as one of those in `unless`.
// Each number, here and in a Choice, is a position among the overlay's readings.
pub data Rule { reading: Int, unless: List<Int> = [] }

pub type Choice =
  | by_rule(Int)
  | only_valid(Int)
  | conflict(Int)  // The rule names this reading, but it's invalid.
  | ambiguous
  | unreadable

pub fn Choice.chosen(self) -> Int? {
  match self {
    :by_rule(index) | :only_valid(index) => index
    :conflict(_) | :ambiguous | :unreadable => none
  }
}

// `rule` is what the selection table gives for this record, if it gives anything.
pub fn choose(overlay: Overlay, record: [u8], shift: Int, rule: read Rule?) -> Choice {
  // A reading with an invalid digit or sign is never chosen.
  claim if result.chosen() is some(index) {
    are_clean(overlay.readings[index].items, record, shift)
  }

  // A rule is followed exactly when its reading is valid, and none after its `unless` is.
  claim if rule is some(given) {
    if not are_sound(overlay.readings[given.reading].items, record, shift) {
      result == :conflict(given.reading)
    } else if is_any_sound(given.unless, overlay, record, shift) {
      result is :ambiguous
    } else {
      result == :by_rule(given.reading)
    }
  }

  // No other reading ever replaces a rule's own.
  claim if rule is some(given) and result.chosen() is some(index) { index == given.reading }

  // With no rule, a reading is chosen exactly when it's the only valid one.
  claim if rule is none {
    match overlay.readings.count(reading => are_sound(reading.items, record, shift)) {
      0 => result is :unreadable
      1 => result is :only_valid(index) and are_sound(overlay.readings[index].items, record, shift)
      else => result is :ambiguous
    }
  }

  if rule is some(given) {
    if not is_valid(overlay.readings[given.reading], record, shift) {
      return :conflict(given.reading)
    }

    has_rival = given.unless.any(rival => is_valid(overlay.readings[rival], record, shift))
    return if has_rival { :ambiguous } else { :by_rule(given.reading) }
  }

  var choice = Choice.unreadable
  for index, reading in overlay.readings {
    invariant overlay.readings[..index].count(each => are_sound(each.items, record, shift))
      == Int(choice is :only_valid(_))

    if not is_valid(reading, record, shift) { continue }
    if choice is :only_valid(_) { return :ambiguous }
    choice = :only_valid(index)
  }

  choice
}

// A reading is valid if each of its fields is, and each overlay inside it has a valid reading.
pub fn is_valid(reading: Reading, record: [u8], shift: Int) -> Bool {
  claim result == are_sound(reading.items, record, shift)

  are_valid(reading.items, record, shift)
}

fn are_valid(items: [Item], record: [u8], outer_shift: Int) -> Bool {
  claim result == are_sound(items, record, outer_shift)
  claim if result { are_clean(items, record, outer_shift) }

  for item in items {
    for occurrence in 0..item.count() {
      shift = outer_shift + occurrence * item.size
      is_fine = match item.body {
        :field(kind) => kind.is_valid(item.bytes(record, shift))
        :group(inner) => are_valid(inner, record, shift)
        :overlay(overlay) => overlay.readings.any(each => are_valid(each.items, record, shift))
      }

      prove is_fine == is_sound(item, record, shift)
      if not is_fine { return false }
    }
  }

  true
}

pub spec fn is_any_sound(readings: [Int], overlay: Overlay, record: [u8], shift: Int) -> Bool {
  any index in readings {
    0 <= index < overlay.readings.size and are_sound(overlay.readings[index].items, record, shift)
  }
}

// Every occurrence of every field holds a value. An inner overlay needs one such reading.
pub spec fn are_sound(items: [Item], record: [u8], shift: Int) -> Bool {
  every item in items {
    every occurrence in 0..(item.occurs else 1) {
      is_sound(item, record, shift + occurrence * item.size)
    }
  }
}

spec fn is_sound(item: Item, record: [u8], shift: Int) -> Bool {
  start = item.offset + shift
  match item.body {
    :field(kind) => 0 <= start <= record.size - item.size
      and field.holds_value(kind, record[start..start + item.size])
    :group(inner) => are_sound(inner, record, shift)
    :overlay(overlay) => any reading in overlay.readings { are_sound(reading.items, record, shift) }
  }
}

// No occurrence of any field has an invalid digit or sign. An inner overlay needs one such reading.
spec fn are_clean(items: [Item], record: [u8], shift: Int) -> Bool {
  every item in items {
    every occurrence in 0..(item.occurs else 1) {
      is_clean(item, record, shift + occurrence * item.size)
    }
  }
}

spec fn is_clean(item: Item, record: [u8], shift: Int) -> Bool {
  start = item.offset + shift
  match item.body {
    :field(kind) => 0 <= start <= record.size - item.size
      and not field.has_bad_digit_or_sign(kind, record[start..start + item.size])
    :group(inner) => are_clean(inner, record, shift)
    :overlay(overlay) => any reading in overlay.readings { are_clean(reading.items, record, shift) }
  }
}
