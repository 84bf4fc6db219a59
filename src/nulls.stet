// Finds the listed placeholders in a reading, which say less about a record than real values do.

import ./choice
import ./layout { Item, Reading }

// Whether any date in this valid reading holds a placeholder. Of an overlay inside it, only the
// valid readings count.
pub fn has_any(reading: Reading, record: [u8], shift: Int) -> Bool {
  reading.lists_placeholders and is_any_null(reading.items, record, shift)
}

fn is_any_null(items: [Item], record: [u8], outer_shift: Int) -> Bool {
  for item in items {
    for occurrence in 0..item.count() {
      shift = outer_shift + occurrence * item.size
      is_found = match item.body {
        :field(kind) => kind.is_null_date(item.bytes(record, shift))
        :group(inner) => is_any_null(inner, record, shift)
        :overlay(overlay) => overlay.readings.any(
          each => has_any(each, record, shift) and choice.is_valid(each, record, shift)
        )
      }

      if is_found { return true }
    }
  }

  false
}
