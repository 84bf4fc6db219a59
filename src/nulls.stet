// Finds the listed placeholders in a reading, which say less about a record than real values do.

import ./choice
import ./ebcdic
import ./layout { Item, Reading }

// Whether any date in this valid reading holds a placeholder. Of an overlay inside it, only the
// valid readings count.
pub fn has_any(reading: Reading, record: [u8], shift: Int) -> Bool {
  reading.lists_placeholders and is_any_null(reading.items, record, shift)
}

fn is_any_null(items: [Item], record: [u8], outer_shift: Int) -> Bool {
  for item in items {
    for occurrence in 0..item.count() {
      shift = outer_shift + occurrence * item.size
      is_found = match item.body {
        :field(kind) => kind.is_null_date(item.bytes(record, shift))
        :group(inner) => is_any_null(inner, record, shift)
        :overlay(overlay) => overlay.readings.any(
          each => has_any(each, record, shift) and choice.is_valid(each, record, shift)
        )
      }

      if is_found { return true }
    }
  }

  false
}

// A reading is *hollow* if each of its named fields holds a placeholder, but there's data in the
// bytes that it doesn't name. It's valid, though it explains none of that data.
pub fn is_hollow(reading: Reading, record: [u8], shift: Int) -> Bool {
  content_of(reading.items, record, shift) is :nulls_and_data
}

// Items have the last of these that any of them has.
type Content = only_nulls | nulls_and_data | values

fn content_of(items: [Item], record: [u8], outer_shift: Int) -> Content {
  var whole = Content.only_nulls
  for item in items {
    for occurrence in 0..item.count() {
      match occurrence_content(item, record, outer_shift + occurrence * item.size) {
        :only_nulls => {}
        :nulls_and_data => whole = :nulls_and_data
        :values => return :values
      }
    }
  }

  whole
}

fn occurrence_content(item: Item, record: [u8], shift: Int) -> Content {
  bytes = item.bytes(record, shift)
  match item.body {
    :field(:filler) if bytes.any(byte => byte != ebcdic.space and byte != 0) => :nulls_and_data
    :field(:filler) => :only_nulls
    :field(kind) => if kind.is_null_date(bytes) { :only_nulls } else { :values }
    :group(inner) => content_of(inner, record, shift)

    // As for validity, one reading is enough. A date is often redefined as its parts.
    :overlay(overlay) => {
      contents = overlay.readings.map(reading => content_of(reading.items, record, shift))
      contents.min_by(content => Int(content)) else panic("an overlay has a reading")
    }
  }
}
