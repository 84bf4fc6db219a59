// Looks for placeholders in a whole reading, where placeholder.stet looks at one date. Only
// `analyze` asks, because a placeholder says less about a record than a real value does.

import ./choice
import ./ebcdic
import ./layout { Item, Reading }

// Whether any date in this valid reading holds a placeholder. Of an overlay inside it, only the
// valid readings count.
pub fn has_placeholder(reading: Reading, record: [u8], shift: Int) -> Bool {
  reading.lists_placeholders and is_placeholder_among(reading.items, record, shift)
}

fn is_placeholder_among(items: [Item], record: [u8], outer_shift: Int) -> Bool {
  for item in items {
    for occurrence in 0..item.count() {
      shift = outer_shift + occurrence * item.size
      is_found = match item.body {
        :field(kind) => kind.is_placeholder(item.bytes(record, shift))
        :group(inner) => is_placeholder_among(inner, record, shift)
        :overlay(overlay) => overlay.readings.any(
          each => has_placeholder(each, record, shift) and choice.is_valid(each, record, shift)
        )
      }

      if is_found { return true }
    }
  }

  false
}

// Whether each of the reading's named fields holds a placeholder, while there's data in the bytes
// that it doesn't name. Such a reading is valid, though it explains none of that data.
pub fn is_placeholders_beside_data(reading: Reading, record: [u8], shift: Int) -> Bool {
  content_of(reading.items, record, shift) is :placeholders_beside_data
}

type Content =
  | only_placeholders         // Any fillers are blank.
  | placeholders_beside_data  // Some filler isn't.
  | real_values               // Some named field isn't a placeholder.

fn content_of(items: [Item], record: [u8], outer_shift: Int) -> Content {
  var whole = Content.only_placeholders
  for item in items {
    for occurrence in 0..item.count() {
      match occurrence_content(item, record, outer_shift + occurrence * item.size) {
        :only_placeholders => {}
        :placeholders_beside_data => whole = :placeholders_beside_data
        :real_values => return :real_values
      }
    }
  }

  whole
}

fn occurrence_content(item: Item, record: [u8], shift: Int) -> Content {
  bytes = item.bytes(record, shift)
  match item.body {
    :field(:filler) if bytes.all(byte => byte == ebcdic.space or byte == 0) => :only_placeholders
    :field(:filler) => :placeholders_beside_data
    :field(kind) => if kind.is_placeholder(bytes) { :only_placeholders } else { :real_values }
    :group(inner) => content_of(inner, record, shift)
    :overlay(overlay) => overlay_content(overlay.readings, record, shift)
  }
}

// As for validity, one reading of placeholders is enough, since a date is often redefined as its
// parts. There's data beside them only if there is in each such reading.
fn overlay_content(readings: [Reading], record: [u8], shift: Int) -> Content {
  var found = Content.real_values
  for reading in readings {
    match content_of(reading.items, record, shift) {
      :only_placeholders => return :only_placeholders
      :placeholders_beside_data => found = :placeholders_beside_data
      :real_values => {}
    }
  }

  found
}
