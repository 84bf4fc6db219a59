// Shows a layout as a table, so that a person can check it against a dump.

import unicode
import ./decimal { Storage }
import ./field { Kind }
import ./layout { Item, Layout }

pub fn describe(layout: Layout) -> Text {
  var rows: List<List<Text>> = [["offset", "bytes", "name", "meaning"]]
  add_rows(edit rows, layout.items, "")
  table_text = unicode.format_table(rows, [:right, :right])
  "{table_text}\nA record has {Int(layout.record_size).with_noun("byte", "bytes")}.\n"
}

fn add_rows(edit rows: List<List<Text>>, items: [Item], indent: Str) {
  for item in items {
    meaning = match item.body {
      :field(kind) => describe_kind(kind)
      :group(_) => "group"
      :overlay(overlay) =>
        "overlay of " + Int(overlay.readings.size).with_noun("reading", "readings")
    }

    times = if item.occurs is some(count) { ", {count} times" } else { "" }
    rows.push(["{item.offset}", "{item.size}", indent + item.name, meaning + times])
    match item.body {
      :field(_) => {}
      :group(inner) => add_rows(edit rows, inner, "{indent}  ")
      :overlay(overlay) => for reading in overlay.readings {
        add_rows(edit rows, reading.items, "{indent}| ")
      }
    }
  }
}

fn describe_kind(kind: Kind) -> Text {
  match kind {
    :text => "text"
    :decimal(format, places) =>
      "{storage_name(format.storage)} {picture_of(format.is_signed, format.digits, places)}"
    :date(format, pattern, placeholders) => "{storage_name(format.storage)} date {pattern.letters}"
      + placeholders.map(each => " or {each.word}").join("")
    :edited(_, _) => "edited number"
    :binary(binary) => "binary {picture_of(binary.is_signed, binary.digits, binary.places)}"
    :opaque => "float or pointer"
    :filler => "filler"
  }
}

table storage_name(storage: Storage) -> Str {
  :packed            => "packed"
  :zoned             => "zoned"
  :zoned_leading     => "zoned, sign leading,"
  :separate_trailing => "zoned, sign trailing separate,"
  :separate_leading  => "zoned, sign leading separate,"
}

fn picture_of(is_signed: Bool, digits: Int, places: Int) -> Text {
  var picture = if is_signed { "S" } else { "" }
  if digits > places { picture.add("9({digits - places})") }
  if places > 0 { picture.add("V9({places})") }
  picture
}

test "a table of overlays" {
  text = "05 T OCCURS 2. 10 A PIC SV99 COMP. 10 B REDEFINES A PIC S9 LEADING."
  expect describe(layout.parse(text)) == """
    offset  bytes  name        meaning
         0      2  T           group, 2 times
         0      2    A         overlay of 2 readings
         0      2    | A       binary SV9(2)
         0      1    | B       zoned, sign leading, S9(1)
         1      1    | B~REST  filler

    A record has 4 bytes.

    """
}
