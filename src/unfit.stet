// Why a value can't be encoded in its field. A message follows the field's name.
pub table Unfit | message: Str {
  not_a_number  | "isn't a number"
  too_large     | "has too many digits before the point"
  too_precise   | "has too many digits after the point"
  wrong_sign    | "has a sign that the field can't hold"
  not_a_date    | "isn't a real date in the field's format"
  not_listed    | "isn't a placeholder that its date lists"
  not_edited    | "isn't a number as its picture prints one"
  too_long      | "is too long"
  not_ebcdic    | "has a character that isn't printable in EBCDIC"
  wrong_type    | "has the wrong type of JSON value"
  bad_hex       | "doesn't have two hex digits for each of its bytes"
}
