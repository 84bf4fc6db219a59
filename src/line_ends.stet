// Where the lines of a copybook or a selection table end.

const byte_order_mark: [u8; 3] = [0xEF, 0xBB, 0xBF]
const ends = ascii_set("\r\n")

// A line ends with LF, CRLF or CR, and the last needn't end at all. A byte order mark is dropped.
pub fn split(file: [u8]) -> List<[u8]> {
  var lines = List<[u8]>(), rest = file.strip_prefix(byte_order_mark) else file
  while rest.find_in(ends) is some(end) {
    lines.push(rest[..end])
    rest = rest[end..].strip_prefix("\r\n") else rest[end + 1..]
  }

  if not rest.is_empty() { lines.push(rest) }
  lines
}
