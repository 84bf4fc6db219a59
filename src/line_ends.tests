type Piece = letter | accent | lf | cr | nel | mark

table text_of(piece: Piece) -> Str {
  :letter => "a"
  :accent => "é"
  :lf     => "\n"
  :cr     => "\r"
  :nel    => "\u{85}"
  :mark   => "\u{FEFF}"
}

test "the lines are the standard library's, once each line end is an LF" (pieces: List<Piece>) {
  text = pieces.map(piece => text_of(piece)).join("")
  plain = text.replace("\r\n", "\n").replace("\r", "\n")
  expect split(text) == plain.lines().map(line => line.bytes)
}

expect split("\u{FEFF}a\r\r\n\u{FEFF}b\n\rc").map(line => line.utf8_lossy())
  == ["a", "", "\u{FEFF}b", "", "c"]
