// Reads a line from the left as pieces, of which a variable is one. It's slower than reading paths,
// so it's only done where the line may have a partly written name, or one from another code page.
part of mentions

// One line, with where each of its brackets closes.
type WrittenLine { scanner: read Scanner, closers: Map<Int, Int> }

table Piece   | is_in_word: Bool | is_stand_in: Bool {
  letter      | true             | false  // Or a digit.
  variable    | true             | true
  wildcard    | true             | true
  joiner      | true             | false  // Such as a dot or the marker.
  punctuation | false            | false  // A short name may have it, but it's more often syntax.
  boundary    | false            | false
}

// What a wildcard or a variable begins with.
pub const stand_in_starts = "?*%!$["

// Also returns where the piece ends.
fn WrittenLine.piece_at(self, at: Int) -> (Piece, Int) {
  if @scanner.has_at(at, own_folder) { return (:boundary, at + own_folder.size) }
  if @variable_end(at) is some(end) { return (:variable, end) }

  c = @scanner.folded.get(at) else return (:boundary, at)
  piece: Piece = if c is '?' | '*' {
    :wildcard
  } else if c is '-' | '.' | '$' | '_' or @scanner.has_at(at, @scanner.rule.marker) {
    :joiner
  } else if @scanner.is_letter_or_digit(at) {
    :letter
  } else if Int(c) > 127 or @scanner.rule.keeps(c) {
    :punctuation
  } else {
    :boundary
  }

  (piece, at + 1)
}

// Unlike `Scanner.plain_word_end`, this reads on through wildcards and whole variables. A full stop
// after a name isn't part of it.
fn WrittenLine.open_word_end(self, start: Int) -> Int {
  var at = start, end = start
  loop {
    (piece, next) = @piece_at(at)
    if not piece.is_in_word { return end }
    if not @scanner.has_at(at, ".") { end = next }
    at = next
  }
}
