// Reads a line from the left as pieces, of which a variable is one. It's slower than reading paths,
// so it's only done where the line may have a partly written name, or one from another code page.
part of mentions

type WrittenLine {
  scanner: read Scanner,
  spellings: [Str],        // How each character was written, before its escape was undone.
  closers: Map<Int, Int>,  // Where each of its brackets closes.
}

fn WrittenLine.new(scanner: Scanner, spellings: [Str]) -> WrittenLine {
  WrittenLine { scanner, spellings, closers: scanner.closing_brackets() }
}

table PieceKind | is_in_word: Bool | is_stand_in: Bool {
  letter        | true             | false  // Or a digit.
  variable      | true             | true
  wildcard      | true             | true
  joiner        | true             | false  // Such as a dot or the marker.
  punctuation   | false            | false  // A short name may have it, but it's more often syntax.
  boundary      | false            | false
}

data Piece { kind: PieceKind, start: Int, end: Int }

// What comes before a line's first piece.
const line_start = Piece { kind: :boundary, start: 0, end: 0 }

// What a wildcard or a variable begins with.
pub const stand_in_starts = "?*%!$["

fn WrittenLine.piece_at(self, start: Int) -> Piece {
  if @scanner.has_at(start, own_folder) {
    return Piece { kind: :boundary, start, end: start + own_folder.size }
  }

  if @variable_end(start) is some(end) { return Piece { kind: :variable, start, end } }

  c = @scanner.folded.get(start) else return Piece { kind: :boundary, start, end: start }
  kind: PieceKind = if c is '?' | '*' {
    :wildcard
  } else if c is '-' | '.' | '$' | '_' or @scanner.has_at(start, @scanner.rule.marker) {
    :joiner
  } else if @scanner.is_letter_or_digit(start) {
    :letter
  } else if Int(c) > 127 or @scanner.rule.keeps(c) {
    :punctuation
  } else {
    :boundary
  }

  Piece { kind, start, end: start + 1 }
}

// Unlike `Scanner.plain_word_end`, this reads on through wildcards and whole variables. A full stop
// after a name isn't part of it.
fn WrittenLine.open_word_end(self, start: Int) -> Int {
  var at = start, end = start
  loop {
    piece = @piece_at(at)
    if not piece.kind.is_in_word { return end }
    if not @scanner.has_at(at, ".") { end = piece.end }
    at = piece.end
  }
}
