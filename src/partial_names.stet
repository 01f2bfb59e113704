// Finds the names whose alias is only partly written, such as REPORT~?.TXT, %CLIENT%~1.TXT and
// REPORT~1.*
part of mentions

// `has_number` says that it's only left open after its number, as REPORT~1.* is.
data Span { start: Int, end: Int, has_number: Bool = false }

// A name that has been read as far as its number, or a little further.
data Numbered { start: Int, marker: Int, dot: Int? = none }

// Rules out most lines at a glance.
fn Scanner.may_have_partial_name(self) -> Bool {
  marker = Char(@rule.marker_byte())
  var is_after_marker = false
  for at, c in @folded {
    if is_after_marker {
      if c is '?' | '*' or @folded[at - 1] == '.' and stand_in_starts.chars.has(c) { return true }
      is_after_marker = c is not '/' | '\\' | ' '
    }

    if c != marker { continue }
    is_after_marker = true
    if @folded.get(at + 1) is some(next) and stand_in_starts.chars.has(next) { return true }
    if @folded.get(at - 1) is some('?' | '*') or @follows_variable(at) { return true }
  }

  false
}

// Returns the names from left to right. After a separator, a name may have any kept punctuation.
// Elsewhere it begins with the last word that has a letter, as SMITH&~? does.
fn Scanner.partial_names(self) -> List<Span> {
  line = WrittenLine { scanner: self, closers: @closing_brackets() }
  var found = List<Span>(), at = 0, checked_to = 0
  var previous = Piece.boundary, previous_start = 0
  var is_in_path = false, word_start = 0, lettered_start: Int? = none, numbered: Numbered? = none
  while at < @folded.size {
    (piece, end) = line.piece_at(at)
    is_marker = at >= checked_to and @has_at(at, @rule.marker)
    has_digit = @folded.get(at + 1) is some('0'..='9')
    if is_marker
        and (previous.is_stand_in and has_digit
          or lettered_start is not none and line.piece_at(at + 1).0.is_stand_in) {
      checked_to = line.open_word_end(at + 1)
      if not @is_in_known_name(previous_start, checked_to) {
        add_name(edit found, Span { start: lettered_start else word_start, end: checked_to })
      }
    } else if is_marker and has_digit {
      // A marker and a number on their own, as in a version like ~1.2.*, are seldom a name.
      start = lettered_start else word_start
      if start < at or is_in_path or @is_in_known_name(at, at + 2) {
        numbered = Numbered { start, marker: at }
      }
    } else if numbered is some(name) and at >= checked_to and name.is_opened_by(piece, at) {
      checked_to = line.open_word_end(at)
      if not @is_in_known_name(name.marker, checked_to) {
        add_name(edit found, Span { start: name.start, end: checked_to, has_number: true })
      }
    }

    if numbered is some(name) { numbered = @read_on(name, piece, at) }
    match piece {
      :letter | :variable => lettered_start = word_start
      :wildcard | :joiner => {}
      :punctuation => if not is_in_path { word_start = end }
      :boundary => {
        is_in_path = @folded[at] is '/' | '\\'
        word_start = end
        lettered_start = none
      }
    }

    previous = piece
    previous_start = at
    at = end
  }

  found
}

// A name that's left open in several places is listed once, to its end.
fn add_name(edit found: List<Span>, name: Span) {
  if found.last()?.start == name.start { _ = found.pop() }
  found.push(name)
}

fn Numbered.is_opened_by(self, piece: Piece, at: Int) -> Bool {
  piece is :wildcard or piece is :variable and @dot == at - 1
}

// Returns none if the name ends before this piece. Only its extension may have punctuation.
fn Scanner.read_on(self, name: Numbered, piece: Piece, at: Int) -> Numbered? {
  dot = name.dot else {
    if not piece.is_in_word { return none }
    return if @has_at(at, ".") { Numbered { ..name, dot: at } } else { name }
  }

  is_in_extension = piece is :punctuation and at <= dot + @rule.extension_length
  if piece.is_in_word or is_in_extension { name } else { none }
}

// Returns true if a name that the tree or the table has is written over all of this.
fn Scanner.is_in_known_name(self, start: Int, end: Int) -> Bool {
  for at in max(0, end - @vocabulary.names.longest)..=start {
    is_mid_word = @is_letter_or_digit(at - 1)
      and not (@follows_option(at)
        or @follows_open_variable(at)
        or @has_at(at - own_folder.size, own_folder))
    if not is_mid_word and @known_end(@vocabulary.names, at) is some(known) and known >= end {
      return true
    }
  }

  false
}
