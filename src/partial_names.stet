// Finds the names whose alias is only partly written, such as REPORT~?.TXT, %CLIENT%~1.TXT and
// REPORT~1.*
part of mentions

data PartialName {
  start: Int,
  end: Int,
  spellings: [Str],          // How each character of its line was written.
  has_number: Bool = false,  // It's only left open after its number, as REPORT~1.* is.
}

// Returns the path that begins here and ends with this name, with its escapes left in.
fn PartialName.written_path(self, start: Int) -> Text { @spellings[start..@end].join("") }

// The word that has been read so far. After a separator, a name may have any kept punctuation.
// Elsewhere it begins with the last word that has a letter, as SMITH&~? does.
data Word { start: Int = 0, lettered_start: Int? = none, is_in_path: Bool = false }

// A name that has been read as far as its number, or a little further.
data Numbered { start: Int, marker: Int, dot: Int? = none }

// Rules out most lines at a glance.
fn Scanner.may_have_partial_name(self) -> Bool {
  marker = Char(@rule.marker_byte())
  var is_after_marker = false
  for at, c in @folded {
    if is_after_marker {
      if c is '?' | '*' or @folded[at - 1] == '.' and stand_in_starts.chars.has(c) { return true }
      is_after_marker = c is not '/' | '\\' | ' '
    }

    if c != marker { continue }
    is_after_marker = true
    if @folded.get(at + 1) is some(next) and stand_in_starts.chars.has(next) { return true }
    if @folded.get(at - 1) is some('?' | '*') or @follows_variable(at) { return true }
  }

  false
}

// Returns the names from left to right.
fn WrittenLine.partial_names(self) -> List<PartialName> {
  var found = List<PartialName>(), checked_to = 0
  var previous = line_start, word = Word {}, numbered: Numbered? = none
  while previous.end < @scanner.folded.size {
    piece = @piece_at(previous.end)
    if piece.start >= checked_to {
      if @is_marker_beside_stand_in(previous, word, piece.start) {
        checked_to = @open_word_end(piece.start + 1)
        name = PartialName { start: word.name_start(), end: checked_to, spellings: @spellings }
        @scanner.add_partial(edit found, name, previous.start)
      } else if @scanner.is_marker_before_digit(piece.start) {
        numbered = @scanner.numbered_at(word, piece.start) else numbered
      } else if numbered is some(so_far) and so_far.is_opened_by(piece) {
        checked_to = @open_word_end(piece.start)
        name = PartialName {
          start: so_far.start,
          end: checked_to,
          spellings: @spellings,
          has_number: true,
        }

        @scanner.add_partial(edit found, name, so_far.marker)
      }
    }

    if numbered is some(so_far) { numbered = @scanner.numbered_after(so_far, piece) }
    word = @scanner.word_after(word, piece)
    previous = piece
  }

  found
}

// A name isn't partly written if a known one is spelled that way, from `open_from` to its end. One
// that's left open in several places is listed once.
fn Scanner.add_partial(self, edit found: List<PartialName>, name: PartialName, open_from: Int) {
  from name

  if @is_in_known_name(open_from, name.end) { return }
  if found.last()?.start == name.start { _ = found.pop() }
  found.push(name)
}

// Returns true at the marker of %CLIENT%~1 or REPORT~?.
fn WrittenLine.is_marker_beside_stand_in(self, previous: Piece, word: Word, at: Int) -> Bool {
  @scanner.has_at(at, @scanner.rule.marker)
    and (previous.kind.is_stand_in and @scanner.is_marker_before_digit(at)
      or word.lettered_start is not none and @piece_at(at + 1).kind.is_stand_in)
}

fn Scanner.is_marker_before_digit(self, at: Int) -> Bool {
  @folded.get(at + 1) is some('0'..='9') and @has_at(at, @rule.marker)
}

fn Word.name_start(self) -> Int { @lettered_start else @start }

fn Scanner.word_after(self, word: Word, piece: Piece) -> Word {
  match piece.kind {
    :letter | :variable => Word { ..word, lettered_start: word.start }
    :wildcard | :joiner => word
    :punctuation => if word.is_in_path { word } else { Word { ..word, start: piece.end } }
    :boundary => Word { start: piece.end, is_in_path: @folded[piece.start] is '/' | '\\' }
  }
}

// A marker and a number on their own, as in a version like ~1.2.*, are seldom a name.
fn Scanner.numbered_at(self, word: Word, marker: Int) -> Numbered? {
  start = word.name_start()
  is_name = start < marker or word.is_in_path or @is_in_known_name(marker, marker + 2)
  if is_name { Numbered { start, marker } } else { none }
}

fn Numbered.is_opened_by(self, piece: Piece) -> Bool {
  piece.kind is :wildcard or piece.kind is :variable and @dot == piece.start - 1
}

// Returns none if the name ends before this piece. Only its extension may have punctuation.
fn Scanner.numbered_after(self, name: Numbered, piece: Piece) -> Numbered? {
  dot = name.dot else {
    if not piece.kind.is_in_word { return none }
    return if @has_at(piece.start, ".") { Numbered { ..name, dot: piece.start } } else { name }
  }

  is_in_extension = piece.kind is :punctuation and piece.start <= dot + @rule.extension_length
  if piece.kind.is_in_word or is_in_extension { name } else { none }
}

// Returns true if a name that the tree or the table has is written over all of this.
fn Scanner.is_in_known_name(self, start: Int, end: Int) -> Bool {
  for at in max(0, end - @vocabulary.names.longest)..=start {
    is_mid_word = @is_letter_or_digit(at - 1)
      and not (@follows_option(at)
        or @follows_open_variable(at)
        or @has_at(at - own_folder.size, own_folder))
    if not is_mid_word and @known_end(@vocabulary.names, at) is some(known) and known >= end {
      return true
    }
  }

  false
}
