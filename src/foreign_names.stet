// Finds the short names that were written in another code page.
//
// Their bytes are read as Latin-1, so a letter can show as any sign or control character. Those
// only count as letters inside a name that they make into a short one, and elsewhere end a word.
part of mentions

data ForeignName { start: Int, end: Int }

// The letters that have been read so far, which a marker would make into a name.
data Stem { start: Int = 0, follows_variable: Bool = false }

// Returns true for a character beyond ASCII that isn't a letter.
fn Scanner.is_sign(self, at: Int) -> Bool {
  @folded.get(at) is some(c) and Int(c) > 127 and not unicode.is_letter(c)
}

// Curly quotes, dashes and the stops of Chinese and Japanese are no single byte's misreading.
fn Scanner.may_be_foreign_letter(self, at: Int) -> Bool {
  @is_sign(at) and Int(@folded[at]) is not 0x2000..=0x206f | 0x3000..=0x303f | 0xff00..=0xff65
}

// Rules out most lines that aren't ASCII at a glance.
fn Scanner.may_have_foreign_name(self) -> Bool {
  for at, c in @folded {
    if c is '%' | '$' or @is_sign(at) { return true }
  }

  false
}

// Returns the names that would otherwise be cut at a sign, or run into a variable such as %1.
fn WrittenLine.foreign_names(self) -> List<ForeignName> {
  var found = List<ForeignName>(), previous = line_start, stem = Stem {}
  while previous.end < @scanner.folded.size {
    piece = @piece_at(previous.end)
    if not @scanner.has_at(piece.start, @scanner.rule.marker) {
      stem = @scanner.stem_after(stem, previous, piece)
    } else if @short_name(stem.start, piece.start) is some(name)
        and @scanner.would_be_missed(name, stem) {
      found.push(name)
    }

    previous = piece
  }

  found
}

fn Scanner.stem_after(self, stem: Stem, previous: Piece, piece: Piece) -> Stem {
  match piece.kind {
    :punctuation if not @may_be_foreign_letter(piece.start) => stem
    :letter | :joiner | :punctuation => if @sets_apart(previous) {
      Stem { start: piece.start }
    } else {
      stem
    }
    :variable => Stem { start: @name_start_after(piece), follows_variable: true }
    :wildcard | :boundary => Stem { start: piece.end }
  }
}

// Returns true if a letter after this piece begins another name. A curly quote only sets apart what
// can stand as a name without it.
fn Scanner.sets_apart(self, piece: Piece) -> Bool {
  piece.kind is :punctuation
    and not @may_be_foreign_letter(piece.start)
    and not (@is_sign(piece.start) and @folded.get(piece.end) is some('-' | '$'))
}

// Nothing closes a variable like $base, so its letters beyond ASCII may be the next name's. But if
// the marker follows it, that name is partly written.
fn Scanner.name_start_after(self, variable: Piece) -> Int {
  (start, end) = (variable.start, variable.end)
  is_unclosed = @has_at(start, "$") and @is_letter_or_digit(end - 1)
  if not is_unclosed or @has_at(end, @rule.marker) { return end }
  start + (@folded[start..end].find_where(c => Int(c) > 127) else return end)
}

// Returns true if a plain word wouldn't begin and end where this name does.
fn Scanner.would_be_missed(self, name: ForeignName, stem: Stem) -> Bool {
  for at in name.start..name.end {
    if @is_sign(at) { return true }
  }

  // The M of %MY DIR%MÜLLER~1 only looks like a variable.
  is_whole_already = @has_at(name.start - 2, "%") and @is_alias(@text(name.start - 1, name.end))
  stem.follows_variable and not is_whole_already and not @text(name.start, name.end).is_ascii()
}

// Returns the numbered name that has its letters from `start` to `marker`. Signs after it are part
// of it if they fit. If a wildcard or a variable has the number's place, it ends with the marker.
fn WrittenLine.short_name(self, start: Int, marker: Int) -> ForeignName? {
  rule = @scanner.rule
  if not (0 < marker - start < rule.stem_length - 1) { return none }
  if @piece_at(marker + 1).kind.is_stand_in { return ForeignName { start, end: marker + 1 } }

  too_far = start + rule.stem_length + rule.extension_length + 2
  for has_signs in [true, false] {
    var at = marker, end = marker
    while at < too_far
        and (@scanner.is_word_char(at) or has_signs and @scanner.may_be_foreign_letter(at)) {
      at += 1
      if not @scanner.has_at(at - 1, ".") { end = at }
    }

    if rule.looks_numbered(@scanner.text(start, end)) { return ForeignName { start, end } }
  }

  none
}

// Returns the end of a name from another code page that begins here.
fn Scanner.foreign_name_end(self, at: Int) -> Int? {
  name = try @foreign_names.get(at)
  if name.start == at { name.end } else { none }
}

// From now on, these names' signs count as letters, and each name begins a word.
fn Scanner.add_foreign_names(edit self, names: [ForeignName]) {
  for name in names {
    for at in name.start..name.end { @foreign_names[at] = name }
  }
}
