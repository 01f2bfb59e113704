// Finds the names whose alias is only partly written, such as REPORT~?.TXT, %CLIENT%~1.TXT and
// REPORT~1.*
//
// The line is read from the left, since only that tells the percent signs of %A%~1 and %A%out%~1
// apart.
part of mentions

// `has_number` says that it's only left open after its number, as REPORT~1.* is.
data Span { start: Int, end: Int, has_number: Bool = false }

// A name that has been read as far as its number, or a little further.
data Numbered { start: Int, marker: Int, dot: Int? = none }

table Piece   | is_in_word: Bool | is_stand_in: Bool {
  letter      | true             | false  // Or a digit.
  variable    | true             | true
  wildcard    | true             | true
  joiner      | true             | false  // Such as a dot or the marker.
  punctuation | false            | false  // A short name may have it, but it's more often syntax.
  boundary    | false            | false
}

// Rules out most lines at a glance.
fn Scanner.may_have_partial_name(self) -> Bool {
  marker = Char(@rule.marker_byte())
  var is_after_marker = false
  for at, c in @folded {
    if is_after_marker {
      if c is '?' | '*' or @folded[at - 1] == '.' and stand_in_starts.chars.has(c) { return true }
      is_after_marker = c is not '/' | '\\' | ' '
    }

    if c != marker { continue }
    is_after_marker = true
    if @folded.get(at + 1) is some(next) and stand_in_starts.chars.has(next) { return true }
    if @folded.get(at - 1) is some('?' | '*') or @follows_variable(at) { return true }
  }

  false
}

// What a wildcard or a variable begins with.
pub const stand_in_starts = "?*%!$["

// One line, with where each of its brackets closes.
type WrittenLine { scanner: read Scanner, closers: Map<Int, Int> }

// Returns the names from left to right. After a separator, a name may have any kept punctuation.
// Elsewhere it begins with the last word that has a letter, as SMITH&~? does.
fn Scanner.partial_names(self) -> List<Span> {
  line = WrittenLine { scanner: self, closers: @closing_brackets() }
  var found = List<Span>(), at = 0, checked_to = 0
  var previous = Piece.boundary, previous_start = 0
  var is_in_path = false, word_start = 0, lettered_start: Int? = none, numbered: Numbered? = none
  while at < @folded.size {
    (piece, end) = line.piece_at(at)
    is_marker = at >= checked_to and @has_at(at, @rule.marker)
    has_digit = @folded.get(at + 1) is some('0'..='9')
    if is_marker
        and (previous.is_stand_in and has_digit
          or lettered_start is not none and line.piece_at(at + 1).0.is_stand_in) {
      checked_to = line.word_end(at + 1)
      if not @is_in_known_name(previous_start, checked_to) {
        add_name(edit found, Span { start: lettered_start else word_start, end: checked_to })
      }
    } else if is_marker and has_digit {
      // A marker and a number on their own, as in a version like ~1.2.*, are seldom a name.
      start = lettered_start else word_start
      if start < at or is_in_path or @is_in_known_name(at, at + 2) {
        numbered = Numbered { start, marker: at }
      }
    } else if numbered is some(name) and at >= checked_to and name.is_opened_by(piece, at) {
      checked_to = line.word_end(at)
      if not @is_in_known_name(name.marker, checked_to) {
        add_name(edit found, Span { start: name.start, end: checked_to, has_number: true })
      }
    }

    if numbered is some(name) { numbered = @read_on(name, piece, at) }
    match piece {
      :letter | :variable => lettered_start = word_start
      :wildcard | :joiner => {}
      :punctuation => if not is_in_path { word_start = end }
      :boundary => {
        is_in_path = @folded[at] is '/' | '\\'
        word_start = end
        lettered_start = none
      }
    }

    previous = piece
    previous_start = at
    at = end
  }

  found
}

// A name that's left open in several places is listed once, to its end.
fn add_name(edit found: List<Span>, name: Span) {
  if found.last()?.start == name.start { _ = found.pop() }
  found.push(name)
}

fn Numbered.is_opened_by(self, piece: Piece, at: Int) -> Bool {
  piece is :wildcard or piece is :variable and @dot == at - 1
}

// Returns none if the name ends before this piece. Only its extension may have punctuation.
fn Scanner.read_on(self, name: Numbered, piece: Piece, at: Int) -> Numbered? {
  dot = name.dot else {
    if not piece.is_in_word { return none }
    return if @has_at(at, ".") { Numbered { ..name, dot: at } } else { name }
  }

  is_in_extension = piece is :punctuation and at <= dot + @rule.extension_length
  if piece.is_in_word or is_in_extension { name } else { none }
}

// Returns true if a name that the tree or the table has is written over all of this.
fn Scanner.is_in_known_name(self, start: Int, end: Int) -> Bool {
  for at in max(0, end - @vocabulary.names.longest)..=start {
    is_mid_word = @is_letter_or_digit(at - 1)
      and not (@follows_option(at)
        or @follows_open_variable(at)
        or @has_at(at - own_folder.size, own_folder))
    if not is_mid_word and @known_end(@vocabulary.names, at) is some(known) and known >= end {
      return true
    }
  }

  false
}

// Leaves out the brackets around a marker, which may hold a command with a path in it.
fn Scanner.closing_brackets(self) -> Map<Int, Int> {
  var closers = Map<Int, Int>(), open = List<Int>()
  for at, c in @folded {
    if c is '(' | '{' {
      open.push(at)
    } else if c is ')' | '}' {
      if open.pop() is some(opener) { closers[opener] = at }
    } else if @has_at(at, @rule.marker) and not @is_letter_or_digit(at) {
      open.clear()
    }
  }

  closers
}

// A full stop after a name isn't part of it.
fn WrittenLine.word_end(self, start: Int) -> Int {
  var at = start, end = start
  loop {
    (piece, next) = @piece_at(at)
    if not piece.is_in_word { return end }
    if not @scanner.has_at(at, ".") { end = next }
    at = next
  }
}

// Also returns where the piece ends.
fn WrittenLine.piece_at(self, at: Int) -> (Piece, Int) {
  if @scanner.has_at(at, own_folder) { return (:boundary, at + own_folder.size) }
  if @variable_end(at) is some(end) { return (:variable, end) }

  c = @scanner.folded.get(at) else return (:boundary, at)
  piece: Piece = if c is '?' | '*' {
    :wildcard
  } else if c is '-' | '.' | '$' | '_' or @scanner.has_at(at, @scanner.rule.marker) {
    :joiner
  } else if @scanner.is_letter_or_digit(at) {
    :letter
  } else if Int(c) > 127 or @scanner.rule.keeps(c) {
    :punctuation
  } else {
    :boundary
  }

  (piece, at + 1)
}

// Returns the end of a variable that begins here.
fn WrittenLine.variable_end(self, at: Int) -> Int? {
  match try @scanner.folded.get(at) {
    '%' => @scanner.percent_variables_end(at)
    '!' => try @scanner.closing_mark(at, '!') + 1
    '[' => try @scanner.closing_mark(at, ']') + 1
    '$' if @closers.get(at + 1) is some(closer) => closer + 1
    '$' if @scanner.is_letter_or_digit(at + 1) => {
      end = @scanner.skip_word(at + 1)
      has_scope = @scanner.has_at(end, ":") and @scanner.is_letter_or_digit(end + 1)
      if has_scope { @scanner.skip_word(end + 1) } else { end }
    }
    else => none
  }
}

// Two percent signs have been unescaped to one, but in %A%%B% they close one variable and open the
// next. Those are read together. In %%a%%b each pair opens one, and in %%a%% the second closes it.
fn Scanner.percent_variables_end(self, start: Int) -> Int? {
  var at = start
  while @closing_mark(at, '%') is some(closer) {
    is_doubled = @spellings[closer] == "%%"
    if at == start and @spellings[start] == "%%" {
      if is_doubled and not @is_letter_or_digit(closer + 1) { return closer + 1 }
      break
    }

    if not is_doubled { return closer + 1 }
    if @has_at(closer, own_folder) { return closer }
    at = closer
  }

  @argument_end(at) else if at > start { at + 1 } else { none }
}

// Returns where the variable that opens here is closed.
fn Scanner.closing_mark(self, opener: Int, mark: Char) -> Int? {
  if mark == '%' and @folded.get(opener + 1) is some('0'..='9') { return none }

  signs = if mark == ']' { "-." } else { "-.()[]%" }  // As in !NAMES[%i%]!
  var at = opener + 1
  while @folded.get(at) is some(c)
      and c != mark
      and (@is_letter_or_digit(at) or signs.chars.has(c)) {
    at += 1
  }

  if at == opener + 1 { return none }
  if mark != ']' and @has_at(at, ":") { at = try @value_edit_end(at, mark) }
  if @folded.get(at) == mark { at } else { none }
}

// A batch file can take part of a value, as in %NAME:~0,6%, or change it, as in %NAME: =%. Any
// other marker there is likelier to be an alias's.
fn Scanner.value_edit_end(self, colon: Int, mark: Char) -> Int? {
  is_slice = @has_at(colon, ":~")
  var at = if is_slice { colon + 2 } else { colon + 1 }
  while @folded.get(at) is some(c) and c != mark and not @has_at(at, @rule.marker) { at += 1 }
  if is_slice or @folded[colon..at].has('=') { at } else { none }
}

// Returns the end of a batch file's argument or loop variable: %1, %f, or either after %~dp.
fn Scanner.argument_end(self, percent: Int) -> Int? {
  var at = percent + 1
  if @has_at(at, "~") {
    at += 1
    while @folded.get(at) is some(c) and "FDPNXSATZ".chars.has(c) { at += 1 }
  }

  if @folded.get(at) is some('0'..='9' | 'A'..='Z') { return at + 1 }
  if at > percent + 2 { at } else { none }  // The last of the letters was the variable's own.
}

fn Scanner.skip_word(self, start: Int) -> Int {
  var at = start
  while @is_letter_or_digit(at) and @foreign_name_end(at) is none { at += 1 }
  at
}
