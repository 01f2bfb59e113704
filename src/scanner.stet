// Reads the path that begins at some position in a line.
//
// Settings files have no common syntax, and names may hold spaces, commas and brackets. So a name
// is the longest one that the tree or the table knows, and otherwise a plain word or a short name.
part of mentions

// In a batch file, this stands for the file's own folder.
const own_folder = "%~DP0"

// One line. Folding keeps the number of characters, so the lists share their positions.
type Scanner {
  rule: read Rule,
  vocabulary: read Vocabulary,
  line: Size,
  chars: List<Char>,
  folded: List<Char>,
  // The key is the position of any of a name's characters.
  foreign_names: Map<Int, ForeignName> = Map(),
}

// A path from `start` to `end`. A second reading of the line can begin at each of its `overlaps`.
data Reading {
  start: Int,
  end: Int,
  reach: Int,  // Its last character, or the start of what follows a separator at its end.
  anchor: Anchor,
  names: List<Text>,
  overlaps: List<Int>,
}

fn Scanner.has_alias(self, reading: Reading) -> Bool {
  reading.names.any(name => @is_alias(name))
    or reading.names.size > 1 and reading.names[1..].any(name => @rule.looks_numbered(name))
}

// A server may be a variable, and so have no name, but the // of a comment has a space after it.
// Either kind of path may be glued to an option, as in -IC:\INCLUDE.
fn Scanner.has_drive_or_server(self, reading: Reading) -> Bool {
  if reading.anchor is :full {
    return not (reading.names.is_empty() and @is_gap(reading.end))
  }

  for at in reading.start..reading.end {
    if @is_drive(at) or @follows_option(at) and @skip_separators(at) >= at + 2 { return true }
  }

  false
}

// A bare marker and number, like a batch file's %~1, only counts here if something has that name.
fn Scanner.is_alias(self, name: Str) -> Bool {
  @vocabulary.has_alias(name)
    or @rule.looks_numbered(name) and name.find_last(@rule.marker_byte()) != 0
}

// Returns how a path that starts here is anchored, and where its names begin. A drive is a name.
fn Scanner.read_anchor(self, start: Int, edit names: List<Text>) -> (Anchor, Int) {
  if @has_at(start, own_folder) {
    return (:own_folder, @skip_separators(start + own_folder.size))
  }

  if @is_drive(start) {
    names.push(@text(start, start + 2))
    return (:full, @skip_separators(start + 2))
  }

  first_name = @skip_separators(start)
  if @follows_variable(start) { return (:variable, first_name) }
  if first_name == start + 1 { return (:unknown, first_name) }
  (if first_name == start { :relative } else { :full }, first_name)
}

// A known name may have a variable's mark in it, as $RECYCLE does.
fn Scanner.ends_in_variable(self, start: Int, end: Int) -> Bool {
  if not @follows_open_variable(end) { return false }
  name = @text(start, end)
  not (@is_alias(name) or @vocabulary.names.has(name) and @skip_back_over_word(end) > start)
}

// Reads names for as long as separators join them, leaving out any that runs past `stop`. What
// follows a variable is a path of its own.
fn Scanner.read_path(self, start: Int, stop: Int = Int.max_value()) -> Reading {
  var names = List<Text>(), overlaps = List<Int>()
  (anchor, first_name) = @read_anchor(start, edit names)
  var at = first_name, end = first_name
  while not @is_drive(at) {
    name_end = @cut_at_alias(at, @name_end(at), edit overlaps)
    if name_end == at or name_end > stop { break }
    if at < start + 2 < name_end and @hides_folder(at, start + 2) {
      overlaps.push_unique(start + 2)
    }

    names.push(@text(at, name_end))
    end = name_end
    if @ends_in_variable(at, end) or @skip_separators(end) == end { break }
    at = @skip_separators(end)
  }

  Reading { start, end, reach: max(at, end - 1), anchor, names, overlaps }
}

fn Scanner.name_end(self, start: Int) -> Int {
  known = @known_end(@vocabulary.names, start) else return @unknown_name_end(start)
  name = @text(start, known)
  is_marked_alias = name.contains(@rule.marker) and @vocabulary.has_alias(name)
  if is_marked_alias { known } else { max(known, @unknown_name_end(start)) }
}

// A name that isn't known is a plain word, or a numbered short name such as SMITH&~2. Outside a
// path, punctuation is more often syntax, so it only counts if the number would be left on its own.
// A percent sign never does, since batch files are full of names like out%~1.
fn Scanner.unknown_name_end(self, start: Int) -> Int {
  if @foreign_name_end(start) is some(end) { return max(end, @plain_word_end(start)) }

  word = @plain_word_end(start)
  is_in_path = @folded.get(start - 1) is some('/' | '\\')
  if not (is_in_path or @is_letter_or_digit(start)) { return word }

  for at in word..min(@folded.size, start + @rule.stem_length) {
    c = @folded[at]
    if c == '%' or not (Int(c) > 127 or @rule.keeps(c)) { break }
    if @has_at(at, @rule.marker) and (is_in_path or not @is_letter_or_digit(at - 1)) {
      end = @plain_word_end(at)
      if @rule.looks_numbered(@text(start, end)) { return end }
    }
  }

  word
}

// Returns the end of the longest entry that starts here and doesn't stop in mid-word.
fn Scanner.known_end(self, lexicon: Lexicon, start: Int) -> Int? {
  var name = "", longest: Int? = none
  for at in start..min(@folded.size, start + lexicon.longest) {
    if @folded[at] is '/' | '\\' { break }
    if longest is not none and @is_gap(at - 1) and @is_drive(at) { break }  // Another path begins.
    name.push_char(@folded[at])
    goes_on = @is_letter_or_digit(at + 1) or @has_at(at + 1, ".") and @is_letter_or_digit(at + 2)
    if not goes_on and lexicon.entries.has(name) { longest = at + 1 }
  }

  longest
}

// A plain word has letters, digits, markers and joiners, and stops at a wildcard or at most of a
// variable's marks. `WrittenLine.open_word_end` reads on through those.
fn Scanner.plain_word_end(self, start: Int) -> Int {
  var end = start
  while @is_word_char(end) and (end == start or @foreign_name_end(end) is none) { end += 1 }

  // A full stop after a name isn't part of it, but . and .. are names.
  var trimmed = end
  while trimmed > start and @folded[trimmed - 1] == '.' { trimmed -= 1 }
  if trimmed > start { trimmed } else { end }
}

// Returns where a name ends, which is early if a known alias begins inside it, as in -IINCLUD~1.
// But either could be meant if the name is an alias too, or the alias runs on past it or is also an
// ordinary name. Then the name stays whole, and the alias's start is added to `overlaps`.
fn Scanner.cut_at_alias(self, start: Int, end: Int, edit overlaps: List<Int>) -> Int {
  if not @may_hide_alias(start, end) { return end }
  for at in start + 1..end {
    alias_end = @inner_alias_end(start, end, at) else continue
    is_ambiguous = @is_alias(@text(start, end))
      or alias_end > end
      or @vocabulary.ordinary_names.has(fold(@text(at, alias_end)))
    if not is_ambiguous { return at }
    overlaps.push(at)
  }

  end
}

// Rules out most names at a glance, since looking for an alias at every character is slow.
fn Scanner.may_hide_alias(self, start: Int, end: Int) -> Bool {
  if start == end { return false }
  if @folded.get(end) is some(next) and @vocabulary.alias_chars.has(next) { return true }
  has_option = @has_at(start, "-") or @follows_option(start + 1)
  (has_option or @folded[start..end].has(Char(@rule.marker_byte())))
    and not @vocabulary.names.has(@text(start, end))
}

// Returns the end of a known alias that begins at `at`, inside the name from `start` to `end`.
fn Scanner.inner_alias_end(self, start: Int, end: Int, at: Int) -> Int? {
  alias_end = try @known_end(@vocabulary.aliases, at)
  is_in_known_name = @known_end(@vocabulary.names, start) is some(known) and alias_end <= known
  if is_in_known_name or @name_end(at) != alias_end { return none }

  follows_dash = at == start + 1 and @has_at(start, "-")
  if follows_dash or @follows_option(at) { return alias_end }

  // An alias like DATA ends many ordinary words, and PORT~1 ends the short name REPORT~1.
  stands_out = alias_end > end or @text(at + 1, alias_end).contains(@rule.marker)
  ends_short_name = @is_letter_or_digit(at - 1) and @rule.fits(@text(start, alias_end))
  if stands_out and not ends_short_name { alias_end } else { none }
}

// Returns true if the name from `start` is an option with a known folder glued to it at `at`, as in
// -Idata\A~1. Without that folder, the rest of the path could fit somewhere safer.
fn Scanner.hides_folder(self, start: Int, at: Int) -> Bool {
  @follows_option(at)
    and @known_end(@vocabulary.names, start) is none
    and @known_end(@vocabulary.names, at) is some(end)
    and @skip_separators(end) > end
}

// Returns true just after an option of one letter, such as -f or /f.
fn Scanner.follows_option(self, at: Int) -> Bool {
  @folded.get(at - 1) is some('A'..='Z')
    and @folded.get(at - 2) is some('-' | '/')
    and @is_gap(at - 3)
}

// Returns true beyond the line's ends, and for what sets a value or an argument apart.
fn Scanner.is_gap(self, at: Int) -> Bool {
  @folded.get(at) is none | some(' ' | '\t' | '"' | '\'' | '=' | '<' | '>')
}

fn Scanner.is_drive(self, at: Int) -> Bool {
  @folded.get(at) is some('A'..='Z') and (@has_at(at + 1, ":\\") or @has_at(at + 1, ":/"))
}

// The letter has to stand alone, or be glued to an option. The e of /e: and of %%e: isn't a drive.
fn Scanner.drive_before(self, start: Int) -> Text? {
  letter = start - 2
  if @folded.get(letter) is not some('A'..='Z') or not @has_at(start - 1, ":") { return none }
  if @follows_option(letter + 1) or @folded.get(letter - 1) is some('%' | '$') { return none }
  if @is_letter_or_digit(letter - 1) and not @follows_option(letter) { return none }
  fold(@text(letter, start))
}

// A run of separators counts as one, since .reg and JSON files double their backslashes.
fn Scanner.skip_separators(self, start: Int) -> Int {
  var at = start
  while @folded.get(at) is some('/' | '\\') { at += 1 }
  at
}

fn Scanner.is_word_char(self, at: Int) -> Bool {
  @is_letter_or_digit(at) or @has_at(at, @rule.marker) or @folded.get(at) is some('-' | '.' | '$')
}

fn Scanner.is_letter_or_digit(self, at: Int) -> Bool {
  c = @folded.get(at) else return false
  if Int(c) <= 127 { return c is '0'..='9' | 'A'..='Z' | '_' }
  unicode.is_letter(c) or @foreign_names.has(at)
}

fn Scanner.has_at(self, start: Int, ascii: Str) -> Bool {
  for offset, byte in ascii.bytes {
    if @folded.get(start + offset) != Char(byte) { return false }
  }

  true
}

fn Scanner.text(self, start: Int, end: Int) -> Text {
  var text = ""
  for c in @chars[start..end] { text.push_char(c) }
  text
}
