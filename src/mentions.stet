// Finds the paths in a settings file that have an alias in them.
//
// Settings files have no common syntax, and names may hold spaces, commas and brackets. So a name
// is the longest one that the tree or the table knows, and otherwise a plain word.
import unicode
import ./rule { Rule, fold }

pub type Anchor =
  | relative
  | full     // It begins with a drive or a server.
  | unknown  // It follows a variable, or begins with one separator.

pub data Mention { line: Size, text: Text, anchor: Anchor, names: List<Text> }

// The names and aliases that exist, folded.
pub type Vocabulary {
  names: Lexicon = Lexicon {},
  aliases: Lexicon = Lexicon {},     // The recorded aliases, and the names that could pass for one.
  has_unmarked_alias: Bool = false,  // If so, even a line without the rule's marker has to be read.
}

type Lexicon { entries: Set<Text> = Set(), longest: Size = 0 }

fn Lexicon.add(edit self, name: Str) {
  @entries.add(fold(name))
  @longest = max(@longest, name.size)
}

fn Lexicon.has(self, name: Str) -> Bool { @entries.has(fold(name)) }

pub fn Vocabulary.new() -> Vocabulary { Vocabulary {} }

pub fn Vocabulary.add_name(edit self, rule: Rule, name: Str) {
  if rule.is_numbered(name) { @add_alias(rule, name) } else { @names.add(name) }
}

pub fn Vocabulary.add_alias(edit self, rule: Rule, alias: Str) {
  @names.add(alias)
  @aliases.add(alias)
  if not alias.contains(rule.marker) { @has_unmarked_alias = true }
}

pub fn find_all(rule: Rule, vocabulary: Vocabulary, text: Str) -> List<Mention> {
  var found = List<Mention>()
  for index, line in text.replace("\r\n", "\n").split_in(line_ends).list() {
    if not (line.contains(rule.marker) or vocabulary.has_unmarked_alias) { continue }

    // Firms' names often have an ampersand, which XML and batch files have to escape.
    plain = line.replace("&amp;", "&").replace("^&", "&")
    scanner = Scanner {
      rule,
      vocabulary,
      chars: plain.char_list(),
      folded: fold(plain).char_list(),
    }

    scanner.find_paths(index + 1, edit found)
  }

  found
}

const line_ends = ascii_set("\r\n")

// In a batch file, this stands for the file's own folder.
const own_folder = "%~DP0"

// One line. Folding keeps the number of characters, so the two lists share their positions.
type Scanner { rule: read Rule, vocabulary: read Vocabulary, chars: List<Char>, folded: List<Char> }

fn Scanner.find_paths(self, line: Size, edit found: List<Mention>) {
  var start = 0
  while start < @chars.size {
    var names = List<Text>()
    (anchor, first_name) = @read_anchor(start, edit names)
    end = @read_names(first_name, edit names)
    if names.any(name => @is_alias(name)) {
      found.push(Mention { line, text: @text(start, end), anchor, names })
    }

    start = max(end, start + 1)
  }
}

// A bare marker and number, like a batch file's %~1, only counts if something has that name.
fn Scanner.is_alias(self, name: Str) -> Bool {
  @vocabulary.aliases.has(name)
    or @rule.is_numbered(name) and name.find_last(@rule.marker_byte()) != 0
}

// Returns how a path that starts here is anchored, and where its names begin. A drive is a name.
fn Scanner.read_anchor(self, start: Int, edit names: List<Text>) -> (Anchor, Int) {
  if @has_at(start, own_folder) {
    return (:relative, @skip_separators(start + own_folder.size))
  }

  if @is_drive(start) {
    names.push(@text(start, start + 2))
    return (:full, @skip_separators(start + 2))
  }

  first_name = @skip_separators(start)
  follows_variable = @folded.get(start - 1) is some('%' | '}' | ')' | '!')
  if follows_variable or first_name == start + 1 { return (:unknown, first_name) }
  (if first_name == start { :relative } else { :full }, first_name)
}

// Reads names for as long as separators join them, and returns where the last one ends.
fn Scanner.read_names(self, start: Int, edit names: List<Text>) -> Int {
  var at = start, end = start
  while not @is_drive(at) {
    name_end = @name_end(at)
    if name_end == at { break }
    names.push(@text(at, name_end))
    end = name_end
    at = @skip_separators(end)
    if at == end { break }
  }

  end
}

fn Scanner.name_end(self, start: Int) -> Int {
  known = @known_end(start) else return @word_end(start)
  if @rule.is_numbered(@text(start, known)) { known } else { max(known, @word_end(start)) }
}

// Returns the end of the longest known name that starts here and doesn't stop in mid-word.
fn Scanner.known_end(self, start: Int) -> Int? {
  var name = "", longest: Int? = none
  for at in start..min(@folded.size, start + @vocabulary.names.longest) {
    if @folded[at] is '/' | '\\' { break }
    name.push_char(@folded[at])
    goes_on = @is_letter_or_digit(at + 1) or @has_at(at + 1, ".") and @is_letter_or_digit(at + 2)
    if not goes_on and @vocabulary.names.entries.has(name) { longest = at + 1 }
  }

  longest
}

fn Scanner.word_end(self, start: Int) -> Int {
  var end = start
  while @is_letter_or_digit(end)
      or @has_at(end, @rule.marker)
      or @folded.get(end) is some('-' | '.' | '$') {
    if @glued_alias(start, end) is some(alias_start) { return alias_start }
    end += 1
  }

  // A full stop after a name isn't part of it, but . and .. are names.
  var trimmed = end
  while trimmed > start and @folded[trimmed - 1] == '.' { trimmed -= 1 }
  if trimmed > start { trimmed } else { end }
}

// Returns where a known alias starts inside a word, as in -IINCLUD~1, if its marker is here.
fn Scanner.glued_alias(self, word_start: Int, marker: Int) -> Int? {
  if not @has_at(marker, @rule.marker) { return none }
  var stem_end = marker + 1
  while @folded.get(stem_end) is some('0'..='9') { stem_end += 1 }

  earliest = stem_end - @rule.stem_length
  if earliest <= word_start and @rule.is_numbered(@text(word_start, stem_end)) { return none }
  for start in max(earliest, word_start + 1)..marker {
    if @known_end(start) is some(end) and @rule.is_numbered(@text(start, end)) { return start }
  }

  none
}

fn Scanner.is_drive(self, at: Int) -> Bool {
  @folded.get(at) is some('A'..='Z') and (@has_at(at + 1, ":\\") or @has_at(at + 1, ":/"))
}

// A run of separators counts as one, since .reg and JSON files double their backslashes.
fn Scanner.skip_separators(self, start: Int) -> Int {
  var at = start
  while @folded.get(at) is some('/' | '\\') { at += 1 }
  at
}

fn Scanner.is_letter_or_digit(self, at: Int) -> Bool {
  @folded.get(at) is some(c)
    and (c is '0'..='9' | 'A'..='Z' | '_' or Int(c) > 127 and unicode.is_letter(c))
}

fn Scanner.has_at(self, start: Int, ascii: Str) -> Bool {
  for offset, byte in ascii.bytes {
    if @folded.get(start + offset) != Char(byte) { return false }
  }

  true
}

fn Scanner.text(self, start: Int, end: Int) -> Text {
  var text = ""
  for c in @chars[start..end] { text.push_char(c) }
  text
}
