// A slow, plain way to find references, for mentions.tests to compare with. It reads every line,
// looks for an alias at every character, and tries every known name there. It calls none of the
// program's code, and only knows the letters and the escapes that those tests draw.
import ./model

// The entries' own names and the recorded aliases, in capitals.
pub data Known { rule: model.Rule, names: List<Text>, aliases: List<Text> }

pub data Found {
  line: Int,
  text: Text,
  anchor: Text,
  names: List<Text>,
  follows_full_path: Bool,
  is_second_reading: Bool,
}

pub fn find_all(known: Known, text: Str) -> List<Found> {
  var found = List<Found>()
  for index, written in text.replace("\r\n", "\n").replace("\r", "\n").split('\n').list() {
    line = line_of(known, written)

    // A line is read with its variables parted from the names that they run into. Whatever else it
    // says if they aren't is a second reading.
    parted = Line { ..line, parted_names: line.names_after_variables() }.paths(index + 1)
    seen = parted.map(path => path.as_second_reading())
    found.extend(parted)
    for path in line.paths(index + 1) {
      if not seen.has(path.as_second_reading()) { found.push(path.as_second_reading()) }
    }
  }

  found
}

fn Found.as_second_reading(self) -> Found { Found { ..self, is_second_reading: true } }

fn Line.paths(self, number: Int) -> List<Found> {
  var found = List<Found>(), at = 0, follows_full_path = false
  while at < @chars.size {
    first = @path_at(at)
    if @is_full(first) { follows_full_path = true }
    for path in [first] + first.other_starts.map(start => @path_at(start)) {
      if not @known.has_alias(path.names.map(name => model.upper(name))) { continue }
      found.push(Found {
        line: number,
        text: @chars[path.start..path.end].join(""),
        anchor: path.anchor,
        names: path.names,
        follows_full_path,
        is_second_reading: path.start != first.start,
      })
    }

    at = max(first.end, at + 1)
  }

  found
}

// Returns true if a marker has a wildcard beside it, or what could be the edge of a variable, or if
// its number has a wildcard after it or such an edge after its dot. This scan doesn't read such a
// name as partly written.
pub fn has_marker_beside_stand_in(known: Known, text: Str) -> Bool {
  line = line_of(known, text)
  for at, c in line.chars {
    is_after = line.is_one_of(at - 1, "?*%})]!") or line.variable_name(at) is not none
    if c == known.rule.marker
        and (line.is_one_of(at + 1, "?*%![$")
          or is_after and line.is_one_of(at + 1, "0123456789")) {
      return true
    }

    if c == known.rule.marker and line.is_one_of(at + 1, "0123456789") {
      rest = line.part(at, line.chars.size).split_in(ascii_set(" \t\r\n/\\\";")).list()[0]
      if ["?", "*", ".%", ".!", ".[", ".$"].any(opening => rest.contains(opening)) { return true }
    }
  }

  false
}

// With the marker #, an alias and the text after it can spell the two escapes that have numbers.
fn unescaped(line: Str) -> Text {
  // The second of two backslashes doesn't escape a colon.
  var plain = line.split_text(`\\`).map(part => part.replace(`\:`, ":")).join(`\\`)
  for (escape, meant) in [
    ("%%", "%"),
    ("''", "'"),
    ("&#37;", "%"),
    ("&#47;", "/"),
    ("&amp;", "&"),
    ("^&", "&"),
  ] {
    plain = plain.replace(escape, meant)
  }

  plain
}

const foreign_letters = "ÜÉЖß茶"

fn Known.is_numbered(self, name: Str) -> Bool {
  parts = name.cut('.').0.split_text(@rule.marker).list()
  digits = parts[parts.size - 1]
  parts.size > 1
    and digits != ""
    and digits.trim_chars(ascii_set("0123456789")) == ""
    and model.is_short(@rule, name)
}

fn Known.all_names(self) -> List<Text> { @names + @aliases }

fn Known.all_aliases(self) -> List<Text> { @aliases + @names.filter(name => @is_numbered(name)) }

fn Known.is_alias(self, name: Str) -> Bool {
  is_bare = name.starts_with(@rule.marker) and name.count(@rule.marker) == 1
  @all_aliases().has(name) or @looks_numbered(name) and not is_bare
}

fn Known.has_alias(self, names: [Text]) -> Bool {
  for at, name in names {
    if @is_alias(name) or at > 0 and @looks_numbered(name) { return true }
  }

  false
}

pub fn Known.looks_numbered(self, name: Str) -> Bool {
  var in_ascii = Text(name)
  for letter in foreign_letters.chars { in_ascii = in_ascii.replace("{letter}", "A") }
  @is_numbered(in_ascii)
}

data Line {
  known: Known,
  chars: List<Text>,
  capitals: List<Text>,
  is_doubled: List<Bool>,               // The character is a percent sign that was written twice.
  parted_names: Map<Int, Int> = Map(),  // From the start of each name after a variable, to its end.
}

data Path { start: Int, end: Int, anchor: Text, names: List<Text>, other_starts: List<Int> }

fn line_of(known: Known, written: Str) -> Line {
  chars = unescaped(written).char_list().map(c => "{c}")
  Line {
    known,
    chars,
    capitals: chars.map(c => model.upper(c)),
    is_doubled: unescaped(written.replace("%%", "\0")).char_list().map(c => c == '\0'),
  }
}

fn Line.part(self, start: Int, end: Int) -> Text { @capitals[start..end].join("") }

fn Line.is_one_of(self, at: Int, choices: Str) -> Bool {
  @capitals.get(at) is some(c) and choices.contains(c)
}

fn Line.is_a_to_z(self, at: Int) -> Bool { @is_one_of(at, "ABCDEFGHIJKLMNOPQRSTUVWXYZ") }

fn Line.is_in_word(self, at: Int) -> Bool {
  @is_a_to_z(at) or @is_one_of(at, "0123456789_{foreign_letters}")
}

fn Line.is_joined(self, at: Int) -> Bool {
  @is_in_word(at) or @is_one_of(at, "-.${@known.rule.marker}")
}

fn Line.is_own_folder(self, at: Int) -> Bool { @part(at, @chars.size).starts_with("%~DP0") }

fn Line.is_gap(self, at: Int) -> Bool { @capitals.get(at) is none or @is_one_of(at, " \t\"'=<>") }

fn Line.is_drive(self, at: Int) -> Bool {
  @is_a_to_z(at) and @is_one_of(at + 1, ":") and @slashes(at + 2) > 0
}

fn Line.is_option(self, at: Int) -> Bool {
  @is_gap(at - 1) and @is_one_of(at, "-/") and @is_a_to_z(at + 1)
}

fn Line.slashes(self, at: Int) -> Int {
  if @is_one_of(at, `/\`) { 1 + @slashes(at + 1) } else { 0 }
}

// Returns where the longest of the names ends, of those that are here and don't stop in mid-word.
// It only takes in the next path's drive if there's none that stops short of that.
fn Line.longest(self, names: [Text], at: Int) -> Int? {
  rest = @part(at, @capitals.size)
  ends = names
    .filter(name => rest.starts_with(name))
    .map(name => at + name.char_count())
    .filter(end => not @is_in_word(end) and not (@is_one_of(end, ".") and @is_in_word(end + 1)))
  ends.filter(end => not (@is_gap(end - 2) and @is_drive(end - 1))).max() else ends.max()
}

fn Line.word_end(self, at: Int) -> Int {
  var end = at
  while @is_joined(end) and not (end > at and @parted_names.has(end)) { end += 1 }
  without_stops = @part(at, end).trim_end_chars(".")
  if without_stops == "" { end } else { at + without_stops.char_count() }
}

// Returns the end of a numbered name that has a marker beyond its first word.
fn Line.numbered_end(self, start: Int) -> Int? {
  for at in @word_end(start)..@chars.size {
    name = @part(start, @word_end(at))
    is_wanted = @slashes(start - 1) > 0 or @is_in_word(start) and not @is_in_word(at - 1)
    if @chars[at] == @known.rule.marker
        and is_wanted
        and at - start < @known.rule.stem_length
        and not @part(@word_end(start), at).contains(".")
        and not name.contains("%")
        and @known.looks_numbered(name) {
      return @word_end(at)
    }
  }

  none
}

// A name is a known one or a word, whichever is longer, but an alias with the marker ends a word.
fn Line.name_end(self, at: Int) -> Int {
  marker = @known.rule.marker
  end = max(@parted_names.get(at) else @numbered_end(at) else 0, @word_end(at))
  known_end = @longest(@known.all_names(), at) else return end
  name = @part(at, known_end)
  if name.contains(marker) and @known.all_aliases().has(name) {
    known_end
  } else {
    max(end, known_end)
  }
}

// Returns the end of a known alias that begins at `at`, inside the name from `start` to `end`.
fn Line.glued_alias(self, start: Int, end: Int, at: Int) -> Int? {
  alias_end = try @longest(@known.all_aliases(), at)
  if alias_end != @name_end(at) or alias_end <= (@longest(@known.all_names(), start) else 0) {
    return none
  }

  if @is_option(at - 2) or @part(start, at) == "-" { return alias_end }
  if @is_in_word(at - 1) and model.is_short(@known.rule, @part(start, alias_end)) { return none }
  if alias_end > end or @part(at + 1, alias_end).contains(@known.rule.marker) {
    alias_end
  } else {
    none
  }
}

// Returns where the name at `start` ends, and where else inside it a reference could begin.
fn Line.name_at(self, start: Int) -> (Int, List<Int>) {
  end = @name_end(start)
  var other_starts = List<Int>()
  for at in start + 1..end {
    alias_end = @glued_alias(start, end, at) else continue
    alias = @part(at, alias_end)
    is_ordinary = @known.names.has(alias) and not @known.is_numbered(alias)
    if alias_end <= end and not is_ordinary and not @known.is_alias(@part(start, end)) {
      return (at, other_starts)
    }

    other_starts.push(at)
  }

  (end, other_starts)
}

// Returns the starts of the words that end here.
fn Line.word_starts(self, end: Int) -> List<Int> {
  if @is_in_word(end - 1) { @word_starts(end - 1) + [end - 1] } else { [] }
}

// If a variable with no closing mark ends here, returns where its name begins.
fn Line.variable_name(self, end: Int) -> Int? {
  word = try @word_starts(end).first()
  before = @part(0, word)
  has_scope =
    before.ends_with(":") and @is_one_of((@word_starts(word - 1).first() else word - 1) - 1, "$")
  is_own_folder = @part(word, end).starts_with("DP0")
  is_argument =
    before.ends_with("%~") and not is_own_folder or before.ends_with("%") and end == word + 1
  if before.ends_with("$") or has_scope or is_argument { word } else { none }
}

fn Line.path_at(self, start: Int) -> Path {
  var path = Path { start, end: start, anchor: "relative", names: [], other_starts: [] }
  if @is_own_folder(start) {
    path.anchor = "own_folder"
    path.end += 5
  } else if @is_drive(start) {
    path.anchor = "full"
    path.names.push(@chars[start..start + 2].join(""))
    path.end += 2
  } else if @is_one_of(start - 1, "%})]!") or @variable_name(start) is not none {
    path.anchor = "variable"
  } else if @slashes(start) == 1 {
    path.anchor = "unknown"
  } else if @slashes(start) > 1 {
    path.anchor = "full"
  }

  path.end += @slashes(path.end)
  var at = path.end
  loop {
    (end, other_starts) = @name_at(at)
    if end == at or @is_drive(at) { return path }
    path.names.push(@chars[at..end].join(""))
    path.other_starts.extend(other_starts)
    path.end = end

    has_glued_folder = @is_option(start)
      and at < start + 2 < end
      and @longest(@known.all_names(), at) is none
      and @longest(@known.all_names(), start + 2) is some(folder_end)
      and @slashes(folder_end) > 0
    if has_glued_folder { path.other_starts.push_unique(start + 2) }
    name = @part(at, end)
    is_variable = @variable_name(end) is some(word)
      and not @known.is_alias(name)
      and (word <= at or not @known.all_names().has(name))
    if @slashes(end) == 0 or is_variable { return path }
    at = end + @slashes(end)
  }
}

// Returns true if the path has a drive or a server, even one that's glued to an option.
fn Line.is_full(self, path: Path) -> Bool {
  if path.anchor == "full" { return path.names != [] or not @is_gap(path.end) }
  for at in path.start..path.end {
    if @is_drive(at) or @is_option(at - 2) and @slashes(at) > 1 { return true }
  }

  false
}

// Returns the start and end of each short name beyond ASCII that comes straight after a variable.
fn Line.names_after_variables(self) -> Map<Int, Int> {
  var names = Map<Int, Int>(), at = 0
  while at < @chars.size {
    end = @variable_end(at) else {
      at += if @is_own_folder(at) { 5 } else { 1 }
      continue
    }

    // A variable like $base gives up its letters from the first that's beyond ASCII.
    is_open = @chars[at] == "$" and @is_in_word(end - 1) and not @is_one_of(end, @known.rule.marker)
    own_letters = @chars[at..end].find_where(c => not c.is_ascii())
    start = if is_open and own_letters is some(count) { at + count } else { end }
    for marker in end..@stem_end(end) {
      name_end = @short_name_end(start, marker) else continue

      // The %M of %MÜLLER~1 is no variable.
      is_whole = @is_one_of(start - 2, "%") and @known.is_alias(@part(start - 1, name_end))
      if not is_whole and not @part(start, name_end).is_ascii() { names[start] = name_end }
    }

    at = end
  }

  names
}

// A stem may have kept punctuation, but only a marker or more punctuation can follow that.
fn Line.stem_end(self, start: Int) -> Int {
  var end = start
  while @variable_end(end) is none and (@is_joined(end) or @is_one_of(end, @known.rule.kept)) {
    is_new_word = end > start and @is_joined(end) and not @is_joined(end - 1)
    if is_new_word and @chars[end] != @known.rule.marker { break }
    end += 1
  }

  end
}

// Returns the end of the short name that has its marker here. It ends with the marker if a wildcard
// or a variable has the number's place.
fn Line.short_name_end(self, start: Int, marker: Int) -> Int? {
  rule = @known.rule
  if @chars[marker] != rule.marker or marker == start or marker + 2 > start + rule.stem_length {
    return none
  }

  if @is_one_of(marker + 1, "?*") or @variable_end(marker + 1) is not none { return marker + 1 }

  // One character more than a short name can have is enough to show that the word isn't one.
  most = rule.stem_length + rule.extension_length + 2
  name = @part(start, min(@word_end(marker), start + most)).trim_end_chars(".")
  if @known.looks_numbered(name) { start + name.char_count() } else { none }
}

// Returns the end of the variable that begins here.
fn Line.variable_end(self, at: Int) -> Int? {
  if @is_one_of(at, "%") and not @is_own_folder(at) { return @percent_variable_end(at, at) }
  if @is_one_of(at, "!") { return try @closer(at, "!") + 1 }
  if @is_one_of(at, "[") { return try @closer(at, "]") + 1 }
  if not @is_one_of(at, "$") { return none }
  if @is_one_of(at + 1, "(\{") { return @brackets_end(at + 1) }

  end = at + 1 + @letters(at + 1)
  if end == at + 1 { return none }
  if @is_one_of(end, ":") and @is_in_word(end + 1) { end + 1 + @letters(end + 1) } else { end }
}

fn Line.letters(self, at: Int) -> Int {
  if @is_in_word(at) { 1 + @letters(at + 1) } else { 0 }
}

// Returns the end of the brackets that open here, unless there's a marker in them.
fn Line.brackets_end(self, start: Int) -> Int? {
  var depth = 0
  for at in start..@chars.size {
    if @chars[at] == @known.rule.marker and not @is_in_word(at) { return none }
    if @is_one_of(at, "(\{") { depth += 1 }
    if @is_one_of(at, ")}") { depth -= 1 }
    if depth == 0 { return at + 1 }
  }

  none
}

// Returns the next such mark, if what comes before it is NAME, NAME:~0,6 or NAME:a=b.
fn Line.closer(self, opener: Int, mark: Str) -> Int? {
  end = opener + 1 + try @chars[opener + 1..].find(mark)
  (name, change) = @part(opener + 1, end).cut(':')
  if name == "" or mark == "%" and name[0].is_digit() { return none }
  for at in opener + 1..opener + 1 + name.char_count() {
    if not (@is_in_word(at) or @is_one_of(at, if mark == "]" { "-." } else { "-.()[]%" })) {
      return none
    }
  }

  how = change else return end
  is_change = mark != "]" and (how.starts_with("~") or how.contains("="))
  if is_change and not how.trim_prefix("~").contains(@known.rule.marker) { end } else { none }
}

// A run like %A%%B% counts as one variable. It began at `first`, and its latest part opens at `at`.
fn Line.percent_variable_end(self, first: Int, at: Int) -> Int? {
  closer = @closer(at, "%") else {
    return @argument_end(at) else if at > first { at + 1 } else { none }
  }

  if @is_doubled[first] {
    is_closed = @is_doubled[closer] and not @is_in_word(closer + 1)
    return if is_closed { closer + 1 } else { @argument_end(at) }
  }

  if not @is_doubled[closer] { return closer + 1 }
  if @is_own_folder(closer) { closer } else { @percent_variable_end(first, closer) }
}

// Returns the end of %1, %f, %~dp1 or %~dpf.
fn Line.argument_end(self, percent: Int) -> Int? {
  rest = @part(percent + 1, @chars.size)
  modifiers = if rest.starts_with("~") { rest.skip(1, ascii_set("FDPNXSATZ")) } else { 0 }
  at = percent + 1 + modifiers
  if @is_a_to_z(at) or @is_one_of(at, "0123456789") { return at + 1 }
  if modifiers > 1 { at } else { none }
}
