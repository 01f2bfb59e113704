// Finds the paths in a settings file that have an alias in them.
//
// scanner.stet reads one path. Some lines are also read as pieces, by written_line.stet, to find
// the names that it would miss: those that are partly written, and those from another code page.
part foreign_names, partial_names, roles, scanner, variables, written_line

import unicode
import ./escapes { Unescaper }
import ./rule { Rule, fold }

pub type Anchor =
  | relative
  | own_folder  // It begins with %~dp0, so it starts in its batch file's folder, even after a cd.
  | full        // It begins with a drive or a server.
  | variable    // It follows a variable, which may stand for any folder.
  | unknown     // It begins with one separator.

pub data Mention {
  line: Size,
  text: Text,
  anchor: Anchor,
  names: List<Text>,
  // The folded drive before a relative path, such as the E: of E:REPORT~1.TXT.
  drive: Text? = none,
  follows_full_path: Bool,  // A path with a drive or a server begins in it or earlier on its line.
  role: Role = :main,
  // Its text ends in a name such as REPORT~?.TXT. Its names only have what's spelled out of that.
  is_partly_written: Bool = false,
}

// The names and aliases that exist, folded.
pub type Vocabulary {
  names: Lexicon = Lexicon {},
  aliases: Lexicon = Lexicon {},  // The recorded aliases, and the names that could pass for one.
  ordinary_names: Set<Text> = Set(),  // The entries' own names that aren't numbered.
  alias_chars: Set<Char> = Set(),
  // If so, even a line without the rule's marker has to be read.
  pub readonly has_unmarked_alias: Bool = false,
  unescaper: Unescaper = Unescaper.new(),
}

type Lexicon { entries: Set<Text> = Set(), longest: Size = 0 }

fn Lexicon.add(edit self, name: Str) {
  @entries.add(fold(name))
  @longest = max(@longest, name.size)
}

fn Lexicon.has(self, name: Str) -> Bool { @entries.has(fold(name)) }

pub fn Vocabulary.new() -> Vocabulary { Vocabulary {} }

pub fn Vocabulary.add_name(edit self, rule: Rule, name: Str) {
  if rule.is_numbered(name) {
    @add_alias(rule, name)
  } else {
    @names.add(name)
    @ordinary_names.add(fold(name))
    @unescaper.add_name(name)
  }
}

pub fn Vocabulary.add_alias(edit self, rule: Rule, alias: Str) {
  @names.add(alias)
  @aliases.add(alias)
  @unescaper.add_name(alias)
  for c in fold(alias).chars { @alias_chars.add(c) }
  if not alias.contains(rule.marker) { @has_unmarked_alias = true }
}

pub fn Vocabulary.has_alias(self, name: Str) -> Bool { @aliases.has(name) }

pub fn find_all(rule: Rule, vocabulary: Vocabulary, text: Str) -> List<Mention> {
  var found = List<Mention>()
  for index, line in text.replace("\r\n", "\n").split_in(line_ends).list() {
    plain = vocabulary.unescaper.unescape(line)
    if not (plain.contains(rule.marker) or vocabulary.has_unmarked_alias) { continue }

    var scanner = Scanner {
      rule,
      vocabulary,
      line: index + 1,
      chars: plain.char_list(),
      folded: fold(plain).char_list(),
    }

    may_be_foreign = not plain.is_ascii() and scanner.may_have_foreign_name()
    if may_be_foreign or scanner.may_have_partial_name() {
      found.append(
        scanner.mentions_as_written(vocabulary.unescaper.spellings(line), may_be_foreign)
      )
    } else {
      found.append(scanner.mentions(partials: []))
    }
  }

  found
}

// A line with names from another code page is read twice: as it stands, and with those names' signs
// as letters.
fn Scanner.mentions_as_written(edit self, spellings: [Str], may_be_foreign: Bool) -> List<Mention> {
  written = WrittenLine(self, spellings)
  without_signs = @mentions(written.partial_names())
  names = if may_be_foreign { written.foreign_names() } else { [] }
  if names.is_empty() { return without_signs }

  @add_foreign_names(names)
  with_signs = @mentions(WrittenLine(self, spellings).partial_names())
  both_readings(@rule, with_signs, without_signs)
}

const line_ends = ascii_set("\r\n")

// A path that has an alias, or that reaches a partly written name.
data FoundPath {
  reading: Reading,
  position: Position,
  partial: PartialName?,
  follows_full_path: Bool,
}

// As much of such a path as is judged in one go.
data Portion { extent: Extent, text: Text, names: List<Text> }

fn Scanner.mentions(self, partials: [PartialName]) -> List<Mention> {
  var found = List<Mention>()
  for path in @find_paths(partials) {
    anchor = path.reading.anchor
    for portion in take @portions(path) {
      found.push(Mention {
        line: @line,
        text: portion.text,
        anchor,
        names: portion.names,
        drive: if anchor is :relative { @drive_before(path.reading.start) } else { none },
        follows_full_path: path.follows_full_path,
        role: role_of(path.position, portion.extent),
        is_partly_written: portion.extent is :partly_written,
      })
    }
  }

  found
}

fn Scanner.find_paths(self, partials: [PartialName]) -> List<FoundPath> {
  var found = List<FoundPath>(), start = 0, follows_full_path = false, passed = 0
  while start < @chars.size {
    first = @read_path(start)
    follows_full_path = follows_full_path or @has_drive_or_server(first)
    position = first.position_after(partials.get(passed - 1))

    // A partly written name belongs to the first path that reaches it, which runs to the last one.
    var partial: PartialName? = none
    while partials.get(passed) is some(next) and next.start <= first.reach {
      partial = next
      passed += 1
    }

    if partial is not none or @has_alias(first) {
      found.push(FoundPath { reading: first, position, partial, follows_full_path })
    }

    for at in first.overlaps {
      second = @read_path(at)
      reached = if partial is some(last) and at <= last.start <= second.reach {
        partial
      } else {
        none
      }

      if reached is none and not @has_alias(second) { continue }
      found.push(FoundPath {
        reading: second,
        position: :overlapping,
        partial: reached,
        follows_full_path,
      })
    }

    start = max(first.end, start + 1)
  }

  found
}

// The rest of a partly written name is still read, since the ~1 of %CLIENT%~1 may be an alias.
fn Reading.position_after(self, latest: PartialName?) -> Position {
  match latest {
    some(name) if @end <= name.end => if name.has_number {
      :in_numbered_name
    } else {
      :in_partial_name
    }
    else => :apart
  }
}

fn Scanner.portions(self, path: FoundPath) -> List<Portion> {
  reading = path.reading
  whole = Portion { extent: :whole, text: @text(reading.start, reading.end), names: reading.names }
  name = path.partial else return [whole]
  partly = Portion { extent: :partly_written, text: name.written_path(reading.start), names: [] }

  // A path that goes on to another alias, as in $CLIENT~1\A~1, is listed and judged whole as well.
  if name.end < reading.end and @has_alias(@read_path(name.end)) { return [partly, whole] }
  if not name.has_number { return [Portion { ..partly, names: reading.names }] }

  // What's spelled out of REPORT~1.* looks like a whole alias, so the two are judged apart.
  folders = Portion { ..partly, names: @read_path(reading.start, stop: name.start).names }
  if @has_alias(reading) { [folders, Portion { ..whole, extent: :beginning }] } else { [folders] }
}
