// Undoes the escapes that settings files use for the characters in a name.
//
// A file's syntax isn't known, so every kind is undone, unless the tree's names say otherwise.
import ./rule { fold }

// `size` counts the bytes that are written for the character.
data Escape { meant: Char, size: Int }

// A known name such as R&amp;D.txt, split where it has what looks like an escape.
data Lookalike { before: Text, rest: Text }

pub type Unescaper {
  name_chars: Set<Char> = Set(),                   // Those beyond ASCII, folded.
  lookalikes: Map<Char, List<Lookalike>> = Map(),  // The key is what the escape would mean.
}

pub fn Unescaper.new() -> Unescaper { Unescaper {} }

pub fn Unescaper.add_name(edit self, name: Str) {
  if not name.is_ascii() { @name_chars.extend(fold(name).char_list()) }

  // The names u00dc and A&#40 only look like escapes along with what's next to them in a list.
  listed = "\\{name};"
  for at, byte in listed.bytes {
    if not escape_starts.has(byte) { continue }
    escape = read_escape(listed[at..]) else continue
    @lookalikes.get_or_insert(escape.meant, []).push(Lookalike {
      before: listed[min(at, 1)..at],
      rest: listed[at..max(at + escape.size, 1 + name.size)],
    })
  }
}

pub fn Unescaper.unescape(self, line: Str) -> Text {
  has_url = has_escaped_url(line)
  var plain = "", done = 0
  while line[done..].find_in(escape_starts) is some(offset) {
    plain.add(line[done..done + offset])
    done += offset
    done += @add_next(edit plain, line[done..], has_url)
  }

  plain + line[done..]
}

// Returns how each character of the unescaped line is written.
pub fn Unescaper.spellings(self, line: Str) -> List<Str> {
  has_url = has_escaped_url(line)
  var spellings = List<Str>(), plain = "", done = 0
  while line.bytes.decode_char(done) is some((c, size)) {
    var end = done + size
    if escape_starts.has(line[done]) {
      added_from = plain.size
      end = done + @add_next(edit plain, line[done..], has_url)

      // That can add several characters at once, and the last takes what's left of their text.
      for _ in 1..plain[added_from..].char_count() {
        (_, width) = line.bytes.decode_char(done) else panic("unescaping adds no characters")
        spellings.push(line[done..done + width])
        done += width
      }
    } else {
      plain.push_char(c)
    }

    spellings.push(line[done..end])
    done = end
  }

  spellings
}

fn has_escaped_url(line: Str) -> Bool {
  line.contains("%") and line.lower_ascii().contains("file:/")
}

// Adds what the start of the text stands for, and returns how many of its bytes that took.
fn Unescaper.add_next(self, edit plain: Text, text: Str, has_url: Bool) -> Int {
  if has_url and read_percent_escape(text) is some(escape) {
    plain.push_char(escape.meant)
    return escape.size
  }

  if read_escape(text) is some(escape) and @may_be_in_a_name(escape.meant) {
    for name in @lookalikes_for(escape.meant) {
      if fold(plain.last_bytes(name.before.size)) == fold(name.before)
          and spelled_size(text, name.rest) is some(size) {
        plain.add(name.rest)
        return size
      }
    }

    plain.push_char(escape.meant)
    return escape.size
  }

  // The second of two backslashes doesn't begin an escape.
  size = if text.starts_with(`\\`) { 2 } else { 1 }
  plain.add(text[..size])
  size
}

fn Unescaper.lookalikes_for(self, meant: Char) -> [Lookalike] {
  if @lookalikes.get(meant) is some(names) { names } else { [] }
}

// If the text starts with these characters, each as it is or escaped, returns how many bytes they
// take.
fn spelled_size(text: Str, wanted: Str) -> Int? {
  var ends: List<Int> = [0]
  for c in fold(wanted).chars {
    var next = List<Int>()
    for at in ends {
      (first, size) = text.bytes.decode_char(at) else continue
      if fold("{first}") == "{c}" { next.push_unique(at + size) }
      if read_escape(text[at..]) is some(escape) and fold("{escape.meant}") == "{c}" {
        next.push_unique(at + escape.size)
      }
    }

    ends = next
  }

  ends.max()
}

// Where no known name has the character, \u4e01 is likelier to be a name of its own.
fn Unescaper.may_be_in_a_name(self, c: Char) -> Bool {
  Int(c) < 128 or fold("{c}").chars.any(folded => @name_chars.has(folded))
}

const escape_starts = ascii_set("&^%'`\\")

const plain_escapes: [(Str, Char)] = [
  // XML
  ("&amp;", '&'),
  ("&apos;", '\''),
  ("^&amp;", '&'),  // A command inside XML
  // Batch files
  ("^&", '&'),
  ("^(", '('),
  ("^)", ')'),
  ("^!", '!'),
  ("^^", '^'),
  ("%%", '%'),
  // PowerShell, and YAML's quotes
  ("''", '\''),
  ("`$", '$'),
  ("``", '`'),
  (`\:`, ':'),  // Java's properties
]

fn read_escape(text: Str) -> Escape? {
  if text.strip_prefix(`\u`) is some(rest) { return numbered(try rest.slice(0, 4), 16, 6) }
  if text.strip_prefix("&#") is some(rest) {
    (number, some(_)) = rest.first_bytes(9).cut(';') else return none
    if number.strip_prefix("x") is some(digits) { return numbered(digits, 16, number.size + 3) }
    return numbered(number, 10, number.size + 3)
  }

  // In ^&apos; the caret stands for itself.
  if text.starts_with("^&") and read_escape(text[1..]) is some(next) and next.meant != '&' {
    return none
  }

  (written, meant) = try plain_escapes.first_where(pair => text.starts_with(pair.0))
  Escape { meant, size: written.size }
}

// Nothing escapes a plain letter or a digit, so \u0041 is a separator and a name. A control
// character is no part of a path either way.
fn numbered(digits: Str, radix: Int, size: Int) -> Escape? {
  meant = try Char.of(try u32.of(try digits.parse_digits(radix)))
  if meant is 'A'..='Z' | 'a'..='z' | '0'..='9' or meant.is_unsafe_to_print() or Int(meant) < 32 {
    return none
  }

  Escape { meant, size }
}

// A URL writes each byte of a character's UTF-8 as a percent sign and two digits.
fn read_percent_escape(text: Str) -> Escape? {
  var bytes = List<u8>(), size = 0
  while bytes.size < 4 and text.get(size) == '%' {
    bytes.push(u8(try (try text.slice(size + 1, size + 3)).parse_digits(16)))
    size += 3
    if bytes.decode_char(0) is some((meant, _)) { return Escape { meant, size } }
  }

  none
}
