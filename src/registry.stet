// Reads the strings that an exported registry has in hex: those with variables, and lists.
import codec
import ./encoding

pub const string_kinds: [Str] = ["=hex(1):", "=hex(2):", "=hex(7):"]

// An export's first line says how wide the characters of its strings are.
const headers: [(Str, Bool)] = [("REGEDIT4", false), ("Windows Registry Editor Version", true)]

pub data Decoded {
  // Each string is written out on its first line. Its other lines are left empty, so that all keep
  // their numbers.
  text: Text,
  // A header may be missing or wrong, so these are the strings as the other kind would have them.
  other_width: Text = "",
  has_broken_string: Bool = false,
}

// The text may be several exports, one after another.
pub fn decode_strings(take text: Text) -> Decoded {
  if not has_hex_string(text) { return Decoded { text } }

  lines = text.lines()
  var decoded = Decoded { text: "" }, first = 0, is_wide = true, follows_string = false
  while first < lines.size {
    line = lines[first]
    if read_value(lines[first..]) is some(value) {
      plain = value.text(is_wide)
      decoded.text.add("{value.name}={plain}{"\n".repeat(value.line_count)}")
      if not (is_wide and plain.is_ascii()) {
        decoded.other_width.add("{value.text(not is_wide)}\n")
      }

      if value.is_cut_short or is_wide and value.bytes.size % 2 == 1 {
        decoded.has_broken_string = true
      }

      follows_string = true
      first += value.line_count
      continue
    }

    // Bytes on a line of their own have come apart from the string above them.
    if line.split('\r').any(begins_hex_string) or follows_string and is_row_of_bytes(line) {
      decoded.has_broken_string = true
    }

    if line.contains("=hex") { follows_string = false }
    is_wide = header_width(line) else is_wide
    decoded.text.add("{line}\n")
    first += 1
  }

  decoded
}

pub fn has_hex_string(text: Str) -> Bool { string_kinds.any(kind => text.contains(kind)) }

// Returns whether the strings are wide, if the line is a header. A join can leave a byte-order mark
// or a control character before one.
fn header_width(line: Str) -> Bool? {
  start = line.trim_chars(lead_ins).trim_prefix("\u{feff}")
  headers.first_where(header => start.starts_with(header.0))?.1
}

const lead_ins = ascii_set_where(c => c <= ' ')

// A value in plain text ends with a quote, whatever it has inside.
fn begins_hex_string(line: Str) -> Bool {
  has_hex_string(line) and line.trim().get(0) is some('"' | '@') and not line.trim().ends_with("\"")
}

const hex_digits = ascii_set("0123456789abcdefABCDEF")
const row_chars = ascii_set("0123456789abcdefABCDEF,\\ \t\r")

fn is_row_of_bytes(line: Str) -> Bool {
  line.find_in(hex_digits) is not none and line.skip(0, row_chars) == line.size
}

data Value { name: Text, bytes: List<u8> = [], line_count: Int = 0, is_cut_short: Bool = false }

// Reads a string in hex that begins on the first line. A backslash continues it on the next.
fn read_value(lines: [Str]) -> Value? {
  kind = try string_kinds.first_where(one => lines[0].contains(one))
  (name, some(start)) = lines[0].cut_text(kind) else panic("the line has this kind")
  var value = Value { name }
  for index, line in lines {
    row = (if index == 0 { start } else { line }).trim()
    for digits in row.trim_suffix(`\`).split(',') {
      value.bytes.extend(try codec.from_hex(digits.trim()))
    }

    value.line_count += 1
    if not row.is_empty() {
      value.is_cut_short = row.ends_with(",") or row.ends_with(`\`)
    }

    if not row.ends_with(`\`) { break }
  }

  value
}

// A zero ends each string of a list.
fn Value.text(self, is_wide: Bool) -> Text {
  text = if is_wide { encoding.from_utf16(@bytes, :little) } else { encoding.from_bytes(@bytes) }
  text.split_in(breaks).list().join("\t")
}

const breaks = ascii_set("\0\r\n")

test "a value keeps the line numbers, and what isn't hex stays as it is" {
  expect decode_strings(
    "REGEDIT4\r\n\"a\"=hex(7):41,00,\\\r\n  42,0a,43\r\nb=hex(2):4g\r\nc=hex:41"
  ).text == "REGEDIT4\n\"a\"=A\tB\tC\n\nb=hex(2):4g\nc=hex:41\n"
}

test "an empty string, a binary value and a mention of hex aren't broken strings" {
  rest = each(
    `@=hex(2):`,
    "\"b\"=hex:41,\\\n  42",
    "\"b\"=hex(b):41,\\\n  42",
    `"b"="as in =hex(2):zz"`,
    `echo "b"=hex(2):41,00>>a.reg`,
    "\u{1a}",
  )

  expect not decode_strings("\"a\"=hex(2):41,00,00,00\n{rest}\n").has_broken_string
}
