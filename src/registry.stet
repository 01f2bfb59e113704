// Reads the strings that an exported registry has in hex: those with variables, and lists.
import codec
import ./encoding

const string_kinds: [Str] = ["=hex(1):", "=hex(2):", "=hex(7):"]

// Returns the text with each such value written out on its first line. Its other lines are left
// empty, so that all keep their numbers.
pub fn with_plain_strings(take text: Text) -> Text {
  if not string_kinds.any(kind => text.contains(kind)) { return text }

  is_wide = not text.starts_with("REGEDIT4")
  lines = text.lines()
  var plain = "", first = 0
  while first < lines.size {
    if read_value(lines[first..]) is some(value) {
      plain.add("{value.name}={value.text(is_wide)}{"\n".repeat(value.line_count)}")
      first += value.line_count
    } else {
      plain.add("{lines[first]}\n")
      first += 1
    }
  }

  plain
}

data Value { name: Text, bytes: List<u8>, line_count: Int }

// Reads a string in hex that begins on the first line. A backslash continues it on the next.
fn read_value(lines: [Str]) -> Value? {
  kind = try string_kinds.first_where(one => lines[0].contains(one))
  (name, some(start)) = lines[0].cut_text(kind) else panic("the line has this kind")
  var bytes = List<u8>()
  for index, line in lines {
    row = (if index == 0 { start } else { line }).trim()
    bytes.extend(try codec.from_hex(row.trim_suffix(`\`).replace(",", "").trim()))
    if not row.ends_with(`\`) { return Value { name, bytes, line_count: index + 1 } }
  }

  Value { name, bytes, line_count: lines.size }
}

// A zero ends each string of a list.
fn Value.text(self, is_wide: Bool) -> Text {
  text = if is_wide { encoding.from_utf16(@bytes, :little) } else { encoding.from_bytes(@bytes) }
  text.split_in(breaks).list().join("\t")
}

const breaks = ascii_set("\0\r\n")

test "a value keeps the line numbers, and what isn't hex stays as it is" {
  expect with_plain_strings(
    "REGEDIT4\r\n\"a\"=hex(7):41,00,\\\r\n  42,0a,43\r\nb=hex(2):4g\r\nc=hex:41"
  ) == "REGEDIT4\n\"a\"=A\tB\tC\n\nb=hex(2):4g\nc=hex:41\n"
}
