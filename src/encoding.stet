// Reads the text of old programs' files, and makes other people's names safe to print.

// A byte of a file name that isn't UTF-8 is listed as this code point plus the byte.
const escape_base = 0x10_fe00

// Returns the byte that a character of a file name stands for, if it stands for an invalid one.
pub fn raw_byte(c: Char) -> u8? { u8.of(Int(c) - escape_base) }

// Reads UTF-16 or UTF-8, or else Latin-1, which accepts any bytes.
pub fn decode(bytes: [u8]) -> Text {
  text = if wide_order(bytes) is some(order) { from_utf16(bytes, order) } else { from_bytes(bytes) }
  text.trim_prefix("\u{feff}")
}

pub type ByteOrder = little | big

// UTF-16 with no mark gives itself away by the zero halves of its first characters.
fn wide_order(bytes: [u8]) -> ByteOrder? {
  match bytes {
    [0xff, 0xfe, ..] | [1..=255, 0, 1..=255, 0, ..] => :little
    [0xfe, 0xff, ..] | [0, 1..=255, 0, 1..=255, ..] => :big
    else => none
  }
}

// What's added to a UTF-16 file may be narrow, and can then put the rest of it out of step.
pub data OtherReadings { narrow: Text, shifted: Text }

// Returns none unless the bytes are taken for UTF-16.
pub fn other_readings(bytes: [u8]) -> OtherReadings? {
  order = try wide_order(bytes)
  OtherReadings { narrow: from_bytes(bytes), shifted: from_utf16(bytes[1..], order) }
}

// Only the bytes that aren't UTF-8 are read as Latin-1, since one file can have both.
pub fn from_bytes(bytes: [u8]) -> Text {
  if bytes.utf8() is some(text) { return text }

  var text = "", at = 0
  while at < bytes.size {
    (c, size) = bytes.decode_char(at) else (Char(bytes[at]), 1)
    text.push_char(c)
    at += size
  }

  text
}

pub fn from_utf16(bytes: [u8], order: ByteOrder) -> Text {
  var units = List<u16>()
  while (if order is :little { bytes.le16(2 * units.size) } else { bytes.be16(2 * units.size) })
      is some(unit) {
    units.push(unit)
  }

  Text.from_utf16(units)
}

// Spells out invalid bytes and control characters, so that a name can't forge a line of the report.
pub fn printable(text: Str) -> Text {
  var shown = ""
  for c in text.chars {
    if raw_byte(c) is some(byte) {
      shown.add("<{byte.hex(2)}>")
    } else if c.is_unsafe_to_print() or Int(c) < 32 {
      shown.add("<U+{Int(c).hex(4)}>")
    } else {
      shown.push_char(c)
    }
  }

  shown
}
