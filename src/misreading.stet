// Decides whether part of a settings file was misread in a way that may hide an alias.
import ./encoding
import ./mentions { Vocabulary, find_all, stand_in_starts }
import ./registry
import ./rule { Rule, fold }

const unknown_encoding = "it may have an alias in an encoding that wasn't recognized"
const unreadable_hex = "it has a registry string in hex that couldn't be read"

pub table Damage     | reason: Str {
  // Part of the file has wider characters than it was read with, as when PowerShell adds to it.
  wide_part          | unknown_encoding
  // Part of a UTF-16 file is narrow, as when the command prompt adds to it.
  narrow_part        | unknown_encoding
  // A narrow part has an odd number of bytes, so the UTF-16 after it is read one byte out of step.
  shifted_part       | unknown_encoding
  // What follows such a part is wider still, as UTF-32 is.
  shifted_wide_part  | unknown_encoding
  // An exported registry's header is missing or wrong, so its hex was read at the wrong width.
  hex_of_other_width | unknown_encoding
  // A string in hex has bad digits, is cut short, or is parted from some of its bytes.
  broken_hex         | unreadable_hex
}

// `text` is what the bytes were read as, and `decoded` has its registry strings written out.
pub fn find_damage(
  rule: Rule,
  vocabulary: Vocabulary,
  bytes: [u8],
  text: Str,
  decoded: registry.Decoded,
) -> Damage? {
  if may_have_wide_alias(rule, vocabulary, text) { return :wide_part }

  // Misread UTF-16 shows as characters beyond Latin-1.
  if text.chars.any(c => Int(c) > 0xff) and encoding.other_readings(bytes) is some(other) {
    if may_have_alias(rule, vocabulary, other.narrow) { return :narrow_part }
    if may_have_alias(rule, vocabulary, other.shifted) { return :shifted_part }
    if may_have_wide_alias(rule, vocabulary, other.shifted) { return :shifted_wide_part }
  }

  if has_likely_alias(rule, vocabulary, decoded.other_width) { return :hex_of_other_width }
  if decoded.has_broken_string { return :broken_hex }
  none
}

// Any string in hex may have an alias.
fn may_have_alias(rule: Rule, vocabulary: Vocabulary, text: Str) -> Bool {
  has_likely_alias(rule, vocabulary, text) or registry.has_hex_string(text)
}

// Returns true if zeros may hide an alias, or a string in hex. Wide characters that were read as
// narrow ones have zeros between them.
fn may_have_wide_alias(rule: Rule, vocabulary: Vocabulary, text: Str) -> Bool {
  if not text.has('\0') { return false }
  if vocabulary.has_unmarked_alias or has_wide_marker(rule, text, "0123456789") { return true }

  narrowed = text.replace("\0", "")
  has_wide_marker(rule, text, stand_in_starts)
      and find_all(rule, vocabulary, narrowed).any(mention => mention.is_partly_written)
    or registry.string_kinds.any(kind => narrowed.count(kind) > text.count(kind))
}

// Returns true if zeros part a marker from one of these characters.
fn has_wide_marker(rule: Rule, text: Str, followers: Str) -> Bool {
  ["\0", "\0\0\0"].any(zeros => followers.chars.any(c => text.contains("{rule.marker}{zeros}{c}")))
}

// Returns true if the text has an alias that's known, that the rule can give out, or that's plainly
// partly written. That's too much for chance, even in text that may be nonsense.
fn has_likely_alias(rule: Rule, vocabulary: Vocabulary, text: Str) -> Bool {
  find_all(rule, vocabulary, text).any(mention => {
    mention.is_partly_written and ends_like_alias(rule, mention.text) or mention.names.any(name => {
      vocabulary.has_alias(name) or rule.read_alias(fold(name)) is not none
    })
  })
}

// Chinese and Japanese in UTF-16 can spell Ù~*N or $Pk0W0~0Y0 when they're read as narrow text.
fn ends_like_alias(rule: Rule, path: Str) -> Bool {
  (before, after) = path.cut_last(rule.marker_byte())
  (number, extension) = (after else "").cut('.')
  has_word_for_number = number.get(0)?.is_digit() == true and number.to_u64() is none
  extension is not none or before.is_ascii() and not has_word_for_number
}
