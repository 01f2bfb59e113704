// The alias rule: which names need an alias, and which aliases a name tries, in what order.
import json { Json }
import unicode
import ./encoding

type Length = Int where 0 <= it <= 255                          // No file name is longer.
pub type Number = Int where 0 <= it <= 999_999_999_999_999_999  // These digits fit in an Int.

// The defaults are the 8.3 rule of FAT disks.
pub data Rule {
  stem_length: Length = 8,
  extension_length: Length = 3,
  letters: Length = 6,  // The most characters that an alias takes from the name's stem.
  marker: Text = "~",
  first_number: Number = 1,
  last_number: Number = 999_999,
  kept: Text = "!#$%&'()-@^_`\{}~",  // A to Z and the digits are always kept.
  dropped: Text = " ",               // Dots are always dropped.
  drop_non_ascii: Bool = false,
  replacement: Text = "_",  // This stands for any character that's neither kept nor dropped.
}

pub Rule is Json

pub table Flaw     | message: Str {
  bad_marker       | "marker must be one ASCII punctuation character that kept lists"
  bad_kept         | "kept can't have a dot, a slash, a backslash, a space or a lower-case letter"
  kept_and_dropped | "dropped can't have a character that's kept"
  bad_replacement  | "replacement must be empty, or one character that's kept"
  no_numbers       | "first_number is above last_number"
  number_too_long  | "the marker and last_number don't fit in stem_length"
}

// A run of aliases that differ only in their number, such as REPORT~1.TXT to REPORT~9.TXT. A longer
// number leaves room for fewer letters, so REPOR~10.TXT begins another series.
pub data Series { letters: Text, marker: Text, extension: Text, first: Number, last: Number }

pub data Alias { series: Series, number: Number }

// Returns the form in which names are compared, since the copy's disk ignores case. Bytes that
// aren't UTF-8 are read as Latin-1, as they are in the table and the settings files.
pub fn fold(name: Str) -> Text {
  if name.is_ascii() { return name.upper_ascii() }

  var folded = ""
  for c in name.chars {
    meant = if encoding.raw_byte(c) is some(byte) { Char(byte) } else { c }
    folded.push_char(unicode.upper_char(meant))
  }

  folded
}

// Returns what's wrong with a rule whose aliases wouldn't be short names by its own standard.
pub fn Rule.flaw(self) -> Flaw? {
  if @marker.size != 1 or @marker[0].is_letter() or @marker[0].is_digit() { return :bad_marker }
  if not @kept.contains(@marker) { return :bad_marker }
  if @kept.chars.any(c => c is '.' | '/' | '\\' | ' ') or fold(@kept) != @kept { return :bad_kept }
  if fold(@dropped).chars.any(c => @keeps(c)) { return :kept_and_dropped }
  if @replacement.char_count() > 1 or not @keeps_all(@replacement) { return :bad_replacement }
  if @first_number > @last_number { return :no_numbers }
  if 1 + "{@last_number}".size > @stem_length { return :number_too_long }
  none
}

pub fn Rule.keeps(self, c: Char) -> Bool { c is 'A'..='Z' | '0'..='9' or @kept.chars.has(c) }

fn Rule.keeps_all(self, text: Str) -> Bool { text.chars.all(c => @keeps(c)) }

// Returns true if the name is short as it is, and so gets no alias.
pub fn Rule.fits(self, name: Str) -> Bool {
  folded = fold(name)
  (stem, extension) = folded.cut('.')
  if extension is some(text) and not @fits_part(text, @extension_length) { return false }
  @fits_part(stem, @stem_length)
}

fn Rule.fits_part(self, part: Str, length: Int) -> Bool {
  1 <= part.char_count() <= length and @keeps_all(part)
}

spec fn digit_count(number: Int) -> Int { signed_decimal(number).size }

// The most letters that an alias has room for, beside the marker and so many digits.
spec fn Rule.room(self, digits: Int) -> Int { max(0, min(@letters, @stem_length - 1 - digits)) }

// The alias with this number, for a name whose first series is `start`.
pub spec fn Rule.alias_at(self, start: Series, number: Int) -> [u8] {
  letters = unicode.utf8_of_chars(utf8_chars(start.letters).first_items(@room(digit_count(number))))
  spelled(letters, @marker, number, start.extension)
}

pub spec fn spelled(letters: [u8], marker: [u8], number: Int, extension: [u8]) -> [u8] {
  letters
    + marker
    + signed_decimal(number)
    + if extension.is_empty() { [] } else { ['.'] + extension }
}

// The series goes on to the rule's last number of its length, with the letters that fit beside it.
pub spec fn Rule.is_series_of(self, series: Series, stem: Str, extension: Str) -> Bool {
  digits = digit_count(series.first)
  series.marker == @marker
    and series.extension == extension
    and utf8_chars(series.letters) == utf8_chars(stem).first_items(@room(digits))
    and @first_number <= series.first <= series.last <= @last_number
    and (every number in series.first..=series.last { digit_count(number) == digits })
    and (series.last == @last_number or digit_count(series.last + 1) == digits + 1)
}

// Returns the series that a name tries first, or none if it needs no alias.
pub fn Rule.first_series(self, name: Str) -> Series? {
  claim (result is none) == @fits(name)
  claim if result is some(start) and @first_number <= @last_number {
    start.first == @first_number and @is_series_of(start, start.letters, start.extension)
  }

  if @fits(name) { return none }

  // The dot of a name such as .profile doesn't begin an extension.
  folded = fold(name)
  (stem, extension) = folded[folded.skip(0, ".")..].cut_last('.')
  @series_at(
    @cleaned(stem),
    first_chars(@cleaned(extension else ""), @extension_length),
    @first_number,
  )
}

// Returns the series that a name tries when this one is full, or none if the numbers have run out.
pub fn Rule.next_series(self, full: Series) -> Series? {
  claim (result is none) == (full.last >= @last_number)
  claim every stem: Text {
    if result is some(next) and @is_series_of(full, stem, full.extension) {
      next.first == full.last + 1 and @is_series_of(next, stem, full.extension)
    }
  }

  if full.last >= @last_number { return none }
  @series_at(full.letters, full.extension, full.last + 1)
}

// Returns the series for all the numbers that have as many digits as this one.
fn Rule.series_at(self, stem: Str, extension: Str, number: Number) -> Series {
  spec is_first = number == @first_number or digit_count(number - 1) < digit_count(number)
  claim if @first_number <= number <= @last_number and is_first {
    result.first == number and @is_series_of(result, stem, extension)
  }

  digits = "{number}".size
  lowest = if digits == 1 { 0 } else { 10.pow(digits - 1) }
  proof digits_bound(number)
  proof digits_between(number - 1, digits)
  proof digits_between(10.power(digits), digits + 1)
  prove every other in number..10.power(digits) { digit_count(other) == digits } by {
    digits_between(other, digits)
  }

  Series {
    letters: first_chars(stem, min(@letters, @stem_length - 1 - digits)),
    marker: @marker,
    extension,
    first: max(lowest, @first_number),
    last: min(10.pow(digits) - 1, @last_number),
  }
}

fn Rule.cleaned(self, part: Str) -> Text {
  dropped = fold(@dropped)
  var cleaned = ""
  for c in part.chars {
    if @keeps(c) {
      cleaned.push_char(c)
    } else if not (c == '.' or dropped.chars.has(c) or @drop_non_ascii and Int(c) > 127) {
      cleaned.add(@replacement)
    }
  }

  cleaned
}

fn first_chars(text: Str, count: Int) -> Text {
  claim utf8_chars(result) == utf8_chars(text).first_items(max(count, 0))

  var first = "", left = count
  for c in text.chars {
    invariant utf8_chars(first) + utf8_chars(_rest) == utf8_chars(text)
    invariant left == count - utf8_chars(first).size and (left >= 0 or first == "")
    invariant first.size + _rest.size == text.size

    if left <= 0 { break }
    first.push_char(c)
    left -= 1
  }

  first
}

pub fn Series.alias(self, number: Int) -> Text {
  claim result.bytes == spelled(@letters, @marker, number, @extension)

  dot = if @extension.is_empty() { "" } else { "." }
  "{@letters}{@marker}{number}{dot}{@extension}"
}

// Returns true for a short name whose stem ends in the marker and a number, whether or not this
// rule would give it out.
pub fn Rule.is_numbered(self, name: Str) -> Bool {
  (_, some(digits)) = name.cut('.').0.cut_last(@marker_byte()) else return false
  not digits.is_empty() and digits.bytes.all(b => b.is_digit()) and @fits(name)
}

// Returns true for a name that's numbered, or would be if this rule kept everything beyond ASCII,
// as the old disk may have. A letter from another code page can be read as any such character.
pub fn Rule.looks_numbered(self, name: Str) -> Bool {
  if name.is_ascii() { return @is_numbered(name) }

  var plain = ""
  for c in fold(name).chars {
    plain.push_char(if Int(c) > 127 { 'A' } else { c })
  }

  @is_numbered(plain)
}

// Takes apart a folded name. Returns none unless it's an alias that this rule can give out.
pub fn Rule.read_alias(self, folded: Str) -> Alias? {
  if not @is_numbered(folded) { return none }
  (stem, extension) = folded.cut('.')
  (letters, digits) = stem.cut_last(@marker_byte())
  number = try Number.of(try (try digits).to_int())
  if not (@first_number <= number <= @last_number) { return none }

  series = @series_at(letters, extension else "", number)
  if series.alias(number) == folded { Alias { series, number } } else { none }
}

// Returns true if the name would get this alias, once all that it tries earlier were taken.
pub fn Rule.can_give(self, name: Str, alias: Alias) -> Bool {
  first = @first_series(name) else return false
  @series_at(first.letters, first.extension, alias.number) == alias.series
}

pub fn Rule.marker_byte(self) -> Ascii { Ascii(@marker[0]) }

proof fn digits_bound(number: Int) {
  require number >= 0
  claim digit_count(number) >= 1 and number < 10.power(digit_count(number))
  claim digit_count(number) == 1 or 10.power(digit_count(number) - 1) <= number

  if number >= 10 { digits_bound(number / 10) }
}

proof fn digits_between(number: Int, digits: Int) {
  claim if digits >= 1
      and 0 <= number < 10.power(digits)
      and (digits == 1 or 10.power(digits - 1) <= number) {
    digit_count(number) == digits
  }

  if number >= 10 { digits_between(number / 10, digits - 1) }
}

pub proof fn spells_its_aliases(rule: Rule, start: Series, series: Series) {
  claim if rule.is_series_of(series, start.letters, start.extension) {
    every number in series.first..=series.last {
      spelled(series.letters, series.marker, number, series.extension)
        == rule.alias_at(start, number)
    }
  }

  unicode.utf8_round_trips_text(series.letters)
}
