import system

fn first_alias(rule: Rule, name: Str) -> Text? {
  series = try rule.first_series(name)
  series.alias(series.first)
}

test "the default rule shortens names as a FAT disk does" {
  rule = Rule {}
  expect first_alias(rule, "Program Files") == "PROGRA~1"
  expect first_alias(rule, "Price list.xlsx") == "PRICEL~1.XLS"
  expect first_alias(rule, "a b.c") == "AB~1.C"
  expect first_alias(rule, "ledger.2019.bak") == "LEDGER~1.BAK"
  expect first_alias(rule, ".profile") == "PROFIL~1"
  expect first_alias(rule, "a+b[1].txt") == "A_B_1_~1.TXT"
  expect first_alias(rule, "Müller.doc") == "M_LLER~1.DOC"
  expect first_alias(rule, "end.") == "END~1"
  expect first_alias(rule, "...") == "~1"
}

test "a name that's short already gets no alias" {
  expect Rule {}.first_series(each("README.TXT", "readme.txt", "a", "12345678.123", "A~1")) is none
}

test "a rule chooses what happens to other characters" {
  expect first_alias(Rule { kept: "~_Ü" }, "Müller und Co.doc") == "MÜLLER~1.DOC"
  expect first_alias(Rule { drop_non_ascii: true }, "Müller.doc") == "MLLER~1.DOC"
  expect first_alias(Rule { replacement: "" }, "a+b.txt") == "AB~1.TXT"
  expect first_alias(Rule { marker: "#", letters: 3, first_number: 0 }, "Price list") == "PRI#0"
}

test "longer numbers leave fewer letters, until they run out" {
  rule = Rule { last_number: 120 }
  var ranges = List<Text>(), next = rule.first_series("Invoice 1.pdf")
  while next is some(series) {
    ranges.push("{series.alias(series.first)} {series.alias(series.last)}")
    next = rule.next_series(series)
  }

  expect ranges
    == ["INVOIC~1.PDF INVOIC~9.PDF", "INVOI~10.PDF INVOI~99.PDF", "INVO~100.PDF INVO~120.PDF"]
}

test "only what the rule can give out is read as an alias" {
  rule = Rule { last_number: 50 }
  expect rule.read_alias("A~B~12.C")?.number == 12
  expect rule.read_alias(each("A~0", "A~01", "A~51", "A~", "A~+1", "ABCDEFG~1", "A~1.", "A"))
    is none
}

test "every alias of every name is short, and reads back" (name: Text, drop_non_ascii: Bool) {
  rule = Rule { drop_non_ascii }
  var next = rule.first_series(name)
  while next is some(series) {
    for number in [series.first, series.last] {
      expect rule.fits(series.alias(number))
      expect rule.read_alias(series.alias(number)) == Alias { series, number }
      expect rule.can_give(name, Alias { series, number })
    }

    next = rule.next_series(series)
  }
}

test "a rule that contradicts itself has a flaw" {
  expect Rule {}.flaw() is none
  expect Rule { marker: each("", "~~", "1", "A", "+") }.flaw() == :bad_marker
  expect Rule { kept: each("~_.", "~_/", "~_ü") }.flaw() == :bad_kept
  expect Rule { dropped: each("a", "~") }.flaw() == :kept_and_dropped
  expect Rule { replacement: each("__", "+", "x") }.flaw() == :bad_replacement
  expect Rule { first_number: 5, last_number: 4 }.flaw() == :no_numbers
  expect Rule { stem_length: 6 }.flaw() == :number_too_long
}

test "a Latin-1 name folds as its UTF-8 spelling does" {
  expect fold(system.decode_file_name(['m', 0xfc, 'l'])) == fold("MüL")
}
