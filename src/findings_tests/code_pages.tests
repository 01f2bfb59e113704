// Names with letters and signs beyond ASCII, which may be in another code page.
import sim
import unicode
import ../draw
import ../encoding
import ../findings { Doubt, Verdict, mixed_tree, scan, scan_with_alias, trade }
import ../rule { fold }
import ../samples

test "an endangered alias is still found after letters that make it look like another" {
  expect scan(mixed_tree(), "打开ANNUAL~2.TXT").paths() == [("ANNUAL~2.TXT", Verdict.failure)]
  expect scan_with_alias("打开LOSTNA~1").verdicts() == [:safe]
  expect scan_with_alias("打开AB~1", "AB~1").paths()
    == [("打开AB~1", Verdict.not_judged), ("AB~1", Verdict.failure)]
}

test "an accented alias isn't called safe for ending in a safe one" {
  forecast = samples.forecast(["R zte.txt"], "R zte.txt,RZTE~1.TXT")
  expect scan(forecast, `D:\TRADE\ÄRZTE~1.TXT`, trade).verdicts() == [:failure]
}

type HighByte = u8 where it >= 0x80
type HighBytes = List<HighByte> where it.size <= 3

// What may come straight before a name, and how much of that is listed with it.
const name_lead_ins: [(Str, Str)] = [
  ("type ", ""),
  (`file="`, ""),
  ("(", ""),
  ("%~dp0", "%~dp0"),
  (`D:\TRADE\`, `D:\TRADE\`),
  (`..\`, `..\`),
  ("%BASE%", ""),
  ("!BASE!", ""),
  (`${base}`, ""),
  ("$(base)", ""),
  ("[base]", ""),
  ("$base", ""),
  ("$env:base", ""),
  ("%1", ""),
  ("%%f", ""),
  ("%~dp1", ""),
]

test "a short name with bytes beyond ASCII is listed and isn't safe, whatever the bytes" (
  first: HighByte,
  more: HighBytes,
  extension: HighBytes,
) {
  stem = draw.shuffled([concat([[first], more]), concat([draw.text(["", "B", "7", "-"])])])
  ending = if extension.is_empty() {
    concat([draw.text(["", ".TXT"])])
  } else {
    concat([".", extension])
  }

  // Outside a path, a name with punctuation has to begin with a letter, as it does in ASCII.
  sign = if stem[0] == "-".bytes { "" } else { draw.text(["", "&"]) }
  name = encoding.from_bytes(concat([stem.join([]), sign, "~1", ending]))
  after = draw.text(["", " out", `\x.txt`, `"`])
  for (lead_in, listed) in name_lead_ins {
    found = scan_with_alias("{lead_in}{name}{after}").found
    expect found.size >= 1 and found.all(one => one.judgement.verdict is not :safe)

    // Letters go on with the name of a variable that has no closing mark.
    if lead_in is "$base" | "$env:base" | "%1" | "%%f" | "%~dp1" { continue }

    // Three bytes can spell a curly quote or the like in UTF-8, which sets a name apart.
    if name.chars.any(c => Int(c) is 0x2000..=0x206f | 0x3000..=0x303f | 0xff00..=0xff65) {
      continue
    }

    expect found.map(one => one.text)
      == ["{listed}{name}{if after == `\x.txt` { after } else { "" }}"]
  }
}

test "bytes beside an endangered alias leave its verdict, and don't make a longer name safe" (
  before: HighBytes,
  after: HighBytes,
) {
  forecast = samples.forecast(["A B.c", "A B .c", "C D.c", "E F.c"], "A B.c,AB~1.C\nC D.c,CD~1.C")

  (way, alias, verdict) = sim.one_of([
    ("", "AB~1.C", Verdict.wrong_file),
    (`D:\TRADE\`, "AB~1.C", Verdict.wrong_file),
    (`D:\TRADE\`, "EF~1.C", Verdict.wrong_file),
    ("", "CD~1.C", Verdict.safe),
  ])

  (left, right) = (encoding.from_bytes(before), encoding.from_bytes(after.first_items(2)))
  verdicts = scan(forecast, "{left}{way}{alias}{right}", trade).verdicts()
  if verdict is :safe {
    expect (verdicts == [:safe]) == (left + right).is_empty()
      or (left + right).chars.any(c => Int(c) > 0xff)
  } else if not fold(left + right).chars.any(c => unicode.is_letter(c)) {
    expect verdicts.has(verdict)
  }
}

test "punctuation that no single byte could be still sets an alias apart" {
  line = each("“AB~1.C”", "文件：AB~1.C。", "—AB~1.C…")
  expect scan_with_alias(line, "AB~1.C").texts() == ["AB~1.C"]
}

test "a name in the DOS code page may be partly written too" {
  name = "\u{8e}\u{92}\u{97}~" + each("?.TXT", "1.*", "%N%.TXT")
  expect scan_with_alias("del {name}").found.map(found => (found.text, found.judgement.doubt))
    == [(name, Doubt.partly_written)]
}

test "an endangered path keeps its verdict if a sign joins it to the name before it" {
  expect scan_with_alias("AB~1.C\u{a0}D:\\TRADE\\X~1").verdicts().has(:failure)
}
