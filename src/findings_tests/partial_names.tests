// Aliases that are only partly written.
import ../draw
import ../findings { Judgement, Verdict, mixed_tree, safe_top_with, scan, scan_with_alias, trade }
import ../samples

test "an alias inside a partly written name is still listed if it's endangered" {
  expect scan(mixed_tree(), "$dirANNUAL~2.TXT $dirLEDGER~1.DBF").found
      .map(found => "{found.text} {found.judgement.verdict.name}")
    == ["$dirANNUAL~2.TXT not_judged", "ANNUAL~2.TXT failure", "$dirLEDGER~1.DBF not_judged"]
}

// What may follow an alias's stem, so that the name can match more than one alias.
const open_endings: [Str] = [
  "*",
  "?",
  ".*",
  ".???",
  ".TX?",
  ".TXT*",
  "*.TXT",
  ".#*",
  ".T&?",
  ".%EXT%",
  ".!EXT!",
  ".$e",
  `.${ext}`,
  ".$(ext)",
  ".[ext]",
  ".%1",
  ".%%x",
  ".%~x1",
]

test "a name that's open after its number is listed whole, and its beginning only if endangered" (
  _seed: u8,
) {
  stem = draw.text(["REPORT", "______", "R&DLAB", "SMITH&"])
  ending = draw.text(open_endings)
  spelled = ending.trim_end_chars(ascii_set("?*&"))
  extension = if spelled.starts_with(".T") { spelled } else { "" }
  beginning = "{stem}~1{extension}"
  owner = "data/{stem} A{extension}"
  is_recorded = draw.one_in(2)
  has_rival = draw.one_in(2)
  forecast = samples.forecast(
    [owner, if has_rival { owner.replace(" A", " B") } else { "other" }].map(path => path[..]),
    if is_recorded { "{owner},{beginning}" } else { "" },
  )

  way = draw.text([`D:\TRADE\data\`, `%~dp0data\`])
  listing = scan(forecast, "del {way}{stem}~1{ending} /q", trade)
  expect listing.found[0].text == "{way}{stem}~1{ending}"
  expect listing.found[0].judgement == Judgement { verdict: :not_judged, doubt: :partly_written }
  expect listing.found[1..].map(found => (found.text, found.judgement.meant))
    == if is_recorded and has_rival { [("{way}{beginning}", owner)] } else { [] }
}

test "a beginning isn't listed for being recorded in another folder, or endangered there" {
  rivals: List<Str> = ["x/Ledger A/y", "x/Ledger B/y", "z/Ledger C/y"]
  path = each(`%~dp0z\LEDGER~1.*`, "LEDGER~1.*")
  expect scan(safe_top_with(rivals, "x/Ledger A,LEDGER~1"), path).only_doubt() == :partly_written
}

test "a name that's open after its number has the verdict of the folders before it" {
  found = scan_with_alias(`D:\TRADE\data\LOSTNA~2\FILE~1.*`, "LOSTNA~2").found
  expect found.map(one => (one.text, one.judgement.verdict, one.judgement.meant))
    == [(`D:\TRADE\data\LOSTNA~2\FILE~1.*`, Verdict.failure, "data/Lost name")]
}
