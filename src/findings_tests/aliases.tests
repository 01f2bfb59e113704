// Aliases of any shape, and the names and options that run into them.
import unicode
import ../findings {
  Doubt, Extension, Judgement, Marker, OldAlias, Verdict, mixed_tree, scan, scan_with_alias, trade,
}
import ../rule { Rule }
import ../samples

test "any recorded alias that the copy loses is reported, however the path reaches it" (
  drawn: OldAlias,
  marker: Marker,
  is_lower_case: Bool,
) {
  alias = drawn.text()
  spelling = if is_lower_case { unicode.lower(alias) } else { alias }
  for way_in in ["", `data\`, `D:\TRADE\data\`, `\data\`, "trade/data/"] {
    for way_on in ["", "/file.txt"] {
      path = "{way_in}{spelling}{way_on}"
      listing = scan_with_alias("file=\"{path}\"", alias, marker.text)
      expect listing.paths() == [(path, Verdict.failure)]
      expect listing.found[0].judgement.meant == "data/Lost name{way_on}"
      expect listing.mentioned_in.keys() == [2]
    }
  }
}

test "any recorded alias that the copy loses is reported, whatever comes before it" (
  drawn: OldAlias,
  marker: Marker,
  before: Text,
) {
  alias = drawn.text()

  // Plan Q itself is a file, and no alias.
  space = if alias == "Q" and before.upper_ascii().ends_with("PLAN") { "  " } else { " " }
  var lead_ins = [space, "=", " -f", " /F", " $\{DIR:-"].map(text => Text(text))
  if alias != "Q" { lead_ins.push(" plan ") }
  if alias.contains(marker.text) { lead_ins.extend([" --directory", " see.also."]) }
  for lead_in in lead_ins {
    listing = scan_with_alias("{before}{lead_in}{alias}\\file.txt", alias, marker.text)
    expect listing.found.any(found => {
      found.text == "{alias}\\file.txt"
        and found.judgement.verdict is :failure
        and found.judgement.meant == "data/Lost name/file.txt"
    })
  }
}

test "any recorded alias that a rival could take is reported as able to reach the wrong file" (
  drawn: OldAlias,
  marker: Marker,
  before: Text,
) {
  alias = drawn.text()
  rival = "data/{alias}/file.txt"
  forecast = samples.forecast(
    ["data/Lost name/file.txt", rival, "safe/Other name/file.txt"],
    "data/Lost name,{alias}\nsafe/Other name,OTHERN{marker.text}1",
    Rule { marker: marker.text },
  )

  for way_in in ["", "-f", `data\`, `-fdata\`, `D:\TRADE\data\`, `%BASE%\`, "trade/data/"] {
    line = "{before} safe\\OTHERN{marker.text}1 {way_in}{alias}\\file.txt"
    listing = scan(forecast, line, trade)
    expect listing.found.any(found => {
      found.judgement.verdict is :wrong_file
        and found.judgement.meant == "data/Lost name/file.txt"
        and found.judgement.could_open == rival
    })
  }
}

test "a recorded alias with the marker is reported even if a word goes on after it" (
  drawn: OldAlias,
) {
  alias = OldAlias { ..drawn, ending: :tilde }.text()
  for line in ["{alias}-old", "{alias}$", "{alias}-{alias}"] {
    listing = scan_with_alias(line, alias)
    expect listing.found.count(found => found.text == alias and found.judgement.verdict is :failure)
      == line.count(alias)
  }
}

test "an ordinary name that's an alias elsewhere doesn't draw a path away from where it fits" {
  forecast = samples.forecast(
    ["data/notes.txt", "south/Data files/x", "north/data/old/Report B.txt"],
    "south/Data files,DATA\nnorth/data/old/Report A.txt,REPORT~1.TXT",
  )

  listing = scan(forecast, `data\old\REPORT~1.TXT %~dp0data\notes.txt database`)
  expect listing.found.map(
    found => "{found.judgement.verdict.name} {found.judgement.meant else ""}"
  ) == ["wrong_file north/data/old/Report A.txt", "safe data/notes.txt"]

  // But after a cd to south, the name is an alias that the copy loses.
  expect scan(forecast, `data\notes.txt`).only()
    == Judgement { verdict: :not_judged, doubt: :other_folder }
}

test "an alias isn't lost in the name or the option that runs into it" {
  expect scan_with_alias("tool -fSMITH&~1", "SMITH&~1").texts() == ["SMITH&~1"]
  expect scan_with_alias("rem lost NAME~1", "NAME~1").texts() == ["NAME~1"]
}

test "an alias isn't made out of the end of an ordinary word or another short name" {
  expect scan_with_alias("metadata old-data x.data a/xdata", "DATA").found == []
  expect scan_with_alias("REPORT~1", "PORT~1", "#").found == []
}

test "a glued alias that's also an entry's own name doesn't hide an endangered reading" {
  forecast = samples.forecast(
    ["data/Report A.txt", "Report B.txt", "south/Data files"],
    "data/Report A.txt,REPORT~1.TXT\nLost report.txt,REPORT~1.TXT\nsouth/Data files,DATA",
  )

  expect scan(forecast, `-fdata\REPORT~1.TXT`).paths()
    == [(`-fdata\REPORT~1.TXT`, Verdict.wrong_file)]
}

test "a longer name from elsewhere in the tree doesn't swallow the drive of the next path" {
  forecast =
    samples.forecast(["Ledger one/other", "Plan C"], "Ledger one,LEDGER~1\nLedger one/plan,")

  expect scan(forecast, `copy LEDGER~1\plan C:\old`).paths() == [(`LEDGER~1\plan`, Verdict.failure)]
}

test "a folder that's glued to an option isn't left out of its path" {
  forecast = samples.forecast(
    ["Report A.txt", "old data/Report A.txt", "old data/Report B.txt", "fold data/x"],
    "Report A.txt,REPORT~1.TXT\nold data/Report A.txt,REPORT~1.TXT",
  )

  option = each("-I", "/I")
  listing = scan(forecast, "cc {option}old data\\REPORT~1.TXT /fold data/REPORT~1.TXT")
  expect listing.found
      .filter(found => found.judgement.doubt is not some(:other_folder))
      .map(found => (found.text, found.judgement.verdict))
    == [(`old data\REPORT~1.TXT`, Verdict.wrong_file)]
}

test "a second reading is listed if it may be endangered" {
  forecast =
    samples.forecast(["Report top.txt", "data/Report A.txt"], "Report top.txt,REPORT~1.TXT")
  expect scan(forecast, `cc -Idata\REPORT~1.TXT`).doubts() == [none, Doubt.other_folder]
}

test "a longer real name wins over the alias that begins it" {
  forecast = samples.forecast(["Coffee A.txt", "x/COFFEE~1.TXT old"], "Coffee B.txt,COFFEE~1.TXT")
  listing = scan(forecast, "copy COFFEE~1.TXT old\ncopy COFFEE~1.TXT new")
  expect listing.found.map(found => found.line) == [2]
}

test "an alias that's split over lines, or unrecorded with a percent sign, isn't found" {
  expect scan(mixed_tree(), each("type ANNUAL^\n~2.TXT", "type SALE5%~1.TXT")).found == []
}

table Letter | text: Str {
  plain      | "B"
  capital    | "Ü"
  small      | "é"
  sharp_s    | "ß"
  han        | "茶"
}

type Letters = List<Letter> where it.size <= 7

test "an unrecorded name is judged the same, whichever letters it has" (
  stem: Letters,
  extension: Letters,
  is_numbered: Bool,
) {
  number = if is_numbered { "~3" } else { "3" }
  dot = if extension.is_empty() { "" } else { "." }
  name = "{stem.map(letter => letter.text).join("")}{number}{dot}"
    + extension.map(letter => letter.text).join("")
  in_ascii = "{"B".repeat(stem.size)}{number}{dot}{"B".repeat(extension.size)}"
  for way_in in ["", `D:\TRADE\`, `D:\TRADE\data\LOSTNA~1\`, `data\LOSTNA~1\`, `C:\`] {
    for way_on in ["", `\x`, `\LOSTNA~1`] {
      expect scan_with_alias("{way_in}{name}{way_on}").judgements()
        == scan_with_alias("{way_in}{in_ascii}{way_on}").judgements()
    }
  }
}

// A disk may have put any of these in an alias, and code page 850 has its É at 0x90.
table Sign   | text: Str {
  letter     | "B"
  accent     | "Ü"
  ampersand  | "&"
  bracket    | ")"
  quote      | "'"
  at         | "@"
  symbol     | "€"
  dos_letter | "\u{90}"
}

type Signs = List<Sign> where it.size <= 5

test "an unrecorded alias is never passed over, whichever characters it has" (
  first: Sign,
  rest: Signs,
  extension: Extension,
) {
  name = "{first.text}{rest.map(sign => sign.text).join("")}~3{extension.text.first_bytes(4)}"
  for way_in in [`D:\TRADE\`, `D:\TRADE\data\LOSTNA~1\`, `data\LOSTNA~1\`] {
    expect scan_with_alias("{way_in}{name}").verdicts() == [:failure]
  }

  if name.contains("B") or name.contains("Ü") {
    expect scan_with_alias("file={name}").verdicts() == [:not_judged]
  }
}
