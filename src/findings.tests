// What the tests in findings_tests/ share, and the tests of ranking and of the order of doubts.
import ./rule { Rule }
import ./samples
import ./tree { top }

// What a survey lists for one settings file.
pub data Listing { found: List<Finding>, mentioned_in: Map<Id, Set<Text>> }

// `home` is the settings file's folder, if it's in the tree.
pub fn scan(forecast: Forecast, text: Str, roots: [Text] = [], home: Id? = top) -> Listing {
  var findings = Findings.new(forecast, roots)
  findings.add_file("a.ini", home, text)
  Listing { found: findings.found, mentioned_in: findings.mentioned_in }
}

pub fn Listing.texts(self) -> List<Text> { @found.map(found => found.text) }

pub fn Listing.judgements(self) -> List<Judgement> { @found.map(found => found.judgement) }

pub fn Listing.verdicts(self) -> List<Verdict> { @found.map(found => found.judgement.verdict) }

pub fn Listing.doubts(self) -> List<Doubt?> { @found.map(found => found.judgement.doubt) }

pub fn Listing.paths(self) -> List<(Text, Verdict)> {
  @found.map(found => (found.text, found.judgement.verdict))
}

// Returns the judgement of a text that has just one reference.
pub fn Listing.only(self) -> Judgement {
  [found] = @found else panic("there's one path")
  found.judgement
}

// Returns the doubt about a text's one reference, which isn't endangered.
pub fn Listing.only_doubt(self) -> Doubt? {
  judgement = @only()
  expect judgement.verdict == if judgement.doubt is none { :safe } else { :not_judged }
  judgement.doubt
}

pub const trade: List<Text> = [`D:\TRADE`]

// This tree has an alias for each verdict.
pub fn mixed_tree() -> Forecast {
  samples.forecast(
    [
      "Annual one.txt",
      "Ledger one.dbf",
      "Report A.txt",
      "Report B.txt",
      "Prices A.xls",
      "Prices B.xls",
      "Old server@",
      "north/Common one.dat",
      "south/Common one.dat",
      "south/Common two.dat",
    ],
    """
      Annual one.txt,ANNUAL~2.TXT
      Ledger one.dbf,LEDGER~1.DBF
      Report A.txt,REPORT~1.TXT
      Prices A.xls,PRICES~2.XLS
      Old server,OLDSER~1
      north/Common one.dat,COMMON~1.DAT
      south/Common one.dat,COMMON~1.DAT
      """,
  )
}

// Scans a line in a tree where the folder data/Lost name had this alias. The copy only gives it
// back if it's LOSTNA~1.
pub fn scan_with_alias(line: Str, alias: Str = "LOSTNA~1", marker: Str = "~") -> Listing {
  paths: [Str] = ["data/Lost name/file.txt", "Plan Q"]
  scan(samples.forecast(paths, "data/Lost name,{alias}", Rule { marker }), line, trade)
}

// The aliases at this tree's top are safe there. It also has these paths and rows.
pub fn safe_top_with(paths: [Str], rows: Str) -> Forecast {
  at_top: List<Str> = ["Report top.txt", "Ledger one/Annual A.txt", "Ledger one/notes.txt"]
  samples.forecast(at_top + paths, """
    Report top.txt,REPORT~1.TXT
    Ledger one,LEDGER~1
    Ledger one/Annual A.txt,ANNUAL~1.TXT
    {rows}
    """)
}

// A table may come from a disk with any rule, so its aliases may have any shape.
pub table Piece | text: Str {
  letter        | "B"
  letters       | "REP"
  digit         | "7"
  accent        | "Ü"
  cyrillic      | "Ж"
  symbol        | "€"
  ampersand     | "&"
  bracket       | "("
  plus          | "+"
  dash          | "-"
  space         | "X Y"
}

pub table Ending | text: Str {
  tilde          | "~1"
  hash           | "#12"
  underscore     | "_1"
  lettered       | "~A"
  unnumbered     | ""
}

pub table Extension | text: Str {
  missing           | ""
  short             | ".TXT"
  accented          | ".ÖL"
  long              | ".HTML"
}

pub table Marker | text: Str {
  tilde          | "~"
  hash           | "#"
}

pub type Pieces = List<Piece> where it.size <= 4
pub data OldAlias { pieces: Pieces, ending: Ending, extension: Extension }

pub fn OldAlias.text(self) -> Text {
  "Q{@pieces.map(piece => piece.text).join("")}{@ending.text}{@extension.text}"
}

test "a silent mistake ranks above a failure, and an expected one above a possible one" {
  listing = scan(mixed_tree(), "LEDGER~1.DBF HEAD~1 ANNUAL~2.TXT\nREPORT~1.TXT PRICES~2.XLS")
  expect ranked(listing.found).map(finding => "{finding.text} {finding.judgement.verdict.name}")
    == [
      "PRICES~2.XLS wrong_file",
      "REPORT~1.TXT wrong_file",
      "ANNUAL~2.TXT failure",
      "HEAD~1 not_judged",
      "LEDGER~1.DBF safe",
    ]
}

test "a file is noted once for each entry that it mentions" {
  expect scan(mixed_tree(), "REPORT~1.TXT report~1.txt").mentioned_in
    == Map.of_pairs([(3, Set.of([Text("a.ini")]))])
}

test "a reference isn't safe if one of its aliases is out of sight" {
  expect scan(mixed_tree(), each("OLDSER~1", `D:\TRADE\LEDGER~1.DBF`)).only().verdict == :safe
  expect scan(mixed_tree(), `D:\TRADEF~1\LEDGER~1.DBF`).only().verdict == :not_judged
  expect scan(mixed_tree(), `OLDSER~1\REPORT~1.TXT`).only()
    == Judgement { verdict: :not_judged, meant: "Old server", doubt: :cut_short }
}

test "being partly written comes before any other doubt" {
  expect scan_with_alias(each(`C:\PROGRA~1\A~?`, `D:\TRADE\A~?`, `HEAD~1\*~1`)).judgements()
    == [Judgement { verdict: :not_judged, doubt: :partly_written }]
}

test "of two doubts, the one that comes first is given" {
  forecast = samples.forecast(
    [
      "Report top.txt",
      "Old server@",
      "x/Report A.txt",
      "x/Report B.txt",
      "backup/Trade/Annual A.txt",
    ],
    """
      Report top.txt,REPORT~1.TXT
      Old server,OLDSER~1
      Annual lost.txt,ANNUAL~1.TXT
      x/Report A.txt,REPORT~1.TXT
      backup/Trade/Annual A.txt,ANNUAL~1.TXT
      """,
  )

  // Each path also has the doubt that's named after it.
  (line, doubt): (Str, Doubt) = each(
    (`C:\tool %X%\OLDSER~1\A~1`, :cut_short),            // longer_path
    (`C:\tool %X%\Trade\ANNUAL~1.TXT`, :other_top),      // longer_path
    (`C:\tool %X%\unknown\REPORT~1.TXT`, :longer_path),  // other_folder
    (`%~dp0..\unknown\REPORT~1.TXT`, :other_folder),     // cut_short
    (`E:REPORT~1.TXT`, :other_folder),                   // outside_roots
    (`E:UNKNOW~1`, :nowhere),                            // outside_roots
  )

  expect scan(forecast, line, trade).doubts() == [doubt]
}
