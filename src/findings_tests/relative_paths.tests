// Paths that start in their settings file's folder, or that lead outside the tree.
import sim
import ../draw
import ../findings { Doubt, Listing, safe_top_with, scan }
import ../samples
import ../tree { top }

test "a relative path is only doubted for a folder that records all of its aliases" {
  (rows, doubt): (Str, Doubt?) = each(
    ("x/Ledger A,LEDGER~1", none),
    ("x/Ledger A/Annual A.txt,ANNUAL~1.TXT", none),
    ("x/Ledger A,LEDGER~1\nx/Ledger A/Annual A.txt,ANNUAL~1.TXT", :other_folder),
  )

  forecast = safe_top_with(["x/Ledger A/Annual A.txt", "x/Ledger B/Annual A.txt"], rows)
  expect scan(forecast, `LEDGER~1\ANNUAL~1.TXT`).only_doubt() == doubt
}

test "a relative path is doubted for the names after its last alias too" {
  (paths, rows, doubt): (List<Str>, Str, Doubt?) = each(
    (["x/Ledger A/y"], "x/Ledger A,LEDGER~1", none),
    (["x/Ledger A/y"], "x/Ledger A,LEDGER~2", none),
    (["x/Ledger A/y", "x/Ledger B/y"], "x/Ledger A,LEDGER~1", :other_folder),
    (["x/Ledger A/y"], "x/Ledger A,LEDGER~1\nx/Ledger A/notes.txt,", :other_folder),
  )

  expect scan(safe_top_with(paths, rows), `LEDGER~1\notes.txt`).only_doubt() == doubt
}

test "a relative path is doubted for a folder that's gone, or that can't be seen into" {
  gone_or_link = safe_top_with([each("y", "x@")], "x/Report A.txt,REPORT~1.TXT")
  expect scan(gone_or_link, "REPORT~1.TXT").only_doubt() == :other_folder

  // A link that keeps its alias is no danger, unless the path has another alias below it.
  rows = "x/Ledger A,LEDGER~1\nx/Ledger A/notes.txt,\nx/Ledger A/Annual A.txt,ANNUAL~1.TXT"
  link = safe_top_with(["x/Ledger A@"], rows)
  expect scan(link, `LEDGER~1\notes.txt`).only_doubt() is none
  expect scan(link, `LEDGER~1\ANNUAL~1.TXT`).only_doubt() == :other_folder
}

test "a path from the batch file's own folder isn't doubted for any other" {
  forecast = safe_top_with([], "x/Report A.txt,REPORT~1.TXT")
  expect scan(forecast, "%~dp0REPORT~1.TXT").only_doubt() is none
}

// Returns where the names lead from this folder on Windows, where .. stops at the drive.
fn resolved(folder: [Str], names: [Str]) -> List<Text> {
  var path = folder.map(name => Text(name))
  for name in names {
    if name != ".." { path.push(name.upper_ascii()) } else if path.size > 1 { _ = path.pop() }
  }

  path
}

// Scans a line of a batch file in this folder. TRADEL~1.TXT is safe at the top, and ANNUAL~2.TXT
// could fail there.
fn scan_from(home: Str, roots: [Text], line: Str) -> Listing {
  forecast = samples.forecast(
    ["Trade ledger.txt", "Annual report.txt", "Price Lists/x", "bin/old/x"],
    "Trade ledger.txt,TRADEL~1.TXT\nAnnual report.txt,ANNUAL~2.TXT\nPrice Lists,PRICEL~1",
  )

  scan(forecast, line, roots, if home == "" { top } else { samples.id_of(forecast, home) })
}

test "a path from the batch file's folder that leaves the tree is never safe" (_seed: u8) {
  root = draw.text([`D:\TRADE`, `D:\APPS\TRADE`, `D:\TRADE\APPS\TRADE`])
  home = draw.text(["", "bin", "bin/old"])
  top_names = root.split('\\').list()
  names =
    List.filled_by(Sim.below(7), _ => sim.one_of(["..", "..", "..", "Trade", "apps", "other"]))
  way = resolved(top_names + home.split('/').filter(name => name != ""), names)
  path = "%~dp0{names.map(name => "{name}\\").join("")}"
  trace((root, home, path))
  verdict = scan_from(home, [root], "{path}TRADEL~1.TXT").only().verdict
  if way.join(`\`) == root { expect verdict == :safe }
  if not "{way.join(`\`)}\\".starts_with("{root}\\") { expect verdict == :not_judged }
  expect scan_from(home, [root], "{path}ANNUAL~2.TXT").only().verdict == :failure
}

test "with no root, nothing says that a path has come back to the top" {
  expect scan_from("bin", [], `%~dp0..\..\TRADE\TRADEL~1.TXT`).only().doubt == :cut_short
  expect scan_from("bin", [], `..\..\TRADEL~1.TXT`).only().verdict == :safe
}

test "a relative path on a drive is only safe if that may be a root's drive" {
  (roots, is_doubted): (List<Text>, Bool) =
    each(([], false), ([`D:\TRADE`], true), ([`\\nas\trade`], true), ([`D:\TRADE`, `e:\`], false))

  drive =
    each("", "type ", `x="`, "a;", "cc -I") + each("E:", "e:") + each("", `.\`, `..\`, `x\..\`)
  expect scan_from(each("", "bin"), roots, "{drive}TRADEL~1.TXT").only().doubt
    == if is_doubted { Doubt.outside_roots } else { none }
  expect scan_from("", roots, "{drive}ANNUAL~2.TXT").only().verdict == :failure
}

test "a key, an option or a variable before a colon isn't a drive" {
  lead_in = each("file:", "tool /e:", "tool -e:", "tool /out:", "%%e:", "%DRIVE%:", "E: ")
  expect scan_from("", [`D:\TRADE`], "{lead_in}TRADEL~1.TXT").only().verdict == :safe
}

test "an alias is only said to be cancelled if that's why a root's path has none to judge" {
  (path, doubt): (Str, Doubt) = each(
    (`D:\TRADE\PRICEL~1\..\run.bat`, :cancelled),
    (`D:\TRADE\PRICEL~1\..\..\OTHER\run.bat`, :cancelled),
    (`T:\TRADEH~1\PRICEL~1\..`, :cancelled),
    (`T:\TRADEH~1\bin\..\run.bat`, :outside_roots),
    (`D:\TRADE\PRICEL~1\..\..\OTHERS~1`, :outside_roots),
    (`C:\PROGRA~1\..\run.bat`, :outside_roots),
  )

  expect scan_from("", [`D:\TRADE`, `T:\TRADEH~1`], path).only().doubt == doubt
}
