// Paths whose folder is only a guess.
import sim
import ../draw
import ../findings { Doubt, Judgement, Marker, Pieces, mixed_tree, scan, scan_with_alias, trade }
import ../forecast { Forecast }
import ../rule { Rule }
import ../samples

test "a guess is judged by the worst place that it fits" {
  expect scan(mixed_tree(), "COMMON~1.DAT").only() == Judgement {
    verdict: :wrong_file,
    expected: :right_file,
    meant: "south/Common one.dat",
    could_open: "south/Common two.dat",
    guessed_among: 2,
  }
}

test "a guess is ranked by the place that fits best" {
  forecast = samples.forecast(
    ["Report A.txt", "Report B.txt", "backup/Trade/x"],
    "Report A.txt,REPORT~1.TXT\nbackup/Trade/Report A.txt,REPORT~1.TXT",
  )

  expect scan(forecast, `%X%\Trade\REPORT~1.TXT %X%\Firm\REPORT~1.TXT`).verdicts()
    == [:failure, :wrong_file]
}

// REPORT~1.TXT is safe in the backup. At the top, it belonged to `owner`.
fn tree_with_backup(owner: Str) -> Forecast {
  samples.forecast(["Report A.txt", "backup/Trade files/Report A.txt"], """
    {owner},REPORT~1.TXT
    backup/Trade files,TRADEF~1
    backup/Trade files/Report A.txt,REPORT~1.TXT
    """)
}

test "a safe guess is only doubted if the top could be along it, and it's endangered there" {
  path = each(`%X%\Trade files\REPORT~1.TXT`, `%X%\TRADEF~1\REPORT~1.TXT`)
  lost_at_top = tree_with_backup("Report lost.txt")
  expect scan(lost_at_top, path).doubts() == [Doubt.other_top]
  expect scan(lost_at_top, path, [`E:\`, `D:\Trade files`]).doubts() == [Doubt.other_top]
  expect scan(lost_at_top, path, [`D:\Firm`]).doubts() == [none]
  expect scan(tree_with_backup("Report A.txt"), path).doubts() == [none]
}

test "a path that leads to a link or an unrecorded alias isn't taken for a safe one elsewhere" {
  forecast = samples.forecast(
    ["Report top.txt", "data/Report A.txt", "current@"],
    "Report top.txt,REPORT~1.TXT",
  )

  start = each(`..\data\`, `..\current\`, `D:\TRADE\data\`, `%BASE%\current\2019\`, "%~dp0")
  expect scan(forecast, "{start}REPORT~1.TXT", home: samples.id_of(forecast, "data")).verdicts()
    == [:not_judged]
}

test "a folder with the top's name doesn't make a path that could fail there look safe" {
  forecast = samples.forecast(
    ["Report A.txt", "backup/Trade/x"],
    "Report A.txt,REPORT~1.TXT\nbackup/Trade/Report A.txt,REPORT~1.TXT",
  )

  expect scan(forecast, `%BASE%ckup\Trade\REPORT~1.TXT`, trade).doubts() == [Doubt.other_folder]
}

test "the top is a place that a guess may mean, even if the table lacks its rows" {
  forecast = samples.forecast(
    ["Report A.txt", "Report B.txt", "backup/Trade/Report A.txt"],
    "backup/Trade/Report A.txt,REPORT~1.TXT",
  )

  (roots, path, doubt): (List<Text>, Str, Doubt?) = each(
    ([], `D:\TRADE\REPORT~1.TXT`, :other_folder),
    ([`D:\TRADE`], `%DRIVE%\TRADE\REPORT~1.TXT`, :other_folder),
    ([`D:\FIRM`], `%DRIVE%\TRADE\REPORT~1.TXT`, none),
  )

  expect scan(forecast, path, roots).doubts() == [doubt]
}

// A folder on a path's way, and how the path may spell it.
table Folder | long: Str     | alias: Str {
  short      | "data"        | ""
  prices     | "Price Lists" | "PRICEL~1"
  clients    | "Our clients" | "OURCLI~1"
}

fn any_way() -> List<Folder> { draw.shuffled(Folder.all).first_items(1 + Sim.below(3)) }

fn way_rows(start: Str, way: [Folder]) -> List<Text> {
  List.filled_by(way.size, at => "{start}{way_text(way[..=at])},{way[at].alias}")
}

fn way_text(way: [Folder]) -> Text { way.map(folder => folder.long).join("/") }

// Judges a guessed path to REPORT~1.TXT along this way. It's safe in a backup, and the tree also
// has these paths and rows.
fn judged_beside_backup(way: [Folder], paths: [Text], rows: [Text], is_copy: Bool) -> Judgement {
  backup = "backup/{way_text(way)}/Report 2019.txt"
  all_rows = rows + way_rows("backup/", way) + ["{backup},REPORT~1.TXT"]
  tree = samples.tree_of((paths + [backup]).map(path => path[..]), all_rows.join("\n"))
  forecast = if is_copy { samples.planned_forecast(tree) } else { Forecast.new(Rule {}, tree) }

  names = way.map(folder => draw.text([folder.long, folder.alias].filter(name => name != "")))
  line = "{draw.text([`%BASE%\`, `\`, "", `$base\`, `%BASE%x\`])}{names.join(`\`)}\\REPORT~1.TXT"
  trace((paths, rows, line))
  scan(forecast, line, sim.one_of([List<Text>(), trade]), home: none).only()
}

test "a guess that names a folder isn't safe, however its real place is hidden from the table" (
  is_copy: Bool,
  _seed: u8,
) {
  way = any_way()
  start = draw.text(["", "north/", "north/east/"])
  report = "{start}{way_text(way)}/Report 2021.txt"
  rows = way_rows(start, way).filter(_ => draw.one_in(2))
  paths: List<Text> = if draw.one_in(3) {
    ["{start}{way_text(way[..=Sim.below(way.size)])}@"]
  } else {
    [report, report.replace("2021", "2020")]
  }

  // A copy leaves a link out, and then nothing takes an alias that it may have had.
  has_link = paths[0].ends_with("@")
  all_rows = if has_link and is_copy { way_rows(start, way) } else { rows }
  expect judged_beside_backup(way, paths, all_rows, is_copy).verdict != :safe
}

test "a guess stays safe beside a place that can't be the one it means" (is_copy: Bool, _seed: u8) {
  way = any_way()
  folder = "north/{way_text(way)}"
  (path, rows): (Text, List<Text>) = match Sim.below(4) {
    0 => ("{folder}/Notes for 2020.txt", [])
    1 => ("{folder}/Report 2020.txt", ["{folder}/Report 2020.txt,REPORT~2.TXT"])
    2 => ("{folder}/other/Report 2020.txt", [])
    else => ("{folder}/other@", [])
  }

  expect judged_beside_backup(way, [path], rows, is_copy).verdict == :safe
}

table FullStart | text: Str {
  drive         | `C:\`
  forward       | "c:/"
  server        | `\\nas\`
  url           | "file://nas/"
  named_server  | `\\%SERVER%\`
  glued_drive   | `-IC:\`
  glued_server  | `-I\\nas\`
}

test "no path on another drive or server is called safe, whatever its folders are called" (
  start: FullStart,
  folders: List<Pieces>,
  are_separators_doubled: Bool,
) {
  names = folders.map(pieces => "Old {pieces.map(piece => piece.text).join("")}\\")
  path = "{start.text}Program Files\\{names.join("")}data\\LOSTNA~1"
  written = if are_separators_doubled { path.replace(`\`, `\\`) } else { path }
  expect scan_with_alias("file=\"{written}\"").verdicts() == [:not_judged]
}

test "no path on another drive or server is called safe, even if it has no space in it" {
  start = each(FullStart.all).text
  expect scan_with_alias("tool {start}backup\\data\\LOSTNA~1").verdicts() == [:not_judged]
}

test "an earlier path on the line changes nothing for an endangered reference" (
  start: FullStart,
  marker: Marker,
) {
  for path in ["LOSTNA~2", `%BASE%\LOSTNA~2`, `D:\TRADE\data\LOSTNA~2`] {
    alone = scan_with_alias(path, "LOSTNA~2", marker.text).found
    expect alone.map(found => found.judgement.verdict) == [:failure]
    expect scan_with_alias("{start.text}tool {path}", "LOSTNA~2", marker.text).found == alone
  }
}

test "a guess stays safe unless a drive or a server comes before it on its line" {
  guess = `%BASE%\LOSTNA~1`
  lead_in = each("", "// see ", `sep="\\" `, `bin\\tool `, `%BIN%\\tool `, "C:\\tool\n")
  expect scan_with_alias("{lead_in}{guess} C:\\log").verdicts() == [:safe]
  expect scan_with_alias("{guess} D:\\TRADE {guess}\n{guess}").doubts()
    == [none, Doubt.longer_path, none]
}
