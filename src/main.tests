// What the tests in main_tests/ share. They run the real main on a simulated machine.
import json
import server/scenarios { CommandResult, main_host, run_command, write_file }
import ./competition { FolderAtRisk }
import ./draw
import ./worlds { Reference, World }

pub const inputs = "--rule rule.json --table aliases.csv"

pub const root = `--root 'D:\TRADE'`

pub const copy_trade = "{inputs} {root} --copy-to new trade"

pub fn outcome(exit_code: u8, printed: Str) -> CommandResult {
  CommandResult { exit_code, stdout: "{printed}\n" }
}

pub fn refusal(message: Str) -> CommandResult {
  CommandResult { exit_code: 2, stderr: "shortnames: {message}\n" }
}

pub fn at_risk(survey: Survey) -> List<FolderAtRisk> {
  survey.folders else panic("only a copy's survey has no folders")
}

// Returns each path on the machine's disk, with the contents of those that are files.
pub fn whole_disk() -> List<(Text, List<u8>?)> {
  main_host().run_function(() => {
    paths = io.walk(".", _ => true) catch e { panic("{e}") }
    paths.map(entry => (entry.name, main_host().edit_disk(disk => copy disk.files.get(entry.name))))
  })
}

pub fn expect_refused(arguments: Str, message: Str) {
  before = whole_disk()
  expect run_command(arguments) == refusal(message)
  expect whole_disk() == before
}

// Starts with the default rule, a table of these rows, and these files.
pub fn with_trade(rows: Str, files: [(Str, Str)], scene: fn()) {
  scenarios.run(main, autostart: false, () => {
    write_file("rule.json", "\{}")
    write_file("aliases.csv", "path,alias\n{rows}\n")
    for (path, text) in files { write_file(path, text) }
    scene()
  })
}

// Puts the world on the simulated machine, with a settings file that has these references.
pub fn with_world(world: World, references: [Reference], scene: fn()) {
  table_text = world.table_text()
  line_end = draw.text(["\n", "\r\n"])
  trace((world.rule, table_text, references.map(reference => reference.line)))
  scenarios.run(main, autostart: false, () => {
    write_file("rule.json", json.encode(world.rule))
    write_file("aliases.csv", table_text)
    for id in world.ids_where(entry => entry.history is not :gone)[1..] {
      path = "tree/{world.path(id)}"
      if world.entries[id].is_folder {
        main_host().edit_disk(disk => disk.folders[path] = true)
      } else if world.entries[id].name == worlds.settings_name {
        write_file(path, references.map(reference => reference.line).join(line_end))
      } else {
        write_file(path, "")
      }
    }

    scene()
  })
}

// Two folders compete at the top, and two files in Price Lists. TRADEL~1.DBF is safe.
pub fn with_rival_folders(scene: fn()) {
  rows = """
    Price Lists,PRICEL~2
    Price Levels,PRICEL~1
    Price Lists\\Coffee 2019.dbf,COFFEE~3.DBF
    Price Lists\\Coffee 2020.dbf,COFFEE~1.DBF
    Trade ledger.dbf,TRADEL~1.DBF
    """

  files = [
    ("trade/Price Lists/Coffee 2019.dbf", ""),
    ("trade/Price Lists/Coffee 2020.dbf", ""),
    ("trade/Price Levels/tea.dbf", ""),
    ("trade/Trade ledger.dbf", ""),
  ]

  with_trade(rows, files, scene)
}

// REPORT~1.TXT is safe at the top, and could reach the wrong file in Price Lists.
pub fn with_two_reports(scene: fn()) {
  with_trade(
    "Report top.txt,REPORT~1.TXT\nPrice Lists/Report B.txt,REPORT~1.TXT",
    [
      ("trade/Report top.txt", ""),
      ("trade/Price Lists/Report A.txt", ""),
      ("trade/Price Lists/Report B.txt", ""),
    ],
    scene,
  )
}

// The copy swaps the two reports at the top. The table also has these rows.
pub fn with_swapped_reports(rows: Str, scene: fn()) {
  with_trade(
    "Report 2021.txt,REPORT~1.TXT\nReport 2020.txt,REPORT~2.TXT\n{rows}",
    [("trade/Report 2020.txt", ""), ("trade/Report 2021.txt", "")],
    scene,
  )
}

// The copy swaps the two reports in Price Lists, and leaves the aliases at the top as they are.
pub fn with_swapped_prices(scene: fn()) {
  with_trade(
    """
      Price Lists,PRICEL~1
      Report main.txt,REPORT~1.TXT
      Trade ledger.txt,TRADEL~1.TXT
      Price Lists/Report 2019.txt,REPORT~2.TXT
      Price Lists/Report 2020.txt,REPORT~1.TXT
      """,
    [
      ("trade/Report main.txt", ""),
      ("trade/Trade ledger.txt", ""),
      ("trade/Price Lists/Report 2019.txt", ""),
      ("trade/Price Lists/Report 2020.txt", ""),
    ],
    scene,
  )
}

pub const swapped_prices_text = """
  FOLDER Price Lists
    Competing names:
      Report 2019.txt: was REPORT~2.TXT, expected REPORT~1.TXT
      Report 2020.txt: was REPORT~1.TXT, expected REPORT~2.TXT
    Create in this order:
      1. Report 2020.txt -> REPORT~1.TXT
      2. Report 2019.txt -> REPORT~2.TXT
  """

pub fn with_price_lists(scene: fn()) {
  rows = """
    Price Lists,PRICEL~1
    Trade ledger.txt,TRADEL~1.TXT
    Price Lists/Coffee 2019.txt,COFFEE~3.TXT
    Price Lists/Coffee 2020.txt,COFFEE~1.TXT
    """

  quotes = """
    [files]
    ledger=..\\TRADEL~1.TXT
    last=D:\\TRADE\\PRICEL~1\\COFFEE~3.TXT
    this=D:\\TRADE\\PRICEL~1\\COFFEE~1.TXT
    """

  with_trade(
    rows,
    [
      ("trade/Trade ledger.txt", "ledger\n"),
      ("trade/Price Lists/Coffee 2019.txt", "2019\n"),
      ("trade/Price Lists/Coffee 2020.txt", "2020\n"),
    ],
    () => {
      write_file("trade/bin/quotes.ini", "{quotes}\n".replace("\n", "\r\n"))
      scene()
    },
  )
}

pub const copied_prices_text = """
  Entries copied: 6
  Aliases given back: 4
  Confirmed on the disk: 0
  Settings files read: 1
  References: 3
    safe: 3

  SAFE
    bin/quotes.ini:2: ..\\TRADEL~1.TXT
      meant Trade ledger.txt
    bin/quotes.ini:3: D:\\TRADE\\PRICEL~1\\COFFEE~3.TXT
      meant Price Lists/Coffee 2019.txt
    bin/quotes.ini:4: D:\\TRADE\\PRICEL~1\\COFFEE~1.TXT
      meant Price Lists/Coffee 2020.txt

  NOT CONFIRMED
    the disk shows no aliases
  """

// Two aliases are lost here, and one owner is gone.
pub fn with_lost_aliases(scene: fn()) {
  rows = """
    Summary 2018.txt,REPORT~1.TXT
    Report 2019.txt,REPORT~2.TXT
    Report 2020.txt,REPORT~3.TXT
    Tea list.txt,TEALIS~1.TXT
    """

  lines = """
    a=D:\\TRADE\\REPORT~1.TXT
    b=D:\\TRADE\\REPORT~2.TXT
    c=D:\\TRADE\\REPORT~3.TXT
    d=D:\\TRADE\\REPORT~4.TXT
    e=D:\\TRADE\\TEALIS~1.TXT
    """

  files = [
    ("trade/Summary 2018.txt", "x\n"),
    ("trade/Report 2020.txt", "x\n"),
    ("trade/Report 1999.txt", "x\n"),
    ("trade/Tea list.txt", "x\n"),
    ("trade/TEALIS~1.TXT", "x\n"),
  ]

  with_trade(rows, files, () => {
    write_file("trade/app.ini", "{lines}\n")
    scene()
  })
}

pub const lost_aliases_text = """
  Entries copied: 6
  Aliases given back: 1
  Confirmed on the disk: 0
  Settings files read: 1
  References: 5
    could reach the wrong file: 2
    could fail: 2
    safe: 1
  In the table but not in the tree: 1

  COULD REACH THE WRONG FILE
    app.ini:4: D:\\TRADE\\REPORT~4.TXT
      the table doesn't say what it meant
      expected to open Report 1999.txt
    app.ini:5: D:\\TRADE\\TEALIS~1.TXT
      meant Tea list.txt
      expected to open TEALIS~1.TXT

  COULD FAIL
    app.ini:1: D:\\TRADE\\REPORT~1.TXT
      meant Summary 2018.txt
      expected to open nothing
    app.ini:2: D:\\TRADE\\REPORT~2.TXT
      meant Report 2019.txt
      expected to open nothing

  SAFE
    app.ini:3: D:\\TRADE\\REPORT~3.TXT
      meant Report 2020.txt

  IN THE TABLE BUT NOT IN THE TREE
    Report 2019.txt

  ALIASES LOST
    Summary 2018.txt: was REPORT~1.TXT
    Tea list.txt: was TEALIS~1.TXT

  NOT CONFIRMED
    the disk shows no aliases
  """
