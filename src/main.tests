// These tests run the real main on a simulated machine.
import json
import server/scenarios { CommandResult, main_host, read_file, run_command, write_file }
import ./competition { FolderAtRisk }
import ./draw
import ./worlds { Reference, World }

pub const inputs = "--rule rule.json --table aliases.csv"

// Two folders compete at the top, and two files in Price Lists. TRADEL~1.DBF is safe.
pub fn with_rival_folders(scene: fn()) {
  rows = """
    Price Lists,PRICEL~2
    Price Levels,PRICEL~1
    Price Lists\\Coffee 2019.dbf,COFFEE~3.DBF
    Price Lists\\Coffee 2020.dbf,COFFEE~1.DBF
    Trade ledger.dbf,TRADEL~1.DBF
    """

  files = [
    ("trade/Price Lists/Coffee 2019.dbf", ""),
    ("trade/Price Lists/Coffee 2020.dbf", ""),
    ("trade/Price Levels/tea.dbf", ""),
    ("trade/Trade ledger.dbf", ""),
  ]

  with_trade(rows, files, scene)
}

pub fn refusal(message: Str) -> CommandResult {
  CommandResult { exit_code: 2, stderr: "shortnames: {message}\n" }
}

pub const root = `--root 'D:\TRADE'`

// Starts with the default rule, a table of these rows, and these files.
pub fn with_trade(rows: Str, files: [(Str, Str)], scene: fn()) {
  scenarios.run(main, autostart: false, () => {
    write_file("rule.json", "\{}")
    write_file("aliases.csv", "path,alias\n{rows}\n")
    for (path, text) in files { write_file(path, text) }
    scene()
  })
}

pub fn outcome(exit_code: u8, printed: Str) -> CommandResult {
  CommandResult { exit_code, stdout: "{printed}\n" }
}

// Puts the world on the simulated machine, with a settings file that has these references.
pub fn with_world(world: World, references: [Reference], scene: fn()) {
  table_text = world.table_text()
  line_end = draw.text(["\n", "\r\n"])
  trace((world.rule, table_text, references.map(reference => reference.line)))
  scenarios.run(main, autostart: false, () => {
    write_file("rule.json", json.encode(world.rule))
    write_file("aliases.csv", table_text)
    for id in world.ids_where(entry => entry.history is not :gone)[1..] {
      path = "tree/{world.path(id)}"
      if world.entries[id].is_folder {
        main_host().edit_disk(disk => disk.folders[path] = true)
      } else if world.entries[id].name == worlds.settings_name {
        write_file(path, references.map(reference => reference.line).join(line_end))
      } else {
        write_file(path, "")
      }
    }

    scene()
  })
}

pub fn at_risk(survey: Survey) -> List<FolderAtRisk> {
  survey.folders else panic("only a copy's survey has no folders")
}

// REPORT~1.TXT is safe at the top, and could reach the wrong file in Price Lists.
pub fn with_two_reports(scene: fn()) {
  with_trade(
    "Report top.txt,REPORT~1.TXT\nPrice Lists/Report B.txt,REPORT~1.TXT",
    [
      ("trade/Report top.txt", ""),
      ("trade/Price Lists/Report A.txt", ""),
      ("trade/Price Lists/Report B.txt", ""),
    ],
    scene,
  )
}

// The copy swaps the two reports in Price Lists, and leaves the aliases at the top as they are.
pub fn with_swapped_prices(scene: fn()) {
  with_trade(
    """
      Price Lists,PRICEL~1
      Report main.txt,REPORT~1.TXT
      Trade ledger.txt,TRADEL~1.TXT
      Price Lists/Report 2019.txt,REPORT~2.TXT
      Price Lists/Report 2020.txt,REPORT~1.TXT
      """,
    [
      ("trade/Report main.txt", ""),
      ("trade/Trade ledger.txt", ""),
      ("trade/Price Lists/Report 2019.txt", ""),
      ("trade/Price Lists/Report 2020.txt", ""),
    ],
    scene,
  )
}

pub const swapped_prices_text = """
  FOLDER Price Lists
    Competing names:
      Report 2019.txt: was REPORT~2.TXT, expected REPORT~1.TXT
      Report 2020.txt: was REPORT~1.TXT, expected REPORT~2.TXT
    Create in this order:
      1. Report 2020.txt -> REPORT~1.TXT
      2. Report 2019.txt -> REPORT~2.TXT
  """

pub const copy_trade = "{inputs} {root} --copy-to new trade"

pub fn with_price_lists(scene: fn()) {
  rows = """
    Price Lists,PRICEL~1
    Trade ledger.txt,TRADEL~1.TXT
    Price Lists/Coffee 2019.txt,COFFEE~3.TXT
    Price Lists/Coffee 2020.txt,COFFEE~1.TXT
    """

  quotes = """
    [files]
    ledger=..\\TRADEL~1.TXT
    last=D:\\TRADE\\PRICEL~1\\COFFEE~3.TXT
    this=D:\\TRADE\\PRICEL~1\\COFFEE~1.TXT
    """

  with_trade(
    rows,
    [
      ("trade/Trade ledger.txt", "ledger\n"),
      ("trade/Price Lists/Coffee 2019.txt", "2019\n"),
      ("trade/Price Lists/Coffee 2020.txt", "2020\n"),
    ],
    () => {
      write_file("trade/bin/quotes.ini", "{quotes}\n".replace("\n", "\r\n"))
      scene()
    },
  )
}

pub const copied_prices_text = """
  Entries copied: 6
  Aliases given back: 4
  Confirmed on the disk: 0
  Settings files read: 1
  References: 3
    safe: 3

  SAFE
    bin/quotes.ini:2: ..\\TRADEL~1.TXT
      meant Trade ledger.txt
    bin/quotes.ini:3: D:\\TRADE\\PRICEL~1\\COFFEE~3.TXT
      meant Price Lists/Coffee 2019.txt
    bin/quotes.ini:4: D:\\TRADE\\PRICEL~1\\COFFEE~1.TXT
      meant Price Lists/Coffee 2020.txt

  NOT CONFIRMED
    the disk shows no aliases
  """

test "a copy gives the aliases back, and its references are judged for that order" with scenarios {
  surveyed = """
    Settings files read: 1
    References: 3
      could reach the wrong file: 1
      could fail: 1
      safe: 1
    Folders at risk: 1

    COULD REACH THE WRONG FILE
      bin/quotes.ini:4: D:\\TRADE\\PRICEL~1\\COFFEE~1.TXT
        meant Price Lists/Coffee 2020.txt
        expected to open Price Lists/Coffee 2019.txt

    COULD FAIL
      bin/quotes.ini:3: D:\\TRADE\\PRICEL~1\\COFFEE~3.TXT
        meant Price Lists/Coffee 2019.txt
        expected to open nothing

    SAFE
      bin/quotes.ini:2: ..\\TRADEL~1.TXT
        meant Trade ledger.txt

    FOLDER Price Lists
      Competing names:
        Coffee 2019.txt: was COFFEE~3.TXT, expected COFFEE~1.TXT
          mentioned in bin/quotes.ini
        Coffee 2020.txt: was COFFEE~1.TXT, expected COFFEE~2.TXT
          mentioned in bin/quotes.ini
      Create in this order:
        1. Coffee 2020.txt -> COFFEE~1.TXT
        2. placeholder: COFFEE~2.TXT
        3. Coffee 2019.txt -> COFFEE~3.TXT
        Then delete the placeholders.
    """

  with_price_lists(() => {
    expect run_command(copy_trade) == outcome(3, copied_prices_text)
    expect read_file("new/Price Lists/Coffee 2019.txt") == "2019\n"
    expect run_command(copy_trade) == refusal("new isn't empty")

    // Without --copy-to, the copy is judged for every order like any other tree.
    expect run_command("{inputs} {root} new") == outcome(1, surveyed)
  })
}

test "a hashed alias is lost, and the rest of its folder's are given back" with scenarios {
  rows = """
    Price Lists,PRICEL~1
    Coffee main.txt,COFFEE~1.TXT
    Price Lists/Coffee 2020.txt,COFFEE~1.TXT
    Price Lists/Coffee 2019.txt,COFFEE~2.TXT
    Price Lists/Coffee 2018.txt,COFFEE~3.TXT
    Price Lists/Coffee 2017.txt,COFFEE~4.TXT
    Price Lists/Coffee 2016.txt,CO3F2A~1.TXT
    Price Lists/Coffee 2015.txt,CO91B0~1.TXT
    """

  lines = """
    type D:\\TRADE\\PRICEL~1\\COFFEE~4.TXT
    type D:\\TRADE\\PRICEL~1\\CO3F2A~1.TXT
    type D:\\TRADE\\PRICEL~1\\COFFEE~?.TXT
    type COFFEE~1.TXT
    """

  printed = """
    Entries copied: 9
    Aliases given back: 6
    Confirmed on the disk: 0
    Settings files read: 1
    References: 4
      could fail: 1
      not judged: 1
      safe: 2

    COULD FAIL
      run.bat:2: D:\\TRADE\\PRICEL~1\\CO3F2A~1.TXT
        meant Price Lists/Coffee 2016.txt
        expected to open nothing

    NOT JUDGED
      run.bat:3: D:\\TRADE\\PRICEL~1\\COFFEE~?.TXT
        its alias is only partly written

    SAFE
      run.bat:1: D:\\TRADE\\PRICEL~1\\COFFEE~4.TXT
        meant Price Lists/Coffee 2017.txt
      run.bat:4: COFFEE~1.TXT
        meant Coffee main.txt

    ALIASES LOST
      Price Lists/Coffee 2015.txt: was CO91B0~1.TXT
      Price Lists/Coffee 2016.txt: was CO3F2A~1.TXT

    NOT CONFIRMED
      the disk shows no aliases
    """

  with_trade(
    rows,
    [
      ("trade/Coffee main.txt", "x\n"),
      ("trade/Price Lists/Coffee 2020.txt", "x\n"),
      ("trade/Price Lists/Coffee 2019.txt", "x\n"),
      ("trade/Price Lists/Coffee 2018.txt", "x\n"),
      ("trade/Price Lists/Coffee 2017.txt", "x\n"),
      ("trade/Price Lists/Coffee 2016.txt", "x\n"),
      ("trade/Price Lists/Coffee 2015.txt", "x\n"),
    ],
    () => {
      write_file("rule.json", `{"last_number":4}`)
      write_file("trade/run.bat", "{lines}\n".replace("\n", "\r\n"))
      expect run_command(copy_trade) == outcome(1, printed)
    },
  )
}

// Two aliases are lost here, and one owner is gone.
pub fn with_lost_aliases(scene: fn()) {
  rows = """
    Summary 2018.txt,REPORT~1.TXT
    Report 2019.txt,REPORT~2.TXT
    Report 2020.txt,REPORT~3.TXT
    Tea list.txt,TEALIS~1.TXT
    """

  lines = """
    a=D:\\TRADE\\REPORT~1.TXT
    b=D:\\TRADE\\REPORT~2.TXT
    c=D:\\TRADE\\REPORT~3.TXT
    d=D:\\TRADE\\REPORT~4.TXT
    e=D:\\TRADE\\TEALIS~1.TXT
    """

  files = [
    ("trade/Summary 2018.txt", "x\n"),
    ("trade/Report 2020.txt", "x\n"),
    ("trade/Report 1999.txt", "x\n"),
    ("trade/Tea list.txt", "x\n"),
    ("trade/TEALIS~1.TXT", "x\n"),
  ]

  with_trade(rows, files, () => {
    write_file("trade/app.ini", "{lines}\n")
    scene()
  })
}

pub const lost_aliases_text = """
  Entries copied: 6
  Aliases given back: 1
  Confirmed on the disk: 0
  Settings files read: 1
  References: 5
    could reach the wrong file: 2
    could fail: 2
    safe: 1
  In the table but not in the tree: 1

  COULD REACH THE WRONG FILE
    app.ini:4: D:\\TRADE\\REPORT~4.TXT
      the table doesn't say what it meant
      expected to open Report 1999.txt
    app.ini:5: D:\\TRADE\\TEALIS~1.TXT
      meant Tea list.txt
      expected to open TEALIS~1.TXT

  COULD FAIL
    app.ini:1: D:\\TRADE\\REPORT~1.TXT
      meant Summary 2018.txt
      expected to open nothing
    app.ini:2: D:\\TRADE\\REPORT~2.TXT
      meant Report 2019.txt
      expected to open nothing

  SAFE
    app.ini:3: D:\\TRADE\\REPORT~3.TXT
      meant Report 2020.txt

  IN THE TABLE BUT NOT IN THE TREE
    Report 2019.txt

  ALIASES LOST
    Summary 2018.txt: was REPORT~1.TXT
    Tea list.txt: was TEALIS~1.TXT

  NOT CONFIRMED
    the disk shows no aliases
  """

test "a copy keeps other files off the aliases that are lost or gone" with scenarios {
  with_lost_aliases(() => {
    expect run_command(copy_trade) == outcome(1, lost_aliases_text)
  })
}

test "a lost alias that nothing mentions leaves a copy all clear" with scenarios {
  rows = """
    Summary 2018.txt,REPORT~1.TXT
    """

  printed = """
    Entries copied: 3
    Aliases given back: 0
    Confirmed on the disk: 0
    Settings files read: 1
    References: 0

    ALIASES LOST
      Summary 2018.txt: was REPORT~1.TXT
    """

  with_trade(rows, [("trade/Summary 2018.txt", "x\n"), ("trade/bin/app.ini", "[files]\n")], () => {
    expect run_command(copy_trade) == outcome(0, printed)
  })
}

// Returns each path on the machine's disk, with the contents of those that are files.
pub fn whole_disk() -> List<(Text, List<u8>?)> {
  main_host().run_function(() => {
    paths = io.walk(".", _ => true) catch e { panic("{e}") }
    paths.map(entry => (entry.name, main_host().edit_disk(disk => copy disk.files.get(entry.name))))
  })
}

pub fn expect_refused(arguments: Str, message: Str) {
  before = whole_disk()
  expect run_command(arguments) == refusal(message)
  expect whole_disk() == before
}

// The copy swaps the two reports at the top. The table also has these rows.
pub fn with_swapped_reports(rows: Str, scene: fn()) {
  with_trade(
    "Report 2021.txt,REPORT~1.TXT\nReport 2020.txt,REPORT~2.TXT\n{rows}",
    [("trade/Report 2020.txt", ""), ("trade/Report 2021.txt", "")],
    scene,
  )
}
