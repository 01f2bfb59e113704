// Paths whose folder is only a guess.
import server/scenarios { run_command, write_file }
import ../main { inputs, outcome, root, with_trade, with_two_reports }

test "a guess is reported at the worst place that it fits, or as matching nothing" with scenarios {
  printed = """
    Settings files read: 1
    References: 2
      could reach the wrong file: 1
      not judged: 1
    Folders at risk: 1

    COULD REACH THE WRONG FILE
      app.ini:2: \\COMMON~1.DAT
        meant south/Common one.dat
        expected to hold, but in another order could open south/Common two.dat
        its folder is a guess: the worst of 2 that fit

    NOT JUDGED
      app.ini:1: UNKNOW~1.DAT
        it matches nothing in the table and the tree

    FOLDER south
      Competing names:
        Common one.dat: was COMMON~1.DAT, expected COMMON~1.DAT
          mentioned in app.ini
        Common two.dat: no recorded alias, expected COMMON~2.DAT
      Create in this order:
        1. Common one.dat -> COMMON~1.DAT
        2. Common two.dat -> COMMON~2.DAT
    """

  files = [
    ("trade/north/Common one.dat", ""),
    ("trade/south/Common one.dat", ""),
    ("trade/south/Common two.dat", ""),
    ("trade/app.ini", "a=UNKNOW~1.DAT\nb=%BASE%\\COMMON~1.DAT\n"),
  ]

  with_trade("north/Common one.dat,COMMON~1.DAT\nsouth/Common one.dat,COMMON~1.DAT", files, () => {
    expect run_command("{inputs} {root} trade") == outcome(1, printed)
  })
}

test "a path after a shell's variable or a batch file's argument may be in any folder"
    with scenarios {
  with_two_reports(() => {
    write_file(
      "trade/run.bat",
      each(`$BASE/`, `$env:BASE\`, `%1\`, `%%d\`, "%~dp1") + "REPORT~1.TXT",
    )
    run = run_command("{inputs} {root} trade")
    expect run.exit_code == 1 and run.stdout.contains("expected to open Price Lists/Report A.txt")
  })
}

test "a root with no names in it doesn't put a path at the top" with scenarios {
  with_two_reports(() => {
    write_file("trade/run.vbs", each(`%BASE%\REPORT~1.TXT`, `base & "\REPORT~1.TXT"`))
    expect run_command("{inputs} --root '{each("", `\`)}' trade").exit_code == 1
  })
}

test "a path whose start is unknown isn't safe just because its end is safe at the top"
    with scenarios {
  with_two_reports(() => {
    (start, roots) = each((`\\nas\prices\`, ""), (`%BASE%ists\`, root), (`Price*s\`, root))
    write_file("trade/run.bat", "{start}REPORT~1.TXT")
    run = run_command("{inputs} {roots} trade")
    expect run.exit_code == 3
    expect run.stdout.contains("    it may lead through another folder, where it isn't safe\n")

    // A drive's path spells out its folders, so those that the tree lacks are above the top.
    write_file("trade/run.bat", `D:\TRADE\REPORT~1.TXT`)
    expect run_command("{inputs} trade").exit_code == 0
    write_file("trade/run.bat", `%DRIVE%\TRADE\REPORT~1.TXT`)
    expect run_command("{inputs} {root} trade").exit_code == 0

    write_file("trade/run.bat", `C:\Program Files\REPORT~1.TXT`)
    expect run_command("{inputs} {root} trade").stdout.contains("the end of a longer path")
  })
}

test "a copy of the tree inside it doesn't make an endangered path look safe" with scenarios {
  printed = """
    Settings files read: 1
    References: 1
      not judged: 1
    Folders at risk: 1

    NOT JUDGED
      app.ini:1: D:\\TRADE\\REPORT~1.TXT
        it's endangered if the tree's top is further along it

    FOLDER .
      Competing names:
        Report A.txt: was REPORT~1.TXT, expected REPORT~1.TXT
        Report B.txt: no recorded alias, expected REPORT~2.TXT
      Create in this order:
        1. app.ini
        2. backup
        3. Report A.txt -> REPORT~1.TXT
        4. Report B.txt -> REPORT~2.TXT
    """

  files = [
    ("trade/Report A.txt", ""),
    ("trade/Report B.txt", ""),
    ("trade/backup/Trade/Report A.txt", ""),
    ("trade/app.ini", `file=D:\TRADE\REPORT~1.TXT`),
  ]

  with_trade("Report A.txt,REPORT~1.TXT\nbackup/Trade/Report A.txt,REPORT~1.TXT", files, () => {
    expect run_command("{inputs} trade") == outcome(3, printed)
    expect run_command("{inputs} {root} trade").exit_code == 1
  })
}

test "a guess isn't safe by a namesake of a folder whose rows the table lacks" with scenarios {
  batch = """
    type %BASE%\\data\\REPORT~1.TXT
    type \\data\\REPORT~1.TXT
    type %BASE%\\old\\data\\REPORT~1.TXT
    """

  printed = """
    Settings files read: 1
    References: 3
      not judged: 2
      safe: 1
    Folders at risk: 1

    NOT JUDGED
      run.bat:1: \\data\\REPORT~1.TXT
        it may lead through another folder, where it isn't safe
      run.bat:2: \\data\\REPORT~1.TXT
        it may lead through another folder, where it isn't safe

    SAFE
      run.bat:3: \\old\\data\\REPORT~1.TXT
        meant old/data/Report 2019.txt
        its folder is a guess

    FOLDER data
      Competing names:
        Report 2020.txt: no recorded alias, expected REPORT~1.TXT
        Report 2021.txt: no recorded alias, expected REPORT~2.TXT
      Create in this order:
        1. Report 2020.txt -> REPORT~1.TXT
        2. Report 2021.txt -> REPORT~2.TXT
    """

  files = [
    ("trade/data/Report 2020.txt", ""),
    ("trade/data/Report 2021.txt", ""),
    ("trade/old/data/Report 2019.txt", ""),
    ("trade/run.bat", batch),
  ]

  with_trade("old/data/Report 2019.txt,REPORT~1.TXT", files, () => {
    expect run_command("{inputs} {root} trade") == outcome(3, printed)
  })
}

test "a guess stays safe if nothing in the namesake folder could take its alias" with scenarios {
  printed = """
    Settings files read: 1
    References: 1
      safe: 1
    Folders at risk: 0

    SAFE
      run.bat:1: \\data\\REPORT~1.TXT
        meant old/data/Report 2019.txt
        its folder is a guess
    """

  files = [
    ("trade/data/Notes for 2020.txt", ""),
    ("trade/old/data/Report 2019.txt", ""),
    ("trade/run.bat", `type %BASE%\data\REPORT~1.TXT`),
  ]

  with_trade("old/data/Report 2019.txt,REPORT~1.TXT", files, () => {
    expect run_command("{inputs} {root} trade") == outcome(0, printed)
  })
}

test "the end of a path on another drive or server isn't judged" with scenarios {
  printed = """
    Settings files read: 1
    References: 2
      not judged: 2
    Folders at risk: 0

    NOT JUDGED
      app.ini:1: Files\\TRADEL~1.TXT
        it may be the end of a longer path
      app.ini:2: Backups\\TRADEL~1.TXT
        it may be the end of a longer path
    """

  with_trade(
    "Trade ledger.txt,TRADEL~1.TXT",
    [
      ("trade/Trade ledger.txt", ""),
      (
        "trade/app.ini",
        "file=\"C:\\Program Files\\TRADEL~1.TXT\"\nold=\\\\nas\\Old Backups\\TRADEL~1.TXT",
      ),
    ],
    () => {
      expect run_command("{inputs} {root} trade") == outcome(3, printed)
    },
  )
}

test "JSON says that a reference may be the end of a longer path" with scenarios {
  printed =
    `{"settings_files_read":1,"references":[{"file":"app.ini","line":1,"text":"\\TRADEL~1.TXT",`
      + `"judgement":{"verdict":"not_judged","expected":"unknown","doubt":"longer_path"}}],`
      + `"not_surveyed":[],"gone":[],"folders":[]}`

  with_trade(
    "Trade ledger.txt,TRADEL~1.TXT",
    [("trade/Trade ledger.txt", ""), ("trade/app.ini", `file=C:\Program Files (x86)\TRADEL~1.TXT`)],
    () => {
      expect run_command("{inputs} {root} --json trade") == outcome(3, printed)
    },
  )
}

test "an earlier path only casts doubt on a safe guess on its own line" with scenarios {
  printed = """
    Settings files read: 1
    References: 3
      could fail: 1
      safe: 2
    Folders at risk: 1

    COULD FAIL
      bin/run.bat:3: \\ANNUAL~2.TXT
        meant Annual report.txt
        expected to open nothing
        its folder is a guess

    SAFE
      bin/run.bat:1: ..\\TRADEL~1.TXT
        meant Trade ledger.txt
      bin/run.bat:2: \\TRADEL~1.TXT
        meant Trade ledger.txt
        its folder is a guess

    FOLDER .
      Create in this order:
        1. bin
        2. Trade ledger.txt -> TRADEL~1.TXT
        3. placeholder: ANNUAL~1.TXT
        4. Annual report.txt -> ANNUAL~2.TXT
        Then delete the placeholders.
    """

  with_trade(
    "Trade ledger.txt,TRADEL~1.TXT\nAnnual report.txt,ANNUAL~2.TXT",
    [
      ("trade/Trade ledger.txt", ""),
      ("trade/Annual report.txt", ""),
      (
        "trade/bin/run.bat",
        "C:\\tool.exe ..\\TRADEL~1.TXT\ntype %BASE%\\TRADEL~1.TXT\nC:\\tool.exe %BASE%\\ANNUAL~2.TXT",
      ),
    ],
    () => {
      expect run_command("{inputs} {root} trade") == outcome(1, printed)
    },
  )
}

test "without a root, the end of a longer path is guessed like any other" with scenarios {
  printed = """
    Settings files read: 1
    References: 1
      safe: 1
    Folders at risk: 0

    SAFE
      app.ini:1: Files\\TRADEL~1.TXT
        meant Trade ledger.txt
        its folder is a guess
    """

  with_trade(
    "Trade ledger.txt,TRADEL~1.TXT",
    [("trade/Trade ledger.txt", ""), ("trade/app.ini", `file="C:\Program Files\TRADEL~1.TXT"`)],
    () => { expect run_command("{inputs} trade") == outcome(0, printed) },
  )
}
