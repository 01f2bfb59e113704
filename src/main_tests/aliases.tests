// Aliases of unusual shapes, and the escapes that they're written with.
import server/scenarios { run_command, write_file }
import ../main { inputs, outcome, root, with_trade }

fn with_accented_aliases(scene: fn()) {
  with_trade(
    "Müller AG.txt,MÜLLER~2.TXT\nMüller GmbH.txt,MÜLLER~1.TXT",
    [
      ("trade/Müller AG.txt", ""),
      ("trade/Müller GmbH.txt", ""),
      ("trade/app.ini", `file=D:\TRADE\MÜLLER~1.TXT`),
    ],
    scene,
  )
}

test "a recorded alias with an accent that the rule replaces could fail" with scenarios {
  printed = """
    Settings files read: 1
    References: 1
      could fail: 1
    Folders at risk: 1

    COULD FAIL
      app.ini:1: D:\\TRADE\\MÜLLER~1.TXT
        meant Müller GmbH.txt
        expected to open nothing

    FOLDER .
      Competing names:
        Müller AG.txt: was MÜLLER~2.TXT, expected M_LLER~1.TXT
        Müller GmbH.txt: was MÜLLER~1.TXT, expected M_LLER~2.TXT
          mentioned in app.ini
      No order gives every alias back:
        the rule never gives MÜLLER~2.TXT to Müller AG.txt
        the rule never gives MÜLLER~1.TXT to Müller GmbH.txt
    """

  with_accented_aliases(() => {
    expect run_command("{inputs} {root} trade") == outcome(1, printed)
  })
}

test "a recorded alias with an accent that the rule keeps can be given back" with scenarios {
  printed = """
    Settings files read: 1
    References: 1
      could reach the wrong file: 1
    Folders at risk: 1

    COULD REACH THE WRONG FILE
      app.ini:1: D:\\TRADE\\MÜLLER~1.TXT
        meant Müller GmbH.txt
        expected to open Müller AG.txt

    FOLDER .
      Competing names:
        Müller AG.txt: was MÜLLER~2.TXT, expected MÜLLER~1.TXT
        Müller GmbH.txt: was MÜLLER~1.TXT, expected MÜLLER~2.TXT
          mentioned in app.ini
      Create in this order:
        1. app.ini
        2. Müller GmbH.txt -> MÜLLER~1.TXT
        3. Müller AG.txt -> MÜLLER~2.TXT
    """

  with_accented_aliases(() => {
    write_file("rule.json", `{"kept":"~_Ü"}`)
    expect run_command("{inputs} {root} trade") == outcome(1, printed)
  })
}

test "a recorded alias with another marker could fail" with scenarios {
  printed = """
    Settings files read: 1
    References: 1
      could fail: 1
    Folders at risk: 1

    COULD FAIL
      app.ini:2: report~1.txt
        meant Report A.txt
        expected to open nothing

    FOLDER .
      No order gives every alias back:
        the rule never gives REPORT~1.TXT to Report A.txt
    """

  with_trade(
    "Report A.txt,REPORT~1.TXT",
    [("trade/Report A.txt", ""), ("trade/app.ini", "[files]\nfile=report~1.txt")],
    () => {
      write_file("rule.json", `{"marker":"#"}`)
      expect run_command("{inputs} {root} trade") == outcome(1, printed)
    },
  )
}

test "an accented alias that the table doesn't record could fail" with scenarios {
  printed = """
    Settings files read: 1
    References: 2
      could fail: 2
    Folders at risk: 0

    COULD FAIL
      app.ini:1: D:\\TRADE\\PRICEL~1\\MÜLLER~3.TXT
        the table doesn't say what it meant
        expected to open nothing
      app.ini:2: D:\\TRADE\\CAFÉPR~1.TXT
        the table doesn't say what it meant
        expected to open nothing
    """

  with_trade(
    "Price Lists,PRICEL~1",
    [
      ("trade/Price Lists/tea.txt", ""),
      ("trade/app.ini", "a=D:\\TRADE\\PRICEL~1\\MÜLLER~3.TXT\nb=D:\\TRADE\\CAFÉPR~1.TXT"),
    ],
    () => {
      expect run_command("{inputs} {root} trade") == outcome(1, printed)
    },
  )
}

test "an unrecorded alias isn't missed for having punctuation in it" with scenarios {
  with_trade("Price Lists,PRICEL~1", [("trade/Price Lists/Smith & Co.txt", "")], () => {
    write_file("trade/app.ini", `a=D:\TRADE\PRICEL~1\SMITH&~1.TXT`)
    run = run_command("{inputs} {root} trade")
    expect run.exit_code == 1 and run.stdout.contains("expected to open Price Lists/Smith & Co.txt")

    write_file("trade/app.ini", "a=SMITH&~1.TXT")
    expect run_command("{inputs} {root} trade").exit_code == 3
  })
}

test "an alias whose extension the old program adds is judged as it's written" with scenarios {
  files = [("trade/Accounts 2019.dbf", ""), ("trade/Accounts 2020.dbf", "")]
  with_trade("Accounts 2019.dbf,ACCOUN~2.DBF\nAccounts 2020.dbf,ACCOUN~1.DBF", files, () => {
    write_file("menu.prg", `use D:\TRADE\ACCOUN~2`)
    expect run_command("{inputs} {root} trade menu.prg").stdout.contains(
      "COULD FAIL\n  menu.prg:1: D:\\TRADE\\ACCOUN~2\n"
        + "    the table doesn't say what it meant\n    expected to open nothing\n"
    )
  })
}

test "an alias isn't missed for the way that its file escapes it" with scenarios {
  (alias, written) = each(
    ("MÜLLER~2.TXT", `"M\u00dcLLER~2.TXT"`),
    ("SMITH&~2.TXT", "<file>SMITH&#38;~2.TXT</file>"),
    ("JONES'~2.TXT", "<file>JONES&apos;~2.TXT</file>"),
    ("JONES'~2.TXT", "$file = 'JONES''~2.TXT'"),
    ("SALE5%~2.TXT", "type SALE5%%~2.TXT"),
    ("REPORT~2.TXT", "file:///D:/TRADE/REPORT%7E2.TXT"),
    ("REPORT~2.TXT", `file=D\:\\TRADE\\REPORT~2.TXT`),
    ("ABCD^&~2.TXT", "file=ABCD^&~2.TXT"),
  )

  with_trade(
    "Report A.txt,{alias}",
    [("trade/Report A.txt", ""), ("trade/app.ini", written)],
    () => {
      run = run_command("{inputs} {root} trade")
      expect run.exit_code == 1 and run.stdout.contains("    meant Report A.txt\n")
    },
  )
}

test "a path is reported with its escapes undone" with scenarios {
  printed = """
    Settings files read: 2
    References: 3
      safe: 3
    Folders at risk: 0

    SAFE
      old.xml:1: D:\\TRADE\\SMITH&~1.TXT
        meant Smith & Co.txt
      old.xml:2: D:/TRADE/SMITH&~1.TXT
        meant Smith & Co.txt
      run.cmd:1: D:\\TRADE\\SMITH&~1.TXT
        meant Smith & Co.txt
    """

  files = [
    ("trade/Smith & Co.txt", ""),
    ("old.xml", "<a>D:\\TRADE\\SMITH&amp;~1.TXT</a>\n<b>file:///D:/TRADE/SMITH%26%7E1.TXT</b>\n"),
    ("run.cmd", "type D:\\TRADE\\SMITH^&~1.TXT\r\n"),
  ]

  with_trade("Smith & Co.txt,SMITH&~1.TXT", files, () => {
    expect run_command("{inputs} {root} trade old.xml run.cmd") == outcome(0, printed)
  })
}

test "an alias isn't missed for being written in a DOS code page" with scenarios {
  with_trade(
    "Price Lists,PRICEL~1\nPrice Lists/Café .txt,CAFÉ~1.TXT",
    [("trade/Price Lists/Café .txt", "")],
    () => {
      write_file("trade/run.bat", concat([`type D:\TRADE\PRICEL~1\CAF`, [0x90], "~1.TXT"]))
      expect run_command("{inputs} {root} trade").exit_code == 1
    },
  )
}

// ОТЧЕТЫ in code page 866. Latin-1 has control characters there.
const dos_stem: [u8] = [0x8e, 0x92, 0x97, 0x85, 0x92, 0x9b]

test "an alias in the DOS code page is listed, though it has no letter in Latin-1" with scenarios {
  printed = """
    Settings files read: 1
    References: 1
      not judged: 1
    Folders at risk: 1

    NOT JUDGED
      run.bat:1: <U+008e><U+0092><U+0097><U+0085><U+0092><U+009b>~1.TXT
        it matches nothing in the table and the tree

    FOLDER .
      No order gives every alias back:
        the rule never gives ОТЧЕТЫ~1.TXT to Отчеты 2021.txt
    """

  with_trade("Отчеты 2021.txt,ОТЧЕТЫ~1.TXT", [("trade/Отчеты 2021.txt", "")], () => {
    write_file("trade/run.bat", concat(["type ", each("", "%BASE%"), dos_stem, "~1.TXT\r\n"]))
    expect run_command("{inputs} {root} trade") == outcome(3, printed)
  })
}
