// Aliases that are only partly written.
import server/scenarios { run_command, write_file }
import ../main {
  inputs, outcome, root, swapped_prices_text, with_swapped_prices, with_swapped_reports, with_trade,
}

test "a partly written alias isn't judged by its folder, or missed" with scenarios {
  batch = """
    copy D:\\TRADE\\PRICEL~1\\REPORT~?.TXT out
    type D:\\TRADE\\PRICEL~1\\REPORT~%N%.TXT
    type D:\\TRADE\\PRICEL~1\\%CLIENT%~1.TXT
    del REPORT~*.*
    dir D:\\TRADE\\PRICEL~1\\REP*~1.TXT
    """

  printed = """
    Settings files read: 1
    References: 5
      not judged: 5
    Folders at risk: 1

    NOT JUDGED
      run.bat:1: D:\\TRADE\\PRICEL~1\\REPORT~?.TXT
        its alias is only partly written
      run.bat:2: D:\\TRADE\\PRICEL~1\\REPORT~%N%.TXT
        its alias is only partly written
      run.bat:3: D:\\TRADE\\PRICEL~1\\%CLIENT%~1.TXT
        its alias is only partly written
      run.bat:4: REPORT~*.*
        its alias is only partly written
      run.bat:5: D:\\TRADE\\PRICEL~1\\REP*~1.TXT
        its alias is only partly written

    {swapped_prices_text}
    """

  with_swapped_prices(() => {
    write_file("trade/run.bat", batch)
    expect run_command("{inputs} {root} trade") == outcome(3, printed)
  })
}

test "a partly written alias below an endangered folder keeps that verdict" with scenarios {
  printed = """
    Settings files read: 1
    References: 1
      could reach the wrong file: 1
    Folders at risk: 1

    COULD REACH THE WRONG FILE
      run.bat:1: D:\\TRADE\\PRICEL~1\\REPORT~?.TXT
        meant Price Lists
        expected to open Price Ledgers

    FOLDER .
      Competing names:
        Price Ledgers: was PRICEL~2, expected PRICEL~1
        Price Lists: was PRICEL~1, expected PRICEL~2
          mentioned in run.bat
      Create in this order:
        1. run.bat
        2. Price Lists -> PRICEL~1
        3. Price Ledgers -> PRICEL~2
    """

  with_trade(
    "Price Lists,PRICEL~1\nPrice Ledgers,PRICEL~2",
    [
      ("trade/Price Lists/tea.txt", ""),
      ("trade/Price Ledgers/tea.txt", ""),
      ("trade/run.bat", `type D:\TRADE\PRICEL~1\REPORT~?.TXT`),
    ],
    () => {
      expect run_command("{inputs} {root} trade") == outcome(1, printed)
    },
  )
}

test "harmless uses of the marker, and a path that's safe from anywhere, are all clear"
    with scenarios {
  batch = """
    cd PRICEL~1
    type REPORT~1.TXT
    del ~*.tmp
    echo %DATE:~%N%%
    echo out%~1
    type Notes~[old].txt
    """

  printed = """
    Settings files read: 1
    References: 2
      safe: 2
    Folders at risk: 0

    SAFE
      run.bat:1: PRICEL~1
        meant Price Lists
      run.bat:2: REPORT~1.TXT
        meant Report main.txt
    """

  with_trade(
    "Price Lists,PRICEL~1\nReport main.txt,REPORT~1.TXT\nPrice Lists/Report 2020.txt,REPORT~1.TXT",
    [
      ("trade/Report main.txt", ""),
      ("trade/Notes~[old].txt", ""),
      ("trade/Price Lists/Report 2020.txt", ""),
      ("trade/run.bat", batch),
    ],
    () => {
      expect run_command("{inputs} {root} trade") == outcome(0, printed)
    },
  )
}

test "a wildcard after the number, or a variable after the dot, isn't ignored" with scenarios {
  batch = """
    del D:\\TRADE\\REPORT~1.*
    type D:\\TRADE\\REPORT~1.%EXT%
    del D:\\TRADE\\REPORT~1*
    copy D:\\TRADE\\REPORT~2.TX? out
    del D:\\TRADE\\REPORT~1\\*.*
    """

  printed = """
    Settings files read: 1
    References: 5
      not judged: 4
      safe: 1
    Folders at risk: 1

    NOT JUDGED
      run.bat:1: D:\\TRADE\\REPORT~1.*
        its alias is only partly written
      run.bat:2: D:\\TRADE\\REPORT~1.%EXT%
        its alias is only partly written
      run.bat:3: D:\\TRADE\\REPORT~1*
        its alias is only partly written
      run.bat:4: D:\\TRADE\\REPORT~2.TX?
        its alias is only partly written

    SAFE
      run.bat:5: D:\\TRADE\\REPORT~1
        meant Reports old

    FOLDER .
      Competing names:
        Report 2020.txt: was REPORT~2.TXT, expected REPORT~1.TXT
        Report 2021.txt: was REPORT~1.TXT, expected REPORT~2.TXT
      Create in this order:
        1. run.bat
        2. Report 2021.txt -> REPORT~1.TXT
        3. Reports old -> REPORT~1
        4. Report 2020.txt -> REPORT~2.TXT
    """

  with_swapped_reports("Reports old,REPORT~1", () => {
    write_file("trade/Reports old/a.txt", "")
    write_file("trade/run.bat", batch)
    expect run_command("{inputs} {root} trade") == outcome(3, printed)
  })
}

test "the beginning of a name with a wildcard isn't taken for an unrecorded alias" with scenarios {
  printed = """
    Settings files read: 1
    References: 2
      not judged: 1
      safe: 1
    Folders at risk: 0

    NOT JUDGED
      run.bat:1: D:\\TRADE\\ORDERB~1.*
        its alias is only partly written

    SAFE
      run.bat:2: D:\\TRADE\\ORDERB~1.DBF
        meant Order book.dbf
    """

  with_trade("Order book.dbf,ORDERB~1.DBF", [("trade/Order book.dbf", "")], () => {
    write_file("trade/run.bat", "copy D:\\TRADE\\ORDERB~1.* out\ntype D:\\TRADE\\ORDERB~1.DBF\n")
    expect run_command("{inputs} {root} trade") == outcome(3, printed)
  })
}
