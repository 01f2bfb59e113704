// Paths that start in their settings file's folder, or that lead outside the tree.
import server/scenarios { run_command, write_file }
import ../main { inputs, outcome, root, swapped_prices_text, with_swapped_prices, with_trade }

test "a relative path isn't safe if a cd could take it to the wrong file" with scenarios {
  printed = """
    Settings files read: 1
    References: 2
      not judged: 1
      safe: 1
    Folders at risk: 1

    NOT JUDGED
      run.bat:2: REPORT~1.TXT
        it may lead through another folder, where it isn't safe

    SAFE
      run.bat:1: PRICEL~1
        meant Price Lists

    {swapped_prices_text}
    """

  with_swapped_prices(() => {
    write_file("trade/run.bat", "cd PRICEL~1\r\ntype REPORT~1.TXT\r\n")
    expect run_command("{inputs} {root} trade") == outcome(3, printed)
  })
}

test "a path is relative after two dots, a bare drive or an alias's dot" with scenarios {
  batch = """
    type D:REPORT~1.TXT
    type D:\\TRADE\\PRICEL~1.\\REPORT~1.TXT
    type D:\\TRADE\\REPORT~1.TXT
    type TRADEL~1.TXT
    """

  printed = """
    Settings files read: 2
    References: 6
      not judged: 3
      safe: 3
    Folders at risk: 1

    NOT JUDGED
      bin/up.bat:1: ..\\REPORT~1.TXT
        it may lead through another folder, where it isn't safe
      run.bat:1: REPORT~1.TXT
        it may lead through another folder, where it isn't safe
      run.bat:2: .\\REPORT~1.TXT
        it may lead through another folder, where it isn't safe

    SAFE
      run.bat:2: D:\\TRADE\\PRICEL~1
        meant Price Lists
      run.bat:3: D:\\TRADE\\REPORT~1.TXT
        meant Report main.txt
      run.bat:4: TRADEL~1.TXT
        meant Trade ledger.txt

    {swapped_prices_text}
    """

  with_swapped_prices(() => {
    write_file("trade/bin/up.bat", `type ..\REPORT~1.TXT`)
    write_file("trade/run.bat", batch)
    expect run_command("{inputs} {root} trade") == outcome(3, printed)
  })
}

test "a path that climbs above the top isn't safe, unless it comes back" with scenarios {
  batch = """
    type %~dp0..\\TRADEL~1.TXT
    type %~dp0..\\OTHER\\TRADEL~1.TXT
    type %~dp0..\\TRADE\\TRADEL~1.TXT
    type %~dp0TRADEL~1.TXT
    """

  printed = """
    Settings files read: 1
    References: 4
      not judged: 2
      safe: 2
    Folders at risk: 0

    NOT JUDGED
      run.bat:1: %~dp0..\\TRADEL~1.TXT
        one of its aliases is above the tree, or below a link, an unreadable folder or an unknown name
      run.bat:2: %~dp0..\\OTHER\\TRADEL~1.TXT
        one of its aliases is above the tree, or below a link, an unreadable folder or an unknown name

    SAFE
      run.bat:3: %~dp0..\\TRADE\\TRADEL~1.TXT
        meant Trade ledger.txt
        its folder is a guess
      run.bat:4: %~dp0TRADEL~1.TXT
        meant Trade ledger.txt
    """

  files = [("trade/Trade ledger.txt", ""), ("trade/run.bat", batch)]
  with_trade("Trade ledger.txt,TRADEL~1.TXT", files, () => {
    expect run_command("{inputs} {root} trade") == outcome(3, printed)
  })
}

test "a path on no root's drive isn't safe, and a cancelled alias is called that" with scenarios {
  batch = """
    type E:TRADEL~1.TXT
    type d:TRADEL~1.TXT
    call D:\\TRADE\\PRICEL~1\\..\\run.bat
    """

  printed = """
    Settings files read: 1
    References: 3
      not judged: 2
      safe: 1
    Folders at risk: 0

    NOT JUDGED
      run.bat:1: TRADEL~1.TXT
        its alias isn't below any --root
      run.bat:3: D:\\TRADE\\PRICEL~1\\..\\run.bat
        its alias is cancelled by ..

    SAFE
      run.bat:2: TRADEL~1.TXT
        meant Trade ledger.txt
    """

  files = [
    ("trade/Trade ledger.txt", ""),
    ("trade/Price Lists/a.txt", ""),
    ("trade/run.bat", batch),
  ]
  with_trade("Trade ledger.txt,TRADEL~1.TXT\nPrice Lists,PRICEL~1", files, () => {
    expect run_command("{inputs} {root} trade") == outcome(3, printed)
    expect run_command("{inputs} {root} --json trade").stdout.contains(`"doubt":"cancelled"`)
  })
}
