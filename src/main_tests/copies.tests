// What a finished copy gives back, and what it loses.
import server/scenarios { read_file, run_command, write_file }
import ../main {
  copied_prices_text, copy_trade, inputs, lost_aliases_text, outcome, refusal, root,
  with_lost_aliases, with_price_lists, with_trade,
}

test "a copy gives the aliases back, and its references are judged for that order" with scenarios {
  surveyed = """
    Settings files read: 1
    References: 3
      could reach the wrong file: 1
      could fail: 1
      safe: 1
    Folders at risk: 1

    COULD REACH THE WRONG FILE
      bin/quotes.ini:4: D:\\TRADE\\PRICEL~1\\COFFEE~1.TXT
        meant Price Lists/Coffee 2020.txt
        expected to open Price Lists/Coffee 2019.txt

    COULD FAIL
      bin/quotes.ini:3: D:\\TRADE\\PRICEL~1\\COFFEE~3.TXT
        meant Price Lists/Coffee 2019.txt
        expected to open nothing

    SAFE
      bin/quotes.ini:2: ..\\TRADEL~1.TXT
        meant Trade ledger.txt

    FOLDER Price Lists
      Competing names:
        Coffee 2019.txt: was COFFEE~3.TXT, expected COFFEE~1.TXT
          mentioned in bin/quotes.ini
        Coffee 2020.txt: was COFFEE~1.TXT, expected COFFEE~2.TXT
          mentioned in bin/quotes.ini
      Create in this order:
        1. Coffee 2020.txt -> COFFEE~1.TXT
        2. placeholder: COFFEE~2.TXT
        3. Coffee 2019.txt -> COFFEE~3.TXT
        Then delete the placeholders.
    """

  with_price_lists(() => {
    expect run_command(copy_trade) == outcome(3, copied_prices_text)
    expect read_file("new/Price Lists/Coffee 2019.txt") == "2019\n"
    expect run_command(copy_trade) == refusal("new isn't empty")

    // Without --copy-to, the copy is judged for every order like any other tree.
    expect run_command("{inputs} {root} new") == outcome(1, surveyed)
  })
}

test "a hashed alias is lost, and the rest of its folder's are given back" with scenarios {
  rows = """
    Price Lists,PRICEL~1
    Coffee main.txt,COFFEE~1.TXT
    Price Lists/Coffee 2020.txt,COFFEE~1.TXT
    Price Lists/Coffee 2019.txt,COFFEE~2.TXT
    Price Lists/Coffee 2018.txt,COFFEE~3.TXT
    Price Lists/Coffee 2017.txt,COFFEE~4.TXT
    Price Lists/Coffee 2016.txt,CO3F2A~1.TXT
    Price Lists/Coffee 2015.txt,CO91B0~1.TXT
    """

  lines = """
    type D:\\TRADE\\PRICEL~1\\COFFEE~4.TXT
    type D:\\TRADE\\PRICEL~1\\CO3F2A~1.TXT
    type D:\\TRADE\\PRICEL~1\\COFFEE~?.TXT
    type COFFEE~1.TXT
    """

  printed = """
    Entries copied: 9
    Aliases given back: 6
    Confirmed on the disk: 0
    Settings files read: 1
    References: 4
      could fail: 1
      not judged: 1
      safe: 2

    COULD FAIL
      run.bat:2: D:\\TRADE\\PRICEL~1\\CO3F2A~1.TXT
        meant Price Lists/Coffee 2016.txt
        expected to open nothing

    NOT JUDGED
      run.bat:3: D:\\TRADE\\PRICEL~1\\COFFEE~?.TXT
        its alias is only partly written

    SAFE
      run.bat:1: D:\\TRADE\\PRICEL~1\\COFFEE~4.TXT
        meant Price Lists/Coffee 2017.txt
      run.bat:4: COFFEE~1.TXT
        meant Coffee main.txt

    ALIASES LOST
      Price Lists/Coffee 2015.txt: was CO91B0~1.TXT
      Price Lists/Coffee 2016.txt: was CO3F2A~1.TXT

    NOT CONFIRMED
      the disk shows no aliases
    """

  with_trade(
    rows,
    [
      ("trade/Coffee main.txt", "x\n"),
      ("trade/Price Lists/Coffee 2020.txt", "x\n"),
      ("trade/Price Lists/Coffee 2019.txt", "x\n"),
      ("trade/Price Lists/Coffee 2018.txt", "x\n"),
      ("trade/Price Lists/Coffee 2017.txt", "x\n"),
      ("trade/Price Lists/Coffee 2016.txt", "x\n"),
      ("trade/Price Lists/Coffee 2015.txt", "x\n"),
    ],
    () => {
      write_file("rule.json", `{"last_number":4}`)
      write_file("trade/run.bat", "{lines}\n".replace("\n", "\r\n"))
      expect run_command(copy_trade) == outcome(1, printed)
    },
  )
}

test "a copy keeps other files off the aliases that are lost or gone" with scenarios {
  with_lost_aliases(() => {
    expect run_command(copy_trade) == outcome(1, lost_aliases_text)
  })
}

test "a lost alias that nothing mentions leaves a copy all clear" with scenarios {
  rows = """
    Summary 2018.txt,REPORT~1.TXT
    """

  printed = """
    Entries copied: 3
    Aliases given back: 0
    Confirmed on the disk: 0
    Settings files read: 1
    References: 0

    ALIASES LOST
      Summary 2018.txt: was REPORT~1.TXT
    """

  with_trade(rows, [("trade/Summary 2018.txt", "x\n"), ("trade/bin/app.ini", "[files]\n")], () => {
    expect run_command(copy_trade) == outcome(0, printed)
  })
}
