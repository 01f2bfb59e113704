// Copies onto a fresh disk, beside the system's folders.
import server/scenarios { main_host, read_file, run_command, write_file }
import ../main {
  copied_prices_text, copy_trade, expect_refused, lost_aliases_text, outcome, refusal, whole_disk,
  with_lost_aliases, with_price_lists, with_trade,
}

test "a copy onto a fresh disk leaves the system's folders alone, and lists them" with scenarios {
  printed = """
    {copied_prices_text}

    ALREADY THERE
      $RECYCLE.BIN
      System Volume Information
      lost+found
    """

  with_price_lists(() => {
    write_file("new/System Volume Information/WPSettings.dat", "x\n")
    write_file("new/$RECYCLE.BIN/S-1-5-18/desktop.ini", "old=D:\\TRADE\\PRICEL~1\\COFFEE~2.TXT\r\n")
    write_file("new/lost+found/#12", "x\n")
    before = whole_disk()
    denied: List<Text> = each([], ["new/System Volume Information", "new/lost+found"])
    main_host().edit_disk(disk => disk.denied = denied)
    expect run_command(copy_trade) == outcome(3, printed)

    main_host().edit_disk(disk => disk.denied = [])
    after = whole_disk()
    expect before.all(entry => after.has(entry)) and after.size == before.size + 6
    expect_refused(copy_trade, "new isn't empty")
  })
}

test "a folder that's already there is listed as it's spelled, and is all clear" with scenarios {
  printed = """
    Entries copied: 2
    Aliases given back: 0
    Confirmed on the disk: 0
    Settings files read: 1
    References: 0

    ALREADY THERE
      $Recycle.Bin
    """

  files = [("trade/bin/app.ini", "[files]\n"), ("new/$Recycle.Bin/S-1-5-18/desktop.ini", "x\n")]
  with_trade("", files, () => { expect run_command(copy_trade) == outcome(0, printed) })
}

test "another folder, or a file with a system folder's name, isn't empty" with scenarios {
  with_price_lists(() => {
    write_file("new/System Volume Information/WPSettings.dat", "x\n")
    write_file(each("new/FOUND.000/FILE0000.CHK", "new/lost+found"), "x\n")
    expect_refused(copy_trade, "new isn't empty")
  })
}

test "a name that's already there refuses the copy" with scenarios {
  (path, message) = each(
    ("$Recycle.Bin/note.txt", "$Recycle.Bin is already there in new, as $RECYCLE.BIN"),
    ("$RECYCLE.BIN", "$RECYCLE.BIN is already there in new, as $RECYCLE.BIN"),
    ("System~1/note.txt", "System~1 is already there in new, as System Volume Information"),
  )

  with_price_lists(() => {
    write_file("new/$RECYCLE.BIN/S-1-5-18/desktop.ini", "x\n")
    write_file("new/System Volume Information/WPSettings.dat", "x\n")
    write_file("trade/{path}", "x\n")
    expect_refused(copy_trade, message)
  })
}

test "a name is said to be already there even if the tree's folder can't be listed" with scenarios {
  with_trade("", [("trade/lost+found/#12", ""), ("new/lost+found/#13", "")], () => {
    main_host().edit_disk(disk => disk.denied = ["trade/lost+found"])
    expect run_command(copy_trade) == refusal("lost+found is already there in new, as lost+found")
  })
}

test "otherwise the tree's entries with such names are copied like any others" with scenarios {
  printed = """
    Entries copied: 6
    Aliases given back: 0
    Confirmed on the disk: 0
    Settings files read: 1
    References: 0

    ALREADY THERE
      $RECYCLE.BIN
    """

  files = [
    ("trade/bin/app.ini", "[files]\n"),
    ("new/$RECYCLE.BIN/S-1-5-18/desktop.ini", "old=D:\\TRADE\\PRICEL~1\\COFFEE~2.TXT\r\n"),
    ("trade/lost+found/note.txt", "x\n"),
    ("trade/bin/$RECYCLE.BIN/note.txt", "x\n"),
  ]

  with_trade("", files, () => {
    expect run_command(copy_trade) == outcome(0, printed)
    expect read_file(each("new/lost+found/note.txt", "new/bin/$RECYCLE.BIN/note.txt")) == "x\n"
  })
}

test "ALREADY THERE follows every other section" with scenarios {
  with_lost_aliases(() => {
    write_file("new/lost+found/#12", "x\n")
    expect run_command(copy_trade)
      == outcome(1, "{lost_aliases_text}\n\nALREADY THERE\n  lost+found")
  })
}

test "an alias that a system folder has is lost, and a path through it isn't safe" with scenarios {
  printed = """
    Entries copied: 4
    Aliases given back: 1
    Confirmed on the disk: 0
    Settings files read: 1
    References: 2
      could reach the wrong file: 1
      safe: 1

    COULD REACH THE WRONG FILE
      app.ini:1: D:\\TRADE\\SYSTEM~1\\rates.dbf
        meant System files/rates.dbf
        expected to open System Volume Information

    SAFE
      app.ini:2: D:\\TRADE\\SYSTEM~2
        meant System log

    ALIASES LOST
      System files: was SYSTEM~1

    NOT CONFIRMED
      the disk shows no aliases

    ALREADY THERE
      System Volume Information
    """

  files = [
    ("trade/System files/rates.dbf", ""),
    ("trade/System log", ""),
    ("trade/app.ini", "a=D:\\TRADE\\SYSTEM~1\\rates.dbf\nb=D:\\TRADE\\SYSTEM~2\n"),
    ("new/System Volume Information/WPSettings.dat", ""),
  ]

  with_trade("System files,SYSTEM~1\nSystem log,SYSTEM~2", files, () => {
    expect run_command(copy_trade) == outcome(1, printed)
  })
}
