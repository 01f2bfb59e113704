# Reviews

## 2027-01-09, of a7d5546

Tried on the built program, on ext4 and tmpfs, as root. No FAT or NTFS disk could be used.
- Copies with odd names, modes and times (1601 to 30828), and DEST spelled some 20 ways, through
  links and `..`. All were right. So were 600 drawn copies, with links and the system's folders,
  whose steps were taken from inotify and replayed on a separate model of the rule.
- Some 70 ways to write a path, broken tables, 600,000 lines of drawn fragments under odd rules, and
  lines of 2 MB and more. Nothing panicked or stalled.
- Joined registry exports, the survey's own report in the tree, changes during a copy, two copies at
  once, and trees of 5,000 clients.

### Bugs, worst first

**1. A registry export that's joined to another can hide its hex paths, with exit code 0.**
- Input: example/, without `bin/quotes.ini`, with `--root 'D:\TRADE'` and the FILE `all.reg`:

      text = "D:\\TRADE\\PRICEL~1\\COFFEE~1.TXT\0".encode("utf-16le")
      old = 'REGEDIT4\r\n\r\n[HKEY_CURRENT_USER\\A]\r\n"a"="b"\r\n\r\n'
      new = "Windows Registry Editor Version 5.00\r\n\r\n[HKEY_CURRENT_USER\\B]\r\n"
      new += '"p"=hex(2):' + text.hex(",") + "\r\n"
      open("all.reg", "wb").write(old.encode() + new.encode("utf-16"))  # cat old.reg new.reg

- Right answer: COULD REACH THE WRONG FILE and exit code 1, as `new` gets alone. Failing that, NOT
  SURVEYED and 3, as the joined file gets if the path is a plain string. See rules 5 and 7 in
  NOTES.md. README.md says that a file of mixed encodings is either read or listed.
- What it did: `References: 0`, nothing under NOT SURVEYED, and exit code 0.
- The same happens if both parts are narrow text, or if a REGEDIT4 export with a hex path comes
  second. One export is enough if a line is put above it: a blank line or a comment above
  `REGEDIT4`, or a narrow comment above a UTF-16 export.

**2. A copy writes into a DEST that has stopped being empty, or that now leads into the tree.**
- Input: a tree `t` whose survey takes a moment, such as one with an `a.xml` of 2,000,000 lines of
  `x~ y`, and an empty folder `n`. Start `--copy-to n t`. After 0.2 s, while `n` is still empty,
  run `--copy-to n u`, where `u` holds `b.txt`.
- Right answer: one of them says that `n` isn't empty, and ends with 2. README.md says that nothing
  is written if DEST holds anything else, and the planned aliases depend on that.
- What it did: both ended with 0, and `n` held the two trees, merged.
- Likewise, leave `n` missing, give `t` an empty folder `e`, and run `ln -s t/e n` after 0.2 s. That
  should be refused, since DEST has to be outside the tree. It copied the tree into its own `t/e`,
  and ended with 0. Anyone who can write in DEST's parent could send a copy elsewhere this way.

**3. Paths that follow a variable take minutes if their last names differ.**
- Input: 5,000 folders, `C00000` to `C04999`. Each has a folder `Invoices sent`, recorded as
  `INVOIC~1`, and a `client.ini` with five lines, for 2021 to 2025, that name its own logs, as in
  `y2021=%CLIENT%\INVOIC~1\C00000-2021.log`. The logs don't exist. Use `--root 'D:\TRADE'`.
- Right answer: 25,000 safe references, in seconds. With `client-2021.log` and so on in every file,
  it takes 0.2 s. No names compete here, so it isn't the square cost that README.md warns of.
- What it did: the right verdicts, after 129 s. With one line in each file, 1,000 clients took
  1.5 s, 2,000 took 6 s and 5,000 took 33 s.

### For the owner to decide

Each of these was seen, and each ended with exit code 0.
- **Should a copy notice that the tree has changed since it was surveyed?** While a large file was
  being copied, I added `z/new.txt`, and put an endangered path in `z/a.ini`. The copy lacked the
  new file, had the new `a.ini`, and reported no references. Only a file that changes during its own
  copying is noticed. README.md doesn't tell the user to stop the old programs first.
- **Should a copy warn when it drops an access list?** A file that gave one user read and write, and
  its group nothing, became a plain 0660. So its group gained both. README.md says that lists and
  owners aren't kept, but not that this can let more people in.
- **Should `REPORT~1.*` and `REPORT~1.%EXT%` be NOT JUDGED?** They're read as `REPORT~1`. Beside a
  folder with that alias, `D:\TRADE\REPORT~1.*` was called safe, though `REPORT~1.TXT` would go to
  another file. README.md only names `REPORT~1*`.
- **Should every link to a folder be listed as not surveyed?** With `bin` as a link, and no table
  rows below it, an endangered path in `bin/a.ini` went unread, and the survey didn't mention `bin`.
- **Are these limits in README.md still acceptable?** Each hid an endangered reference.
  - `cd sub`, then `type REPORT~1.TXT`, is safe if the table has that alias beside the batch file
    and lacks the rows for `sub`.
  - `%BASE%\%YEAR%data\REPORT~1.TXT` is safe by the folder `data`, though it's endangered in
    `2020data`. So is `%BASE%\Old^ Lists\REPORT~1.TXT`, by a folder `Lists`.
  - `copy D:\TRADE\REPORT~1.TXT old` isn't listed if any folder has a `REPORT~1.TXT old`.
  - Nor is an alias that a batch file splits over lines with `^`, or a path in a registry's binary
    value, `=hex:`.

## 2027-01-09, second review, of acced3e

The code is as it was for the review above, whose bugs aren't repeated. Tried on the built program,
on ext4:
- DOS code pages, tables and registry exports that are cut short, paths that climb above the tree,
  and names that look like escapes. These gave the bugs below.
- Copies with root's capabilities dropped, with limits on file size and open files, with signals,
  with a closed or full output, and with a file or a folder swapped for a link or a pipe meanwhile.
  Each either finished, or didn't end with 0. Inputs from pipes and malformed tables did no harm.
- 8,000 drawn folders with odd rules, names and tables, surveyed and copied. None panicked, and
  every order passed its replay. Their verdicts weren't compared with a model.
- A settings file of 2.3 GB (17 s, 9 GB of memory), a registry export of 394 MB (5 s), one line of
  JSON of 17 MB (15 s), and a folder of 60,000 rivals with 180,000 references (4 s, or 12 s to copy).

### Bugs, worst first

Unless it says otherwise, each has the rule `{}` and `--root 'D:\TRADE'`.

**1. A guess is called safe by a namesake folder, if the table lacks the real folder's rows.**
- Input: `data/Report 2020.txt`, `data/Report 2021.txt`, `old/data/Report 2019.txt`, and an `a.bat`
  with `type %BASE%\data\REPORT~1.TXT`. The table is this one, cut short after its first row:

      path,alias
      old/data/Report 2019.txt,REPORT~1.TXT
      data/Report 2021.txt,REPORT~1.TXT
      data/Report 2020.txt,REPORT~2.TXT

- Right answer: NOT JUDGED and exit code 3. README.md promises that for a guess that may lead through
  another folder, "if it goes through a link, if the table lacks the alias's row there". The whole
  table gives COULD REACH THE WRONG FILE, and a table with no rows gives NOT JUDGED.
- What it did: SAFE, `meant old/data/Report 2019.txt`, and exit code 0.
- The same happens with `\data\REPORT~1.TXT`, and if `data` is a link. With no root,
  `D:\TRADE\REPORT~1.TXT` is safe by `backup/TRADE` if only the top's rivals lack their rows.

**2. A Cyrillic alias in a batch file in the DOS code page is missed, with exit code 0.**
- Input: `Отчеты 2020.txt` and `Отчеты 2021.txt`, which a UTF-8 table records as `ОТЧЕТЫ~2.TXT` and
  `ОТЧЕТЫ~1.TXT`, and a rule whose `kept` also has the Cyrillic capitals. `a.bat` holds
  `"type ОТЧЕТЫ~1.TXT\r\n".encode("cp866")`, which is how a Russian batch file has to be saved.
- Right answer: the line is listed, and the exit code isn't 0. See rules 5 and 7 in NOTES.md.
  README.md counts a name as an alias if only its characters beyond ASCII keep it from being one.
  In UTF-8 the line could reach the wrong file, and in cp1251 it's NOT JUDGED.
- What it did: `References: 0`, nothing under NOT SURVEYED, and exit code 0.
- The same happens under the rule `{}`, and after `%~dp0` or `%BASE%` with no backslash. A copy that
  lost the alias of the folder in `ОТЧЕТЫ~1\a.txt` also ended with 0.

**3. A registry value in hex that's cut short is passed over, with exit code 0.**
- Input: `Report 2020.txt` and `Report 2021.txt`, recorded as `REPORT~2.TXT` and `REPORT~1.TXT`, and
  an `a.reg` that has lost its last character:

      paths = "D:\\TRADE\\REPORT~1.TXT\0D:\\TRADE\\logs\0\0".encode("utf-16le")
      text = "Windows Registry Editor Version 5.00\r\n\r\n[HKEY_CURRENT_USER\\A]\r\n"
      text += '"p"=hex(7):' + paths.hex(",")
      open("a.reg", "wb").write(text[:-1].encode("utf-16"))

- Right answer: COULD REACH THE WRONG FILE and exit code 1, since the endangered path is all there.
  That's what `text` and `text[:-2]` get. Failing that, NOT SURVEYED and 3, by rule 5.
- What it did: `References: 0`, nothing under NOT SURVEYED, and exit code 0.
- In a value that's wrapped over lines, 62 of 206 places to cut after the path did the same. So did
  a whole value with `; note` or a Ctrl-Z after it, or with a comment or a blank line inside it.

**4. An alias above the tree is called safe, by a file inside the tree.**
- Input: the tree is `app`, with `--root 'D:\TRADE\app'`. It holds `Trade ledger.txt`, recorded as
  `TRADEL~1.TXT`, and a `run.bat` with `type %~dp0..\TRADEL~1.TXT`. Its parent holds
  `Trade ledger 2020.txt` and `Trade ledger 2021.txt`, and the second had that alias there.
- Right answer: NOT JUDGED and exit code 3. The path can only lead to the parent, and NOTES.md says
  that an alias above the tree "keeps its reference from being called safe". README.md's limit for
  relative paths doesn't cover `%~dp0`. A survey of the parent says COULD REACH THE WRONG FILE.
- What it did: SAFE, `meant Trade ledger.txt`, and exit code 0. `%~dp0..\OTHER\TRADEL~1.TXT` too.

**5. Names with `&amp;` in them make a survey of XML files take minutes.**
- Input: 5,000 folders. Each has an empty `Terms &amp; Conditions.pdf`, as a download may be named,
  and an `orders.xml` with 100 lines like `<order n="1" firm="Smith &amp; Sons"/>`.
- Right answer: no references, in a second or so. With `Terms & Conditions.pdf` it takes 0.3 s.
- What it did: the right answer, after 124 s. 1,000 folders took 6 s.

### For the owner to decide

Each of these was seen.
- **Should the code page of settings files be an argument?** NOTES.md has them read as Latin-1. So
  in bug 2's tree, `D:\TRADE\ОТЧЕТЫ~1.TXT` in cp866 is ranked COULD FAIL, though it's expected to
  open the wrong file.
- **Should a relative path that climbs above the tree be called safe?** In bug 4's tree, a plain
  `..\TRADEL~1.TXT` is safe too, with exit code 0. README.md allows it, and NOTES.md seems not to.
- **Should hex that's written by hand be read, or listed?** `"p" = hex(7):`, `HEX(7)` and bytes of
  one digit each hid an endangered path, with exit code 0.
- **Should a path that may be written to rank higher?** `echo x >> D:\TRADE\CLIENT~1\out.log` only
  COULD FAIL if the rival folder has no `out.log`. Run after the copy, it would silently write into
  the other client's folder.
- **Is an alias in a `--root` meant to be trusted on its own?** With `--root 'D:\TRADEH~1'`,
  `D:\TRADEH~1\TRADEL~1.TXT` is safe, but `D:\TRADEH~1\a.bat` is NOT JUDGED, with exit code 3.
