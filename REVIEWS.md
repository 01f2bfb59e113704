# Reviews

## 2027-01-09, of a7d5546

Tried on the built program, on ext4 and tmpfs, as root. No FAT or NTFS disk could be used.
- Copies with odd names, modes and times (1601 to 30828), and DEST spelled some 20 ways, through
  links and `..`. All were right. So were 600 drawn copies, with links and the system's folders,
  whose steps were taken from inotify and replayed on a separate model of the rule.
- Some 70 ways to write a path, broken tables, 600,000 lines of drawn fragments under odd rules, and
  lines of 2 MB and more. Nothing panicked or stalled.
- Joined registry exports, the survey's own report in the tree, changes during a copy, two copies at
  once, and trees of 5,000 clients.

### Bugs, worst first

**1. A registry export that's joined to another can hide its hex paths, with exit code 0.**
- Input: example/, without `bin/quotes.ini`, with `--root 'D:\TRADE'` and the FILE `all.reg`:

      text = "D:\\TRADE\\PRICEL~1\\COFFEE~1.TXT\0".encode("utf-16le")
      old = 'REGEDIT4\r\n\r\n[HKEY_CURRENT_USER\\A]\r\n"a"="b"\r\n\r\n'
      new = "Windows Registry Editor Version 5.00\r\n\r\n[HKEY_CURRENT_USER\\B]\r\n"
      new += '"p"=hex(2):' + text.hex(",") + "\r\n"
      open("all.reg", "wb").write(old.encode() + new.encode("utf-16"))  # cat old.reg new.reg

- Right answer: COULD REACH THE WRONG FILE and exit code 1, as `new` gets alone. Failing that, NOT
  SURVEYED and 3, as the joined file gets if the path is a plain string. See rules 5 and 7 in
  NOTES.md. README.md says that a file of mixed encodings is either read or listed.
- What it did: `References: 0`, nothing under NOT SURVEYED, and exit code 0.
- The same happens if both parts are narrow text, or if a REGEDIT4 export with a hex path comes
  second. One export is enough if a line is put above it: a blank line or a comment above
  `REGEDIT4`, or a narrow comment above a UTF-16 export.

**2. A copy writes into a DEST that has stopped being empty, or that now leads into the tree.**
- Input: a tree `t` whose survey takes a moment, such as one with an `a.xml` of 2,000,000 lines of
  `x~ y`, and an empty folder `n`. Start `--copy-to n t`. After 0.2 s, while `n` is still empty,
  run `--copy-to n u`, where `u` holds `b.txt`.
- Right answer: one of them says that `n` isn't empty, and ends with 2. README.md says that nothing
  is written if DEST holds anything else, and the planned aliases depend on that.
- What it did: both ended with 0, and `n` held the two trees, merged.
- Likewise, leave `n` missing, give `t` an empty folder `e`, and run `ln -s t/e n` after 0.2 s. That
  should be refused, since DEST has to be outside the tree. It copied the tree into its own `t/e`,
  and ended with 0. Anyone who can write in DEST's parent could send a copy elsewhere this way.

**3. Paths that follow a variable take minutes if their last names differ.**
- Input: 5,000 folders, `C00000` to `C04999`. Each has a folder `Invoices sent`, recorded as
  `INVOIC~1`, and a `client.ini` with five lines, for 2021 to 2025, that name its own logs, as in
  `y2021=%CLIENT%\INVOIC~1\C00000-2021.log`. The logs don't exist. Use `--root 'D:\TRADE'`.
- Right answer: 25,000 safe references, in seconds. With `client-2021.log` and so on in every file,
  it takes 0.2 s. No names compete here, so it isn't the square cost that README.md warns of.
- What it did: the right verdicts, after 129 s. With one line in each file, 1,000 clients took
  1.5 s, 2,000 took 6 s and 5,000 took 33 s.

### For the owner to decide

Each of these was seen, and each ended with exit code 0.
- **Should a copy notice that the tree has changed since it was surveyed?** While a large file was
  being copied, I added `z/new.txt`, and put an endangered path in `z/a.ini`. The copy lacked the
  new file, had the new `a.ini`, and reported no references. Only a file that changes during its own
  copying is noticed. README.md doesn't tell the user to stop the old programs first.
- **Should a copy warn when it drops an access list?** A file that gave one user read and write, and
  its group nothing, became a plain 0660. So its group gained both. README.md says that lists and
  owners aren't kept, but not that this can let more people in.
- **Should `REPORT~1.*` and `REPORT~1.%EXT%` be NOT JUDGED?** They're read as `REPORT~1`. Beside a
  folder with that alias, `D:\TRADE\REPORT~1.*` was called safe, though `REPORT~1.TXT` would go to
  another file. README.md only names `REPORT~1*`.
- **Should every link to a folder be listed as not surveyed?** With `bin` as a link, and no table
  rows below it, an endangered path in `bin/a.ini` went unread, and the survey didn't mention `bin`.
- **Are these limits in README.md still acceptable?** Each hid an endangered reference.
  - `cd sub`, then `type REPORT~1.TXT`, is safe if the table has that alias beside the batch file
    and lacks the rows for `sub`.
  - `%BASE%\%YEAR%data\REPORT~1.TXT` is safe by the folder `data`, though it's endangered in
    `2020data`. So is `%BASE%\Old^ Lists\REPORT~1.TXT`, by a folder `Lists`.
  - `copy D:\TRADE\REPORT~1.TXT old` isn't listed if any folder has a `REPORT~1.TXT old`.
  - Nor is an alias that a batch file splits over lines with `^`, or a path in a registry's binary
    value, `=hex:`.
