# shortnames

On a Windows disk, a file with a long name also has a short one, which is called its alias. Old
programs often use the alias, so that they know `Coffee 2019.txt` as `COFFEE~3.TXT`. The numbers are
given out in the order in which the files are created. When the folders are copied to a new disk,
the numbers can come out differently, and an old program may then open the wrong file or none.

`shortnames` runs on Linux, and does two jobs. The **survey** reads the old programs' settings
files, such as `.ini` and `.bat` files, and tells you which of their paths a copy could break. It
changes nothing. The **copy** then creates the files on the new disk in an order that gives each
alias back to its owner, wherever that's possible.

## The three inputs

**The tree** is the folder that you mean to copy, with everything in it. The example's is
example/trade.

**The table** says which alias each file and folder had on the old disk. The program can't find that
out, so you make the table by hand, for instance from what `dir /x /s` prints on the old disk. It's
a CSV file with the columns `path` and `alias`. Each path is made of long names, starts at the top
of the tree, and may have either kind of slash. This is example/aliases.csv:

    path,alias
    Price Lists,PRICEL~1
    Price Lists\Coffee 2019.txt,COFFEE~3.TXT
    Price Lists\Coffee 2020.txt,COFFEE~1.TXT
    Trade ledger.txt,TRADEL~1.TXT

**The rule** says how the new disk makes an alias from a long name. It's a JSON file, and one that
holds just `{}` gives the usual 8.3 rule of FAT disks. For NTFS, or for names with accents, see
[The rule](#the-rule).

## Running the survey

Build the program, and give it the three inputs. Also give it `--root`, which is the path by which
the old programs reach the top of the tree.

    stet build
    tmp/main --rule example/rule.json --table example/aliases.csv --root 'D:\TRADE' example/trade

That prints this report, and ends with exit code 1 because it has found a danger:

    Settings files read: 1
    References: 3
      could reach the wrong file: 1
      could fail: 1
      safe: 1
    Folders at risk: 1

    COULD REACH THE WRONG FILE
      bin/quotes.ini:4: D:\TRADE\PRICEL~1\COFFEE~1.TXT
        meant Price Lists/Coffee 2020.txt
        expected to open Price Lists/Coffee 2019.txt

    COULD FAIL
      bin/quotes.ini:3: D:\TRADE\PRICEL~1\COFFEE~3.TXT
        meant Price Lists/Coffee 2019.txt
        expected to open nothing

    SAFE
      bin/quotes.ini:2: ..\TRADEL~1.TXT
        meant Trade ledger.txt

    FOLDER Price Lists
      Competing names:
        Coffee 2019.txt: was COFFEE~3.TXT, expected COFFEE~1.TXT
          mentioned in bin/quotes.ini
        Coffee 2020.txt: was COFFEE~1.TXT, expected COFFEE~2.TXT
          mentioned in bin/quotes.ini
      Create in this order:
        1. Coffee 2020.txt -> COFFEE~1.TXT
        2. placeholder: COFFEE~2.TXT
        3. Coffee 2019.txt -> COFFEE~3.TXT
        Then delete the placeholders.

A *reference* is a path in a settings file that has an alias in it. The report gives each one's file
and line, and the file that it meant on the old disk. Nobody can be sure in which order another
program will copy the files, so a reference is listed under the worst that *any* order can do to it.
The line that says "expected" tells you what happens if they're copied in order of name.

The report ends with each folder whose aliases could move. It gives an order of creation that keeps
them, or says why there's none. You can leave that order to the copy, below. To follow it by hand,
start with an empty folder and create each entry under its final name. A *placeholder* is an empty
file with the name that's shown, which uses up a number that has to be skipped.

## The four verdicts

**COULD REACH THE WRONG FILE** means that after some copy the path would open another file, and the
old program wouldn't notice. Deal with these first. Either make the copy with this program, or
change the setting to use the long name.

**COULD FAIL** means that after some copy the path would open nothing. The remedies are the same. A
reference with either of these two verdicts is called *endangered*.

**NOT JUDGED** means that the survey can't tell, and the line below the path says why. The path may
lead outside the tree, say, or be *partly written*, with a wildcard or a variable in its alias, as
`REPORT~?.TXT` is. Don't take it for safe. Add the `--root` or the table's rows that it lacks, and
run the survey again, or else check that path by hand.

**SAFE** means that the path opens the same file in whatever order the tree is copied. You needn't
do anything about it.

Some paths don't say which folder they start in, as `%BASE%\REPORT~1.TXT` doesn't. The survey then
makes a *guess*: it tries the places in the tree that the path's names fit best, and reports the
worst of them. It adds "its folder is a guess", so check that the file it names is the one you mean.

Anything that the survey couldn't read is listed under **NOT SURVEYED**. It may hide more
references, so make it readable or check it by hand.

## Making the copy

Stop the old programs. Then run the same command with `--copy-to` and a destination, which is called
DEST below. DEST has to be outside the tree, and either new or empty. The system's own folders on a
freshly formatted disk, such as `System Volume Information`, may be there too.

    tmp/main --rule example/rule.json --table example/aliases.csv --root 'D:\TRADE' \
      --copy-to tmp/new example/trade

On a disk that has no aliases, such as ext4, that prints this report and ends with exit code 3:

    Entries copied: 6
    Aliases given back: 4
    Confirmed on the disk: 0
    Settings files read: 1
    References: 3
      safe: 3

    SAFE
      bin/quotes.ini:2: ..\TRADEL~1.TXT
        meant Trade ledger.txt
      bin/quotes.ini:3: D:\TRADE\PRICEL~1\COFFEE~3.TXT
        meant Price Lists/Coffee 2019.txt
      bin/quotes.ini:4: D:\TRADE\PRICEL~1\COFFEE~1.TXT
        meant Price Lists/Coffee 2020.txt

    NOT CONFIRMED
      the disk shows no aliases

The references are now judged for this one copy, so all three are safe. One that's still endangered
here has to be changed in its settings file. Last, the program looks up each alias on the new disk,
to confirm that it opens its owner. Here none could be confirmed, since the disk has no aliases.

**Nothing has been tried on a disk with real aliases,** FAT or NTFS, since none could be mounted
where this was written. Real copies were made on ext4, where the kernel showed the names being
created and deleted in the planned order. The lookups were tested with hard links in place of
aliases. So try a small tree on the real disk first, and see that all its aliases are confirmed.

## What is proved, and what is only tested

Some of the program's rules are proved, which means that they hold for every input. What's proved
about aliases supposes that the new disk follows the rule that you gave. These are the main ones:
- A path that was found is only called safe if each name that was followed is predicted to open just
  what it did before. An endangered one is never moved to NOT JUDGED.
- References that could reach the wrong file are listed above all the others.
- A survey only ends with exit code 0 if every reference that it found is safe, and no folder or
  file that it tried to read was unreadable.
- Without `--copy-to`, the program only reads files. A copy only writes its entries once DEST has
  passed its checks, and one that stops as incomplete ends with exit code 2.

That an order gives the aliases back isn't proved beforehand. It's checked on every run, by
replaying the order on a simulated folder before it's printed or followed.

The rest is only tested. That includes finding the paths in a settings file, working out which
folder they start in, and predicting what each order of copying does. It also includes printing the
report, the checks of DEST themselves, and that a finished copy has every entry. The exact lists are
in [Proofs and tests in full](#proofs-and-tests-in-full).

## The fine print

### Arguments and exit codes

| Argument | Meaning |
|-|-|
| `--root PATH` | A path by which the old programs reach the tree's top. Repeat it for each drive or share. Without it, full paths are placed by a guess, and marked so. |
| `--order NAME` | The order of copying that's "expected": `name` (the default), `listing` (as the system lists the folder) or `inode`. |
| `--settings PATTERN` | Also read the files whose names match, as in `'*.prg'`. It can be repeated. One that matches the name of no file in the tree, like `.prg` or `'bin/*.prg'`, is listed under NOT SURVEYED. |
| `--copy-to DEST` | Copy the tree's contents into DEST, and judge the references for that copy. |
| `--json` | Print the same survey as JSON. |
| `FILE...`, after the tree | Settings files from elsewhere, such as an exported registry. |

| Exit code | Meaning for a survey |
|-|-|
| 0 | Every reference that was found is safe. |
| 1 | A reference is endangered, or one file could overwrite another in the copy. |
| 2 | An argument, the rule or the table is wrong, or the report couldn't be written. |
| 3 | No danger was found, but something couldn't be read or judged, or a pattern matched no file. |

| Exit code | Meaning for a copy |
|-|-|
| 0 | None of the below. Aliases that no reference uses may have been lost. |
| 1 | A reference is endangered, or an alias that was looked up opens another file. |
| 2 | The copy was refused, a read or a write failed and it's incomplete, or the report couldn't be written. |
| 3 | No danger was found, but something wasn't judged, surveyed, copied or confirmed. |

### The rule

The rule is a JSON object with these fields, each of which may be left out.

| Field | Default | Meaning |
|-|-|-|
| `stem_length`, `extension_length` | 8, 3 | A name that fits, with only kept characters, gets no alias. |
| `letters` | 6 | The most characters that an alias takes from the stem. A longer number leaves room for fewer. |
| `marker` | `~` | What comes before the number. |
| `first_number`, `last_number` | 1, 999999 | A name gets the lowest that's free. NTFS turns to a hash after 4, which this doesn't predict, so set `last_number` to 4 there. |
| `kept` | ``!#$%&'()-@^_`{}~`` | The characters that are allowed besides A to Z and the digits. |
| `dropped` | a space | The characters that are left out, besides dots. |
| `drop_non_ascii` | false | Also leave out anything beyond ASCII that isn't kept. |
| `replacement` | `_` | What stands for any other character. |

`{}` replaces accented letters, so it gives `Müller AG.txt` the alias `M_LLER~1.TXT`. For a disk
that keeps them, `kept` must list them, as capitals, along with the other characters that it keeps.

### What is read, and what counts as an alias

Files with these extensions are always read: bat, cfg, cmd, cnf, conf, config, dsn, env, inf, ini,
json, properties, ps1, reg, toml, udl, vbs, xml, yaml and yml.

An exported registry's strings in hex are read too. Exports may be joined in one file, and each is
read by its own header. If a string is damaged, or the parts' encodings keep it from being read, the
file is listed under NOT SURVEYED.

Every alias that the table records counts as one in a settings file, in any case, even if the rule
could never give it out. If nothing can have that name after the copy, the reference could fail.
A name like `CAFÉPR~1.TXT`, which would be a numbered short name but for its accents or other
characters beyond ASCII, counts as an alias too, whatever its bytes. Bytes that aren't UTF-8 are
read as Latin-1. So a Cyrillic alias in a DOS or Windows code page is listed, but isn't matched with
its row in a UTF-8 table. It's NOT JUDGED, or could fail if its folder is known.

### When a path is not judged

**Relative paths.** The text can't settle where a relative path starts, since a `cd` may come first.
So one that's safe from its settings file's folder is listed under NOT JUDGED if, with any leading
`..` left off, it's endangered from another folder where the table records all of its aliases.
`D:REPORT~1.TXT` is relative too, and a path that begins with `%~dp0` isn't.

**Paths outside the tree.** Two kinds of path lead outside the tree, and are NOT JUDGED where they'd
otherwise be safe. One climbs from `%~dp0` above the top, and doesn't come back by a root's last
name. The other is like `E:REPORT~1.TXT`, on a drive that's no root's, once any `--root` is given.

**Partly written names.** A name is partly written if `?`, `*` or a variable stands right beside its
marker: after it, with a letter or a digit earlier in the name, or before it, with a digit
following. So is one with `?` or `*` anywhere after its number, or a variable right after its dot.
`REPORT~?.TXT`, `%CLIENT%~1.TXT`, `REPORT~1.*` and `REPORT~1.%EXT%` are, but not a real name in the
tree, `~*.tmp`, `%DATE:~%N%%` or `out%~1`. Its path is listed as written, to the end of that name.
It's NOT JUDGED, unless the folders before that name are endangered, and then it has their verdict.
The `REPORT~1` that begins `REPORT~1.*` is only listed as well if it's a recorded alias, and
endangered.

**The end of a longer path.** A line can't always tell whether a space ends a path. So once any
`--root` is given, a reference whose folder is only a guess isn't called safe if a path with a drive
or a server begins before it on the same line. It's listed under NOT JUDGED, as in
`"C:\Program Files\TRADEL~1.TXT"`, even if the two paths are really separate. The rule has a limit.
The end of a longer path can still be called safe if no `--root` is given, if that path begins with
a variable or on an earlier line, or if its end also fits as a path from the settings file's own
folder, which isn't a guess. A path whose drive or server is glued to an option, as in
`-I\\nas\backup\TRADEL~1.TXT`, is placed by a guess, so the same rule keeps it from being called
safe.

**Guesses that fit elsewhere.** A guess is also listed under NOT JUDGED if the path would be
endangered with the tree's top further along it, as when `D:\TRADE\REPORT~1.TXT` fits both the top
and a folder `backup/TRADE`. So is one that may lead through another folder where it isn't safe.
That can happen if it goes through a link, if the table lacks the alias's row there, or if its start
is unknown, as a share is with no root. So `%BASE%\data\REPORT~1.TXT` isn't safe by `old/data` if
another `data` is a link, or has an entry with no recorded alias that could take that one.

### What a copy does

DEST is an empty folder, or a new one whose parent exists, outside the tree. It may also be the top
of a freshly formatted disk, and hold folders with these names, in any case, but nothing else:
- `System Volume Information`
- `$RECYCLE.BIN`
- `lost+found`

They may have anything inside, and needn't be readable. They're left as they are, and aren't counted
as copied. But they're taken to have their aliases under the rule. So beside `System Volume
Information`, a recorded `SYSTEM~1` at the top is lost, and a path through it could reach the wrong
file. To keep such an alias, copy into a new folder on that disk.

Nothing is written if DEST is anything else, or if an entry at the tree's top has the name or the
alias of a folder that's already there. Nor is it if two names in a folder differ only in case, even
if one is a link's or a pipe's, if a folder of the tree can't be listed, or if an argument, the rule
or the table is wrong.

The survey can take minutes, so DEST is checked again when the writing is about to begin. The copy
is refused in the same way if DEST is no longer fit, or if its system folders have changed. While it
writes, a copy locks DEST against other copies, if the disk has locks.

Each folder is filled as a proposed order would have it, and its placeholders are then deleted.
Files and folders keep their contents, modification times and, where the disk allows, permissions.
References are judged for this one copy, under the rule. These sections follow them:

| Section | What it lists |
|-|-|
| NOT COPIED | Links, pipes and devices. They count as gone for aliases and references. |
| ALIASES LOST | Each recorded alias that the rule never gives to its owner, that's now another entry's name, or that a folder already in DEST has. The folder's other aliases are still given back. |
| NOT CONFIRMED | Each alias that was given back, but opens nothing or another file when it's looked up in DEST. The rule may be wrong for that disk. |
| ALREADY THERE | The system's folders that DEST held, as it spells them. They don't by themselves change the exit code. |

With `--json`, the survey has no `folders`. Beside it are `entries_copied`, `aliases_given_back`,
`confirmed_on_the_disk`, `not_copied`, `aliases_lost`, `not_confirmed`, `disk_shows_no_aliases` and
`already_there`.

### Limits

Exit code 0 only speaks for the references that were found, as they were read.
- A relative path is only tried from the folders where the table records all of its aliases. It can
  be called safe though it starts in some other folder, or outside the tree. And it's left unjudged
  for a danger in any of those folders, even one where it never starts. So `cd sub` and then
  `type REPORT~1.TXT` can be safe if the table lacks the rows for `sub`, and so can a plain
  `..\TRADEL~1.TXT` at the tree's top.
- A guess that names no folder, like `%BASE%\REPORT~1.TXT`, is only tried where the table records
  its alias. It isn't doubted for a link or an unrecorded entry elsewhere in the tree, since one
  link would then leave every such path not judged.
- A folder's name is only read from its last variable or unknown escape. `%YEAR%data\REPORT~1.TXT`
  can be safe by the folder `data`, though it's endangered in `2020data`. So can
  `Old^ Lists\REPORT~1.TXT`, by a folder `Lists`.
- A link to a folder is only listed as not surveyed if the table has rows below it. The settings
  files behind it are never read.
- No code page can be named. So `D:\TRADE\ОТЧЕТЫ~1.TXT` in code page 866 is said to fail, even if it
  would open the wrong file. A name with other such bytes glued to it may be too long to be listed.
- A path in a registry's binary value, `=hex:`, isn't found. Nor is one in hex that's written by
  hand as `HEX(2)`, or with a space after the equals sign.
- A path that's written to is judged like one that's read. `echo x >> CLIENT~1\out.log` only could
  fail if the rival folder has no `out.log`, though it would write there silently.
- A path is judged as it's written, even if the old program adds the extension itself. So
  `use D:\TRADE\ACCOUN~2` is said to open nothing, though that program would open `ACCOUN~2.DBF`,
  which may be the wrong file after the copy.
- An alias in a `--root` is taken on trust. With `--root 'D:\TRADEH~1'`, a path below it with a safe
  alias is safe, and `D:\TRADEH~1\a.bat` is NOT JUDGED.
- A partly written alias is never worked out, so the survey can't say which files it opens. It's
  only noticed in the shapes above, with the rule's marker. `REPORT~1%N%` is read as `REPORT~1`, and
  `REPORT*.TXT`, `*~*` and `%ALIAS%` aren't listed. Harmless text of the same shape, like
  `backup~*`, is NOT JUDGED.
- A longer real name wins over the alias that begins it. If any file is called `COFFEE~1.TXT old`,
  then `copy COFFEE~1.TXT old` is taken to name that file.
- A dot after an alias ends the path, and what follows is a relative path. So
  `PRICEL~1.\REPORT~1.TXT` is read as two.
- A guess is ranked by the places that fit best. If those could only fail, it's listed so, even if
  another reading could reach the wrong file.
- An alias that's split over lines isn't found, and nor is an unrecorded `SALE5%~1.TXT`.

Stop the old programs before a copy. It only notices a file that changes while that file is being
copied. One that's added after the survey is left out, and a settings file that's changed after it
is copied without being read again. A copy that's refused may have made DEST itself, if another
program filled or locked the new folder in the instant after it was made. The folder is then that
program's, so it isn't deleted.

A copy keeps no owners, access lists or extended attributes, and doesn't warn of them. Dropping a
list can let more people in: a file's group may get the rights that only one user had. Hard links
become separate files, and a sparse file takes its full size. A copy that's killed, as by Ctrl-C,
may leave placeholders. After that or a failure, delete what it copied and start again. A lookup
compares inode numbers, so a share that makes those up for each name would say that every alias
opens another file. On a share, the lock may only keep out copies from the same machine.

The rule hasn't been compared with a real FAT or NTFS disk. Each settings file is read whole, so it
has to fit in memory even for a copy. Any other file is copied in pieces: one of 26 GB took 1 MB.

A survey of 190,000 files with as many references took 14 s, most of it for 9,000 competing sibling
folders, whose cost grows with the square of their number. So does a tree's with its depth. Copying
5,000 clients in 130,000 steps took 5 s on ext4. FAT and network disks are synced a file at a time,
which hasn't been timed. Paths beyond 4,095 bytes are slow: 700 levels took 19 s to copy.

Two more shapes take minutes. Guessed paths that differ only in their last names are each tried at
every place: 25,000 like `%CLIENT%\INVOIC~1\C00000-2021.log`, over 5,000 clients, took 129 s. And
5,000 files named `Terms &amp; Conditions.pdf`, beside XML files with `&amp;` in them, took 124 s.

### Proofs and tests in full

What's proved of aliases supposes that the disk follows the rule. The proofs also rely on three jobs
that are only tested: telling which aliases the rule can give to a name, ignoring case, and passing
each stage's results on to the next and into the printed report.

Proved of aliases and orders:
- No alias is given out while it's in use. A long name gets the lowest free number, with the letters
  that fit beside it, and runs out only if none is free. Which names are long, and which letters and
  extension they start from, are only tested.
- The survey refuses a folder an order just when two names differ only in case, a name is a recorded
  alias, or the rule can't give a name its recorded alias. Each reason that it gives is true. That
  no order would have worked is only tested.
- A copy gives up an alias just when the rule can't give it to its owner, or it's an entry's name.
  That leaves no reason to refuse the folder, unless two names differ only in case. Giving up the
  aliases that DEST's own folders have, and listing the lost ones, are only tested.
- That an order works isn't proved beforehand. It's checked on every run, as described below.

Proved of references:
- Each settings file in the tree is searched, or listed as not surveyed. Those behind a link aren't
  seen, and the link is listed if the table has rows below it. Choosing the settings files, decoding
  them and finding the paths in them are only tested.
- Each path that's found is listed with its verdict. Where the same text can be read in two ways,
  the second reading may be left out, but only if it shows no danger. Two kinds are also left out if
  the table doesn't say what they meant: the beginning of a name like `REPORT~1.*`, and one that
  stops short of an extension in another code page and could only fail.
- A path is only called safe if all of its aliases were followed, and each name that was followed is
  predicted to open just what it did before. That the prediction holds for every order of copying,
  or for the copy that's made, is only tested.
- That rule also holds at each place that best fits a guessed path, and from each folder that was
  found to have a relative path's names. A guess is never judged more mildly than at any of its
  places. Finding those places and folders is only tested.
- A path that's found to be partly written is never called safe. Noticing one is only tested.
- Nor is one that's found to climb out from `%~dp0`, or to be on no root's drive. Noticing those is
  only tested.
- Once a reference is judged endangered, no doubt about it moves it to NOT JUDGED.
- Ranking loses no reference, and puts those that could reach the wrong file first. Telling them
  from those that would only fail, or can't be judged, is only tested.
- The survey is all clear just when every reference is safe, nothing is listed as not surveyed, and
  no file was found that could overwrite another. It only ends with exit code 0 then, and never if
  a folder couldn't be listed, a file couldn't be read, or a `--settings` pattern matched no file.

Proved of copying:
- Without `--copy-to`, the program only reads files.
- A copy only begins once DEST has passed its check, no name was found to be already there, every
  folder of the tree has been listed, and the survey is made. The checks themselves are only tested.
- Its entries are only written once DEST, after that survey, has been opened, has passed its check
  again with the same system folders, and wasn't found locked. That's the last look at it, and the
  tree isn't listed again, so don't let another program change either until the copy ends.
- A folder below DEST is only made once its name has been looked up and found free. That the folders
  which were already there are never opened or changed is only tested.
- While it fills a folder, a copy deletes only the placeholders that it made. It tries to delete
  each of them, even after a failure.
- A copy that stops as incomplete ends with exit code 2. That every failed read or write stops it,
  and that a finished copy has every entry, made in the planned order, are only tested.
- A copy only ends with exit code 0 if its survey is all clear, and nothing is listed as not copied
  or not confirmed. Making those two lists is only tested.

Checked on every run:
- Each order is replayed on the simulated folder before it's printed or followed. It has to create
  every entry once, give each recorded alias to its owner, and give none to another file. In a copy,
  a lost alias goes to none of the tree's files, unless it's that file's own name.
- The runtime lets the program change nothing but DEST, by the limits in package.stet.

Only tested, against plain models that call none of the program's code, on drawn rules and names:
- The aliases that names get, with letters beyond ASCII and each field of the rule varied.
- The verdicts, from a settings file's text to the report, against every order of copying. The
  trees have up to three levels, and five entries in a folder. A path that's endangered is never
  called safe there, even if its start is a variable or a share, or an option is glued to it. Nor is
  a rooted or relative path to the wrong file when the table lacks some rows.
- That a relative path is doubted just when it's endangered from a folder that has its aliases.
- That a partly written alias is listed to its end, with each wildcard and kind of variable, and
  gets the verdict of an endangered folder before it.
- That each order works with no spare placeholder, that a search of all orders finds none for a
  refused folder, and that a folder with no entry in the report keeps its aliases in every order.
- A copy's entries, its lost aliases and its verdicts, against the one finished copy, with links in
  place of some entries.
- That beside the system's folders, no step of a copy finds its name in use, and each alias opens
  what the plan says.
- Finding references, against a scan with no shortcuts. That scan follows the same special cases,
  so other tests ask only that a recorded alias which is set apart is found. It doesn't know partly
  written names, and beside one it only checks that each path is still judged by the same names.
- That a path from `%~dp0` isn't judged if Windows would take it outside the root.

Only tested in other ways:
- That a recorded alias of any shape is reported if the copy loses it or a rival could take it, and
  that the end of a path on another drive or server isn't called safe.
- That an alias is found through each kind of escape and in a registry's hex, and that a file of
  mixed encodings is either read or listed as not surveyed.
- That joined exports are each read at their own lines, and that an endangered path in one isn't all
  clear, with drawn encodings and damage.
- That a short name is listed whatever bytes beyond ASCII it has, and that a guess which names a
  folder isn't safe when its real place is behind a link or lacks its rows.
- That just the unreadable parts and the unmatched patterns are listed, and that a failing disk
  hides no danger.
- That a copy keeps contents, times and permissions, renames and replaces nothing, writes nothing
  when it's refused, says that it's incomplete whichever write fails, and is whole once it's
  reported.
- That a copy is refused if DEST changes at any step of its survey, and that just one of two copies
  into the same DEST goes on, whenever the second starts.
- Reading the table, and that the example above runs as it's shown.
