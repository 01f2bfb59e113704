# Notes

## Rules that must always hold

### Orders
1. If I follow a proposed order, every file gets exactly the alias that the table records, and no
   recorded alias goes to another file.
2. If such an order exists for a folder, I get one, and each placeholder in it is needed.

### References
3. One that's called safe reaches the same file in whatever order the tree is copied, or with
   `--copy-to` in that one copy, under the rule. A relative path does so from every folder where the
   table records its aliases.
4. One that could silently reach the wrong file is listed above one that would simply fail, and a
   doubt never takes the place of either verdict.
5. I'm told of whatever is endangered, or couldn't be read or judged. It's never counted as safe,
   and the exit code isn't 0. That covers each recorded alias that the copy could take from its
   owner and that a settings file which was read names, an endangered path in an exported registry's
   string, a partly written alias, and a pattern that matched nothing.

### Copies
6. Nothing outside DEST is ever changed, nor are the folders that were already in it, or anything in
   them. Without `--copy-to`, nothing at all is.
7. A copy creates only its entries, under their final names, and its placeholders. It replaces
   nothing, and one that's refused writes nothing.
8. Under the rule, a finished copy gives every alias that isn't lost back to its owner, and no
   recorded alias to another of its entries, unless that's its own name. No placeholder is left.
9. A copy that a failed read or write has stopped says that it's incomplete, and ends with 2.

## Other rules

These are the ones that neither SPEC.md nor README.md gives.

### The table and the tree
- Case is ignored in names, aliases and patterns. A table row prefers the name with its spelling.
- A table that gives a file two aliases, or an alias two owners, is refused. An alias that's empty
  or repeats the file's name means that it had none.
- Links, pipes and devices take aliases, except with `--copy-to`, but are never followed or read.
  One with a settings file's name is listed as not surveyed.
- A link or a pipe can match a `--settings` pattern. A file that's gone, out of sight or outside the
  tree can't. Two patterns that match nothing are both listed, even if they differ only in case.

### Orders
- A folder is at risk if names compete in it, or a recorded alias could move. Only those get orders.
- If only some of a folder's aliases can be given back, the survey gives it no order, only the
  reasons, since a partial order could be mistaken for a whole one.
- An alias that comes from a hash leaves its folder with no order in the survey, and is lost in a
  copy. A reference to it could fail.
- Files that the table doesn't know come last, and are kept off the aliases of files that are gone.
  In a copy, so do those whose aliases are lost, all in the order of `--order`. There they're also
  kept off the lost aliases, and those of entries that are left out.
- A name that's already in use when it's copied is reported as a clash. Verdicts suppose that it
  then creates nothing, though a real copy may overwrite or merge.

### Encodings
- The table, the rule and settings files may be UTF-8 or UTF-16. Any other byte is read as Latin-1,
  in those files and in a file name.
- The report shows such a byte as `<fc>`, and a control character as `<U+000a>`. In JSON the byte
  is the code point U+10FE00 plus its value.
- UTF-16 is known by its byte-order mark, or by two Latin-1 characters at the start. A settings file
  is listed as not surveyed if it still has the marker and a digit with zeros between them, as other
  wide text would. Any zero counts if a recorded alias lacks the marker.
- So is one with a partly written alias in such text, and a UTF-16 file that shows an alias when
  it's read as narrow text, or from its second byte. A partly written one that has no extension
  only counts there if it's ASCII up to its marker, and no word runs on from its number.

### Escapes and exported registries
- These escapes are undone in any file, unless a known name is spelled that way: `&amp;`, `&apos;`,
  `^` before `&()!^`, `%%`, `''`, a backtick before `$` or itself, and `\:`. So are `&#220;` and
  `\u00dc`, for punctuation or a known name's accented letter, and `%7E` on a line with `file:/`.
- A registry's string in hex is reported at its first line. A path that's encoded in any other way
  isn't found.
- Each string is read by the nearest header above it, and as version 5 if there's none. Its file is
  listed as not surveyed if the string shows an alias only at the other width.
- A string is damaged if it has anything but pairs of hex digits, ends in a comma, a backslash or
  half a character, or is parted from some of its bytes. One with bad digits isn't read at all.

### Finding names in a line
- A recorded alias counts as one in every folder, even if it's an ordinary word like `DATA`. Where
  that's an entry's own name, a path through it is listed, and is judged as leading to that entry.
- A known alias is found at the end of a longer word, as in `-IINCLUD~1`, unless the whole is a
  known name or a short one. One that's a plain word with no marker, like `REPORT.TXT`, has to stand
  alone, or follow a lone dash or an option of one letter.
- Where the text can be read as either of two names, the one that begins later is listed only if it
  may be endangered. So is a path whose first folder is glued to an option, as in `-Idata\REPORT~1`,
  and an alias inside a partly written name, as in `$dirREPORT~1.TXT`.
- In `plan C:\old`, the name is `plan` if that's known, even if something is called `Plan C`.
- A marker and a number on their own, like `%~1`, are only a reference if the table or the tree has
  that name, or it follows another name in a path.
- A numbered name that isn't known may have any kept punctuation but `%`, if it follows a separator.
  Elsewhere it has to begin with a letter and have punctuation just before the marker: `SMITH&~2`.
- Signs and control characters beyond ASCII count as letters where they make a numbered short name,
  or the start of a partly written one. So `«AB~1.TXT` is one name, and `«REPORT~1.TXT` is too long
  to be. What the line says without them is also listed if it may be endangered, unless it's just
  the same name with a shorter extension, and is unrecorded and could only fail.
- In UTF-8 and UTF-16, curly quotes, dashes and East Asian stops still set a name apart.

### Variables and partly written names
- `%base%`, `!base!`, `${base}`, `$(base)`, `[base]`, `$base`, `$env:base`, `%1`, `%%f` and `%~dp1`
  are variables. Beside a marker, `%NAME:~0,6%` and `%NAME: =%` are too, and `%~dp0` isn't.
- A name or an alias that the table records counts as a real name, and so isn't partly written. A
  variable's own letters count as earlier ones in the name, as in `%CLIENT%~?`.
- A wildcard after a number counts as far as its word goes, and past punctuation in its extension,
  as in `REPORT~1.#*`. A bare `~1.*` only counts after a separator, or if something is called `~1`.
- The shorter beginning of such a name has to be recorded in the folder where it's judged. It counts
  as endangered if a folder before it is.
- A partly written name's path keeps its escapes in the report. Like any other, it begins after the
  last folder that's a variable or a wildcard. What follows the name is listed if it has an alias.
  A path with several such names in a row, like `$a~1\$b~1`, is listed once, to the last of them.

### Where a path starts
- A relative path starts in its settings file's folder, if the table records its alias there.
  Otherwise its place is guessed, even if it climbs above the top by a plain `..\`.
- The other folders that can cast doubt on a safe relative path include one that's gone, a link, one
  that can't be read, and one where an entry has the alias as its own name.
- A path that begins with `%~dp0` is called safe if it's safe from the batch file's own folder,
  whatever other folders hold. In a `FILE` from elsewhere, `%~dp0` is just a guess.
- One that climbs above the top only comes back by as many of a root's last names as it climbed, or
  all those after the drive.
- The drive of `E:REPORT~1.TXT` is a letter that stands alone, or is glued to an option like `-I`.
  So `file:`, `/e:` and `%%e:` aren't drives.
- No `--root` places a path that follows a variable, and an empty one places no path. Once any is
  given, a path with a drive or a server that's below none of them isn't judged.
- `..` cancels the name before it, as on Windows, so a path doesn't depend on an alias there. One
  that begins with a root and has no other alias to judge is NOT JUDGED, as `cancelled`.

### Guesses
- A guess prefers the places that explain most of the path. The top being further along it can only
  cast doubt on a safe one. With a `--root`, the top has to follow a root's last name or its alias.
- Names that a guess can't explain may stand for any folder, and so cast doubt too, unless they
  follow a drive or end in a root's last name.
- A safe guess isn't judged if the folders that it names also fit a link, an unreadable folder, or a
  place where its alias is unrecorded and an entry with no recorded alias could take it. That place
  may be the top, and a folder may be named by such an alias.
- In looking for a longer path earlier on the line, any letter before `:\` or `:/` counts as a
  drive, so a URL does too. A drive or a server counts even if it's glued to an option like `-I`.

### Verdicts
- An alias that's above the tree, other than in a `--root`, or out of sight below it, keeps its
  reference from being called safe.
- An alias that the table doesn't record is only judged if a root or a recorded alias says which
  folder it's in. Whatever it could open then counts as the wrong file.
- A path through a rival folder reaches the wrong file only if the rest of it could exist there, or
  if that folder can't be seen into. Otherwise it fails.
- A path that goes on to a name that doesn't exist, and isn't an alias, is judged as far as its last
  known name.
- Among equal verdicts, what goes wrong in the expected order comes first.

### DEST
- DEST may be a link to a folder. A link that leads nowhere isn't a folder.
- It may be made or deleted during the survey, so long as it's fit and has the same system folders.
- A copy's lock is an flock on DEST, and it's refused if another program has one. If two copies make
  a missing DEST at the same moment, the one that goes on may take it as already there.
- A new DEST gets the time and permissions of the tree's top. One that was there keeps its own
  permissions.

### The system's folders in DEST
- They aren't opened. They're taken to have the aliases that the rule gives them in an empty folder,
  in order of name, and those numbers need no placeholders.
- A link or a pipe at the tree's top stops a copy if it has the name of one of them, though it would
  be left out.
- The tree, or a `FILE`, may be inside one of them, as when files are rescued from `lost+found`.
  What the command line names is read, and nothing else in there is.
- A reference that leads into one of them could reach the wrong file, since it can't be seen into.
  That's so even if it meant a folder of the same name that's gone from the tree.

### Copying
- An entry that's left out has no name in the copy, so it makes no alias lost. It's listed under NOT
  COPIED, and not under ALIASES LOST or IN THE TABLE BUT NOT IN THE TREE.
- A copy belongs to whoever makes it. So a file only keeps a set-user-ID or set-group-ID bit if its
  copy has the same user or group.
- A file that changes while it's copied counts as a failed read. A name that the disk says is in use
  already, as it may if the rule is wrong, counts as a failed write, and so does a failed sync.
- An incomplete copy prints no report, and leaves what it had written in DEST.
