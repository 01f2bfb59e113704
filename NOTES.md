# Notes

## Open questions
- **Should a guess that names no folder, like `%BASE%\REPORT~1.TXT`, be doubted for a link or an
  unrecorded entry anywhere in the tree?** It isn't, since it names no folder that could fit. One
  link would otherwise leave every such path not judged.
- **May a refused copy have made DEST itself?** Only if another program fills or locks the new
  folder in the instant after it's made. It's then that program's, so it isn't deleted.

## Rules that must always hold
1. If I follow a proposed order, every file gets exactly the alias that the table records, and no
   recorded alias goes to another file.
2. If such an order exists for a folder, I get one, and each placeholder in it is needed.
3. A reference that's called safe reaches the same file in whatever order the tree is copied. With
   `--copy-to`, it reaches the same file in that copy, under the rule.
4. A reference that could silently reach the wrong file is listed above one that would simply fail.
5. I'm told of whatever the survey couldn't read or couldn't judge. It's never counted as safe.
6. Nothing outside DEST is ever changed, and without `--copy-to` nothing is.
7. If a settings file that was read names a recorded alias that the copy could take from its owner,
   the survey lists that reference and doesn't end with exit code 0.
8. A relative path that's called safe reaches the same file after any copy, from every folder where
   the table records its aliases. With `--copy-to`, that's after the one copy.
9. A survey with a partly written alias, or a pattern that matched nothing, never ends with exit
   code 0.
10. Under the rule, a finished copy gives every alias that isn't lost back to its owner, and no
    recorded alias to another of its entries, unless that's its own name. No placeholder is left.
11. A copy creates only its entries, under their final names, and its placeholders. It replaces
    nothing, and one that's refused writes nothing.
12. A copy that a failed read or write has stopped says that it's incomplete, and ends with 2.
13. The folders that were already in DEST, and all that's in them, are never changed.
14. A copy into an empty or a new DEST is made and judged with no regard to such folders.
15. An endangered path in an exported registry's string never gives exit code 0.
16. A doubt never takes the place of an endangered reference's verdict.

## Other rules
- The rule is a JSON file, and the table is CSV.
- Nobody can be sure which order another program's copy will use, so without `--copy-to` a reference
  is judged over every order.
- If only some of a folder's aliases can be given back, the survey gives it no order, only the
  reasons, since a partial order could be mistaken for a whole one. `--copy-to` gives those back.
- Aliases that come from a hash, as NTFS's do after ~4, aren't predicted. One in the table leaves
  its folder with no order in the survey, and is lost in a copy. A reference to it could fail.
- Case is ignored in names, aliases and patterns. A table row prefers the name with its spelling.
- The table, the rule and settings files may be UTF-8 or UTF-16. Any other byte is read as Latin-1,
  in those files and in a file name.
- The report shows such a byte as `<fc>`, and a control character as `<U+000a>`. In JSON the byte
  is the code point U+10FE00 plus its value.
- UTF-16 is known by its byte-order mark, or by two Latin-1 characters at the start. A settings file
  is listed as not surveyed if it still has the marker and a digit with zeros between them, as other
  wide text would. Any zero counts if a recorded alias lacks the marker.
- So is one with a partly written alias in such text, and a UTF-16 file that shows an alias when
  it's read as narrow text, or from its second byte. A partly written one that has no extension
  only counts there if it's ASCII up to its marker, and no word runs on from its number.
- A table that gives a file two aliases, or an alias two owners, is refused. An alias that's empty
  or repeats the file's name means that it had none.
- Links, pipes and devices take aliases, except with `--copy-to`, but are never followed or read.
  One with a settings file's name, or a link with table rows below it, is listed as not surveyed.
- A link or a pipe can match a `--settings` pattern. A file that's gone, out of sight or outside the
  tree can't. Two patterns that match nothing are both listed, even if they differ only in case.
- A folder is at risk if names compete in it, or a recorded alias could move. Only those get orders.
- In an order, files that the table doesn't know come last, and are kept off the aliases of files
  that are gone.
- A name that's already in use when it's copied is reported as a clash. Verdicts suppose that it
  then creates nothing, though a real copy may overwrite or merge.
- A relative path starts in its settings file's folder, if the table records its alias there.
  Otherwise, or after a variable, its place is guessed, and the worst place that fits is reported.
- A path that begins with `%~dp0` isn't relative, since no `cd` changes the batch file's own folder.
  It's called safe if it's safe there, whatever other folders hold.
- One that climbs above the top only comes back by as many of a root's last names as it climbed, or
  all those after the drive. In a `FILE` from elsewhere, `%~dp0` is just a guess.
- The drive of `E:REPORT~1.TXT` is a letter that stands alone, or is glued to an option like `-I`.
  So `file:`, `/e:` and `%%e:` aren't drives.
- The other folders that can cast doubt on a safe relative path include one that's gone, a link, one
  that can't be read, and one where an entry has the alias as its own name.
- `%base%`, `!base!`, `${base}`, `$(base)`, `[base]`, `$base`, `$env:base`, `%1`, `%%f` and `%~dp1`
  are variables. No `--root` places a path that follows one, and an empty one places no path.
- A guess prefers the places that explain most of the path. It's ranked by those alone, even if
  another reading could reach the wrong file. The top being further along it can only cast doubt on
  a safe one. With a `--root`, the top has to follow a root's last name or its alias.
- Names that a guess can't explain may stand for any folder, and so cast doubt too, unless they
  follow a drive or end in a root's last name.
- A safe guess isn't judged if the folders that it names also fit a link, an unreadable folder, or a
  place where its alias is unrecorded and an entry with no recorded alias could take it. That place
  may be the top, and a folder may be named by such an alias.
- A recorded alias counts as one in every folder, even if it's an ordinary word like `DATA`. Where
  that's an entry's own name, a path through it is listed, and is judged as leading to that entry.
- Once any `--root` is given, a path with a drive or a server that's below none of them isn't
  judged.
- In looking for a longer path earlier on the line, any letter before `:\` or `:/` counts as a
  drive, so a URL does too. A drive or a server counts even if it's glued to an option like `-I`.
- An alias in a `--root` itself is taken on trust. Any other that's above the tree, or out of sight
  below it, keeps its reference from being called safe. But a plain `..\` path may start anywhere,
  so it's guessed like any other, even if it climbs above the top from its settings file's folder.
- An alias that the table doesn't record is only judged if a root or a recorded alias says which
  folder it's in. Whatever it could open then counts as the wrong file.
- A path through a rival folder reaches the wrong file only if the rest of it could exist there, or
  if that folder can't be seen into. Otherwise it fails.
- A path that goes on to a name that doesn't exist, and isn't an alias, is judged as far as its last
  known name.
- `..` cancels the name before it, as on Windows, so a path doesn't depend on an alias there. One
  that begins with a root and has no other alias to judge is NOT JUDGED, as `cancelled`.
- Among equal verdicts, what goes wrong in the expected order comes first.
- A known alias is found at the end of a longer word, as in `-IINCLUD~1`, unless the whole is a
  known name or a short one. One that's a plain word with no marker, like `REPORT.TXT`, has to stand
  alone, or follow a lone dash or an option of one letter.
- Where the text can be read as either of two names, the one that begins later is listed only if
  it may be endangered. So is a path whose first folder is glued to an option: `-Idata\REPORT~1`.
- A longer real name, like `COFFEE~1.TXT old`, wins over the alias that begins it.
- A dot after an alias ends the path, and what follows is a relative path.
- An alias that's split over lines, or an unrecorded `SALE5%~1.TXT`, isn't found.
- In `plan C:\old`, the name is `plan` if that's known, even if something is called `Plan C`.
- These escapes are undone in any file, unless a known name is spelled that way: `&amp;`, `&apos;`,
  `^` before `&()!^`, `%%`, `''`, a backtick before `$` or itself, and `\:`. So are `&#220;` and
  `\u00dc`, for punctuation or a known name's accented letter, and `%7E` on a line with `file:/`.
- An exported registry's strings in hex are read, and reported at their first line. A path that's
  encoded in any other way isn't found.
- Each string is read by the nearest header above it, and as version 5 if there's none. Its file is
  listed as not surveyed if the string shows an alias only at the other width, or is in a part of
  the file that has another encoding.
- So is a file whose string has anything but pairs of hex digits, ends in a comma, a backslash or
  half a character, or is parted from some of its bytes. One with bad digits isn't read at all.
- A marker and a number on their own, like `%~1`, are only a reference if the table or the tree has
  that name, or it follows another name in a path.
- A numbered name that isn't known may have any kept punctuation but `%`, if it follows a separator.
  Elsewhere it has to begin with a letter and have punctuation just before the marker: `SMITH&~2`.
- Signs and control characters beyond ASCII count as letters where they make a numbered short name,
  or the start of a partly written one. So `«AB~1.TXT` is one name, and `«REPORT~1.TXT` is too long
  to be. What the line says without them is also listed if it may be endangered, unless it's just
  the same name with a shorter extension, and is unrecorded and could only fail.
- In UTF-8 and UTF-16, curly quotes, dashes and East Asian stops still set a name apart.
- The marker of a partly written name is the rule's. A name or an alias that the table records
  counts as a real name, and a variable's own letters count as earlier ones, as in `%CLIENT%~?`.
- Beside a marker, `%NAME:~0,6%` and `%NAME: =%` are variables too, and `%~dp0` isn't.
- A partly written name's path keeps its escapes in the report. Like any other, it begins after the
  last folder that's a variable or a wildcard. What follows the name is listed if it has an alias.
  A path with several such names in a row, like `$a~1\$b~1`, is listed once, to the last of them.
- An alias that can be read inside a partly written name, as in `$dirREPORT~1.TXT`, is also listed
  if it may be endangered.
- A wildcard after a number counts as far as its word goes, and past punctuation in its extension,
  as in `REPORT~1.#*`. A bare `~1.*` only counts after a separator, or if something is called `~1`.
- The shorter beginning of such a name has to be recorded in the folder where it's judged. It counts
  as endangered if a folder before it is.
- In a copy, `--order` is the order of the entries that the table doesn't know, or whose aliases are
  lost. They're kept off the lost aliases, and those of entries that are gone or left out.
- An entry that's left out has no name in the copy, so it makes no alias lost. It's listed under NOT
  COPIED, and not under ALIASES LOST or IN THE TABLE BUT NOT IN THE TREE.
- A link or a pipe whose name differs from another only in case stops a copy, though it would be
  left out. So does one at the tree's top with the name of a folder that's already in DEST.
- DEST is checked before the survey, and again when the writing is about to begin. It may have been
  made or deleted in between, so long as it's fit and has the same system folders.
- A copy holds an flock on DEST while it writes, and is refused if another program has one. If two
  copies make a missing DEST at the same moment, the one that goes on may take it as already there.
- DEST may be a link to a folder. A link that leads nowhere isn't a folder.
- DEST may already hold folders called `System Volume Information`, `$RECYCLE.BIN` or `lost+found`,
  in any case. They aren't opened or counted, and are listed under ALREADY THERE.
- Those folders are taken to have the aliases that the rule gives them in an empty folder, in order
  of name. A recorded alias that one of them has is lost, and its number needs no placeholder.
- So an entry called `SYSTEM~1` at the tree's top stops a copy beside `System Volume Information`.
- The tree, or a `FILE`, may be inside one of them, as when files are rescued from `lost+found`.
  What the command line names is read, and nothing else in there is.
- A reference that leads into one of them could reach the wrong file, since it can't be seen into.
  That's so even if it meant a folder of the same name that's gone from the tree.
- A new DEST gets the time and permissions of the tree's top. One that was there keeps its own
  permissions.
- A copy belongs to whoever makes it. So a file only keeps a set-user-ID or set-group-ID bit if its
  copy has the same user or group.
- A file that changes while it's copied counts as a failed read. A name that the disk says is in use
  already, as it may if the rule is wrong, counts as a failed write, and so does a failed sync.
- An incomplete copy prints no report, and leaves what it had written in DEST.
