fn vocabulary() -> Vocabulary {
  var known = Vocabulary.new()
  for name in [
    "Smith, Jones & Co",
    "Smith",
    "SMITH&~1",
    "REPORT~1.TXT",
    "REPORT~1",
    "(OLD)P~1",
    "Copy of REPORT~1.TXT",
  ] {
    known.add_name(Rule {}, name)
  }

  known
}

// Returns each mention's anchor and names.
fn paths(text: Str) -> Text {
  find_all(Rule {}, vocabulary(), text).map(m => "{m.anchor.name} {m.names.join("|")}").join("; ")
}

test "paths are found in the usual kinds of settings file" {
  expect paths(`Data=D:\TRADE\PRICEL~2\coffee~1.dbf`) == "full D:|TRADE|PRICEL~2|coffee~1.dbf"
  expect paths(`"Path"="D:\\TRADE\\PRICEL~2\\"`) == "full D:|TRADE|PRICEL~2"
  expect paths(`<dir>\\server\d$\A~1</dir> \\server\share\A~1`)
    == "full server|d$|A~1; full server|share|A~1"
  expect paths(`file:///D:/PRICEL~2/a.dbf`) == "full D:|PRICEL~2|a.dbf"
  expect paths(`PATH=C:\A~1;C:\B~2;C:\plain`) == "full C:|A~1; full C:|B~2"
  expect paths(`copy ..\A~1\*.dat .\B~1.TXT`) == "relative ..|A~1; relative .|B~1.TXT"
  expect paths(`See 'REPORT~1.TXT', “REPORT~1.TXT” or REPORT~2.TXT.`)
    == "relative REPORT~1.TXT; relative REPORT~1.TXT; relative REPORT~2.TXT"
}

test "a variable leaves the start unknown, unless it's the batch file's own folder" {
  expect paths(each(`%ROOT%\A~1`, `%ROOT%A~1`, `${root}\\A~1`, `App.Path & "\A~1"`))
    == "unknown A~1"
  expect paths(each(`call %~dp0A~1.BAT`, `call "%~dp0\A~1.BAT"`)) == "relative A~1.BAT"
}

test "known names may have spaces and punctuation" {
  expect paths(`x=smith, jones & co\(old)p~1\a, b`) == "relative smith, jones & co|(old)p~1|a"
  expect paths(`A~1\Smith, Jones & Co,1`) == "relative A~1|Smith, Jones & Co"
  expect paths(`A~1\Smith-Old`) == "relative A~1|Smith-Old"
}

test "an escaped ampersand is part of its name" {
  expect paths(each(`<dir>C:\SMITH&amp;~1</dir>`, `cd C:\SMITH^&~1`)) == "full C:|SMITH&~1"
}

test "a known alias is found when an option is glued to it" {
  expect paths(each(`-fREPORT~1.TXT`, `/fREPORT~1.TXT`, `a.REPORT~1.TXT`))
    == "relative REPORT~1.TXT"
}

test "a known alias isn't mistaken for part of another name" {
  expect paths(`REPORT~1.DOC`) == "relative REPORT~1.DOC"
  expect paths(each(`Copy of REPORT~1.TXT`, `REPORT~1.TXT.bak`, `REPORT~12`)) == ""
}

test "other uses of the marker are left alone" {
  expect paths(each(`set x=%~1 %d:~0,4%`, `"lib": "~1.2"`, `~/notes backup~`, "")) == ""
}

test "a mention has its line and its own spelling" {
  found = find_all(Rule {}, vocabulary(), "a\r\nb\rc\nü=\"d:\\\\ü\\\\a~1\"")
  expect found.map(mention => (mention.line, mention.text)) == [(4, "d:\\\\ü\\\\a~1")]
}

test "whatever surrounds a known alias, it's found if it stands apart" (before: Text, after: Text) {
  // After these words, it may be the end of the known name Copy of REPORT~1.TXT.
  apart = if fold(before).ends_with("COPY OF") { "  " } else { " " }
  expect paths("{before}{apart}report~1.txt {after}").contains("report~1.txt")
}
