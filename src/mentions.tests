import sim
import ./draw
import ./model
import ./plain_scan { Found, Known }
import ./samples

fn vocabulary() -> Vocabulary {
  var known = Vocabulary.new()
  for name in [
    "Smith, Jones & Co",
    "Smith",
    "SMITH&~1",
    "REPORT~1.TXT",
    "REPORT~1",
    "(OLD)P~1",
    "$Recycle",
    "AB~1",
    "Copy of REPORT~1.TXT",
  ] {
    known.add_name(Rule {}, name)
  }

  known
}

// Returns each mention's anchor and names.
fn paths(text: Str) -> Text {
  find_all(Rule {}, vocabulary(), text).map(m => "{m.anchor.name} {m.names.join("|")}").join("; ")
}

test "paths are found in the usual kinds of settings file" {
  expect paths(`Data=D:\TRADE\PRICEL~2\coffee~1.dbf`) == "full D:|TRADE|PRICEL~2|coffee~1.dbf"
  expect paths(`"Path"="D:\\TRADE\\PRICEL~2\\"`) == "full D:|TRADE|PRICEL~2"
  expect paths(`<dir>\\server\d$\A~1</dir> \\server\share\A~1`)
    == "full server|d$|A~1; full server|share|A~1"
  expect paths(`file:///D:/PRICEL~2/a.dbf`) == "full D:|PRICEL~2|a.dbf"
  expect paths(`PATH=C:\A~1;C:\B~2;C:\plain`) == "full C:|A~1; full C:|B~2"
  expect paths(`copy ..\A~1\*.dat .\B~1.TXT`) == "relative ..|A~1; relative .|B~1.TXT"
  expect paths(`See 'REPORT~1.TXT', “REPORT~1.TXT” or REPORT~2.TXT.`)
    == "relative REPORT~1.TXT; relative REPORT~1.TXT; relative REPORT~2.TXT"
}

test "a variable leaves the start unknown, unless it's the batch file's own folder" {
  expect paths(each(`%ROOT%\A~1`, `%ROOT%A~1`, `${root}\\A~1`, `x/$root/A~1`, `%1\A~1`))
    == "variable A~1"
  expect paths(`App.Path & "\A~1"`) == "unknown A~1"
  expect paths(`$Recycle\A~1 $RECYC~1\a`) == "relative $Recycle|A~1; relative $RECYC~1|a"
  expect paths(each(`call %~dp0A~1.BAT`, `call "%~dp0\A~1.BAT"`)) == "own_folder A~1.BAT"
  expect paths(`call %~dp0bin\A~1.BAT`) == "own_folder bin|A~1.BAT"
}

test "known names may have spaces and punctuation" {
  expect paths(`x=smith, jones & co\(old)p~1\a, b`) == "relative smith, jones & co|(old)p~1|a"
  expect paths(`A~1\Smith, Jones & Co,1`) == "relative A~1|Smith, Jones & Co"
  expect paths(`A~1\Smith-Old`) == "relative A~1|Smith-Old"
}

test "an escaped ampersand is part of its name" {
  expect paths(each(`<dir>C:\SMITH&amp;~1</dir>`, `cd C:\SMITH^&~1`)) == "full C:|SMITH&~1"
}

test "a known alias is found when an option is glued to it" {
  expect paths(each(`-fREPORT~1.TXT`, `/fREPORT~1.TXT`, `a.REPORT~1.TXT`))
    == "relative REPORT~1.TXT"
}

test "a known alias isn't mistaken for part of another name" {
  expect paths(`REPORT~1.DOC`) == "relative REPORT~1.DOC"
  expect paths(each(`Copy of REPORT~1.TXT`, `REPORT~1.TXT.bak`, `REPORT~12`)) == ""
}

test "an unknown short name may have punctuation, but doesn't hide a known alias that ends it" {
  expect paths(`x\A&B~1.TXT x\(A)~2 y=A&~3`)
    == "relative x|A&B~1.TXT; relative x|(A)~2; relative A&~3"
  expect paths(`x\A~1.A&~`) == "relative x|A~1.A&~"
  expect paths(`f(A~1) 'B~2' a&C~3 x\out%~1`) == "relative A~1; relative B~2; relative C~3"
  expect paths(`x\a&AB~1 a&AB~1`) == "relative x|a&AB~1; relative AB~1; relative AB~1"
}

test "a number with no letters is an alias if it's further along a path" {
  expect paths(`D:\TRADE\~1.TXT`) == "full D:|TRADE|~1.TXT"
}

test "other uses of the marker are left alone" {
  expect paths(each(`set x=%~1 %d:~0,4%`, `"lib": "~1.2"`, `~/notes backup~`, "")) == ""
}

// Returns the text of each path that ends in a partly written name.
fn partly_written(text: Str) -> List<Text> {
  var known = vocabulary()
  for name in ["Notes~[old].txt", "My a~$b c"] { known.add_name(Rule {}, name) }
  known.add_alias(Rule {}, "$RECYC~1")
  find_all(Rule {}, known, text).filter(m => m.is_partly_written).map(m => m.text)
}

test "a partly written name is listed with its path, as it's written" {
  path = each(
    `D:\%A%%B%~1.TXT`,
    `\\nas\\a\\(OLD)P~?`,
    `..\SMITH&amp;~*.*`,
    `%~dp0A~%%f.TXT`,
    `a/$client~1`,
    `%CLIENT%~%N%`,
    `%NAME: =%~1`,
    `!NAMES[%i%]!~1`,
    `A~$((i+1)).TXT`,
    `$($c.Name)~1`,
    `A~?*B~1`,
    `$a~1\$b~1`,
    `x\A~?&B~?`,
    `Notes~[old].txt.bak`,
    `A~1*`,
    `x\~1.?#?`,
    `(OLD)P~1.%EXT%`,
  )

  expect partly_written("copy \"{path}\" out") == [path]
}

test "a partly written name leaves out the syntax around it" {
  line = each("in (A~*.*) do", "f('A~*.*')", "x&A~*.*&y", "$(ls A~*.*)", "[A~*.*]", "See A~*.*.")
  expect partly_written(line) == ["A~*.*"]
  expect partly_written(`5%done: %A%~1 %BASE%\B~?\C~?\d`) == ["%A%~1", `\B~?`, `\C~?`]
}

test "a marker that only stands near a variable or a wildcard isn't partly written" {
  expect partly_written(
    each(
      `del ~*.tmp C:\TEMP\~$*.doc %~dp0~*.tmp *~ *~old a,~*`,
      "%DATE:~%N%% %DATE:~0,4% !DATE:~%A%,%B%! %X:~%A%,%B%%",
      "out%~1 %DIR%%~1 %DIR%out%~1 %1%~2 %~dp0%~1 %%f%~1 SALE5%~1.TXT SALE5%%~1.TXT",
      "%X%%~dp0~1 %DIR%A~1 %1A~1 %~dp1A~1 %%fA~1 A~1%N% (OLD)~1 Hi!~1 A~!",
      `A~1.T%X% A~1.TXT.%DATE% A~1\*.* A~1;*.bak (A~1.TXT)* %~1* out%~1.* "~1.2.*" ~1.%X%`,
    )
  ) == []
}

test "a name that's known isn't partly written" {
  name = each("notes~[OLD].txt", "My a~$b c", "$RECYC~1")
  expect partly_written(each("", `x\`, "-f", "%X%", "%1", "%~dp0") + name) == []
}

test "a closing mark leaves a path's start unknown, but only a whole variable opens a name" {
  (before, is_whole) =
    each(("%A%", true), ("$(A)", true), ("5%", false), ("(A)", false), ("A!", false))
  expect paths("{before}\\B~1") == "variable B~1"
  expect partly_written("{before}~1").is_empty() == not is_whole
}

test "a path that goes on past a partly written name keeps its other aliases" {
  expect paths(`A~1\$client~1\x.txt`) == "relative A~1|$client~1|x.txt"
  expect paths(`A~1\$client~1\B~1`) == "relative ; relative A~1|$client~1|B~1"
  expect paths(`A~1\%C%~1\B~1`) == "relative A~1; variable B~1"
}

test "a mention has its line and its own spelling" {
  found = find_all(Rule {}, vocabulary(), "a\r\nb\rc\nü=\"d:\\\\ü\\\\a~1\"")
  expect found.map(mention => (mention.line, mention.text)) == [(4, "d:\\\\ü\\\\a~1")]
}

test "whatever surrounds a known alias, it's found if it stands apart" (before: Text, after: Text) {
  // After these words, it may be the end of the known name Copy of REPORT~1.TXT.
  apart = if fold(before).ends_with("COPY OF") { "  " } else { " " }
  expect paths("{before}{apart}report~1.txt {after}").contains("report~1.txt")
}

// Draws names, and aliases from this rule, from another, or of any shape. Many overlap.
fn any_known() -> Known {
  rule = draw.rule()
  var names = draw.similar_names(rule, 3), aliases = List<Text>()
  for _ in 0..=Sim.below(3) {
    long = sim.one_of(names + ["Report A.txt"])
    alias = match Sim.below(6) {
      3 => draw.alias_for(draw.rule(), long)
      4 => draw.odd_name().trim() + draw.text(["1", "~1", "Q"])
      5 => draw.text(["DATA", "C", "REPORT.TXT"])
      else => draw.alias_for(rule, long)
    }

    aliases.push(alias)
    if draw.one_in(2) {
      names.push(
        draw.text(["", "Copy of ", "x", "-f"]) + alias + draw.text(["", " C", "-old", " (2)"])
      )
    }
  }

  if draw.one_in(2) { names.push(draw.odd_name()) }
  Known {
    rule,
    names: names.map(name => model.upper(name)),
    aliases: aliases.map(alias => model.upper(alias)),
  }
}

const punctuation: [Str] = [" ", "=", "\"", "'", ">", "\t", ";", ".", "-", "$", "&amp;", "^&"]
const path_parts: [Str] = [`\`, `\\`, "/", "..", `C:\`, " c:/", "%", "%X%", "}", ")", "!", "%~dp0"]
const variables: [Str] = ["[x]", "$x", "$env:", "%1", "%%f", "%~dp1", "*", "?"]
const fillers: [Str] = ["-f", " -f", " /f", "x", "old", "7", "\n", "\r\n", "\r"]

fn any_text(known: Known) -> Text {
  parts = List.filled_by(Sim.below(10), _ => match Sim.below(11) {
    0 | 1 | 2 => draw.in_any_case(sim.one_of(known.aliases))
    3 => draw.in_any_case(sim.one_of(known.names + known.aliases))
    4 => draw.text([draw.odd_name(), draw.alias_for(known.rule, draw.odd_name())])
    5 | 6 => draw.text(punctuation)
    7 | 8 => draw.text(if draw.one_in(4) { variables } else { path_parts })
    else => draw.text(fillers)
  })

  parts.join("")
}

fn mentions_in(known: Known, text: Str) -> List<Mention> {
  trace((known, text))
  rule = samples.rule_of(known.rule)
  var vocabulary = Vocabulary.new()
  for name in known.names { vocabulary.add_name(rule, name) }
  for alias in known.aliases { vocabulary.add_alias(rule, alias) }
  find_all(rule, vocabulary, text)
}

fn expect_same_as_plain_scan(known: Known, text: Str) {
  found = mentions_in(known, text)
  plain = plain_scan.find_all(known, text)
  if not found.any(mention => mention.is_partly_written) {
    expect found.map(mention => mention.as_found()) == plain
    return
  }

  // A partly written name can change a path's text, but each is still judged by the same names.
  expect plain_scan.has_marker_beside_stand_in(known, text)
  for path in plain { expect found.any(mention => mention.stands_for(path)) }
  for mention in found {
    expect mention.is_partly_written or plain.any(path => mention.stands_for(path))
  }
}

test "the shortcuts change nothing: a plain scan finds the same references" (_seed: u8) {
  known = any_known()
  for _ in 0..8 { expect_same_as_plain_scan(known, any_text(known)) }
}

const variable_pieces: [Str] = [
  "%1", "$x", "%X%", "%%f", "%", "%%", "$", "$env:", "%~dp1", "%~dp0", "$(", ")", "!", "[", "]",
  ":~", ":x=",
]

// Few of the texts above have such a name, so these all may.
test "it finds the same where a variable runs into a letter beyond ASCII" (_seed: u8) {
  known = any_known()
  for _ in 0..8 {
    variable = List.filled_by(1 + Sim.below(3), _ => draw.text(variable_pieces)).join("")
    stem = draw.text(["Ü", "aü", "Жb", "茶&", "é(b"])
    name = "{stem}{known.rule.marker}{draw.text(["1", "1.TXT", "12", "?", ""])}"
    expect_same_as_plain_scan(known, any_text(known) + variable + name + any_text(known))
  }
}

fn Mention.as_found(self) -> Found {
  Found {
    line: @line,
    text: @text,
    anchor: @anchor.name,
    names: @names,
    follows_full_path: @follows_full_path,
    is_second_reading: @role is not :main,
  }
}

fn Mention.stands_for(self, path: Found) -> Bool {
  text = if @is_partly_written { path.text } else { @text }
  Found { ..@as_found(), text, is_second_reading: path.is_second_reading } == path
}

// This asks nothing of the special cases, so it would catch a mistake that both scans shared.
test "a recorded alias that's set apart is found, whatever else is known or written" (_seed: u8) {
  known = any_known()
  for alias in known.aliases {
    before = any_text(known) + draw.text(["=", "\"", "\t", `\`, "/", ";"])
    after = draw.text(["\"", "\t", `\`, "/", ";", "\n"]) + any_text(known)
    line = before.replace("\r\n", "\n").replace("\r", "\n").count("\n") + 1
    expect mentions_in(known, "{before}{alias}{after}")
      .any(mention => mention.line == line and mention.names.has(alias) and mention.role is :main)
  }
}
