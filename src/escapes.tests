fn unescaper() -> Unescaper {
  var known = Unescaper.new()
  for name in ["Müller", "R&amp;D", "u0026x", "A&#40", "Ü%%Ü"] { known.add_name(name) }
  known
}

fn unescaped(line: Str) -> Text { unescaper().unescape(line) }

test "each kind of escape is undone once" {
  expect unescaped("a&amp;amp;b&#252;&#xFC;&apos;") == "a&amp;büü'"
  expect unescaped("a^&b^&amp;c^^^(%%%") == "a&b&c^(%%"
  expect unescaped(`D\:\\M\u00fcller\\\u0027`) == `D:\\Müller\\'`
  expect unescaped("FILE:///M%C3%BCller%20%2541") == "FILE:///Müller %41"
}

test "what isn't an escape stays as it is" {
  line = each(
    `D:\users\\u00fc\u00e9\u0041\ud800\u12`,
    "%DIR%2019",
    "file:/%DATA%/%C3",
    "&#;&#98;&#99999999;&#13;&#38",
  )
  expect unescaped(line) == line
}

test "a known name keeps its spelling, and the rest of the line doesn't" {
  expect unescaped(`r&amp;d A&amp;B \u0026x \u0026y`) == `r&amp;D A&B \u0026x &y`
  expect unescaped(`A&#40;x \u00dc%%\u00dc`) == "A&#40;x Ü%%Ü"
}

test "unescaping never makes a line longer" (line: Text) {
  expect unescaped(line).size <= line.size
}

const parts: [Str] = [
  "r",
  "&amp;",
  "D",
  "%",
  "ü",
  "Ü",
  `\`,
  `\u00dc`,
  `\u0026`,
  "x",
  "^",
  "file:/",
  "%7E",
]

test "each unescaped character has a spelling, and those make up the line" (choices: List<u8>) {
  line = choices.map(choice => parts[Int(choice) % parts.size]).join("")
  spellings = unescaper().spellings(line)
  expect spellings.size == unescaped(line).char_count() and spellings.join("") == line
}
