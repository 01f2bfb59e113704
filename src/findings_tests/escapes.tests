// The escapes that settings files write a path with.
import ../findings { Judgement, scan, scan_with_alias }
import ../samples

// The characters that some kind of file escapes, and text that only looks like an escape.
table Escapable | text: Str {
  letter        | "B"
  accent        | "Ü"
  han           | "茶"
  ampersand     | "&"
  caret         | "^"
  bracket       | "("
  quote         | "'"
  percent       | "%"
  dollar        | "$"
  backtick      | "`"
  entity        | "&#38;"
}

type Escapables = List<Escapable> where it.size <= 5
type Syntax = ini | batch | powershell | json | properties | xml | xml_numbers | xml_hex | url

// Writes a character as a file of this kind may.
fn Syntax.escaped(self, c: Char) -> Text {
  is_sign = c is not 'A'..='Z' | '0'..='9' | '.' | ':' | '\\'
  match self {
    :batch if c is '&' | '^' | '(' => "^{c}"
    :batch if c == '%' => "%%"
    :powershell if c == '\'' => "''"
    :powershell if c is '$' | '`' => "`{c}"
    :json | :properties if c == '\\' => `\\`
    :json | :properties if is_sign => "\\u{Int(c).hex(4)}"
    :properties if c == ':' => `\:`
    :xml if c == '&' => "&amp;"
    :xml if c == '\'' => "&apos;"
    :xml_numbers if is_sign => "&#{Int(c)};"
    :xml_hex if is_sign => "&#x{Int(c).hex(2)};"
    :url if c == '\\' => "/"
    :url if is_sign => "{c}".bytes.map(byte => "%{byte.hex(2)}").join("")
    else => "{c}"
  }
}

test "any recorded alias that the copy loses is reported, however its file escapes it" (
  pieces: Escapables,
  syntax: Syntax,
) {
  alias = "Q{pieces.map(piece => piece.text).join("")}~1"
  path = "D:\\TRADE\\DATA\\{alias}\\FILE.TXT"
  scheme = if syntax is :url { "file:///" } else { "" }
  line = "x={scheme}{path.char_list().map(c => syntax.escaped(c)).join("")}"
  expect scan_with_alias(line, alias).judgements()
    == [Judgement { verdict: :failure, expected: :failure, meant: "data/Lost name/file.txt" }]
}

test "a name that only looks like an escape is read as it's written" {
  name = each("u00dc", "u0026x", "a%%b", "a''b", "a%20b", "a&amp;b")
  forecast =
    samples.forecast(["data/{name}/Report A.txt", "Ü &"], "data/{name}/Report A.txt,REPORT~2.TXT")
  expect scan(forecast, "file=data\\{name}\\REPORT~2.TXT").texts() == ["data\\{name}\\REPORT~2.TXT"]
}

test "an unknown name that looks like an escape doesn't hide the alias before it" {
  line = each(`data\LOSTNA~1\u0041.log`, `data\LOSTNA~1\u4e01.log`)
  expect scan_with_alias(line).found.size == 1
}
