// A slow, plain model of a disk that gives out 8.3 aliases, for the other tests to compare with. It
// calls none of the program's code, and only knows names made of ASCII letters, digits, spaces,
// tildes and at most one dot.

// With the numbers 8 to 11, three similar names fill a series, and five use up the numbers.
pub const first_number = 8
pub const last_number = 11

// These names compete in every way that the model knows.
pub table Name | text: Str {
  report_a     | "Report A.txt"
  report_b     | "Report B.txt"
  report_c     | "Report C.txt"
  report_d     | "Report D.txt"
  report_twin  | "REPORT a.txt"
  reporx_a     | "Reporx A.txt"
  reporx_b     | "Reporx B.txt"
  reporx_c     | "Reporx C.txt"
  five_letters | "Re por.txt"
  other_kind   | "Report A.doc"
  short        | "readme.txt"
  literal_8    | "REPORT~8.TXT"
  literal_9    | "report~9.txt"
  literal_10   | "REPOR~10.TXT"
}

// Returns the texts of the first few different names.
pub fn distinct(names: [Name], most: Size) -> List<Text> {
  var texts = List<Text>()
  for name in names { texts.push_unique(name.text) }
  texts.truncate(most)
  texts
}

pub data File { name: Text, alias: Text? }

// Returns every alias that the name may get, in the order that it tries them.
pub fn candidates(name: Str) -> List<Text> {
  upper = name.upper_ascii()
  (stem, after_dot) = upper.cut('.')
  extension = after_dot else ""
  if stem.size <= 8 and extension.size <= 3 and not name.contains(" ") { return [] }

  ending = if extension == "" { "" } else { ".{extension.first_bytes(3)}" }
  var aliases = List<Text>()
  for number in first_number..=last_number {
    tail = "~{number}"
    aliases.push("{stem.replace(" ", "").first_bytes(8 - tail.size)}{tail}{ending}")
  }

  aliases
}

// Returns the name of the file that's opened by this name or alias.
pub fn open(files: [File], spelling: Str) -> Text? {
  upper = spelling.upper_ascii()
  file = try files.first_where(file => file.name.upper_ascii() == upper or file.alias == upper)
  file.name
}

// Creates the names in an empty folder. A name that's in use already creates nothing.
pub fn create_all(names: [Text]) -> List<File> {
  var files = List<File>()
  for name in names {
    if open(files, name) is not none { continue }
    free = candidates(name).filter(alias => open(files, alias) is none)
    files.push(File { name, alias: free.first() })
  }

  files
}

pub fn orders(names: [Text]) -> List<List<Text>> {
  if names.is_empty() { return [[]] }

  var all = List<List<Text>>()
  for at, name in names {
    for rest in orders(names[..at] + names[at + 1..]) { all.push([name] + rest) }
  }

  all
}
