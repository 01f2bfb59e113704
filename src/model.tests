// A slow, plain model of a disk that gives out aliases, for the other tests to compare with. It's
// written from README.md's table of the rule's fields, and calls none of the program's code.
import json { Json }

pub data Rule {
  stem_length: Int = 8,
  extension_length: Int = 3,
  letters: Int = 6,
  marker: Text = "~",
  first_number: Int = 1,
  last_number: Int = 999_999,
  kept: Text = "!#$%&'()-@^_`\{}~",
  dropped: Text = " ",
  drop_non_ascii: Bool = false,
  replacement: Text = "_",
}

pub Rule is Json

// With the numbers 8 to 11, three similar names fill a series, and five use up the numbers.
pub const few_numbers = Rule { first_number: 8, last_number: 11 }

// These names compete in every way under that rule.
pub table Name | text: Str {
  report_a     | "Report A.txt"
  report_b     | "Report B.txt"
  report_c     | "Report C.txt"
  report_d     | "Report D.txt"
  report_twin  | "REPORT a.txt"
  reporx_a     | "Reporx A.txt"
  reporx_b     | "Reporx B.txt"
  reporx_c     | "Reporx C.txt"
  five_letters | "Re por.txt"
  other_kind   | "Report A.doc"
  short        | "readme.txt"
  literal_8    | "REPORT~8.TXT"
  literal_9    | "report~9.txt"
  literal_10   | "REPOR~10.TXT"
}

// Returns the texts of the first few different names.
pub fn distinct(names: [Name], most: Size) -> List<Text> {
  var texts = List<Text>()
  for name in names { texts.push_unique(name.text) }
  texts.truncate(most)
  texts
}

pub data File { name: Text, alias: Text? }

// These are the only letters beyond ASCII that the model knows to have two cases.
const cases = [("ü", "Ü"), ("é", "É"), ("ж", "Ж")]

pub fn upper(text: Str) -> Text {
  var changed = text.upper_ascii()
  if text.is_ascii() { return changed }
  for (small, capital) in cases { changed = changed.replace(small, capital) }
  changed
}

pub fn lower(text: Str) -> Text {
  var changed = text.lower_ascii()
  for (small, capital) in cases { changed = changed.replace(capital, small) }
  changed
}

fn characters(text: Str) -> List<Text> { text.char_list().map(c => "{c}") }

fn is_allowed(rule: Rule, character: Str) -> Bool {
  "ABCDEFGHIJKLMNOPQRSTUVWXYZ0123456789".contains(character) or rule.kept.contains(character)
}

pub fn is_short(rule: Rule, name: Str) -> Bool {
  parts = upper(name).split('.').map(part => characters(part))
  parts.size <= 2
    and parts.all(part => not part.is_empty() and part.all(c => is_allowed(rule, c)))
    and parts[0].size <= rule.stem_length
    and (parts.size == 1 or parts[1].size <= rule.extension_length)
}

fn shortened(rule: Rule, part: Str, most: Int) -> Text {
  var left = List<Text>()
  for c in characters(part) {
    if c == "." or upper(rule.dropped).contains(c) { continue }
    if is_allowed(rule, c) {
      left.push(c)
    } else if rule.replacement != "" and (c.is_ascii() or not rule.drop_non_ascii) {
      left.push(rule.replacement)
    }
  }

  left.first_items(most).join("")
}

// Returns the alias that a long name tries with this number.
pub fn numbered(rule: Rule, name: Str, number: Int) -> Text {
  var parts = upper(name).split('.').map(part => Text(part))
  while parts.first() == "" { parts.remove(0) }
  after_dot = if parts.size > 1 { parts.remove(parts.size - 1) } else { "" }

  tail = "{rule.marker}{number}"
  stem = shortened(rule, parts.join(""), min(rule.letters, rule.stem_length - tail.size))
  extension = shortened(rule, after_dot, rule.extension_length)
  if extension == "" { stem + tail } else { "{stem}{tail}.{extension}" }
}

// Returns every alias that the name may get, in the order that it tries them.
pub fn candidates(rule: Rule, name: Str) -> List<Text> {
  if is_short(rule, name) { return [] }
  List.filled_by(
    rule.last_number - rule.first_number + 1,
    step => numbered(rule, name, rule.first_number + step),
  )
}

// Returns the name of the file that's opened by this name or alias.
pub fn open(files: [File], spelling: Str) -> Text? {
  wanted = upper(spelling)
  file = try files.first_where(file => file.alias == wanted or upper(file.name) == wanted)
  file.name
}

// Returns the alias that the name would get if it were created now.
pub fn offer(rule: Rule, files: [File], name: Str) -> Text? {
  if is_short(rule, name) { return none }
  for number in rule.first_number..=rule.last_number {
    alias = numbered(rule, name, number)
    if open(files, alias) is none { return alias }
  }

  none
}

// Creates the names in an empty folder. A name that's in use already creates nothing.
pub fn create_all(rule: Rule, names: [Text]) -> List<File> {
  var files = List<File>()
  for name in names {
    if open(files, name) is none { files.push(File { name, alias: offer(rule, files, name) }) }
  }

  files
}

pub fn orders(names: [Text]) -> List<List<Text>> {
  if names.is_empty() { return [[]] }

  var all = List<List<Text>>()
  for at, name in names {
    for rest in orders(names[..at] + names[at + 1..]) { all.push([name] + rest) }
  }

  all
}

// What the table says of a folder. Only aliases are recorded, so `gone` has no names.
pub data Table { files: List<File>, gone: List<Text> }

// Returns true if the copy has just the table's files, and each recorded alias opens its owner, or
// nothing if its owner is gone.
pub fn is_restored(recorded: Table, copied: [File]) -> Bool {
  copied.map(file => file.name).sorted() == recorded.files.map(file => file.name).sorted()
    and recorded.files.all(file => open(copied, file.alias else return true) == file.name)
    and recorded.gone.all(alias => open(copied, alias) is none)
}

// Returns true if the rule never gives the file its recorded alias, or that's another entry's name.
pub fn is_lost(rule: Rule, recorded: Table, file: File) -> Bool {
  alias = file.alias else return false
  not candidates(rule, file.name).has(alias)
    or recorded.files.any(other => upper(other.name) == alias)
}

// Returns true if the copy has just the table's files, each alias that isn't lost opens its owner,
// and no recorded alias opens another file, unless it's that file's own name.
pub fn is_good_copy(rule: Rule, recorded: Table, copied: [File]) -> Bool {
  given_up = recorded.files.filter(file => is_lost(rule, recorded, file))
  copied.map(file => file.name).sorted() == recorded.files.map(file => file.name).sorted()
    and recorded.files.all(file => {
      given_up.has(file) or open(copied, file.alias else return true) == file.name
    })
    and (recorded.gone + given_up.filter_map(file => file.alias)).all(alias => {
      upper(open(copied, alias) else return true) == alias
    })
}

// Returns the finished copy that --copy-to makes, worked out with no order of steps. An owner keeps
// each alias that it tries before its own in use. The other files then take what's left, in turn.
pub fn planned_copy(rule: Rule, recorded: Table) -> List<File> {
  var used = recorded.gone + recorded.files.flat_map(file => [upper(file.name), file.alias else ""])
  owners =
    recorded.files.filter(file => file.alias is not none and not is_lost(rule, recorded, file))
  for owner in owners {
    tried = candidates(rule, owner.name)
    used.append(tried.first_items(tried.find(owner.alias else "") else panic("it isn't lost")))
  }

  var files = copy owners
  for file in recorded.files {
    if owners.has(file) { continue }
    alias: Text? = candidates(rule, file.name).first_where(alias => not used.has(alias))
    if alias is some(given) { used.push(given) }
    files.push(File { name: file.name, alias })
  }

  files
}

pub fn has_twins(names: [Text]) -> Bool { Set.of(names.map(name => upper(name))).size < names.size }

// One step of an order. A placeholder is deleted at the end.
pub data Step { name: Text, is_placeholder: Bool = false }

pub fn follow(rule: Rule, steps: [Step]) -> List<File> {
  create_all(rule, steps.map(step => step.name))
    .filter(file => not steps.has(Step { name: file.name, is_placeholder: true }))
}

// Files keep their aliases, so no later step can mend a recorded one that has gone astray.
fn is_hopeless(recorded: Table, files: [File]) -> Bool {
  recorded.files.any(file => {
    alias = file.alias else return false
    open(files, file.name) != open(files, alias)
  })
}

// Tries every order, with every choice of placeholders. One has no effect until a name would have
// got that alias, so it's only tried then.
pub fn has_order(rule: Rule, recorded: Table) -> Bool {
  // An order for all the files gives one for any two, with placeholders in the others' stead. Two
  // are much quicker to rule out.
  if recorded.files.size > 2 {
    for at, second in recorded.files {
      if recorded.files[..at].any(first => not has_order(rule, Table {
        ..recorded,
        files: [first, second],
      })) {
        return false
      }
    }
  }

  var waiting: List<List<Step>> = [[]], seen = Set<List<Text>>()
  while waiting.pop() is some(steps) {
    files = follow(rule, steps)
    if is_restored(recorded, files) { return true }

    with_placeholders = create_all(rule, steps.map(step => step.name))
    state = with_placeholders.map(file => "{file.name}/{file.alias else ""}/{files.has(file)}")
    if is_hopeless(recorded, with_placeholders) or not seen.add(state.sorted()) { continue }

    for file in recorded.files {
      if open(with_placeholders, file.name) is not none { continue }
      waiting.push(steps + [Step { name: file.name }])
      if offer(rule, with_placeholders, file.name) is some(alias) {
        waiting.push(steps + [Step { name: alias, is_placeholder: true }])
      }
    }
  }

  false
}
