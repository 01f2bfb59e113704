// Draws rules and names for the other tests. A test that calls these needs a parameter, even an
// unused one, or it's only run once. The first of each choice is the plainest, so that a failure
// shrinks towards it.
import sim
import ./model

pub fn one_in(count: Int) -> Bool { Sim.below(count) == count - 1 }

pub fn text(choices: [Str]) -> Text { Text(choices[Sim.below(choices.size)]) }

pub fn shuffled<T: Copy>(items: [T]) -> List<T> {
  var left = copy items, mixed = List<T>()
  while not left.is_empty() { mixed.push(left.remove(Sim.below(left.size))) }
  mixed
}

// Returns a rule that has no flaw. It has so few numbers that a few names fill a series.
pub fn rule() -> model.Rule {
  (first_number, last_number) = sim.one_of([(1, 4), (8, 11), (9, 12), (0, 1), (98, 101)])
  marker = text(["~", "~", "#", "-", "_", "+"])
  model.Rule {
    stem_length: sim.one_of([8, 8, 4, 6, 11]),
    extension_length: sim.one_of([3, 3, 0, 1, 4]),
    letters: sim.one_of([6, 6, 0, 2, 9]),
    marker,
    first_number,
    last_number,
    kept: "_{marker}{text(["&(~", "", "ÜЖ茶", "&Üß$"])}",
    dropped: text([" ", " ,é", ""]),
    drop_non_ascii: one_in(3),
    replacement: text(["_", "", "X"]),
  }
}

const pieces: [Str] = [
  "a", "Report", "7", ".", ".txt", " ", ",", "&", "(", "+", "~", "~1", "#", "-", "_", "ü", "Ü", "é",
  "ж", "ß", "茶",
]

// Returns a name with anything anywhere, such as several dots, or nothing that a rule keeps.
pub fn odd_name() -> Text { List.filled_by(1 + Sim.below(6), _ => text(pieces)).join("") }

// The stems of a family differ at about the letter where some rule cuts them off.
const families: List<List<Text>> = [
  ["Report", "Reporx", "Re por", "REPORT"],
  ["Müller", "Méller", "MÜLLER", "Mller"],
  ["A&B (Co)", "A&B, Co", "A+B (Co)", "AB"],
  ["жж 茶", "Жж.茶", "é", ".ж"],
]

// Returns up to so many different names, which mostly compete. Some are short, some of those look
// like another's alias, and some differ only in case.
pub fn similar_names(rule: model.Rule, most: Int) -> List<Text> {
  stems = sim.one_of(families)
  usual_extension = text([".txt", "", ".html", ".ü"])
  var names = List<Text>()
  for _ in 0..max(Sim.below(most + 1), Sim.below(most + 1)) {
    stem = if one_in(2) { sim.one_of(stems) } else { stems[0] }
    extension = if one_in(8) { text([".doc", ".htm", ""]) } else { usual_extension }
    long = "{stem} {text(["A", "B", "C", "D", "E", "a"])}{extension}"
    name = match Sim.below(12) {
      9 | 10 => in_any_case(alias_for(rule, long))
      11 => stem + extension
      else => long
    }

    names.push_unique(name)
  }

  names
}

// Returns one of the aliases that a long name could get.
pub fn alias_for(rule: model.Rule, name: Str) -> Text {
  model.numbered(
    rule,
    name,
    rule.first_number + Sim.below(rule.last_number - rule.first_number + 1),
  )
}

pub fn in_any_case(name: Str) -> Text {
  match Sim.below(4) {
    2 => model.lower(name)
    3 => model.upper(name)
    else => Text(name)
  }
}
