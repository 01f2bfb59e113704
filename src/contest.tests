import ./model
import ./rule { fold }
import ./samples

fn alias_of(rule: Rule, text: Str) -> Alias { rule.read_alias(text) else panic("that's an alias") }

test "a name with no rival always gets the first number" {
  rule = Rule {}
  contest = Contest.new(rule, ["Report A.txt", "Report A.doc", "readme.txt"])
  expect contest.rivals(alias_of(rule, "REPORT~1.TXT")) == [0]
  expect contest.always_uses(alias_of(rule, "REPORT~1.TXT"))
  expect contest.rivals(alias_of(rule, "REPORT~2.TXT")).is_empty()
  expect contest.families.values() == [[0], [1]]
}

test "a short name that looks like an alias makes the next number uncertain" {
  rule = Rule {}
  contest = Contest.new(rule, ["Report A.txt", "REPORT~1.TXT"])
  expect contest.rivals(alias_of(rule, each("REPORT~1.TXT", "REPORT~2.TXT"))) == [0]
  expect not contest.always_uses(alias_of(rule, "REPORT~2.TXT"))
}

test "names only compete for longer numbers if their own series overflow" {
  rule = Rule {}
  names = List.filled_by(100, n => "Program {n}")
    + List.filled_by(9, n => "Progress {n}")
    + List.filled_by(100, n => "Progeny {n}")
  contest = Contest.new(rule, names)
  expect contest.rivals(alias_of(rule, "PROGR~10")).size == 100
  expect contest.rivals(alias_of(rule, "PROG~101")).size == 200
  expect contest.rivals(alias_of(rule, "PROG~102")).is_empty()
  expect contest.families.values().map(family => family.size) == [200, 9]
}

test "two trial copies say what trying every order says" (drawn: List<model.Name>) {
  rule = samples.rule_of(model.few_numbers)
  names = model.distinct(drawn, 5)
  contest = Contest.new(rule, names)
  copies = model.orders(names).map(order => model.create_all(model.few_numbers, order))
  for text in Set.of(
    model.Name.all.flat_map(name => model.candidates(model.few_numbers, name.text))
  ) {
    holders = copies.map(files => model.open(files, text))
    long_holders = holders.filter_map(name => name).filter(name => fold(name) != text)
    alias = alias_of(rule, text)
    expect Set.of(contest.rivals(alias).map(at => names[at])) == Set.of(long_holders)
    expect (contest.always_uses(alias) or names.any(name => fold(name) == text))
      == holders.all(holder => holder is not none)
  }
}
