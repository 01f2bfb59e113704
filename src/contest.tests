import ./draw
import ./model
import ./samples

fn alias_of(rule: Rule, text: Str) -> Alias { rule.read_alias(text) else panic("that's an alias") }

test "a name with no rival always gets the first number" {
  rule = Rule {}
  contest = Contest.new(rule, ["Report A.txt", "Report A.doc", "readme.txt"])
  expect contest.rivals(alias_of(rule, "REPORT~1.TXT")) == [0]
  expect contest.always_uses(alias_of(rule, "REPORT~1.TXT"))
  expect contest.rivals(alias_of(rule, "REPORT~2.TXT")).is_empty()
  expect contest.families.values() == [[0], [1]]
}

test "a short name that looks like an alias makes the next number uncertain" {
  rule = Rule {}
  contest = Contest.new(rule, ["Report A.txt", "REPORT~1.TXT"])
  expect contest.rivals(alias_of(rule, each("REPORT~1.TXT", "REPORT~2.TXT"))) == [0]
  expect not contest.always_uses(alias_of(rule, "REPORT~2.TXT"))
}

test "names only compete for longer numbers if their own series overflow" {
  rule = Rule {}
  names = List.filled_by(100, n => "Program {n}")
    + List.filled_by(9, n => "Progress {n}")
    + List.filled_by(100, n => "Progeny {n}")
  contest = Contest.new(rule, names)
  expect contest.rivals(alias_of(rule, "PROGR~10")).size == 100
  expect contest.rivals(alias_of(rule, "PROG~101")).size == 200
  expect contest.rivals(alias_of(rule, "PROG~102")).is_empty()
  expect contest.families.values().map(family => family.size) == [200, 9]
}

// Checks who can get each alias that one of the `askers` would try.
fn expect_same_as_every_order(model_rule: model.Rule, names: [Text], askers: [Text]) {
  rule = samples.rule_of(model_rule)
  contest = Contest.new(rule, names)
  copies = model.orders(names).map(order => model.create_all(model_rule, order))
  for text in Set.of(askers.flat_map(name => model.candidates(model_rule, name))) {
    holders = copies.map(files => model.open(files, text))
    long_holders = holders.filter_map(name => name).filter(name => model.upper(name) != text)
    alias = alias_of(rule, text)
    expect Set.of(contest.rivals(alias).map(at => names[at])) == Set.of(long_holders)
    expect (contest.always_uses(alias) or names.any(name => model.upper(name) == text))
      == holders.all(holder => holder is not none)
  }
}

test "two trial copies say what trying every order says" (drawn: List<model.Name>) {
  askers = model.Name.all.map(name => Text(name.text))
  expect_same_as_every_order(model.few_numbers, model.distinct(drawn, 5), askers)
}

test "two trial copies say what trying every order says, under any rule" (_seed: u8) {
  rule = draw.rule()
  names = draw.similar_names(rule, 5)
  expect_same_as_every_order(rule, names, names)
}
