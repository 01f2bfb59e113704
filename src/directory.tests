import ./draw
import ./model
import ./samples

test "a name takes the lowest free number" {
  rule = Rule {}
  var directory = Directory.new()
  expect directory.create(rule, "report~2.txt") == :short
  expect directory.create(rule, "Report 2019.txt") == :aliased("REPORT~1.TXT")
  expect directory.create(rule, "Report 2020.txt") == :aliased("REPORT~3.TXT")
  expect directory.create(rule, "Report 2020.doc") == :aliased("REPORT~1.DOC")
}

test "a name clashes with an alias, and with a name that differs only in case" {
  rule = Rule {}
  var directory = Directory.new()
  _ = directory.create(rule, "Bücher 2019.txt")
  expect directory.create(rule, each("b_cher~1.txt", "BÜCHER 2019.TXT")) == :clashed
}

test "names that differ in their sixth letter meet at the number ten" {
  rule = Rule {}
  var directory = Directory.new()
  for n in 1..=10 { _ = directory.create(rule, "Program {n}") }
  for n in 1..=9 { _ = directory.create(rule, "Progress {n}") }
  expect directory.create(rule, "Progress 10") == :aliased("PROGR~11")
}

fn expect_same_as_model(model_rule: model.Rule, names: [Text]) {
  rule = samples.rule_of(model_rule)
  var directory = Directory.new(), files = List<model.File>()
  for name in names {
    creation = directory.create(rule, name)
    match creation {
      :aliased(alias) => files.push(model.File { name, alias })
      :short | :out_of_numbers => files.push(model.File { name, alias: none })
      :clashed => continue
    }

    expect (creation is :short) == model.is_short(model_rule, name)
  }

  expect files == model.create_all(model_rule, names)
}

test "aliases match the model's" (names: List<model.Name>) {
  expect_same_as_model(model.few_numbers, names.map(name => name.text))
}

test "aliases match the model's under any rule" (_seed: u8) {
  rule = draw.rule()
  expect_same_as_model(
    rule,
    draw.similar_names(rule, 12) + List.filled_by(12, _ => draw.odd_name()),
  )
}

test "names that run through three lengths of number match the model's" {
  rule = each(
    model.Rule { first_number: 9, last_number: 102 },
    model.Rule {
      stem_length: 4,
      letters: 9,
      marker: "#",
      first_number: 8,
      last_number: 102,
      kept: "#_Ü",
    },
  )

  expect_same_as_model(
    rule,
    List.filled_by(97, n => "{["Müller", "Müllex", "Mülx"][n % 3]} no {n}"),
  )
}

test "a rule file that says nothing is the rule that README.md gives" {
  expect samples.rule_of(model.Rule {}) == Rule {}
}
