import ./model

test "a name takes the lowest free number" {
  rule = Rule {}
  var directory = Directory.new()
  expect directory.create(rule, "report~2.txt") == :short
  expect directory.create(rule, "Report 2019.txt") == :aliased("REPORT~1.TXT")
  expect directory.create(rule, "Report 2020.txt") == :aliased("REPORT~3.TXT")
  expect directory.create(rule, "Report 2020.doc") == :aliased("REPORT~1.DOC")
}

test "a name clashes with an alias, and with a name that differs only in case" {
  rule = Rule {}
  var directory = Directory.new()
  _ = directory.create(rule, "Bücher 2019.txt")
  expect directory.create(rule, each("b_cher~1.txt", "BÜCHER 2019.TXT")) == :clashed
}

test "names that differ in their sixth letter meet at the number ten" {
  rule = Rule {}
  var directory = Directory.new()
  for n in 1..=10 { _ = directory.create(rule, "Program {n}") }
  for n in 1..=9 { _ = directory.create(rule, "Progress {n}") }
  expect directory.create(rule, "Progress 10") == :aliased("PROGR~11")
}

test "aliases match the model's" (names: List<model.Name>) {
  rule = Rule { first_number: model.first_number, last_number: model.last_number }
  var directory = Directory.new(), files = List<model.File>()
  for name in names {
    match directory.create(rule, name.text) {
      :aliased(alias) => files.push(model.File { name: name.text, alias })
      :short | :out_of_numbers => files.push(model.File { name: name.text, alias: none })
      :clashed => {}
    }
  }

  expect files == model.create_all(names.map(name => name.text))
}
