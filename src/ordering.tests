import sim
import ./draw
import ./model
import ./samples

fn owner(name: Str, alias: Str) -> Member { Member { name, alias } }
fn newcomer(name: Str) -> Member { Member { name, alias: none } }

test "owners come by rising number, with a placeholder for each gap" {
  members = [owner("Report A.txt", "REPORT~3.TXT"), owner("Report B.txt", "REPORT~1.TXT")]
  expect propose(Rule {}, Folder { members }) == :order([
    :create("Report B.txt", "REPORT~1.TXT"),
    :placeholder("REPORT~2.TXT"),
    :create("Report A.txt", "REPORT~3.TXT"),
  ])
}

test "a short name comes first, and a new file can't take the alias of one that's gone" {
  folder = Folder {
    members: [newcomer("Report A.txt"), newcomer("report~1.txt")],
    retired: ["REPORT~2.TXT", "REPORT~7.TXT"],
  }

  expect propose(Rule {}, folder) == :order([
    :create("report~1.txt", none),
    :placeholder("REPORT~2.TXT"),
    :create("Report A.txt", "REPORT~3.TXT"),
  ])
}

test "a high number needs every shorter series to be filled" {
  members = [owner("Report A.txt", "REPO~101.TXT")]
  :order(steps) = propose(Rule {}, Folder { members }) else panic("there's an order")
  expect steps.size == 101
  expect steps[8..10] == [Step.placeholder("REPORT~9.TXT"), :placeholder("REPOR~10.TXT")]
}

test "every obstacle is named" {
  members = [
    owner("Report A.txt", "RE3F2A~1.TXT"),
    owner("Report B.txt", "REPORT~2.TXT"),
    newcomer("REPORT B.TXT"),
    newcomer("report~2.txt"),
    newcomer("readme.txt"),
  ]

  expect propose(Rule {}, Folder { members }) == :impossible([
    :not_by_rule("Report A.txt", "RE3F2A~1.TXT"),
    :same_name("Report B.txt", "REPORT B.TXT"),
    :alias_is_name("report~2.txt", "REPORT~2.TXT"),
  ])
}

test "the replay rejects wrong orders" {
  folder = Folder {
    members: [owner("Long A x", "LONGAX~2"), newcomer("Long A xy")],
    retired: ["LONGAX~1"],
  }

  skip = Step.placeholder("LONGAX~1")
  first = Step.create("Long A x", "LONGAX~2")
  second = Step.create("Long A xy", "LONGAX~3")
  expect restores(Rule {}, folder, [skip, first, second])

  expect not restores(Rule {}, folder, [first, second])
  expect not restores(Rule {}, folder, [skip, first])
  expect not restores(Rule {}, folder, [skip, first, second, second])
  expect not restores(Rule {}, folder, [skip, skip, first, second])
  expect not restores(Rule {}, folder, [skip, first, :create("Long A xy", "LONGAX~4")])
  expect not restores(Rule {}, folder, [:create("Long A xy", "LONGAX~1"), first])
  expect not restores(Rule {}, folder, [
    skip,
    :create("Long A xy", "LONGAX~2"),
    :create("Long A x", "LONGAX~3"),
  ])
}

// Follows the steps on the model's disk. Returns true if every alias of the old disk then opens the
// file that it did before, or nothing if that file is gone.
fn works_in_model(steps: [Step], old_files: [model.File], names: [Text]) -> Bool {
  created = model.create_all(model.few_numbers, steps.map(step => match step {
    :create(name, _) | :placeholder(name) => name
  }))

  files = created.filter(file => not steps.has(:placeholder(file.name)))
  files.map(file => file.name).sorted() == names.sorted() and old_files.all(file => {
    alias = file.alias else return true
    expected: Text? = if names.has(file.name) { file.name } else { none }
    model.open(files, alias) == expected
  })
}

test "whatever the old disk's history, the order works and has no spare placeholder" (
  history: List<model.Name>,
  deleted: List<model.Name>,
  added: List<model.Name>,
) {
  old_files = model.create_all(model.few_numbers, history.map(name => name.text))
  var folder = Folder { members: [] }
  for file in old_files {
    if not model.distinct(deleted, 4).has(file.name) {
      folder.members.push(Member { name: file.name, alias: file.alias })
    } else if file.alias is some(alias) {
      folder.retired.push(alias)
    }
  }

  for name in model.distinct(added, 3) {
    if model.open(old_files, name) is none
        and not folder.members.any(m => m.name.equals_no_case_ascii(name)) {
      folder.members.push(newcomer(name))
    }
  }

  folder.members.sort_by(member => member.name[..])
  names = folder.members.map(member => member.name)
  rule = samples.rule_of(model.few_numbers)
  :order(steps) = propose(rule, folder) else panic("a table from a real disk can be restored")
  expect works_in_model(steps, old_files, names)
  for at, step in steps {
    if step is :placeholder(_) {
      expect not works_in_model(steps[..at] + steps[at + 1..], old_files, names)
    }
  }
}

// Draws a table that no disk need have made. Like a real one, it gives no alias two owners.
fn any_table(rule: model.Rule) -> model.Table {
  names = draw.similar_names(rule, 4)
  var recorded = model.Table { files: [], gone: [] }, used = Set<Text>()
  for name in names {
    alias = match Sim.below(16) {
      13 => draw.alias_for(rule, sim.one_of(names))
      14 => model.numbered(rule, name, sim.one_of([rule.first_number - 1, rule.last_number + 1]))
      15 => model.upper(draw.text([draw.odd_name(), sim.one_of(names)]))
      else => draw.alias_for(rule, name)
    }

    if draw.one_in(3) or alias == model.upper(name) or not used.add(alias) {
      recorded.files.push(model.File { name, alias: none })
    } else if draw.one_in(5) {
      recorded.gone.push(alias)
    } else {
      recorded.files.push(model.File { name, alias })
    }
  }

  recorded
}

test "under any rule and any table, an order works, and a refusal means that none does" (
  _seed: u8,
) {
  rule = draw.rule()
  recorded = any_table(rule)
  members = recorded.files.map(file => Member { name: file.name, alias: file.alias })
  match propose(samples.rule_of(rule), Folder { members, retired: recorded.gone }) {
    :order(steps) => {
      samples.expect_order_works(rule, recorded, steps)
      expect model.has_order(rule, recorded)  // A search that found nothing would pass any refusal.
    }
    :impossible(obstacles) => {
      expect not obstacles.is_empty()
      expect not model.has_order(rule, recorded)
    }
  }
}

test "a lost alias is kept from the others, unless it's a name" {
  members = [
    owner("Summary.text", "REPORT~1.TXT"),
    owner("Report A.txt", "REPORT~2.TXT"),
    owner("Report B.txt", "REPORT~4.TXT"),
    newcomer("report~2.txt"),
    newcomer("report~3.txt"),
  ]

  kept = Folder { members, retired: ["REPORT~3.TXT"] }.without_lost_aliases(Rule {})
  expect propose(Rule {}, kept) == :order([
    :create("report~2.txt", none),
    :create("report~3.txt", none),
    :placeholder("REPORT~1.TXT"),
    :create("Report B.txt", "REPORT~4.TXT"),
    :create("Summary.text", "SUMMAR~1.TEX"),
    :create("Report A.txt", "REPORT~5.TXT"),
  ])
}

test "without its lost aliases, any folder has an order, unless names differ only in case" (
  _seed: u8,
) {
  rule = draw.rule()
  recorded = any_table(rule)
  members = recorded.files.map(file => Member { name: file.name, alias: file.alias })
  kept = Folder { members, retired: recorded.gone }.without_lost_aliases(samples.rule_of(rule))
  match propose(samples.rule_of(rule), kept) {
    :order(steps) => {
      copied = model.follow(rule, samples.model_steps(steps))
      expect model.is_good_copy(rule, recorded, copied)
      expect model.planned_copy(rule, recorded).all(file => copied.has(file))
    }
    :impossible(_) => expect model.has_twins(members.map(member => member.name))
  }
}
