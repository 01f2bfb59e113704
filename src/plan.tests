import sim
import ./draw
import ./model
import ./samples
import ./tree { top }

test "a hashed alias is lost, and its folder's other aliases are given back" {
  tree = samples.tree_of(
    ["Coffee A.txt", "Coffee B.txt", "Coffee C.txt"],
    "Coffee A.txt,CO3F2A~1.TXT\nCoffee B.txt,COFFEE~3.TXT\nCoffee C.txt,COFFEE~1.TXT",
  )

  plan = Plan.new(Rule { last_number: 4 }, tree)
  expect plan.orders[top]
    == [Action.create(3), :placeholder("COFFEE~2.TXT"), :create(2), :create(1)]
  expect plan.given_back == [3, 2] and plan.lost == [1] and plan.entry_count() == 3
  expect plan.holder(top, "COFFEE~4.TXT") == 1 and plan.holder(top, "COFFEE A.TXT") == 1
  expect plan.holder(top, each("COFFEE~2.TXT", "CO3F2A~1.TXT")) is none
}

test "a link is left out, and nothing else gets its alias or its numbered name" {
  tree =
    samples.tree_of(["Report A.txt@", "report~2.txt@", "Report B.txt"], "Report A.txt,REPORT~1.TXT")

  plan = Plan.new(Rule {}, tree)
  expect plan.left_out == [1, 2] and plan.lost == [] and plan.entry_count() == 1
  expect plan.holder(top, each("REPORT A.TXT", "REPORT~1.TXT", "REPORT~2.TXT")) is none
  expect plan.holder(top, "REPORT~3.TXT") == 3
}

test "a link's name doesn't make an alias lost" {
  tree = samples.tree_of(["REPORT~1.TXT@", "Report A.txt"], "Report A.txt,REPORT~1.TXT")
  expect Plan.new(Rule {}, tree).given_back == [2]
}

test "names that differ only in case leave no plan" {
  tree = samples.tree_of(["old/Notes.txt", each("old/NOTES.TXT", "old/NOTES.TXT@")], "")
  expect Plan.new(Rule {}, tree) fails Twins { first: "old/Notes.txt", second: "old/NOTES.TXT" }
}

const system_folder_names: [Str] = ["$RECYCLE.BIN", "lost+found", "System Volume Information"]

test "an alias that a folder in the destination has is lost, but only at the top" {
  tree = samples.tree_of(
    ["System files/System files", "System logs"],
    "System files,SYSTEM~1\nSystem logs,SYSTEM~2\nSystem files/System files,SYSTEM~1",
    system_folder_names,
  )

  plan = Plan.new(Rule {}, tree)
  expect plan.orders[top] == [Action.create(3), :create(1)]
  expect plan.given_back == [3, 2] and plan.lost == [1] and plan.entry_count() == 3
  expect plan.holder(top, "SYSTEM~3") == 1
  expect plan.holder(top, each("SYSTEM~1", "SYSTEM VOLUME INFORMATION")) == tree.system_folders[2]
}

test "a number that a folder in the destination has needs no placeholder" {
  tree = samples.tree_of(["Lost+found 2019"], "Lost+found 2019,LOST_F~3", system_folder_names)
  expect Plan.new(Rule {}, tree).orders[top] == [Action.placeholder("LOST_F~2"), :create(1)]
}

test "an entry at the top clashes with a folder's name or its alias, in any case" {
  (path, entry, folder) = each(
    ("$Recycle.Bin/note.txt", "$Recycle.Bin", "$RECYCLE.BIN"),
    ("LOST+FOUND", "LOST+FOUND", "lost+found"),
    ("lost+found@", "lost+found", "lost+found"),
    ("system~1/note.txt", "system~1", "System Volume Information"),
  )

  expect find_clash(Rule {}, samples.tree_of([path], "", system_folder_names))
    == Clash { entry, folder }
}

test "what isn't created at the top doesn't clash" {
  tree = samples.tree_of(
    ["old/lost+found", "SYSTEM~1@", "SYSTEM~2"],
    "System Volume Information,\nLOST_F~1,",
    system_folder_names,
  )

  expect find_clash(Rule {}, tree) is none
  expect Plan.new(Rule {}, tree).entry_count() == 3
}

// Returns the files of an old disk, whose names compete with the system's folders.
fn rivals_of_system_folders(rule: model.Rule) -> List<model.File> {
  names = List.filled_by(Sim.below(6), at => {
    long = "{draw.text(["System", "System", "Lost+found", "$Recycle"])} {at}{draw.text(["", "", ".bin"])}"
    if draw.one_in(8) { draw.in_any_case(draw.alias_for(rule, long)) } else { long }
  })

  model.create_all(rule, draw.shuffled(names))
}

test "on the model's disk, a plan does what it says beside the system's folders" (_seed: u8) {
  rule = draw.rule()
  folders = system_folder_names.filter(_ => not draw.one_in(3)).map(name => draw.in_any_case(name))
  fresh_disk = model.create_all(rule, folders)
  old_files = rivals_of_system_folders(rule).filter(_ => not draw.one_in(4))
  files = draw.shuffled(old_files.map(file => {
    model.File { ..file, alias: if draw.one_in(5) { none } else { file.alias } }
  }))

  rows = files.map(file => "{file.name},{file.alias else ""}").join("\n")
  tree = samples.tree_of(files.map(file => file.name[..]), rows, folders.map(name => name[..]))
  is_in_use = files.any(file => model.open(fresh_disk, file.name) is not none)
  expect (find_clash(samples.rule_of(rule), tree) is not none) == is_in_use
  if is_in_use { return }

  plan = Plan.new(samples.rule_of(rule), tree)
  steps = folders.map(name => model.Step { name }) + plan.orders[top].map(action => match action {
    :create(id) => model.Step { name: tree.nodes[id].name }
    :placeholder(name) => model.Step { name, is_placeholder: true }
  })

  // No step finds its name in use.
  expect model.create_all(rule, steps.map(step => step.name)).size == steps.size
  expect plan.entry_count() == files.size

  copied = model.follow(rule, steps)
  for file in copied {
    for alias in model.candidates(rule, file.name) {
      expect plan.holder(top, alias).map(id => tree.nodes[id].name) == model.open(copied, alias)
    }
  }

  for at, file in files {
    alias = file.alias else continue
    in_folder = model.open(fresh_disk, alias)
    expect model.open(copied, alias) == (in_folder else file.name)
    expect (if in_folder is none { plan.given_back } else { plan.lost }).has(at + 1)
  }
}
