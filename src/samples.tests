// Builds trees in memory for the other tests.
import json
import ./alias_table
import ./forecast { Forecast }
import ./model
import ./ordering
import ./plan { Plan }
import ./rule { Rule, fold }
import ./tree { Id, Kind, Tree, top }

// Reads the model's rule as the program would from a file.
pub fn rule_of(model_rule: model.Rule) -> Rule {
  read_back = json.decode_strict<Rule>(json.encode(model_rule)) catch e { panic("{e}") }
  if read_back.flaw() is some(flaw) { panic("{flaw.message}") }
  read_back
}

// Makes the files at these paths, in this order. A name that ends in @ is a link.
pub fn tree_of(paths: [Str], rows: Str, already_there: [Str] = []) -> Tree {
  var tree = Tree.new()
  for path in paths {
    names = path.split('/').list()
    var id = top
    for at, name in names {
      kind: Kind = if at < names.size - 1 {
        :folder
      } else if name.ends_with("@") {
        :link
      } else {
        :file
      }

      id = tree.named(id, fold(name)).first_where(other => tree.nodes[other].name == name)
        else tree.add(id, name.trim_suffix("@"), kind)
    }
  }

  alias_table.record_all("path,alias\n{rows}", edit tree) catch e { panic("{e.message}") }
  for name in already_there { tree.add_system_folder(name) }
  tree
}

pub fn forecast(paths: [Str], rows: Str, rule: Rule = Rule {}) -> Forecast {
  Forecast.new(rule, tree_of(paths, rows))
}

// Returns the forecast for the one copy that --copy-to makes of this tree.
pub fn planned_forecast(tree: Tree) -> Forecast {
  Forecast.of_plan(Rule {}, tree, Plan.new(Rule {}, tree))
}

pub fn id_of(forecast: Forecast, path: Str) -> Id {
  var id = top
  for name in path.split('/') {
    id = forecast.tree.meant_by(id, name) else panic("no such path")
  }

  id
}

pub fn model_steps(steps: [ordering.Step]) -> List<model.Step> {
  steps.map(step => match step {
    :create(name, _) => model.Step { name }
    :placeholder(name) => model.Step { name, is_placeholder: true }
  })
}

// Follows a proposed order on the model's disk. It has to restore the table, give each file the
// alias that its step states, and need each of its placeholders.
pub fn expect_order_works(rule: model.Rule, recorded: model.Table, steps: [ordering.Step]) {
  copied = model.follow(rule, model_steps(steps))
  expect model.is_restored(recorded, copied)
  for at, step in steps {
    match step {
      :create(name, alias) => expect copied.has(model.File { name, alias })
      :placeholder(_) => {
        without_it = model.follow(rule, model_steps(steps[..at] + steps[at + 1..]))
        expect not model.is_restored(recorded, without_it)
      }
    }
  }
}

// The bytes that each character takes, for text that needs no surrogates.
pub table Width | bytes: Size | is_big_endian: Bool {
  utf16_le      | 2           | false
  utf16_be      | 2           | true
  utf32_le      | 4           | false
  utf32_be      | 4           | true
}

pub fn widened(text: Str, width: Width) -> List<u8> {
  text.char_list().flat_map(c => {
    low_first = copy u32(Int(c)).le_bytes()[..width.bytes]
    if width.is_big_endian { low_first.reversed() } else { low_first }
  })
}
