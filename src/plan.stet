// Works out the one copy that --copy-to makes, before any of it is written.
import ./directory { Directory }
import ./ordering { Member }
import ./rule { Rule, fold }
import ./tree { Id, Tree, top }

// A step of a proposed order, for one of the tree's nodes.
pub type Action = create(Id) | placeholder(Text)

pub type Plan {
  // How to fill each folder. A folder comes before those that are in it.
  pub readonly orders: Map<Id, List<Action>> = Map(),
  // What each folded name and alias opens in each folder of the finished copy, under the rule.
  holders: Map<(Id, Text), Id> = Map(),
  // The entries that have a recorded alias, by what becomes of it.
  pub readonly given_back: List<Id> = [],
  pub readonly lost: List<Id> = [],
  pub readonly left_out: List<Id> = [],  // The links, pipes and devices.
}

// The paths of two entries whose names differ only in case.
pub data Twins { first: Text, second: Text }

// An entry of the tree's top, and the folder in the destination that has its name already.
pub data Clash { entry: Text, folder: Text }

// Returns the folded names and aliases of the folders that are already there, under the rule.
fn names_in_use(rule: Rule, tree: Tree) -> Map<Text, Id> {
  var directory = Directory.new(), in_use = Map<Text, Id>()
  for id in tree.system_folders {
    name = tree.nodes[id].name
    in_use[fold(name)] = id
    if directory.create(rule, name) is :aliased(alias) { in_use[alias] = id }
  }

  in_use
}

// A folder's own name clashes with any entry's, and its alias only with one that would be created.
pub fn find_clash(rule: Rule, tree: Tree) -> Clash? {
  for folded, holder in names_in_use(rule, tree) {
    folder = tree.nodes[holder].name
    for id in tree.named(top, folded) {
      entry = tree.nodes[id]
      if entry.kind is :gone { continue }
      if folded == fold(folder) or entry.kind is not :link | :special {
        return Clash { entry: entry.name, folder }
      }
    }
  }

  none
}

// Every folder has to have been listed, and there mustn't be a clash.
pub fn Plan.new(rule: Rule, tree: Tree) -> Plan {
  for node in tree.nodes {
    if tree.named(node.parent, fold(node.name)) is [first, second, ..] {
      fail Twins { first: tree.path(first), second: tree.path(second) }
    }
  }

  var plan = Plan {}
  for id, node in tree.nodes {
    match node.kind {
      :folder => plan.add_folder(rule, tree, id)
      :link | :special => plan.left_out.push(id)
      :file | :gone | :unseen | :system_folder => {}
      :unreadable => panic("every folder was listed")
    }
  }

  plan
}

fn Plan.add_folder(edit self, rule: Rule, tree: Tree, folder: Id) {
  var recorded = ordering.recorded_folder(rule, tree, folder, kind => kind is :file | :folder)
  in_use = if folder == top { names_in_use(rule, tree) } else { Map<Text, Id>() }
  for name, id in in_use {
    @holders[(folder, name)] = id

    // To the order, an alias that's in use is like a short name, which comes before any is given.
    if rule.fits(name) { recorded.members.push(Member { name, alias: none }) }
  }

  :order(proposed) = ordering.propose(rule, recorded.without_lost_aliases(rule))
    else panic("no names differ only in case")

  var actions = List<Action>()
  for step in proposed {
    match step {
      :placeholder(name) => actions.push(:placeholder(name))
      :create(name, _) if in_use.has(name) => {}
      :create(name, alias) => {
        id = tree.named(folder, fold(name))[0]
        actions.push(:create(id))
        @holders[(folder, fold(name))] = id
        if alias is some(given) { @holders[(folder, given)] = id }
        if tree.nodes[id].alias is none { continue }
        if tree.nodes[id].alias == alias { @given_back.push(id) } else { @lost.push(id) }
      }
    }
  }

  @orders[folder] = actions
}

// Returns what this folded name opens in the finished copy, under the rule.
pub fn Plan.holder(self, folder: Id, folded: Str) -> Id? { @holders.get((folder, folded)) }

// Counts the files and folders below the top.
pub fn Plan.entry_count(self) -> Int {
  var count = 0
  for _, actions in @orders { count += actions.count(action => action is :create(_)) }
  count
}
