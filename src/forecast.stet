// What each name and alias in the tree may open once it has been copied.
import ./contest { Contest }
import ./directory { Creation, Directory }
import ./plan { Plan }
import ./rule { Rule, fold }
import ./tree { Id, Tree }

// The forecast for one folder.
pub data Outlook {
  members: List<Id>,  // The contest and the creations go by position in this list.
  contest: Contest,
  // What the expected copy does, which takes the members in this order, and who gets each alias.
  creations: List<Creation>,
  expected_holders: Map<Text, Id>,
}

pub type Forecast {
  pub readonly rule: Rule,
  pub readonly tree: Tree,
  // A forecast is for every order of copying, with an outlook for each folder that could be listed,
  // or else just for the copy that a plan makes.
  pub readonly outlooks: Map<Id, Outlook> = Map(),
  pub readonly plan: Plan? = none,
}

// Each folder's children have to be in the order that the copy is expected to take them.
pub fn Forecast.new(take rule: Rule, take tree: Tree) -> Forecast {
  var outlooks = Map<Id, Outlook>()
  for id, node in tree.nodes {
    if node.kind is :folder { outlooks[id] = outlook_of(rule, tree, id) }
  }

  Forecast { rule, tree, outlooks }
}

pub fn Forecast.of_plan(take rule: Rule, take tree: Tree, take plan: Plan) -> Forecast {
  Forecast { rule, tree, plan }
}

fn outlook_of(rule: Rule, tree: Tree, folder: Id) -> Outlook {
  members = tree.present_children(folder)
  names = members.map(id => tree.nodes[id].name)
  var directory = Directory.new(), creations = List<Creation>(), expected_holders = Map<Text, Id>()
  for at, name in names {
    creation = directory.create(rule, name)
    if creation is :aliased(alias) { expected_holders[alias] = members[at] }
    creations.push(creation)
  }

  Outlook { members, contest: Contest.new(rule, names), creations, expected_holders }
}

// Returns true if a name in a path counts as an alias. The old disk may have had another rule, so
// whatever the table records does.
pub fn Forecast.is_alias(self, name: Str) -> Bool {
  @rule.looks_numbered(name) or @tree.aliases.has(fold(name))
}

// Returns true if there's no telling what a path reaches below this entry. A plan leaves links out,
// so there it reaches nothing, as below a folder that's gone.
pub fn Forecast.is_opaque(self, id: Id) -> Bool {
  kind = @tree.nodes[id].kind
  if @plan is none { kind.is_opaque } else { kind is :system_folder }
}

fn Forecast.present_namesakes(self, folder: Id, folded: Str) -> List<Id> {
  @tree.named(folder, folded).filter(id => @tree.nodes[id].kind.is_present)
}

// Returns what this folded name opens after the expected copy.
pub fn Forecast.expected_holder(self, folder: Id, folded: Str) -> Id? {
  if @plan is some(plan) { return plan.holder(folder, folded) }
  outlook = try @outlooks.get(folder)
  outlook.expected_holders.get(folded) else @present_namesakes(folder, folded).first()
}

// Calls `look` with each entry that this folded name opens after some copy, until it finds
// something.
pub fn Forecast.search_holders(self, folder: Id, folded: Str, look: fn(Id) -> Id?) -> Id? {
  if @plan is some(plan) { return look(try plan.holder(folder, folded)) }
  outlook = try @outlooks.get(folder)
  for id in @present_namesakes(folder, folded) {
    if look(id) is some(found) { return found }
  }

  rivals = outlook.contest.rivals(try @rule.read_alias(folded))
  for done, at in rivals {
    invariant every earlier in rivals[..done] {
      outlook.members.get(earlier) is some(id) and look(id) is none
    }

    if look(outlook.members[at]) is some(found) { return found }
  }

  none
}

// No other entry has this name or can get it as an alias, and the owner has it or always gets it.
// With a plan, it's what the name opens in that copy.
pub spec fn Forecast.is_sole_holder(self, folded: Str, owner: Id) -> Bool {
  folder = @tree.nodes[owner].parent
  if @plan is some(plan) { return plan.holder(folder, folded) == owner }
  outlook = @outlooks.get(folder) else return false
  namesakes = @present_namesakes(folder, folded)
  if any id in namesakes { id != owner } { return false }
  alias = @rule.read_alias(folded) else return namesakes.has(owner)
  (every at in outlook.contest.rivals(alias) { outlook.members.get(at) == owner })
    and (namesakes.has(owner) or outlook.contest.always_uses(alias))
}

// Returns true if this folded name opens the owner after every copy.
pub fn Forecast.always_opens(self, folded: Str, owner: Id) -> Bool {
  claim if result { @is_sole_holder(folded, owner) }

  folder = @tree.nodes[owner].parent
  if @plan is some(plan) { return plan.holder(folder, folded) == owner }
  outlook = @outlooks.get(folder) else return false
  if @search_holders(folder, folded, id => if id != owner { id } else { none }) is not none {
    return false
  }

  @present_namesakes(folder, folded).has(owner)
    or @rule.read_alias(folded) is some(alias) and outlook.contest.always_uses(alias)
}
