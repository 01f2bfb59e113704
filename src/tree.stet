// The surveyed tree, together with what the old alias table says about it.
import ./rule { Rule, fold }

// A node's position in its tree.
pub type Id = Size

pub const top: Id = 0

// `is_present` says that the tree on the disk has it, so another program's copy would take it. An
// opaque node may have entries below it that the survey can't see.
pub table Kind  | is_present: Bool | is_opaque: Bool {
  file          | true             | false
  folder        | true             | false
  special       | true             | false  // A pipe, a socket or a device.
  link          | true             | true
  unreadable    | true             | true  // A folder that couldn't be listed.
  gone          | false            | false  // The table has it, and the tree doesn't.
  unseen        | false            | true  // The table has it, below a link or an unreadable folder.
  system_folder | false            | true  // A folder that's already in the copy's destination.
}

pub data Node {
  name: Text,
  kind: Kind,
  parent: Id,           // The top is its own parent.
  alias: Text? = none,  // The recorded alias, folded.
  children: List<Id> = [],
}

// Returns the recorded alias, or else the node's own name if that could pass for one.
pub fn Node.old_short_name(self, rule: Rule) -> Text? {
  if @alias is none and rule.is_numbered(@name) { return fold(@name) }
  @alias
}

pub type Tree {
  pub readonly nodes: List<Node>,
  // These are keyed by a folder and a folded name. Linux allows names that differ only in case.
  by_name: Map<(Id, Text), List<Id>> = Map(),
  by_alias: Map<(Id, Text), Id> = Map(),
  pub readonly aliases: Set<Text> = Set(),  // Those of every folder, folded.
  pub readonly system_folders: List<Id> = [],
}

pub type Conflict = has_other_alias(Text) | has_other_owner(Text)

pub fn Tree.new() -> Tree {
  Tree { nodes: [Node { name: "", kind: :folder, parent: top }] }
}

pub fn Tree.add(edit self, parent: Id, name: Str, kind: Kind) -> Id {
  id = @nodes.size
  @nodes.push(Node { name, kind, parent })
  @nodes[parent].children.push(id)
  @by_name.get_or_insert((parent, fold(name)), []).push(id)
  id
}

// A path can end up in a system folder after the copy. But it wasn't on the old disk, so it isn't
// one of the top's children, and no name in the tree leads to it.
pub fn Tree.add_system_folder(edit self, name: Str) {
  @system_folders.push(@nodes.size)
  @nodes.push(Node { name, kind: :system_folder, parent: top })
}

pub fn Tree.mark_unreadable(edit self, folder: Id) { @nodes[folder].kind = :unreadable }

// Records the old alias of the file at this path, and adds any part of the path that's missing. An
// alias that's empty or repeats the file's name says that it had none.
pub fn Tree.record(edit self, path: [Str], alias: Str) {
  var id = top
  for name in path {
    id = @find(id, name)
      else @add(id, name, if @nodes[id].kind.is_opaque { :unseen } else { :gone })
  }

  folded = fold(alias)
  if folded.is_empty() or folded == fold(@nodes[id].name) or @nodes[id].alias == folded { return }
  if @nodes[id].alias is some(other) { fail Conflict.has_other_alias(other) }

  key = (@nodes[id].parent, folded)
  if @by_alias.get(key) is some(other) { fail Conflict.has_other_owner(@nodes[other].name) }
  @by_alias[key] = id
  @aliases.add(folded)
  @nodes[id].alias = folded
}

// Returns the nodes in the folder whose own name is this folded one.
pub fn Tree.named(self, folder: Id, folded: Str) -> [Id] {
  if @by_name.get((folder, folded)) is some(ids) { ids } else { [] }
}

// Finds a name in any case, but prefers the same spelling.
fn Tree.find(self, folder: Id, name: Str) -> Id? {
  ids = @named(folder, fold(name))
  ids.first_where(id => @nodes[id].name == name) else ids.first()
}

// Returns what a name or an alias in this folder opened on the old disk.
pub fn Tree.meant_by(self, folder: Id, spelling: Str) -> Id? {
  @by_alias.get((folder, fold(spelling))) else @find(folder, spelling)
}

// Returns true if the names led from this folder to something on the old disk.
pub fn Tree.has_path(self, folder: Id, names: [Text]) -> Bool {
  var at = folder
  for name in names { at = @meant_by(at, name) else return false }
  true
}

// Returns the folder's entries that are there to be copied.
pub fn Tree.present_children(self, folder: Id) -> List<Id> {
  @nodes[folder].children.filter(id => @nodes[id].kind.is_present)
}

// Returns the folder that's so many levels above a node, or none if that would be above the top.
pub fn Tree.ancestor(self, id: Id, levels: Size) -> Id? {
  var at = id
  for _ in 0..levels {
    if at == top { return none }
    at = @nodes[at].parent
  }

  at
}

// Returns how many levels a node is below the top.
pub fn Tree.depth(self, id: Id) -> Int {
  var at = id, levels = 0
  while at != top {
    at = @nodes[at].parent
    levels += 1
  }

  levels
}

// Returns the path from the top, with slashes. The top's own path is a dot.
pub fn Tree.path(self, id: Id) -> Text {
  if id == top { return "." }

  var names = List<Str>(), at = id
  while at != top {
    names.push(@nodes[at].name)
    at = @nodes[at].parent
  }

  names.reversed().join("/")
}
