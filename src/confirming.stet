// Looks the aliases up in the finished copy, since the rule may be wrong for its disk.
import io
import ./tree { Id, Tree }

pub type Opened = nothing | another_file

pub data Unconfirmed { path: Text, alias: Text, opens: Opened }

// Returns the owners whose recorded aliases don't open them, sorted by path.
pub fn look_up(target: io.Folder, tree: Tree, owners: [Id]) -> List<Unconfirmed> {
  var unconfirmed = List<Unconfirmed>()
  for id in owners {
    path = tree.path(id)
    alias = tree.nodes[id].alias else panic("an owner has an alias")
    if misses(target, path, alias) is some(opens) {
      unconfirmed.push(Unconfirmed { path, alias, opens })
    }
  }

  unconfirmed.sorted_by(entry => entry.path[..])
}

// Returns what the alias opens instead, or none if it opens the entry at this path.
fn misses(target: io.Folder, path: Str, alias: Str) -> Opened? {
  by_alias = if path.cut_last('/') is (folder, some(_)) { "{folder}/{alias}" } else { Text(alias) }
  found = target.stat(by_alias) else return :nothing
  owner = target.stat(path) else fail target.error(path, :missing)
  if found.is_same_file(owner) { none } else { :another_file }
}
