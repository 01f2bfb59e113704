// Decides whether a path may receive the copy.
import io
import unix { FileInfo }

pub table Refusal | message: Str {
  in_tree         | "is the tree, or is inside the tree"
  not_folder      | "isn't a folder"
  not_empty       | "isn't empty"
  no_parent       | "can't be made, since its parent folder doesn't exist"
}

pub fn refusal(destination: Path, tree: Path) -> Refusal? {
  if io.stat(destination) is some(found) {
    if is_in_tree(io.real_path(destination), tree) { return :in_tree }
    if found.kind is not :folder { return :not_folder }
    return if io.list_names(destination).is_empty() { none } else { :not_empty }
  }

  parent = real_parent(destination) else return :no_parent
  if is_in_tree(parent, tree) { return :in_tree }

  // What exists and leads nowhere is a broken link.
  if io.exists(destination) { :not_folder } else { none }
}

// With io.is_within, the limits in package.stet would have to let the program edit the tree.
fn is_in_tree(real_path: Str, tree: Path) -> Bool {
  "{real_path}/".starts_with("{io.real_path(tree).trim_suffix("/")}/")
}

// Returns the folder that a new name would be made in, with its links resolved, if there is one.
fn real_parent(path: Path) -> Text? {
  parent = match FileInfo.open_parent(path, :read) {
    :ok(handle) => handle
    :failed(:missing | :not_folder) => return none
    :failed(reason) => fail io.error(path, reason)
  }

  match FileInfo.real_path_of(parent) {
    :ok(real_path) => real_path
    :failed(reason) => fail io.error(path, reason)
  }
}
