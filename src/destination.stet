// Decides whether a path may receive the copy.
import io
import unix { FileInfo }
import ./disk
import ./refusal { Refusal }
import ./rule { fold }

// The system puts these on a freshly formatted disk, and may not let them be deleted or listed.
const system_folder_names: [Str] = ["SYSTEM VOLUME INFORMATION", "$RECYCLE.BIN", "LOST+FOUND"]

// Returns the names of the system's folders that are already there, or fails with a Refusal.
pub fn check(destination: Path, tree: io.Folder) -> List<Text> {
  if io.stat(destination) is some(found) {
    if is_in_tree(io.real_path(destination), tree) { fail Refusal.in_tree }
    if found.kind is not :folder { fail Refusal.not_folder }
    return check_open(io.Folder.open_to_read(destination), tree)
  }

  parent = real_parent(destination) else fail Refusal.no_parent
  if is_in_tree(parent, tree) { fail Refusal.in_tree }

  // What exists and leads nowhere is a broken link.
  if io.exists(destination) { fail Refusal.not_folder }
  []
}

// Does the same for a folder that's open, and so can't be swapped for another.
pub fn check_open(folder: io.Folder, tree: io.Folder) -> List<Text> {
  if is_in_tree(real_path_of(folder), tree) { fail Refusal.in_tree }
  entries = disk.list_in_order(folder, :name)
  if not entries.all(entry => entry.kind is :folder and system_folder_names.has(fold(entry.name))) {
    fail Refusal.not_empty
  }

  entries.map(entry => entry.name)
}

// With io.is_within, the limits in package.stet would have to let the program edit the tree.
fn is_in_tree(real_path: Str, tree: io.Folder) -> Bool {
  "{real_path}/".starts_with("{real_path_of(tree).trim_suffix("/")}/")
}

fn real_path_of(folder: io.Folder) -> Text {
  match FileInfo.real_path_of(folder.handle) {
    :ok(real_path) => real_path
    :failed(reason) => fail folder.error("", reason)
  }
}

// Returns the folder that a new name would be made in, with its links resolved, if there is one.
fn real_parent(path: Path) -> Text? {
  parent = match FileInfo.open_parent(path, :read) {
    :ok(handle) => handle
    :failed(:missing | :not_folder) => return none
    :failed(reason) => fail io.error(path, reason)
  }

  match FileInfo.real_path_of(parent) {
    :ok(real_path) => real_path
    :failed(reason) => fail io.error(path, reason)
  }
}
