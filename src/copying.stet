// Makes the copy that a plan describes. No other module changes the disk.
import file_details
import io
import unix { FileControl, Metadata }
import ./confirming { Unconfirmed }
import ./plan { Action, Plan }
import ./tree { Id, Tree, top }

// An entry is private until it's complete, and has its own permissions.
const private_file = 0o600
const private_folder = 0o700

// The open destination. Its lock keeps other copies out for as long as this value lasts.
pub type Target {
  pub readonly folder: io.Folder,
  is_new: Bool,
  lock: io.Lock? = none,
  pub readonly is_locked_by_another: Bool = false,
}

// Makes the destination if it's missing, unless the copy was planned around folders in it.
pub fn open(to: Path, tree: Tree) -> Target {
  claim never uses files except [
    files.read,
    file_details.make_folder,
    io.Folder.open_to_edit,
    io.Folder.lock,
  ]

  var is_new = tree.system_folders.is_empty() and not io.exists(to)
  if is_new {
    file_details.make_folder(to, private_folder) catch io.Error { reason: :exists, .. } {
      is_new = false
    }
  }

  folder = io.Folder.open_to_edit(to)
  lock = folder.lock(0s) catch e {
    if e.reason is not :busy | :unsupported { fail e }
    return Target { folder, is_new, is_locked_by_another: e.reason is :busy }
  }

  Target { folder, is_new, lock }
}

// The destination has to hold just the tree's system folders. Returns the aliases that were given
// back under the rule, but don't open their owners on the disk.
pub fn make(source: io.Folder, to: Target, tree: Tree, plan: Plan) -> List<Unconfirmed> {
  // Nothing is renamed, saved under a temporary name or opened to be written over.
  claim never uses files except [
    files.read,
    file_details.set_metadata,
    io.Folder.create_new,
    io.Folder.make_folders,
    io.Folder.remove,
    io.Folder.sync,
    io.Folder.sync_tree,
    FileControl.sync_filesystem,
    io.File.add,
    io.File.close,
  ]

  // A folder that's there already is never taken for one of the copy's.
  claim before io.Folder.make_folders(_, made, _, _) {
    last io.Folder.exists(_, looked_up) returned false and looked_up == made
  }

  // This call would open the folders that were already there.
  claim before io.Folder.sync_tree(_, _) { tree.system_folders.is_empty() }

  target = to.folder
  fill(source, target, tree, plan.orders[top])
  folders = plan.orders.keys().filter(id => id != top)
  for folder in folders {
    path = tree.path(folder)
    fill(source.subfolder(path), target.subfolder(path), tree, plan.orders[folder])
  }

  unconfirmed = confirming.look_up(target, tree, plan.given_back)

  // Filling a folder changes its time, and its permissions may shut out what's below it.
  for _, folder in reverse folders {
    path = tree.path(folder)
    keep_details(details_of(source, path), target, path)
  }

  // Many disks only report a failed write now. The top's permissions could shut this out too.
  if tree.system_folders.is_empty() { target.sync_tree() } else { sync_copy(target, tree, plan) }
  if to.is_new { keep_details(details_of(source, ""), target, "") }
  unconfirmed
}

// Syncs what was copied. Syncing the target's whole tree would open the folders that were there.
fn sync_copy(target: io.Folder, tree: Tree, plan: Plan) {
  match FileControl.sync_filesystem(target.handle) {
    :done => {}
    :failed(:invalid) => {  // This disk has to be synced a file at a time, as FAT does.
      sync_below(target, tree, plan, top)
      target.sync()
    }
    :failed(reason) => fail target.error("", reason)
    :timed_out | :canceled | :malformed => fail target.error("", :busy)
  }
}

// Like sync_tree, this has to pass over what its owner may not read.
fn sync_below(target: io.Folder, tree: Tree, plan: Plan, folder: Id) {
  for action in plan.orders[folder] {
    :create(id) = action else continue
    path = tree.path(id)
    if not may_owner_read(details_of(target, path)) { continue }
    if tree.nodes[id].kind is :folder { sync_below(target, tree, plan, id) }
    target.sync(path)
  }
}

fn may_owner_read(details: Metadata) -> Bool {
  needed = if details.kind is :folder { 0o500 } else { 0o400 }
  (details.mode & needed) == needed
}

// Creates one folder's entries. Those that are folders are left empty.
fn fill(from: io.Folder, into: io.Folder, tree: Tree, actions: [Action]) {
  // Only placeholders that were made here are deleted, and none is passed over, whatever fails.
  claim before io.Folder.remove(_, name, _) {
    any make_placeholder(_, made) returned _ { made == name }
  }

  claim after make_placeholder(_, made) returned _ { io.Folder.remove(path: made) called }
  claim if succeeds {
    copy_entry never failed and make_placeholder never failed and io.Folder.remove never failed
  }

  var placeholders = List<Text>(), failure: io.Error? = none
  for action in actions {
    match action {
      :create(id) => copy_entry(from, into, tree, id)
      :placeholder(name) => {
        make_placeholder(into, name)
        placeholders.push(name)
      }
    } catch e {
      failure = e
      break
    }
  }

  for done, name in placeholders {
    invariant after make_placeholder(_, made) returned _ {
      placeholders[done..].has(made) or io.Folder.remove(path: made) called
    }

    into.remove(name, durable: false) catch e { failure = failure else e }
  }

  if failure is some(first) { fail first }
}

fn make_placeholder(into: io.Folder, name: Str) {
  _ = into.create_new(name, replacing: none, mode: private_file)
}

fn copy_entry(from: io.Folder, into: io.Folder, tree: Tree, id: Id) {
  name = tree.nodes[id].name
  if tree.nodes[id].kind is not :folder { return copy_file(from, into, name) }

  // If the rule is wrong, the name may be another folder's alias, and the two mustn't be merged.
  if into.exists(name) { fail into.error(name, :exists) }
  into.make_folders(name, mode: private_folder, durable: false)
}

// io's own copies write under a temporary name, which could take a number.
fn copy_file(from: io.Folder, into: io.Folder, name: Str) {
  original = from.open(name)
  duplicate = into.create_new(name, replacing: none, mode: private_file)
  details = original.fail_if_changed(() => {
    original.read_with(chunk => duplicate.add(chunk))
    file_details.metadata_of(original)
  })

  duplicate.close()
  keep_details(details, into, name)
}

fn details_of(folder: io.Folder, path: Str) -> Metadata {
  file_details.metadata_in(folder, path) else fail folder.error(path, :missing)
}

fn keep_details(original: Metadata, folder: io.Folder, path: Str) {
  file_details.set_metadata(folder, path, modified: original.modified)
  mode = mode_for(original, details_of(folder, path))
  file_details.set_metadata(folder, path, mode: mode) catch e {
    // A disk that has no permissions, such as FAT, refuses in one of these ways.
    if e.reason is not :denied | :unsupported | :invalid { fail e }
  }
}

// A copy belongs to whoever made it, and mustn't let others run a program as that user or group.
fn mode_for(original: Metadata, duplicate: Metadata) -> Int {
  if original.kind is :folder { return original.mode }

  var mode = original.mode
  if duplicate.user != original.user { mode &= ~0o4000 }
  if duplicate.group != original.group { mode &= ~0o2000 }
  mode
}
