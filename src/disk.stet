// Reads the tree from the disk, without following links.
import io
import system { FileKind }
import unix { FileInfo }
import ./rule { fold }
import ./tree { Id, Kind, Tree, top }

// The order in which the copy is expected to create a folder's entries.
pub type CopyOrder = name | listing | inode

// A part of the tree that the survey couldn't see, or a pattern that it found no file for.
pub data Gap { path: Text, reason: Text }

pub data Listed { name: Text, kind: FileKind, inode: Int? }

spec fn listings() -> Int { list_in_order.calls.count(call => call.result is not none) }

spec fn folder_count(tree: Tree) -> Int {
  tree.nodes.count(node => node.kind is :folder | :unreadable)
}

spec fn are_folders(tree: Tree, ids: [Id]) -> Bool {
  every id in ids {
    id < tree.nodes.size and tree.nodes[id].kind is :folder | :unreadable
  }
}

pub spec fn has_listed_all_it_tried() -> Bool {
  io.Folder.subfolder never failed and list_in_order never failed
}

// Each folder's children come in the copy's order. A folder below the top that can't be listed
// becomes a gap.
pub fn read_tree(root: io.Folder, order: CopyOrder, edit gaps: List<Gap>) -> Tree {
  claim (old gaps).is_prefix_of(gaps)

  claim if succeeds and gaps.size == (old gaps).size { has_listed_all_it_tried() }

  // Each folder is either listed or a gap.
  claim if succeeds {
    listings() + gaps.size - (old gaps).size == folder_count(result)
  }

  var tree = Tree.new(), waiting: List<Id> = [top]
  while waiting.pop() is some(folder) {
    invariant (old gaps).is_prefix_of(gaps) and are_folders(tree, waiting)
    invariant if gaps.size == (old gaps).size { has_listed_all_it_tried() }
    invariant listings() + gaps.size - (old gaps).size + waiting.size == folder_count(tree)

    entries = if folder == top {
      list_in_order(root, order)
    } else {
      list_in_order(root.subfolder(tree.path(folder)), order) catch e {
        tree.mark_unreadable(folder)
        gaps.push(gap_at(tree.path(folder), e))
        continue
      }
    }

    for entry in entries {
      invariant are_folders(tree, waiting)
      invariant listings() + gaps.size - (old gaps).size + waiting.size == folder_count(tree)

      id = tree.add(folder, entry.name, kind_of(entry.kind))
      if entry.kind is :folder { waiting.push(id) }
    }
  }

  tree
}

pub fn gap_at(path: Str, e: io.Error) -> Gap { Gap { path, reason: "{e.reason}" } }

pub fn list_in_order(folder: io.Folder, order: CopyOrder) -> List<Listed> {
  claim if succeeds {
    last FileInfo.read_folder returned answer
      and answer is :ok(entries)
      and result.size == entries.size
  }

  // io's own listings are sorted, which loses the order that tar and cpio copy in.
  entries = match FileInfo.read_folder(folder.handle) {
    :ok(entries) => entries
    :failed(reason) => fail folder.error("", reason)
  }

  var listed = List<Listed>()
  for entry in entries {
    name = entry.text()
    if entry.kind is :unknown or order is :inode {
      stat = folder.stat(name) else fail folder.error(name, :changed)
      listed.push(Listed { name, kind: stat.kind, inode: stat.inode })
    } else {
      listed.push(Listed { name, kind: entry.kind, inode: none })
    }
  }

  match order {
    :name => listed.sort_by(entry => (fold(entry.name), entry.name[..]))
    :listing => {}
    :inode => listed.sort_by_int(entry => entry.inode else panic("each entry was looked up"))
  }

  listed
}

table kind_of(kind: FileKind) -> Kind {
  :file   => :file
  :folder => :folder
  :link   => :link
  else    => :special
}
