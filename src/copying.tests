import system { FakeDisk, FileTime }
import ./alias_table
import ./disk { Gap }
import ./rule { Rule }

with Fs, Disk, FileInfo, FileControl = FakeDisk.new()

const rows = """
  path,alias
  Price Lists,PRICEL~2
  Price Lists/Coffee A.txt,COFFEE~4.TXT
  Price Lists/Coffee B.txt,COFFEE~2.TXT
  """

const entries: List<Text> = ["Price Lists", "Price Lists/Coffee A.txt", "Price Lists/Coffee B.txt"]

fn make_tree() {
  Fs.files["tree/Price Lists/Coffee A.txt"] = copy "arabica".bytes
  Fs.files["tree/Price Lists/Coffee B.txt"] = copy "blend".bytes
}

fn copy_tree(already_there: [Str] = []) {
  source = io.Folder.open_to_read("tree")
  var gaps = List<Gap>()
  var tree = disk.read_tree(source, :name, edit gaps)
  alias_table.record_all(rows, edit tree)
  for name in already_there { tree.add_system_folder(name) }
  _ = make(source, open("new", tree), tree, Plan.new(Rule {}, tree))
}

fn paths_in(folder: Path) -> List<Text> { io.walk(folder, _ => true).map(entry => entry.name) }

fn details(path: Str) -> Metadata { details_of(io.Folder.open_to_read("."), path) }

test "each entry is created once, in its turn, and the placeholders are deleted" {
  make_tree()
  file_details.make_symlink("Coffee A.txt", "tree/Price Lists/link")
  copy_tree()
  expect paths_in("new") == entries
  expect entries.sorted_by(path => details("new/{path}").inode)
    == [entries[0], entries[2], entries[1]]
  expect io.read_text("new/Price Lists/Coffee A.txt") == "arabica"
  expect Fs.rename never called
}

test "files and folders keep their times and permissions, even those that shut out a writer" {
  make_tree()
  modes = [0o1555, 0o444, 0o4751]
  here = io.Folder.open_to_edit(".")
  for at, path in reverse entries {
    modified = FileTime.of(Moment.from_ms(1_000 * at + 7))
    file_details.set_metadata(here, "tree/{path}", mode: modes[at], modified: modified)
  }

  copy_tree()
  for at, path in entries {
    expect details("new/{path}").mode == modes[at]
    expect details("new/{path}").modified == details("tree/{path}").modified
  }
}

test "a new destination is like the tree's top, and one that was there keeps its permissions" {
  make_tree()
  file_details.chmod("tree", 0o750)
  is_new = each(true, false)
  if not is_new { file_details.make_folder("new", 0o711) }
  copy_tree()
  expect details("new").mode == if is_new { 0o750 } else { 0o711 }
  expect (details("new").modified == details("tree").modified) or not is_new
}

test "another user's program doesn't come to run as whoever copied it" {
  make_tree()
  (user, group, mode) = each((7, 0, 0o2755), (0, 7, 0o4755), (7, 7, 0o755))
  file_details.chown("tree/Price Lists/Coffee A.txt", user, group)
  file_details.chmod("tree/Price Lists/Coffee A.txt", 0o6755)
  copy_tree()
  expect details("new/Price Lists/Coffee A.txt").mode == mode
}

test "a disk with no permissions doesn't stop the copy, and a failing one does" {
  make_tree()
  FileControl.chmod_in.answer_next(:failed(each(:denied, :unsupported, :invalid)))
  copy_tree()
  expect paths_in("new") == entries

  io.remove_tree("new")
  FileControl.chmod_in.answer_next(:failed(:other))
  expect copy_tree() fails io.Error { reason: :other, .. }
}

test "a file that can't be read stops the copy, and no placeholder is left" {
  make_tree()
  Fs.denied = ["tree/Price Lists/Coffee A.txt"]
  expect copy_tree() fails io.Error { path: "tree/Price Lists/Coffee A.txt", .. }
  expect paths_in("new") == [entries[0], entries[2]]
}

test "what has a name already is never replaced, merged or deleted" {
  make_tree()
  Fs.files["tree/a.txt"] = []
  path = each("new/a.txt", "new/PRICEL~1", "new/Price Lists/Coffee A.txt")
  Fs.files[path] = copy "mine".bytes
  expect copy_tree() fails io.Error { reason: :exists, .. }
  expect Fs.files.keys()
    .filter(name => name.starts_with("new/") and name != path)
    .all(name => name == "new/a.txt")
  expect Fs.files[path] == "mine".bytes
}

test "a copy can be made on a disk that's like FAT" {
  make_tree()
  Fs.file_system = 0x4d44
  Fs.ignores_case = true
  Fs.fixed_mode = 0o755
  Fs.can_sync_folders = each(true, false)
  copy_tree()
  expect paths_in("new") == entries
}

test "another user's folder is copied, though its permissions shut out the copy's owner" {
  make_tree()
  path = each("", "/Price Lists")
  file_details.chown(system.any_path("tree{path}"), 7, 7)
  file_details.chmod(system.any_path("tree{path}"), each(0o055, 0o455))
  copy_tree()
  expect Fs.files["new/Price Lists/Coffee A.txt"] == "arabica".bytes
}

// The first is synced all at once, and the second a file at a time.
const ext4 = 0xef53
const fat = 0x4d44

fn make_tree_and_disk(file_system: Int) {
  make_tree()
  Fs.files["tree/a.txt"] = copy "top".bytes
  Fs.files["new/lost+found/#12"] = []
  Fs.file_system = file_system
  Fs.denied = ["new/lost+found"]
}

test "a copy beside a folder that can't be opened survives a power cut" {
  make_tree_and_disk(each(ext4, fat))
  copy_tree(["lost+found"])
  Disk.restart(each(0..9))
  Fs.denied = []
  expect paths_in("new") == entries + ["a.txt", "lost+found", "lost+found/#12"]
  expect io.read_text("new/Price Lists/Coffee A.txt") == "arabica"
  expect io.read_text("new/a.txt") == "top"
}

test "beside such a folder, an entry that shuts out the copy's owner is still copied" {
  make_tree_and_disk(each(ext4, fat))
  Fs.files["tree/old/older/b.txt"] = []
  path = each("a.txt", "Price Lists", "Price Lists/Coffee A.txt", "old/older")
  file_details.chown(system.any_path("tree/{path}"), 7, 7)
  file_details.chmod(system.any_path("tree/{path}"), each(0o055, 0o455))
  copy_tree(["lost+found"])
  expect details("new/{path}").mode == details("tree/{path}").mode
}

test "beside such a folder, any sync that fails stops the copy" {
  (file_system, syncs_that_pass) = each((ext4, 0), (fat, 0), (fat, 1), (fat, 2), (fat, 3), (fat, 4))
  make_tree_and_disk(file_system)
  Fs.syncs_before_failure = syncs_that_pass
  expect copy_tree(["lost+found"]) fails io.Error { .. }
}

test "a destination is locked until its copy ends, unless the disk has no locks" {
  Fs.has_flock = each(true, false)
  first = open("new", Tree.new())
  expect open("new", Tree.new()).is_locked_by_another == Fs.has_flock
  expect not first.is_locked_by_another

  _ = take first
  expect not open("new", Tree.new()).is_locked_by_another
}
