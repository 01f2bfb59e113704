import file_details
import system { FakeDisk }

with Fs, Disk, FileInfo, FileControl = FakeDisk.new()

fn names_in(order: CopyOrder) -> List<Text> {
  var gaps = List<Gap>()
  tree = read_tree(io.Folder.open_to_read("tree"), order, edit gaps)
  expect gaps.is_empty()
  tree.present_children(top).map(id => tree.nodes[id].name)
}

test "entries come in the order that the copy would take them" {
  io.make_folders("tree")
  for name in ["C", "a", "b"] { _ = io.create_new("tree/{name}", replacing: none) }
  expect names_in(:name) == ["a", "b", "C"]
  expect names_in(:inode) == ["C", "a", "b"]
  expect names_in(:listing) == ["b", "a", "C"]  // The fake disk lists the newest first.
}

test "a link isn't followed, and a folder that can't be read is a gap" {
  for path in ["tree/open/a", "tree/shut/b", "outside/c"] { Fs.files[path] = [] }
  file_details.make_symlink("../outside", "tree/link")
  file_details.chmod("tree/shut", 0)

  var gaps = List<Gap>()
  tree = read_tree(io.Folder.open_to_read("tree"), each(CopyOrder.all), edit gaps)
  expect List
      .filled_by(tree.nodes.size, id => "{tree.path(id)} {tree.nodes[id].kind.name}")
      .sorted()
    == [". folder", "link link", "open folder", "open/a file", "shut unreadable"]
  expect gaps == [Gap { path: "shut", reason: "access is denied" }]
}
