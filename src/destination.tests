import file_details
import system { FakeDisk }

with Fs, Disk, FileInfo, FileControl = FakeDisk.new()

fn refusal_of(path: Str) -> Refusal? {
  for name in ["tree/file", "full/.hidden", "file"] { Fs.files[name] = [] }
  for name in ["tree/bin", "tree2", "empty"] { Fs.folders[name] = true }
  file_details.make_symlink("tree/bin", "inward")
  file_details.make_symlink("../empty", "tree/outward")
  file_details.make_symlink("nowhere", "dangling")
  file_details.make_symlink("tree", "same")
  tree = io.Folder.open_to_read(each("tree", "same"))
  _ = check(system.any_path(path), tree) catch Refusal(refusal) { return refusal }
  none
}

test "an empty folder or a new one will do, even through a link" {
  expect refusal_of(
    each("empty", "new", "new/", "empty/new", "tree2", "tree/../new", "tree/outward")
  ) is none
}

test "the tree and what's inside it are refused, even through a link" {
  path = each(
    "tree",
    "same",
    "tree/bin",
    "tree/new",
    "tree/new/",
    "inward",
    "inward/new",
    "empty/../tree/new",
  )
  expect refusal_of(path) == :in_tree
}

test "a file, or a link that leads nowhere, isn't a folder" {
  expect refusal_of(each("file", "dangling")) == :not_folder
}

test "a folder with anything in it isn't empty" {
  expect refusal_of(each("full", ".")) == :not_empty
}

test "a new folder needs a parent" {
  expect refusal_of(each("nowhere/new", "file/new", "dangling/new", "nowhere/../tree/new"))
    == :no_parent
}

test "the system's folders may be there, in any case, even if they can't be looked at" {
  names: List<Text> = ["$Recycle.Bin", "LOST+FOUND", "lost+found", "system volume information"]
  Fs.folders["tree"] = true
  for name in names { Fs.files["disk/{name}/app.ini"] = [] }
  Fs.denied = names.map(name => "disk/{name}")
  file_details.make_symlink("disk", "link")
  expect check(each("disk", "link"), io.Folder.open_to_read("tree")) == names
}

test "anything beside them isn't empty, and nor is a file or a link with such a name" {
  Fs.folders["disk/$RECYCLE.BIN"] = true
  match each(0..4) {
    0 => Fs.folders["disk/{each("FOUND.000", "lost+found.1", "RECYCLE.BIN", "SYSTEM~1")}"] = true
    1 => Fs.files["disk/.hidden"] = []
    2 => Fs.files["disk/lost+found"] = []
    else => file_details.make_symlink("$RECYCLE.BIN", "disk/lost+found")
  }

  expect refusal_of("disk") == :not_empty
}
