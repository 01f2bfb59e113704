import file_details
import system { FakeDisk }
import ./samples

with Fs, Disk, FileInfo, FileControl = FakeDisk.new()

const paths: [Str] = ["Tea list.txt", "old/Report C.txt", "old/Report B.txt", "old/Report A.txt"]

const rows = """
  Tea list.txt,TEALIS~1.TXT
  old/Report A.txt,REPORT~1.TXT
  old/Report B.txt,REPORT~2.TXT
  old/Report C.txt,REPORT~3.TXT
  """

fn look_all_up() -> List<Unconfirmed> {
  look_up(io.Folder.open_to_read("."), samples.tree_of(paths, rows), [1, 3, 4, 5])
}

// A hard link stands in for an alias: it's a second name for the same file.
test "an alias is confirmed only if it opens its owner" {
  for path in paths { Fs.files[path] = [] }
  file_details.make_hard_link("Tea list.txt", "TEALIS~1.TXT")
  file_details.make_hard_link("old/Report B.txt", "old/REPORT~2.TXT")
  file_details.make_hard_link("old/Report C.txt", "old/REPORT~1.TXT")
  expect look_all_up() == [
    Unconfirmed { path: "old/Report A.txt", alias: "REPORT~1.TXT", opens: :another_file },
    Unconfirmed { path: "old/Report C.txt", alias: "REPORT~3.TXT", opens: :nothing },
  ]
}

test "a lookup that fails isn't taken to have found nothing" {
  for path in paths { Fs.files[path] = [] }
  Fs.denied = ["old/REPORT~2.TXT"]
  expect look_all_up() fails io.Error { reason: :denied, .. }
}
