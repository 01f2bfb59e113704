// Copies that are refused, at the start or once the destination has changed.
import file_details
import io
import json
import sim
import server/scenarios { CommandResult, main_host, run_command, write_file }
import ../copy_survey { CopySurvey }
import ../main {
  copy_trade, expect_refused, inputs, refusal, root, whole_disk, with_price_lists, with_trade,
}

test "a copy to the wrong place is refused, and writes nothing" with scenarios {
  (path, reason) = each(
    ("trade/bin/new", "is the tree, or is inside the tree"),
    ("trade", "is the tree, or is inside the tree"),
    ("rule.json", "isn't a folder"),
    ("full", "isn't empty"),
    ("nowhere/new", "can't be made, since its parent folder doesn't exist"),
  )

  with_price_lists(() => {
    write_file("full/file", "")
    expect_refused("{inputs} {root} --copy-to {path} trade", "{path} {reason}")
  })
}

test "a tree with names that differ only in case isn't copied" with scenarios {
  files = [
    ("trade/Report main.txt", "x\n"),
    ("trade/old/Notes.txt", "a\n"),
    ("trade/old/NOTES.TXT", "b\n"),
  ]
  with_trade("Report main.txt,REPORT~1.TXT", files, () => {
    expect_refused(copy_trade, "old/NOTES.TXT and old/Notes.txt differ only in case")
  })
}

test "a tree with a folder that can't be listed isn't copied" with scenarios {
  with_price_lists(() => {
    main_host().edit_disk(disk => disk.denied = ["trade/bin"])
    expect run_command(copy_trade) == refusal("trade/bin can't be listed: access is denied")
    expect not main_host().edit_disk(disk => disk.is_folder("new"))
  })
}

test "a wrong argument, table or rule stops a copy before it writes" with scenarios {
  with_price_lists(() => {
    expect_refused("{copy_trade} lost.ini", "lost.ini: no such file or folder")
    write_file("aliases.csv", "path,alias\na b,AB~1\na b,AB~2\n")
    expect_refused(copy_trade, "aliases.csv:3: a b already has the alias AB~1")
    write_file("rule.json", `{"first_number": 5, "last_number": 4}`)
    expect_refused(copy_trade, "rule.json: first_number is above last_number")
  })
}

// Runs the copy, and makes a change just before one of its file operations. Returns none for the
// change if the copy has fewer.
fn copy_with_change<T: Owned>(operation: Int, change: concurrent fn() -> T) -> (CommandResult, T?) {
  arguments = "{inputs} --json --copy-to new trade last.ini"
  sim.pause_at_file_operation(operation, 1m, () => run_command(arguments), _ => change())
}

fn with_settings_files(scene: fn()) {
  files = [("trade/bin/a.ini", ""), ("last.ini", ""), ("other/b.txt", "")]
  with_trade("", files, scene)
}

fn paths_in_destination() -> List<Text> {
  whole_disk().map(entry => entry.0).filter(path => path.starts_with("new/"))
}

const most_operations = 130

test "of two copies into one destination, one is refused, whenever the second starts"
    with scenarios {
  with_settings_files(() => {
    if each(false, true) { main_host().edit_disk(disk => disk.folders["new"] = true) }
    operation = each(1..=most_operations)
    (first, other) = copy_with_change(operation, () => run_command("{inputs} --copy-to new other"))
    if operation == most_operations { expect other is none }

    second = other else return
    expect [first.exit_code, second.exit_code].sorted() == [0, 2]
    expect paths_in_destination()
      == if first.exit_code == 0 { ["new/bin", "new/bin/a.ini"] } else { ["new/b.txt"] }
  })
}

type Change = file_inside | link_into_tree | broken_link | file | system_folder | no_system_folder

fn Change.make(self) {
  main_host().run_function(() => {
    {
      if self is :link_into_tree | :broken_link | :file { io.remove_tree("new") }
      match self {
        :file_inside => io.make_folders("new/mine")
        :link_into_tree => file_details.make_symlink("trade/empty", "new")
        :broken_link => file_details.make_symlink("nowhere", "new")
        :file => io.save("new", "mine")
        :system_folder => io.make_folders("new/System Volume Information")
        :no_system_folder => io.remove_tree("new/lost+found")
      }
    } catch e {
      panic("{e}")
    }
  })
}

test "however the destination changes during the survey, the copy is refused and writes nothing"
    with scenarios {
  with_settings_files(() => {
    change = each(Change.all)
    main_host().edit_disk(disk => disk.folders["trade/empty"] = true)
    if change is :no_system_folder or each(false, true) {
      main_host().edit_disk(disk => disk.folders["new/lost+found"] = true)
    }

    before = whole_disk()
    (run, changed) = copy_with_change(each(1..=most_operations), () => {
      if whole_disk() != before { return none }  // The writing has begun.
      change.make()
      write_file("last.ini", "x=LATE~1")
      some(whole_disk())
    })

    some(some(after)) = changed else return
    if run.exit_code == 2 {
      expect run.stdout == "" and whole_disk() == after
      return
    }

    // The report shows the late reference if the change came before the survey's end. The copy can
    // then only go on if it was planned for the system's folders as they are now.
    copied = json.decode<CopySurvey>(run.stdout)
    if copied.survey.value.references.is_empty() { return }
    expect change is :system_folder | :no_system_folder
    expect copied.already_there
      == after.filter_map(entry => entry.0.strip_prefix("new/").map(name => Text(name))).sorted()
  })
}
