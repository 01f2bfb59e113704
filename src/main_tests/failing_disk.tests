// Copies on a disk that fails.
import server/scenarios { CommandResult, main_host, read_file, run_command, write_file }
import ../main { copy_trade, refusal, whole_disk, with_price_lists }

test "a file that can't be read leaves the copy incomplete" with scenarios {
  with_price_lists(() => {
    main_host().edit_disk(disk => disk.denied = ["trade/Price Lists/Coffee 2019.txt"])
    expect run_command(copy_trade)
      == refusal("the copy is incomplete: trade/Price Lists/Coffee 2019.txt: access is denied")
    expect read_file("new/Price Lists/COFFEE~2.TXT") is none
  })
}

// Runs the copy once for each of its changes to the disk, with that one failing, and then with none
// failing. Also returns whether one did.
fn copy_with_each_failure() -> (CommandResult, Bool) {
  changes_that_pass = each(0..40)
  main_host().edit_disk(disk => disk.failing_changes = [changes_that_pass])
  run = run_command(copy_trade)
  has_failed = main_host().edit_disk(disk => disk.failing_changes.is_empty())

  // The range has to take in every change that a copy makes.
  if changes_that_pass is 0 | 39 { expect has_failed == (changes_that_pass == 0) }

  expect run.exit_code == if has_failed { 2 } else { 3 }
  (run, has_failed)
}

test "whichever change fails, the copy says so, and touches nothing else" with scenarios {
  with_price_lists(() => {
    before = whole_disk()
    (run, has_failed) = copy_with_each_failure()
    expect whole_disk().filter(entry => not entry.0.starts_with("new")) == before
    if has_failed {
      expect run.stdout == "" and run.stderr.contains("shortnames: the copy is incomplete: new")
    }

    // A placeholder is only left if deleting it is what failed.
    placeholder = "new/Price Lists/COFFEE~2.TXT"
    expect read_file(placeholder) is none or run.stderr.contains("incomplete: {placeholder}: ")
  })
}

test "whichever change fails, the folders that were already there stay as they were"
    with scenarios {
  with_price_lists(() => {
    write_file("new/lost+found/#12", "x\n")
    before = whole_disk().filter(entry => entry.0.starts_with("new/"))
    _ = copy_with_each_failure()
    expect whole_disk().filter(entry => entry.0.starts_with("new/lost+found")) == before
  })
}

test "whatever goes wrong, a copy that's reported is whole, even after a power cut" with scenarios {
  with_price_lists(() => {
    originals = whole_disk().filter(entry => entry.0.starts_with("trade"))
    var exit_code = 0
    simulate(() => exit_code = run_command(copy_trade).exit_code)
    if exit_code is not 0 | 1 | 3 { return }

    scenarios.power_loss()
    expect whole_disk().filter(entry => entry.0.starts_with("new"))
      == originals.map(((path, contents)) => ("new{path.trim_prefix("trade")}", contents))
  })
}
