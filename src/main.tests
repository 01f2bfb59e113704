// These tests run the real main on a simulated machine.
import server/scenarios { CommandResult, main_host, run_command, write_file }

const aliases = """
  path,alias
  Price Lists,PRICEL~2
  Price Levels,PRICEL~1
  Price Lists\\Coffee 2019.dbf,COFFEE~3.DBF
  Price Lists\\Coffee 2020.dbf,COFFEE~1.DBF
  Trade ledger.dbf,TRADEL~1.DBF
  """

const inputs = "--rule rule.json --table aliases.csv"

fn with_tree(scene: fn()) {
  scenarios.run(
    main,
    autostart: false,
    files: [
      ("rule.json", "\{}"),
      ("aliases.csv", aliases),
      ("tree/Price Lists/Coffee 2019.dbf", ""),
      ("tree/Price Lists/Coffee 2020.dbf", ""),
      ("tree/Price Levels/tea.dbf", ""),
      ("tree/Trade ledger.dbf", ""),
    ],
    scene,
  )
}

const folders_text = """
  FOLDER .
    Competing names:
      Price Levels: was PRICEL~1, expected PRICEL~1
      Price Lists: was PRICEL~2, expected PRICEL~2
    Create in this order:
      1. Price Levels -> PRICEL~1
      2. Trade ledger.dbf -> TRADEL~1.DBF
      3. Price Lists -> PRICEL~2

  FOLDER Price Lists
    Competing names:
      Coffee 2019.dbf: was COFFEE~3.DBF, expected COFFEE~1.DBF
      Coffee 2020.dbf: was COFFEE~1.DBF, expected COFFEE~2.DBF
    Create in this order:
      1. Coffee 2020.dbf -> COFFEE~1.DBF
      2. placeholder: COFFEE~2.DBF
      3. Coffee 2019.dbf -> COFFEE~3.DBF
      Then delete the 1 placeholder.
  """

test "the report has each folder's competing names and its order" with scenarios {
  with_tree(() => {
    expect run_command("{inputs} tree")
      == CommandResult { stdout: "Folders at risk: 2\n\n{folders_text}\n" }
  })
}

test "a file that could overwrite another is a danger, and leaves no order" with scenarios {
  with_tree(() => {
    write_file("tree/TRADEL~1.DBF", "")
    run = run_command("{inputs} tree")
    expect run.exit_code == 1
    expect run.stdout.contains(
      "TRADEL~1.DBF: no recorded alias, expected to clash\n      its name may"
    )
    expect run.stdout.contains(
      "No order gives every alias back:\n    TRADEL~1.DBF belonged to another"
    )
  })
}

test "a folder that can't be read makes the survey incomplete" with scenarios {
  with_tree(() => {
    main_host().edit_disk(disk => disk.denied = ["tree/Price Lists"])
    run = run_command("{inputs} tree")
    expect run.exit_code == 3
    expect run.stdout.contains("NOT SURVEYED\n  Price Lists: access is denied\n")
    expect not run.stdout.contains("FOLDER Price Lists")
  })
}

fn refusal(message: Str) -> CommandResult {
  CommandResult { exit_code: 2, stderr: "shortnames: {message}\n" }
}

test "bad input is refused" with scenarios {
  with_tree(() => {
    expect run_command("{inputs} nowhere") == refusal("nowhere: no such file or folder")
    expect run_command("{inputs} rule.json").exit_code == 2
    expect run_command("tree").exit_code == 2

    write_file("aliases.csv", "path,alias\na b,AB~1\na b,AB~2\n")
    expect run_command("{inputs} tree") == refusal("aliases.csv:3: a b already has the alias AB~1")

    write_file("rule.json", `{"first_number": 5, "last_number": 4}`)
    expect run_command("{inputs} tree") == refusal("rule.json: first_number is above last_number")

    write_file("rule.json", each(`{"leters": 5}`, `{"letters": -1}`, ""))
    expect run_command("{inputs} tree").stderr.starts_with("shortnames: rule.json: ")
  })
}
