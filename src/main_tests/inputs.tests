// Which inputs are refused, which files are read, and what happens if one can't be.
import json
import sim
import server/scenarios { main_host, run_command, write_file }
import ../draw
import ../main {
  at_risk, inputs, outcome, refusal, root, swapped_prices_text, with_rival_folders,
  with_swapped_prices, with_trade, with_world,
}
import ../model
import ../survey { Survey }
import ../worlds { World }

test "bad input is refused" with scenarios {
  with_rival_folders(() => {
    expect run_command("{inputs} nowhere") == refusal("nowhere: no such file or folder")
    expect run_command("{inputs} rule.json").exit_code == 2
    expect run_command("trade").exit_code == 2

    write_file("aliases.csv", "path,alias\na b,AB~1\na b,AB~2\n")
    expect run_command("{inputs} trade") == refusal("aliases.csv:3: a b already has the alias AB~1")

    write_file("aliases.csv", "path,alias\nReport A.txt,REPORT~1.TXT\nReport B.txt,report~1.txt\n")
    expect run_command("{inputs} {root} trade")
      == refusal("aliases.csv:3: report~1.txt already belongs to Report A.txt")

    write_file("rule.json", `{"first_number": 5, "last_number": 4}`)
    expect run_command("{inputs} trade") == refusal("rule.json: first_number is above last_number")

    write_file("rule.json", each(`{"leters": 5}`, `{"letters": -1}`, ""))
    expect run_command("{inputs} trade").stderr.starts_with("shortnames: rule.json: ")
  })
}

test "other files are read on request" with scenarios {
  with_rival_folders(() => {
    write_file("trade/menu.prg", "USE COFFEE~1.DBF")
    write_file("win.ini", "load=TRADEL~1.DBF")
    expect run_command("{inputs} trade").exit_code == 0
    expect run_command("{inputs} --settings '*.PRG' trade").exit_code == 1
    expect run_command("{inputs} trade win.ini").stdout
      .contains("SAFE\n  win.ini:1: TRADEL~1.DBF\n")
    expect run_command("{inputs} trade lost.ini") == refusal("lost.ini: no such file or folder")
  })
}

test "each kind of file that README.md lists is read" with scenarios {
  extensions = """
    bat cfg cmd cnf conf config dsn env inf ini json properties ps1 reg toml udl vbs xml yaml yml
    """.words()
    .list()

  with_rival_folders(() => {
    for extension in extensions { write_file("trade/a.{extension}", "COFFEE~1.DBF") }
    survey = json.decode<Survey>(run_command("{inputs} --json trade").stdout)
    expect survey.references.map(found => found.file) == extensions.map(text => "a.{text}")
  })
}

test "a pattern that matches no file's name is listed once as not surveyed" with scenarios {
  printed = """
    Settings files read: 0
    References: 0
    Not surveyed: 3
    Folders at risk: 1

    NOT SURVEYED
      --settings .prg: no file's name matches it
      --settings bin: no file's name matches it
      --settings bin/*.prg: no file's name matches it

    {swapped_prices_text}
    """

  with_swapped_prices(() => {
    write_file("trade/bin/menu.prg", `use D:\TRADE\PRICEL~1\REPORT~1.TXT`)
    patterns = "--settings 'bin/*.prg' --settings .prg --settings bin --settings .prg"
    expect run_command("{inputs} {root} {patterns} trade") == outcome(3, printed)
  })
}

test "JSON has a pattern that matches nothing, and a partly written alias" with scenarios {
  printed =
    `{"settings_files_read":1,"references":[{"file":"menu.PRG","line":1,"text":"TRADEL~?.TXT",`
      + `"judgement":{"verdict":"not_judged","expected":"unknown","doubt":"partly_written"}}],`
      + `"not_surveyed":[{"path":"--settings *.bas","reason":"no file's name matches it"}],`
      + `"gone":[],"folders":[]}`

  with_trade(
    "Trade ledger.txt,TRADEL~1.TXT",
    [("trade/Trade ledger.txt", ""), ("trade/menu.PRG", "use TRADEL~?.TXT")],
    () => {
      patterns = "--settings '*.prg' --settings 'menu.*' --settings '*.bas'"
      expect run_command("{inputs} {root} --json {patterns} trade") == outcome(3, printed)
    },
  )
}

test "just the patterns that no file in the tree matches are listed" (_seed: u8) with scenarios {
  world = worlds.any_world()
  names = world.entries[1..].map(entry => entry.name) + ["other.prg"]
  patterns = List.filled_by(
    1 + Sim.below(4),
    _ => draw.text(["", "", "*", "tree/"]) + draw.in_any_case(sim.one_of(names)),
  )

  files = world.entries.filter(entry => not entry.is_folder and entry.history is not :gone)
  unmatched = patterns.filter(pattern => not files.any(file => {
    (name, wanted) = (model.upper(file.name), model.upper(pattern))
    if wanted.strip_prefix("*") is some(ending) { name.ends_with(ending) } else { name == wanted }
  }))

  with_world(world, [], () => {
    write_file("other.prg", "")
    options = patterns.map(pattern => "--settings='{pattern}'").join(" ")
    run = run_command("{inputs} {options} --json tree other.prg")
    expect json.decode<Survey>(run.stdout).not_surveyed.map(gap => gap.path)
      == Set.of(unmatched.map(pattern => "--settings {pattern}")).keys().sorted()
    expect unmatched.is_empty() or run.exit_code != 0
  })
}

test "a folder that can't be read makes the survey incomplete" with scenarios {
  with_rival_folders(() => {
    main_host().edit_disk(disk => disk.denied = ["trade/Price Lists"])
    run = run_command("{inputs} trade")
    expect run.exit_code == 3
    expect run.stdout.contains("NOT SURVEYED\n  Price Lists: access is denied\n")
    expect not run.stdout.contains("FOLDER Price Lists")
  })
}

test "a settings file that can't be read or judged is never all clear" with scenarios {
  with_rival_folders(() => {
    write_file("trade/app.ini", "x=UNKNOW~1")
    expect run_command("{inputs} trade").exit_code == 3

    main_host().edit_disk(disk => disk.denied = ["trade/app.ini"])
    run = run_command("{inputs} trade")
    expect run.exit_code == 3 and run.stdout.contains("NOT SURVEYED\n  app.ini: access is denied\n")
  })
}

fn inside(world: World, folder: Size, name: Str) -> Text {
  if folder == 0 { "tree/{name}" } else { "tree/{world.path(folder)}/{name}" }
}

fn is_below_any(path: Str, folders: [Text]) -> Bool {
  folders.any(folder => path.starts_with("{folder}/"))
}

test "whichever parts can't be read, just those are listed, and the rest is surveyed" (_seed: u8)
    with scenarios {
  world = worlds.any_world()
  others = world.folders()
    .flat_map(id => [inside(world, id, "RUN.bat"), inside(world, id, "menu.prg")])
    .filter(_ => draw.one_in(2))
  files = others + [inside(world, world.home, worlds.settings_name)]
  denied =
    (world.folders()[1..].map(id => "tree/{world.path(id)}") + files).filter(_ => draw.one_in(4))
  with_world(world, [], () => {
    for path in files { write_file(path, "x=Q{world.rule.marker}1") }
    main_host().edit_disk(disk => disk.denied = denied)
    run = run_command("{inputs} --settings '*.prg' --json tree")
    survey = json.decode<Survey>(run.stdout)

    has_program = files.any(path => path.ends_with(".prg") and not is_below_any(path, denied))
    unmatched: List<Text> = if has_program { [] } else { ["--settings *.prg"] }
    unread = denied.filter(path => not is_below_any(path, denied))
    expect survey.not_surveyed.map(gap => gap.path)
      == (unread.map(path => Text(path.trim_prefix("tree/"))) + unmatched).sorted()
    readable = files.filter(path => not denied.has(path) and not is_below_any(path, denied))
    expect survey.references.map(finding => "tree/{finding.file}").sorted() == readable.sorted()
    expect survey.settings_files_read == readable.size
    may_lose_a_file = at_risk(survey).any(folder => folder.may_lose_a_file())
    expect run.exit_code == if may_lose_a_file { 1 } else { 3 }
  })
}

test "a disk that fails as it's read never hides a danger" with scenarios {
  with_rival_folders(() => {
    write_file("trade/Price Lists/app.ini", "old=COFFEE~3.DBF")
    simulate(only: [:error], () => {
      run = run_command("{inputs} --json trade")
      if run.exit_code == 2 {
        complaint = if run.stdout == "" { "" } else { "the report is incomplete: " }
        expect run.stderr.starts_with("shortnames: {complaint}")
        return
      }

      survey = json.decode<Survey>(run.stdout)
      if survey.not_surveyed.any(gap => gap.path is "Price Lists" | "Price Lists/app.ini") {
        expect run.exit_code == 3
      } else {
        expect run.exit_code == 1 and survey.references.map(found => found.text) == ["COFFEE~3.DBF"]
      }
    })
  })
}
