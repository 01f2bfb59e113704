// The survey's report, as text and as JSON.
import json
import server/scenarios { CommandResult, main_host, run_command, write_file }
import ../draw
import ../findings { Verdict }
import ../main { at_risk, inputs, outcome, root, with_rival_folders, with_trade, with_world }
import ../survey { Survey }
import ../worlds

const folders_text = """
  FOLDER .
    Competing names:
      Price Levels: was PRICEL~1, expected PRICEL~1
      Price Lists: was PRICEL~2, expected PRICEL~2
    Create in this order:
      1. Price Levels -> PRICEL~1
      2. Trade ledger.dbf -> TRADEL~1.DBF
      3. Price Lists -> PRICEL~2

  FOLDER Price Lists
    Competing names:
      Coffee 2019.dbf: was COFFEE~3.DBF, expected COFFEE~1.DBF
      Coffee 2020.dbf: was COFFEE~1.DBF, expected COFFEE~2.DBF
    Create in this order:
      1. Coffee 2020.dbf -> COFFEE~1.DBF
      2. placeholder: COFFEE~2.DBF
      3. Coffee 2019.dbf -> COFFEE~3.DBF
      Then delete the placeholders.
  """

test "the report has each folder's competing names and its order" with scenarios {
  with_rival_folders(() => {
    expect run_command("{inputs} trade") == CommandResult {
      stdout: "Settings files read: 0\nReferences: 0\nFolders at risk: 2\n\n{folders_text}\n",
    }
  })
}

test "a file that could overwrite another is a danger, and leaves no order" with scenarios {
  with_rival_folders(() => {
    write_file("trade/TRADEL~1.DBF", "")
    run = run_command("{inputs} trade")
    expect run.exit_code == 1
    expect run.stdout.contains(
      "TRADEL~1.DBF: no recorded alias, expected to clash\n      its name may"
    )
    expect run.stdout.contains(
      "No order gives every alias back:\n    TRADEL~1.DBF belonged to another"
    )
  })
}

test "the report says which name clashes, and whose alias it was" with scenarios {
  printed = """
    Settings files read: 0
    References: 0
    Folders at risk: 1

    FOLDER .
      Competing names:
        Trade ledger.txt: was TRADEL~1.TXT, expected TRADEL~1.TXT
        TRADEL~1.TXT: no recorded alias, expected to clash
          its name may be in use when it's copied, so one file could overwrite another
      No order gives every alias back:
        TRADEL~1.TXT belonged to another file, and TRADEL~1.TXT now has that name
    """

  files = [("trade/Trade ledger.txt", ""), ("trade/TRADEL~1.TXT", "")]
  with_trade("Trade ledger.txt,TRADEL~1.TXT", files, () => {
    expect run_command("{inputs} trade") == outcome(1, printed)
  })
}

const settings = """
  ledger=D:\\TRADE\\TRADEL~1.DBF
  windows=C:\\PROGRA~1
  tea=PRICEL~1\\tea.dbf
  old=D:\\TRADE\\PRICEL~2\\COFFEE~3.DBF
  lists=%TRADE%\\PRICEL~2
  new=D:\\TRADE\\PRICEL~2\\COFFEE~1.DBF
  """

const references_text = """
  Settings files read: 1
  References: 6
    could reach the wrong file: 2
    could fail: 2
    not judged: 1
    safe: 1
  Folders at risk: 2

  COULD REACH THE WRONG FILE
    app.ini:6: D:\\TRADE\\PRICEL~2\\COFFEE~1.DBF
      meant Price Lists/Coffee 2020.dbf
      expected to open Price Lists/Coffee 2019.dbf
    app.ini:5: \\PRICEL~2
      meant Price Lists
      expected to hold, but in another order could open Price Levels
      its folder is a guess

  COULD FAIL
    app.ini:4: D:\\TRADE\\PRICEL~2\\COFFEE~3.DBF
      meant Price Lists/Coffee 2019.dbf
      expected to open nothing
    app.ini:3: PRICEL~1\\tea.dbf
      meant Price Levels/tea.dbf
      expected to hold, but in another order could open nothing

  NOT JUDGED
    app.ini:2: C:\\PROGRA~1
      its alias isn't below any --root

  SAFE
    app.ini:1: D:\\TRADE\\TRADEL~1.DBF
      meant Trade ledger.dbf

  FOLDER .
    Competing names:
      Price Levels: was PRICEL~1, expected PRICEL~1
        mentioned in app.ini
  """

test "references are ranked, whatever order they were written in" with scenarios {
  with_rival_folders(() => {
    write_file("trade/app.ini", settings)
    run = run_command("{inputs} --root D:/TRADE trade")
    expect run.exit_code == 1
    expect run.stdout.first_bytes(references_text.size) == references_text
  })
}

test "a table for another tree doesn't pass unnoticed" with scenarios {
  with_rival_folders(() => {
    write_file("other/readme.txt", "")
    expect run_command("{inputs} other").stdout.ends_with(
      "IN THE TABLE BUT NOT IN THE TREE\n  Price Levels\n  Price Lists\n  Trade ledger.dbf\n"
    )
  })
}

test "JSON has the verdicts and the orders" with scenarios {
  with_rival_folders(() => {
    write_file("trade/app.ini", "old=PRICEL~2/COFFEE~3.DBF")
    run = run_command("{inputs} --json trade")
    expect run.exit_code == 1

    printed = json.parse(run.stdout)
    expect printed.at("references").item(0).at("judgement").json()
      == `{"verdict":"failure","expected":"failure","meant":"Price Lists/Coffee 2019.dbf"}`
    expect printed.at("folders").item(1).at("proposal").json()
      == `{"order":[{"create":["Coffee 2020.dbf","COFFEE~1.DBF"]},{"placeholder":"COFFEE~2.DBF"},`
        + `{"create":["Coffee 2019.dbf","COFFEE~3.DBF"]}]}`
  })
}

// The copy has to skip COFFEE~2.TXT to give these aliases back. The table also has these rows.
fn with_two_coffees(rows: Str, scene: fn()) {
  files = [
    ("trade/Coffee 2019.txt", ""),
    ("trade/Coffee 2020.txt", ""),
    ("trade/app.ini", `last=D:\TRADE\COFFEE~3.TXT`),
  ]

  with_trade("Coffee 2019.txt,COFFEE~3.TXT\nCoffee 2020.txt,COFFEE~1.TXT\n{rows}", files, scene)
}

test "JSON has a folder's competing names beside its order" with scenarios {
  printed = `{"settings_files_read":1,"references":[{"file":"app.ini","line":1,`
    + `"text":"D:\\TRADE\\COFFEE~3.TXT","judgement":{"verdict":"failure","expected":"failure",`
    + `"meant":"Coffee 2019.txt"}}],"not_surveyed":[],"gone":[],"folders":[{"path":".","groups":[[`
    + `{"name":"Coffee 2019.txt","recorded_alias":"COFFEE~3.TXT",`
    + `"expected":{"aliased":"COFFEE~1.TXT"},"may_clash":false,"mentioned_in":["app.ini"]},`
    + `{"name":"Coffee 2020.txt","recorded_alias":"COFFEE~1.TXT",`
    + `"expected":{"aliased":"COFFEE~2.TXT"},"may_clash":false,"mentioned_in":[]}]],`
    + `"proposal":{"order":[{"create":["app.ini",null]},`
    + `{"create":["Coffee 2020.txt","COFFEE~1.TXT"]},{"placeholder":"COFFEE~2.TXT"},`
    + `{"create":["Coffee 2019.txt","COFFEE~3.TXT"]}]}}]}`

  with_two_coffees("", () => {
    expect run_command("{inputs} {root} --json trade") == outcome(1, printed)
  })
}

test "a copy's JSON has what was lost, not confirmed or already there" with scenarios {
  printed = `{"entries_copied":4,"aliases_given_back":2,"confirmed_on_the_disk":0,`
    + `"settings_files_read":1,"references":[{"file":"app.ini","line":1,`
    + `"text":"D:\\TRADE\\COFFEE~3.TXT","judgement":{"verdict":"safe","expected":"right_file",`
    + `"meant":"Coffee 2019.txt"}}],"not_surveyed":[],"gone":[],"not_copied":[],`
    + `"aliases_lost":[{"path":"Coffee 2016.txt","alias":"CO3F2A~1.TXT"}],`
    + `"not_confirmed":[{"path":"Coffee 2019.txt","alias":"COFFEE~3.TXT","opens":"nothing"},`
    + `{"path":"Coffee 2020.txt","alias":"COFFEE~1.TXT","opens":"nothing"}],`
    + `"disk_shows_no_aliases":true,"already_there":["lost+found"]}`

  with_two_coffees("Coffee 2016.txt,CO3F2A~1.TXT", () => {
    write_file("trade/Coffee 2016.txt", "")
    write_file("disk/lost+found/#12", "")
    expect run_command("{inputs} {root} --json --copy-to disk trade") == outcome(3, printed)
  })
}

table heading(verdict: Verdict) -> Str {
  :wrong_file => "COULD REACH THE WRONG FILE"
  :failure    => "COULD FAIL"
  :not_judged => "NOT JUDGED"
  :safe       => "SAFE"
}

// Returns each of the report's lines that's indented so far, after the heading that it's under.
fn lines_at(depth: Size, printed: Str) -> List<Text> {
  var lines = List<Text>(), title = ""
  for line in printed.lines() {
    indent = line.skip(0, " ")
    if indent == 0 { title = Text(line) }
    if indent == 2 * depth { lines.push("{title}: {line[indent..]}") }
  }

  lines
}

fn is_step(line: Str) -> Bool {
  line.cut_text(": ").1 is some(rest) and rest.cut_text(". ").0.to_u64() is not none
}

test "the printed report has the same verdicts, gaps and orders as the JSON" (_seed: u8)
    with scenarios {
  world = worlds.any_world()
  references = world.any_references()
  denied = world.folders()[1..].map(id => "tree/{world.path(id)}").filter(_ => draw.one_in(6))
  with_world(world, references, () => {
    main_host().edit_disk(disk => disk.denied = denied)
    printed = run_command("{inputs} tree")
    as_json = run_command("{inputs} --json tree")
    survey = json.decode<Survey>(as_json.stdout)
    expect printed.exit_code == as_json.exit_code
    expect survey.references.map(found => Int(found.judgement.verdict)).is_sorted()

    listed = survey.references.map(
      found => "{heading(found.judgement.verdict)}: {found.file}:{found.line}: {found.text}"
    ) + survey.not_surveyed.map(gap => "NOT SURVEYED: {gap.path}: {gap.reason}")
    expect lines_at(1, printed.stdout.cut_text("\n\n").1 else "")
        .filter(line => not line.starts_with("FOLDER ") and not line.starts_with("IN THE TABLE "))
      == listed

    var steps = List<Text>()
    for folder in at_risk(survey) {
      :order(order) = folder.proposal else continue
      for at, step in order {
        steps.push(
          "FOLDER {folder.path}: {at + 1}. " + match step {
            :create(name, alias) => if alias is some(given) { "{name} -> {given}" } else { name }
            :placeholder(name) => "placeholder: {name}"
          }
        )
      }
    }

    expect lines_at(2, printed.stdout).filter(is_step) == steps
  })
}
