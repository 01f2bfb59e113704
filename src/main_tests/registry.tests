// Exported registries, whose strings may be in hex.
import json
import sim
import server/scenarios { run_command, write_file }
import ../draw
import ../findings { Verdict }
import ../main {
  inputs, outcome, root, with_swapped_reports, with_trade, with_two_reports, with_world,
}
import ../samples { Width, widened }
import ../survey { Survey }
import ../worlds

test "a path that the registry exports in hex is found" with scenarios {
  exported = """
    Windows Registry Editor Version 5.00

    [HKEY_CURRENT_USER\\Software\\Trade]
    "Report"=hex(2):25,00,42,00,25,00,5c,00,52,00,45,00,50,00,4f,00,52,00,54,00,7e,\\
      00,31,00,2e,00,54,00,58,00,54,00,00,00
    "Other"="REPORT~1.TXT"
    """

  with_two_reports(() => {
    write_file("old.reg", widened("\u{feff}{exported.replace("\n", "\r\n")}", :utf16_le))
    survey = json.decode<Survey>(run_command("{inputs} --json trade old.reg").stdout)
    expect survey.references.map(
      found => "{found.line} {found.text} {found.judgement.verdict.name}"
    ) == [`4 \REPORT~1.TXT wrong_file`, "6 REPORT~1.TXT wrong_file"]
  })
}

const old_export = """
  REGEDIT4

  [HKEY_CURRENT_USER\\A]
  "p"=hex(2):44,3a,5c,54,52,41,44,45,5c,52,45,50,4f,52,54,7e,32,2e,54,58,54,00


  """

const new_export = """
  Windows Registry Editor Version 5.00

  [HKEY_CURRENT_USER\\B]
  "p"=hex(2):44,00,3a,00,5c,00,54,00,52,00,41,00,44,00,45,00,5c,00,52,00,45,00,50,00,4f,00,52,00,54,00,7e,00,31,00,2e,00,54,00,58,00,54,00,00,00


  """

test "each of the exports that are joined in a file is read as if it stood alone" with scenarios {
  printed = """
    Settings files read: 1
    References: 3
      could reach the wrong file: 3
    Folders at risk: 1

    COULD REACH THE WRONG FILE
      a.reg:4: D:\\TRADE\\REPORT~2.TXT
        meant Report 2020.txt
        expected to open Report 2021.txt
      a.reg:9: D:\\TRADE\\REPORT~1.TXT
        meant Report 2021.txt
        expected to open Report 2020.txt
      a.reg:14: D:\\TRADE\\REPORT~2.TXT
        meant Report 2020.txt
        expected to open Report 2021.txt

    FOLDER .
      Competing names:
        Report 2020.txt: was REPORT~2.TXT, expected REPORT~1.TXT
          mentioned in a.reg
        Report 2021.txt: was REPORT~1.TXT, expected REPORT~2.TXT
          mentioned in a.reg
      Create in this order:
        1. a.reg
        2. Report 2021.txt -> REPORT~1.TXT
        3. Report 2020.txt -> REPORT~2.TXT
    """

  with_swapped_reports("", () => {
    write_file("trade/a.reg", (old_export + new_export + old_export).replace("\n", "\r\n"))
    expect run_command("{inputs} {root} trade") == outcome(1, printed)
  })
}

test "a comment above an export doesn't hide its paths" with scenarios {
  printed = """
    Settings files read: 1
    References: 1
      could reach the wrong file: 1
    Folders at risk: 1

    COULD REACH THE WRONG FILE
      a.reg:5: D:\\TRADE\\REPORT~1.TXT
        meant Report 2021.txt
        expected to open Report 2020.txt

    FOLDER .
      Competing names:
        Report 2020.txt: was REPORT~2.TXT, expected REPORT~1.TXT
        Report 2021.txt: was REPORT~1.TXT, expected REPORT~2.TXT
          mentioned in a.reg
      Create in this order:
        1. a.reg
        2. Report 2021.txt -> REPORT~1.TXT
        3. Report 2020.txt -> REPORT~2.TXT
    """

  with_swapped_reports("", () => {
    text = "; from the old server\n{old_export.replace("7e,32", "7e,31")}"
    write_file("trade/a.reg", text.replace("\n", "\r\n"))
    expect run_command("{inputs} {root} trade") == outcome(1, printed)
  })
}

test "an export whose hex is cut short, or is in another encoding, isn't surveyed" with scenarios {
  with_swapped_reports("", () => {
    write_file(
      "trade/a.reg",
      each(
        concat([new_export.trim_end().trim_suffix("0")]),
        concat([new_export.trim_end(), " ; note"]),
        concat(["REGEDIT4\r\n", widened("\u{feff}{new_export}", :utf16_le)]),
      ),
    )

    run = run_command("{inputs} {root} trade")
    expect run.exit_code == 3 and run.stdout.contains("NOT SURVEYED\n  a.reg: ")
  })
}

test "the report tells a broken string from one that lacks its header" with scenarios {
  printed = """
    Settings files read: 2
    References: 0
    Not surveyed: 2
    Folders at risk: 0

    NOT SURVEYED
      cut.reg: it has a registry string in hex that couldn't be read
      headless.reg: it may have an alias in an encoding that wasn't recognized
    """

  key = "[HKEY_CURRENT_USER\\A]\r\n"
  value = `"p"=hex(2):44,3a,5c,54,52,41,44,45,5c,54,52,41,44,45,4c,7e,31,2e,54,58,54`
  with_trade("Trade ledger.txt,TRADEL~1.TXT", [("trade/Trade ledger.txt", "")], () => {
    write_file("trade/cut.reg", "REGEDIT4\r\n\r\n{key}{value},0\r\n")
    write_file("trade/headless.reg", "{key}{value},00\r\n")
    expect run_command("{inputs} {root} trade") == outcome(3, printed)
  })
}

// Writes a value as the registry editor does, over several lines if it's long.
fn hex_value(strings: [Text], is_wide: Bool) -> Text {
  is_list = strings.size > 1 or draw.one_in(2)
  text = strings.map(string => "{string}\0").join("") + if is_list { "\0" } else { "" }
  bytes = if is_wide { widened(text, :utf16_le) } else { copy text.bytes }
  rows = bytes.map(byte => byte.hex(2)).chunks(1 + Sim.below(30)).map(row => row.join(","))
  "\"File\"=hex({if is_list { 7 } else { 2 }}):{rows.join(",\\\r\n  ")}\r\n"
}

test "registry values in hex are judged as they would be in plain text" (is_wide: Bool)
    with scenarios {
  world = worlds.any_world()
  lines = List.filled_by(4, _ => world.any_reference()).filter_map(reference => reference?.line)
  header = if is_wide { "Windows Registry Editor Version 5.00" } else { "REGEDIT4" }
  count = 1 + Sim.below(2)
  values = lines.chunks(count).map(strings => hex_value(strings, is_wide))
  with_world(world, [], () => {
    write_file("plain.txt", lines.chunks(count).map(strings => strings.join("\t")).join("\n"))
    write_file("hex.reg", "{header}\r\n{values.join("")}")
    run = run_command("{inputs} {worlds.roots} --json tree plain.txt hex.reg")
    found = json.decode<Survey>(run.stdout).references
    expect found.filter(one => one.file == "hex.reg").map(one => (one.text, one.judgement))
      == found.filter(one => one.file == "plain.txt").map(one => (one.text, one.judgement))
  })
}

const endangered_path = `D:\TRADE\REPORT~1.TXT`

// Draws one export, whose only string in hex has this path.
fn any_export(path: Str) -> Text {
  is_wide = draw.one_in(2)
  header = if is_wide { "Windows Registry Editor Version 5.00" } else { "REGEDIT4" }
  lead_in = draw.text(["", "\u{feff}", "\r\n", "; made by REGEDIT4\r\n"])
  plain = draw.text(["", "\"Note\"=\"not =hex(2): REGEDIT4\"\r\n", "; \"Old\"=hex(2):none\r\n"])
  value =
    hex_value([Text(path)] + draw.shuffled([Text(""), "x"]).first_items(Sim.below(2)), is_wide)
  "{lead_in}{header}\r\n\r\n[HKEY_CURRENT_USER\\A]\r\n{plain}{value}\r\n"
}

test "however exports are joined, each path in hex is found at its own line" (_seed: u8)
    with scenarios {
  text = List.filled_by(1 + Sim.below(4), _ => any_export(endangered_path)).join("")
  var lines = List<Size>()
  for at, line in text.lines() {
    if line.starts_with(`"File"=`) { lines.push(at + 1) }
  }

  trace(text)
  with_swapped_reports("", () => {
    contents = sim.one_of([concat([text]), widened("\u{feff}{text}", :utf16_le)])
    write_file("trade/a.reg", contents)
    survey = json.decode<Survey>(run_command("{inputs} {root} --json trade").stdout)
    expect survey.references.map(found => (found.line, found.text, found.judgement.verdict))
      == lines.map(line => (line, Text(endangered_path), Verdict.wrong_file))
    expect survey.not_surveyed == []
  })
}

// Draws what an editor or a careless join may do to an export, short of deleting its path.
fn damaged(export: Str) -> Text {
  (head, some(value)) = export.cut_text(`"File"=`) else panic("each export has this value")
  match Sim.below(6) {
    0 => Text(export)
    1 => export.trim_end().first_bytes(export.trim_end().size - Sim.below(3))
    2 => "\"File\"={value}"
    3 => export.replace("\r\n", draw.text(["\r", "\n", "\r\r\n"]))
    4 => export.replace(draw.text([`,\`, `\`, ",0"]), draw.text(["", ","]))
    else => {
      at = "hex(2):".size + Sim.below(value.size - "hex(2):".size)
      extra = draw.text(["; note", "\u{1a}", "\r\n", "\r\n\r\n", "\r\n; note\r\n", "0", " "])
      "{head}\"File\"={value[..at]}{extra}{value[at..]}"
    }
  }
}

test "however exports are joined, encoded or damaged, an endangered path is never all clear" (
  _seed: u8,
) with scenarios {
  var parts = List.filled_by(Sim.below(3), _ => any_export(`D:\TRADE\logs`))
  parts.insert(Sim.below(parts.size + 1), damaged(any_export(endangered_path)))
  trace(parts)
  contents = parts.flat_map(part => {
    if draw.one_in(2) { widened(part, sim.one_of(Width.all)) } else { concat([part]) }
  })

  with_swapped_reports("", () => {
    write_file("trade/a.reg", contents)
    expect run_command("{inputs} {root} trade").exit_code is 1 | 3
  })
}
