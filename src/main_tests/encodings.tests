// Settings files in wide characters, or in several encodings.
import json
import sim
import server/scenarios { run_command, write_file }
import ../draw
import ../main { inputs, with_rival_folders, with_trade }
import ../samples { Width, widened }
import ../survey { Survey }

test "an alias isn't missed in a file that mixes encodings" with scenarios {
  with_trade("Liberté.txt,LIBERÉ~2.TXT", [("trade/Liberté.txt", "")], () => {
    write_file("trade/app.ini", concat(["; ", [0xa9], " 1999\r\nfile=LIBERÉ~2.TXT\r\n"]))
    expect run_command("{inputs} trade").exit_code == 1

    // The command prompt's >> adds to a file like this.
    write_file("trade/app.ini", concat([
      widened("\u{feff}[files]\r\n", :utf16_le),
      "file=LIBERÉ~2.TXT\r\n",
    ]))
    run = run_command("{inputs} trade")
    expect run.exit_code == 3 and run.stdout.contains("NOT SURVEYED\n  app.ini: ")
  })
}

test "an alias in wide characters is either found, or its file is listed as not surveyed"
    with scenarios {
  alias = each("REPORT~2.TXT", "REPORT#2.TXT")
  width = each(Width.all)
  line = "file={alias}\r\n"
  with_trade("Report A.txt,{alias}", [("trade/Report A.txt", "")], () => {
    for contents in [
      widened("\u{feff}[Настройки]\r\n{line}", width),
      widened("[Настройки]\r\n{line}", width),
      widened("[files]\r\n{line}", width),
      concat(["[files]\r\n", widened(line, width)]),  // PowerShell's >> adds to a file like this.
    ] {
      write_file("trade/app.ini", contents)
      write_file("other.ini", contents)
      run = run_command("{inputs} --json trade other.ini")
      survey = json.decode<Survey>(run.stdout)
      expect survey.references.map(found => found.file) + survey.not_surveyed.map(gap => gap.path)
        == ["app.ini", "other.ini"]
      expect run.exit_code == if survey.references.is_empty() { 3 } else { 1 }
    }
  })
}

// Draws an encoding for one part of a file, whose text is all within Latin-1.
fn in_any_encoding(text: Str) -> List<u8> {
  match Sim.below(4) {
    0 => copy text.bytes
    1 => text.char_list().map(c => u8(Int(c)))
    else => widened(text, sim.one_of(Width.all))
  }
}

fn mixed_file_with(name: Str) -> List<u8> {
  var parts =
    List.filled_by(Sim.below(4), _ => draw.text(["[files]\r\n", "; © 1999\r\n", "x=é\r\n"]))
  parts.insert(Sim.below(parts.size + 1), "\r\nfile={name}\r\n")
  mark =
    sim.one_of([concat([""]), concat(["\u{feff}"]), widened("\u{feff}", sim.one_of(Width.all))])
  mark + parts.flat_map(part => in_any_encoding(part))
}

test "however a file mixes encodings, its alias is found or it's listed as not surveyed" (_seed: u8)
    with scenarios {
  alias = draw.text(["REPORT~2.TXT", "LIBERÉ~2.TXT", "MÜLLER~2", "REPORT#2.TXT"])
  contents = mixed_file_with(alias)
  with_trade("Report A.txt,{alias}", [("trade/Report A.txt", "")], () => {
    write_file("trade/app.ini", contents)
    survey = json.decode<Survey>(run_command("{inputs} --json trade").stdout)
    expect survey.references.any(found => found.judgement.meant == "Report A.txt")
      or survey.not_surveyed.map(gap => gap.path) == ["app.ini"]
  })
}

test "however a file mixes encodings, a partly written alias is never all clear" (_seed: u8)
    with scenarios {
  contents = mixed_file_with(draw.text([
    "REPORT~?.TXT", "REP~*", "MÜLLER~%N%.TXT", "A~[n]", "%CLIENT%~1", "$client~12.TXT",
  ]))

  with_trade("", [], () => {
    write_file("trade/app.ini", contents)
    expect run_command("{inputs} trade").exit_code == 3
  })
}

test "text isn't doubted for bytes that happen to look like a partly written alias" with scenarios {
  with_rival_folders(() => {
    write_file(
      "trade/app.ini",
      each(
        widened("\u{feff}; 给个 値にします", :utf16_le),
        concat(["[files]\r\n", widened("del ~*.tmp", :utf16_le)]),
      ),
    )
    expect run_command("{inputs} trade").exit_code == 0
  })
}

test "UTF-16 text isn't doubted for bytes that happen to look like a number" with scenarios {
  with_rival_folders(() => {
    text = "\u{feff}; しました 縱一 Настройки\r\na=TRADEL~1.DBF"
    write_file("trade/app.ini", widened(text, each(Width.utf16_le, :utf16_be)))
    expect run_command("{inputs} trade").exit_code == 0
  })
}

test "zero bytes that hide no alias don't make the survey incomplete" with scenarios {
  with_rival_folders(() => {
    write_file("trade/app.ini", concat([
      "a=TRADEL~1.DBF",
      [0],
      "b=~",
      [0, 0],
      "x",
      [0],
      "1",
      [0, 0],
    ]))
    expect run_command("{inputs} trade").exit_code == 0
  })
}
