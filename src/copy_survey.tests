import ./findings { Findings }
import ./forecast { Forecast }
import ./report
import ./rule { Rule }
import ./samples

const rows = """
  b/Tea list.txt,TE3F2A~1.TXT
  Summary 1.txt,REPORT~9.TXT
  a/Summary 2.txt,REPORT~9.TXT
  Report A.txt,REPORT~1.TXT
  Report B.txt,REPORT~2.TXT
  """

const files: [Str] = [
  "b/Tea list.txt", "a/Summary 2.txt", "Summary 1.txt", "Report A.txt", "Report B.txt",
]

const opens_nothing = Unconfirmed { path: "Report A.txt", alias: "REPORT~1.TXT", opens: :nothing }

const opens_other = Unconfirmed {
  path: "Report B.txt",
  alias: "REPORT~2.TXT",
  opens: :another_file,
}

fn survey_of(links: [Str], not_confirmed: [Unconfirmed], already_there: [Str] = []) -> CopySurvey {
  tree = samples.tree_of(files + links, rows, already_there)
  plan = Plan.new(Rule {}, tree)
  forecast = Forecast.of_plan(Rule {}, tree, plan)
  CopySurvey.new(tree, plan, Survey.new(forecast, Findings.new(forecast, []), []), not_confirmed)
}

test "the report lists what was left out, lost or not confirmed, by path" {
  expect report.render_copy(survey_of(["z@", "a/link@"], [opens_nothing, opens_other])) == """
    Entries copied: 7
    Aliases given back: 2
    Confirmed on the disk: 0
    Settings files read: 0
    References: 0

    NOT COPIED
      a/link
      z

    ALIASES LOST
      Summary 1.txt: was REPORT~9.TXT
      a/Summary 2.txt: was REPORT~9.TXT
      b/Tea list.txt: was TE3F2A~1.TXT

    NOT CONFIRMED
      Report A.txt: REPORT~1.TXT opens nothing
      Report B.txt: REPORT~2.TXT opens another file

    """
}

test "the disk is only said to show no aliases if every one opens nothing" {
  one_missing = report.render_copy(survey_of([], [opens_nothing]))
  expect one_missing.contains("\nConfirmed on the disk: 1\n")
  expect one_missing.ends_with("NOT CONFIRMED\n  Report A.txt: REPORT~1.TXT opens nothing\n")

  both_missing = survey_of([], [opens_nothing, Unconfirmed { ..opens_other, opens: :nothing }])
  expect report.render_copy(both_missing).ends_with("NOT CONFIRMED\n  the disk shows no aliases\n")
}

test "JSON has the same facts, beside the survey's own" {
  expect json.encode(survey_of(["z@"], [opens_other]))
    == `{"entries_copied":7,"aliases_given_back":2,"confirmed_on_the_disk":1,`
      + `"settings_files_read":0,"references":[],"not_surveyed":[],"gone":[],"not_copied":["z"],`
      + `"aliases_lost":[{"path":"Summary 1.txt","alias":"REPORT~9.TXT"},`
      + `{"path":"a/Summary 2.txt","alias":"REPORT~9.TXT"},`
      + `{"path":"b/Tea list.txt","alias":"TE3F2A~1.TXT"}],`
      + `"not_confirmed":[{"path":"Report B.txt","alias":"REPORT~2.TXT","opens":"another_file"}],`
      + `"disk_shows_no_aliases":false,"already_there":[]}`
}

test "lost aliases alone leave the exit code at 0" {
  expect survey_of([], []).conclusion().exit_code == 0
  expect survey_of(["z@"], []).conclusion().exit_code == 3
  expect survey_of([], [opens_nothing]).conclusion().exit_code == 3
  expect survey_of(["z@"], [opens_nothing, opens_other]).conclusion().exit_code == 1
}

test "the folders that were already there come last, sorted, and don't change the exit code" {
  names: [Str] = ["lost+found", "System Volume Information"]
  expect report.render_copy(survey_of([], [opens_nothing], names))
    .ends_with("opens nothing\n\nALREADY THERE\n  System Volume Information\n  lost+found\n")

  copied = survey_of([], [], names)
  expect json.encode(copied)
    .ends_with(`"already_there":["System Volume Information","lost+found"]}`)
  expect copied.conclusion().exit_code == 0
}
