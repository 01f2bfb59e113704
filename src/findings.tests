import ./samples
import ./tree { top }

fn findings_for(text: Str) -> Findings {
  forecast = samples.forecast(
    [
      "Annual one.txt",
      "Ledger one.dbf",
      "Report A.txt",
      "Report B.txt",
      "Prices A.xls",
      "Prices B.xls",
      "Old server@",
      "north/Common one.dat",
      "south/Common one.dat",
      "south/Common two.dat",
    ],
    """
      Annual one.txt,ANNUAL~2.TXT
      Ledger one.dbf,LEDGER~1.DBF
      Report A.txt,REPORT~1.TXT
      Prices A.xls,PRICES~2.XLS
      Old server,OLDSER~1
      north/Common one.dat,COMMON~1.DAT
      south/Common one.dat,COMMON~1.DAT
      """,
  )

  var findings = Findings.new(forecast, [])
  findings.add_file(forecast, "a.ini", top, text)
  findings
}

fn judged(text: Str) -> Judgement { findings_for(text).found[0].judgement }

test "a silent mistake ranks above a failure, and an expected one above a possible one" {
  findings = findings_for("LEDGER~1.DBF HEAD~1 ANNUAL~2.TXT\nREPORT~1.TXT PRICES~2.XLS")
  expect ranked(findings.found).map(finding => "{finding.text} {finding.judgement.verdict.name}")
    == [
      "PRICES~2.XLS wrong_file",
      "REPORT~1.TXT wrong_file",
      "ANNUAL~2.TXT failure",
      "HEAD~1 not_judged",
      "LEDGER~1.DBF safe",
    ]
}

test "a guess is judged by the worst place that it fits" {
  expect judged("COMMON~1.DAT") == Judgement {
    verdict: :wrong_file,
    expected: :right_file,
    meant: "south/Common one.dat",
    could_open: "south/Common two.dat",
    guessed_among: 2,
  }
}

test "a reference isn't safe if one of its aliases is out of sight" {
  expect judged(each("OLDSER~1", `D:\TRADE\LEDGER~1.DBF`)).verdict == :safe
  expect judged(`D:\TRADEF~1\LEDGER~1.DBF`).verdict == :not_judged
  expect judged(`OLDSER~1\REPORT~1.TXT`)
    == Judgement { verdict: :not_judged, meant: "Old server", doubt: :cut_short }
}

test "a file is noted once for each entry that it mentions" {
  expect findings_for("REPORT~1.TXT report~1.txt").mentioned_in
    == Map.of_pairs([(3, Set.of([Text("a.ini")]))])
}
