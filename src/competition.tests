import ./samples

fn group_names(folder: FolderAtRisk) -> List<Text> {
  folder.groups.map(
    group => group
      .map(each_one => each_one.name + if each_one.may_clash { "!" } else { "" })
      .join(" ")
  )
}

test "a folder is left out if its aliases can't move" {
  forecast = samples.forecast(
    ["Report A.txt", "Report A.doc", "REPORT~5.TXT", "sub/Report B.txt"],
    "Report A.txt,REPORT~1.TXT\nLost file.txt,LOSTFI~1.TXT",
  )

  expect folders_at_risk(forecast).is_empty()
}

test "groups have the names that affect each other, and mark those that may clash" {
  forecast = samples.forecast(
    ["ReportingA", "ReportingB", "report~2", "REPORT~9", "a.txt", "A.TXT", "Ledger one"],
    "",
  )

  expect folders_at_risk(forecast).map(group_names)
    == [["ReportingA ReportingB report~2!", "a.txt! A.TXT!"]]
}

test "a lone name with a high number needs an order too" {
  forecast = samples.forecast(["sub/Report B.txt"], "sub/Report B.txt,REPORT~2.TXT")
  proposal = Proposal.order([:placeholder("REPORT~1.TXT"), :create("Report B.txt", "REPORT~2.TXT")])
  expect folders_at_risk(forecast) == [FolderAtRisk { path: "sub", groups: [], proposal }]
}

test "a new file is kept off the short name of one that's gone" {
  forecast = samples.forecast(["Report B.txt"], each("Report A.txt,REPORT~1.TXT", "report~1.txt,"))
  expect folders_at_risk(forecast).map(folder => folder.proposal)
    == [Proposal.order([:placeholder("REPORT~1.TXT"), :create("Report B.txt", "REPORT~2.TXT")])]
}
