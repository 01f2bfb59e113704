// Gathers everything that the survey has found.
import json { Json }
import ./competition { FolderAtRisk }
import ./disk { Gap }
import ./findings { Finding, Findings, ranked, wrong_files_lead }
import ./forecast { Forecast }
import ./tree { Tree }

pub data Survey {
  settings_files_read: Size,
  references: List<Finding>,
  not_surveyed: List<Gap>,
  // What the table has and the tree doesn't. A folder stands for all that it held.
  gone: List<Text>,
  folders: List<FolderAtRisk>?,  // A copy that follows a plan has no other orders to warn of.
}

pub Survey is Json

pub fn Survey.new(forecast: Forecast, findings: Findings, take gaps: List<Gap>) -> Survey {
  claim is_permutation(result.references, findings.found)
  claim wrong_files_lead(result.references)
  claim every gap in old gaps { result.not_surveyed.has(gap) }
  claim every id, node in forecast.tree.nodes {
    if node.kind is :link and not node.children.is_empty() {
      any gap in result.not_surveyed { gap.path == forecast.tree.path(id) }
    }
  }

  for id, node in forecast.tree.nodes {
    if node.kind is :link and not node.children.is_empty() {
      reason = "the table has files below it, but links aren't followed"
      gaps.push(Gap { path: forecast.tree.path(id), reason })
    }
  }

  gaps.sort_by(gap => gap.path[..])
  Survey {
    settings_files_read: findings.files_read,
    references: ranked(findings.found),
    not_surveyed: gaps,
    gone: gone_paths(forecast.tree),
    folders: if forecast.plan is none {
      competition.folders_at_risk(forecast, findings.mentioned_in)
    } else {
      none
    },
  }
}

fn gone_paths(tree: Tree) -> List<Text> {
  var paths = List<Text>()
  for id, node in tree.nodes {
    if node.kind is :gone and tree.nodes[node.parent].kind is not :gone {
      paths.push(tree.path(id))
    }
  }

  paths.sorted()
}

pub table Conclusion | exit_code: u8 {
  all_clear          | 0
  endangered         | 1
  incomplete         | 3
}

pub fn Survey.conclusion(self) -> Conclusion {
  // It's all clear just when nothing was missed, every reference is safe and no file may be lost.
  claim (result.exit_code == 0)
    == (@not_surveyed.is_empty()
      and every finding in @references { finding.judgement.verdict is :safe }
      and every folder in (@folders else []) { not folder.may_lose_a_file() })

  if @references.any(finding => finding.judgement.verdict is :wrong_file | :failure)
      or (@folders else []).any(folder => folder.may_lose_a_file()) {
    return :endangered
  }

  has_doubts = @references.any(finding => finding.judgement.verdict is :not_judged)
  if has_doubts or not @not_surveyed.is_empty() { :incomplete } else { :all_clear }
}
