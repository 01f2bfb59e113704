// Gathers everything that the survey has found.
import ./competition { FolderAtRisk }
import ./disk { Gap }
import ./forecast { Forecast }

pub data Survey { folders: List<FolderAtRisk>, not_surveyed: List<Gap> }

pub fn Survey.new(forecast: Forecast, take gaps: List<Gap>) -> Survey {
  for id, node in forecast.tree.nodes {
    if node.kind is :link and not node.children.is_empty() {
      reason = "the table has files below it, but links aren't followed"
      gaps.push(Gap { path: forecast.tree.path(id), reason })
    }
  }

  gaps.sort_by(gap => gap.path[..])
  Survey { folders: competition.folders_at_risk(forecast), not_surveyed: gaps }
}

pub table Conclusion | exit_code: u8 {
  all_clear          | 0
  endangered         | 1
  incomplete         | 3
}

pub fn Survey.conclusion(self) -> Conclusion {
  if not @not_surveyed.is_empty() { return :incomplete }
  if @folders.any(folder => folder.may_lose_a_file()) { :endangered } else { :all_clear }
}
