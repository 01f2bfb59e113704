// Says which names compete in each folder, and how to create them so that the aliases stay put.
import ./directory { Creation }
import ./forecast { Forecast, Outlook }
import ./ordering { Proposal }
import ./rule { fold }
import ./tree { Id }

pub data Competitor {
  name: Text,
  recorded_alias: Text?,
  expected: Creation,
  // Its own name may be in use by the time it's copied, so one file could overwrite another.
  may_clash: Bool,
  mentioned_in: List<Text>,  // The settings files that use its alias.
}

pub data FolderAtRisk { path: Text, groups: List<List<Competitor>>, proposal: Proposal }

pub fn FolderAtRisk.may_lose_a_file(self) -> Bool {
  @groups.any(group => group.any(competitor => competitor.may_clash))
}

// Returns the folders where the order of creation matters, or where an alias can't be kept.
pub fn folders_at_risk(
  forecast: Forecast,
  mentioned_in: Map<Id, Set<Text>> = Map(),
) -> List<FolderAtRisk> {
  var folders = List<FolderAtRisk>()
  for id, outlook in forecast.outlooks {
    groups = competing_groups(forecast, id, outlook)
    if groups.is_empty() and not has_alias_at_risk(forecast, id) { continue }
    recorded = ordering.recorded_folder(forecast.rule, forecast.tree, id, kind => kind.is_present)
    folders.push(FolderAtRisk {
      path: forecast.tree.path(id),
      groups: groups.map(group => group.map(at => competitor(forecast, outlook, at, mentioned_in))),
      proposal: ordering.propose(forecast.rule, recorded),
    })
  }

  folders.sort_by(folder => folder.path[..])
  folders
}

// Each group has the positions of two or more of the outlook's members.
fn competing_groups(forecast: Forecast, folder: Id, outlook: Outlook) -> List<List<Size>> {
  var groups = outlook.contest.families.values(), group_of = Map<Size, Size>()
  for index, group in groups {
    for at in group { group_of[at] = index }
  }

  // A short name joins the long names that could take it as an alias, or else its namesakes.
  var namesakes = Map<Text, List<Size>>()
  for at, id in outlook.members {
    if group_of.has(at) { continue }
    folded = fold(forecast.tree.nodes[id].name)
    if forecast.rule.read_alias(folded) is some(alias)
        and outlook.contest.rivals(alias).first() is some(rival) {
      groups[group_of[rival]].push(at)
    } else if forecast.tree.named(folder, folded).size > 1 {
      namesakes.get_or_insert(folded, []).push(at)
    }
  }

  (groups + namesakes.values()).filter(group => group.size > 1)
}

fn competitor(
  forecast: Forecast,
  outlook: Outlook,
  at: Size,
  mentioned_in: Map<Id, Set<Text>>,
) -> Competitor {
  id = outlook.members[at]
  node = forecast.tree.nodes[id]
  Competitor {
    name: node.name,
    recorded_alias: node.alias,
    expected: outlook.creations[at],
    may_clash: not forecast.always_opens(fold(node.name), id),
    mentioned_in: mentioned_in.get(id)?.keys() else [],
  }
}

fn has_alias_at_risk(forecast: Forecast, folder: Id) -> Bool {
  forecast.tree.nodes[folder].children.any(id => {
    alias = forecast.tree.nodes[id].old_short_name(forecast.rule) else return false
    if forecast.tree.nodes[id].kind.is_present { return not forecast.always_opens(alias, id) }
    forecast.search_holders(folder, alias, holder => holder) is not none
  })
}
