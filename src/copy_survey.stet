// Gathers what a finished copy did, and what's left to mend.
import format
import json { Json }
import ./confirming { Unconfirmed }
import ./plan { Plan }
import ./survey { Conclusion, Survey }
import ./tree { Tree }

pub data LostAlias { path: Text, alias: Text }

pub data CopySurvey {
  entries_copied: Int,
  aliases_given_back: Int,
  confirmed_on_the_disk: Int,
  survey: format.Flat<Survey>,
  not_copied: List<Text>,
  aliases_lost: List<LostAlias>,
  not_confirmed: List<Unconfirmed>,
  disk_shows_no_aliases: Bool,  // Some were looked up, and every one opens nothing.
  already_there: List<Text>,
}

pub CopySurvey is Json

pub fn CopySurvey.new(
  tree: Tree,
  plan: Plan,
  take survey: Survey,
  take not_confirmed: List<Unconfirmed>,
) -> CopySurvey {
  lost = plan.lost.map(id => LostAlias {
    path: tree.path(id),
    alias: tree.nodes[id].alias else panic("what's lost was recorded"),
  })

  missing = not_confirmed.count(entry => entry.opens is :nothing)
  CopySurvey {
    entries_copied: plan.entry_count(),
    aliases_given_back: plan.given_back.size,
    confirmed_on_the_disk: plan.given_back.size - not_confirmed.size,
    survey: format.Flat(survey),
    not_copied: plan.left_out.map(id => tree.path(id)).sorted(),
    aliases_lost: lost.sorted_by(entry => entry.path[..]),
    not_confirmed,
    disk_shows_no_aliases: missing > 0 and missing == plan.given_back.size,
    already_there: tree.system_folders.map(id => tree.nodes[id].name).sorted(),
  }
}

pub fn CopySurvey.conclusion(self) -> Conclusion {
  claim (result.exit_code == 1)
    == (@survey.value.conclusion().exit_code == 1
      or any entry in @not_confirmed { entry.opens is :another_file })
  claim (result.exit_code == 0)
    == (@survey.value.conclusion().exit_code == 0
      and @not_copied.is_empty()
      and @not_confirmed.is_empty())

  surveyed = @survey.value.conclusion()
  if surveyed is :endangered or @not_confirmed.any(entry => entry.opens is :another_file) {
    return :endangered
  }

  if @not_copied.is_empty() and @not_confirmed.is_empty() { surveyed } else { :incomplete }
}
