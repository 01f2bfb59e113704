// Turns the settings files' references into verdicts, and ranks them.
part doubts

import ./forecast { Forecast }
import ./mentions { Mention }
import ./placing { Atlas, Placement, start_near_home, without_dots }
import ./route { Route, follow, may_be_endangered_from }
import ./rule { fold }
import ./tree { Id }

// The worst that can happen to a reference in any order of creation. The gravest comes first.
pub type Verdict = wrong_file | failure | not_judged | safe

// What happens to it in the expected order. The gravest comes first.
pub type Expected = wrong_file | failure | unknown | right_file

pub data Judgement {
  verdict: Verdict,
  expected: Expected = :unknown,
  meant: Text? = none,       // The path that it opened on the old disk, if the table says.
  could_open: Text? = none,  // A wrong file. It's the expected one, if that's wrong.
  doubt: Doubt? = none,
  guessed_among: Size? = none,  // How many places it fits, if its place is a guess.
}

pub data Finding { file: Text, line: Size, text: Text, judgement: Judgement }

// A judgement, with the entries that the reference names by their aliases.
data Ruling { judgement: Judgement, aliased: List<Id> = [] }

// What the tree says of a path's names, whichever line they're written on.
data Fit {
  ruling: Ruling? = none,  // The worst at the places that they fit best, if they fit any.
  // These say what a safe guess would come to at the places that it fits less well.
  is_endangered_from_top: Bool = false,
  may_mean_other_folder: Bool = false,
}

pub type Findings {
  pub readonly forecast: read Forecast,
  pub readonly atlas: Atlas,
  // A common name can fit thousands of folders, so each path is only guessed once.
  guesses: Map<List<Text>, Fit> = Map(),
  safe_anywhere: Map<List<Text>, Bool> = Map(),  // The same goes for a relative path's starts.
  pub readonly found: List<Finding> = [],
  pub readonly mentioned_in: Map<Id, Set<Text>> = Map(),
  pub readonly files_read: Size = 0,
}
  // Each answer that's remembered is the one that would be worked out for its path.
  claim every names, fit in @guesses { fit == fit_of_guess(@forecast, @atlas, names) }
  claim every names, is_safe in @safe_anywhere {
    is_safe == is_safe_wherever_found(@forecast, @atlas, names)
  }

spec fn is_sure(forecast: Forecast, route: Route) -> Bool {
  route.is_certain(forecast) and not route.leaves_out_alias
}

spec fn Fit.is_safe(self) -> Bool {
  @ruling?.judgement.verdict == :safe and not (@is_endangered_from_top or @may_mean_other_folder)
}

spec fn is_kept_or_doubted(before: Ruling, after: Ruling) -> Bool {
  after == before
    or before.judgement.verdict is :safe | :not_judged
      and after.judgement.verdict is :not_judged
      and after.aliased == before.aliased
}

pub fn Findings.new(forecast: Forecast, roots: [Text]) -> Findings {
  Findings { forecast, atlas: Atlas.new(forecast, roots) }
}

spec fn was_listed(
  forecast: Forecast,
  found: [Finding],
  file: Str,
  home: Id?,
  mention: Mention,
) -> Bool {
  any Findings.rule_on(_, judged, folder) returned ruling {
    is_endangered = ruling.judgement.verdict is :wrong_file | :failure
    is_harmless = match mention.role {
      :main => false
      :second_reading =>
        not is_endangered and ruling.judgement.doubt is not some(:other_top | :other_folder)
      :without_signs =>
        not is_endangered or ruling.judgement.verdict is :failure and ruling.judgement.meant is none
      :beginning => not (is_endangered
        and ruling.aliased.last() is some(id)
        and mention.names.last() is some(name)
        and forecast.tree.nodes.get(id)?.alias == fold(name))
    }

    is_listed = any finding in found {
      finding.file == file
        and finding.line == mention.line
        and finding.text == mention.text
        and finding.judgement == ruling.judgement
    }

    judged == mention and folder == home and (is_listed or is_harmless)
  }
}

// `home` is the settings file's folder, if it's in the tree.
pub fn Findings.add_file(edit self, file: Str, home: Id?, text: Str) {
  claim (old @found).is_prefix_of(@found)

  // Each reference is judged, and listed with that judgement. Only a line's main reading is always
  // listed, and each of the three other roles is left out where `was_listed` calls it harmless.
  spec seen = mentions.find_all((old @forecast).rule, (old @atlas).vocabulary, text)
  claim every mention in seen { was_listed(@forecast, @found, file, home, mention) }

  @files_read += 1
  for done, mention in mentions.find_all(@forecast.rule, @atlas.vocabulary, text) {
    invariant (old @found).is_prefix_of(@found)
    invariant every earlier in seen[..done] { was_listed(@forecast, @found, file, home, earlier) }

    ruling = @rule_on(mention, home)
    if not ruling.is_worth_listing(@forecast, mention) { continue }
    for id in ruling.aliased { @mentioned_in.get_or_insert(id, Set()).add(file) }
    @found.push(Finding {
      file,
      line: mention.line,
      text: mention.text,
      judgement: ruling.judgement,
    })
  }
}

// Judges a reference where it fits, and then, unless it's endangered, looks for a doubt about it.
fn Findings.rule_on(edit self, mention: Mention, home: Id?) -> Ruling {
  claim identical(self, Findings { ..old self, guesses: @guesses, safe_anywhere: @safe_anywhere })

  spec place = (old @atlas).place(old @forecast, mention, home)
  spec may_start_elsewhere = mention.anchor is :relative
    and not is_safe_from_every_start(old @forecast, old @atlas, without_dots(mention.names).1)
  spec leads_outside =
    (old @atlas).climbs_out(old @forecast, mention, home) or (old @atlas).is_on_other_drive(mention)

  // A path is only called safe if it's sure to arrive, and nothing says that it leads elsewhere.
  claim if result.judgement.verdict is :safe {
    not (mention.is_partly_written or may_start_elsewhere or leads_outside)
  }

  claim if result.judgement.verdict is :safe and place is :placed(route) {
    is_sure(@forecast, route)
  }

  claim if result.judgement.verdict is :safe and place is :adrift(names) {
    fit_of_guess(@forecast, @atlas, names).is_safe()
      and not (mention.follows_full_path and @atlas.has_roots())
  }

  // The judgement is the one for the path's place. A doubt never takes the place of a danger.
  claim match place {
    :placed(route) => is_kept_or_doubted(judge(@forecast, route), result)
    :adrift(names) => match fit_of_guess(@forecast, @atlas, names).ruling {
      some(worst) => is_kept_or_doubted(worst, result)
      none => result.judgement.verdict is :not_judged
    }
    :outside_roots | :cancelled | :nowhere => result.judgement.verdict is :not_judged
  }

  // A path whose place is known is only doubted for these reasons.
  claim if place is :placed(route) and not mention.is_partly_written {
    ruling = judge(@forecast, route)
    if ruling.judgement.verdict is :safe and may_start_elsewhere {
      result.judgement == Judgement { verdict: :not_judged, doubt: :other_folder }
    } else if ruling.judgement.verdict is :safe and leads_outside {
      result.judgement.doubt is some(:cut_short | :outside_roots)
    } else {
      result == ruling
    }
  }

  claim if mention.is_partly_written and result.judgement.verdict is :not_judged {
    result.judgement == Judgement { verdict: :not_judged, doubt: :partly_written }
  }

  placement = @atlas.place(@forecast, mention, home)
  fit = @fit_at(placement)
  if fit.ruling is some(ruling) and ruling.is_endangered() { return ruling }

  doubt = @first_doubt(mention, home, placement, fit)
  ruling = (take fit.ruling) else Ruling { judgement: Judgement { verdict: :not_judged } }
  if doubt is some(reason) { ruling.doubted(reason) } else { ruling }
}

// A route that's cut short already says so, along with what it meant as far as it goes.
fn Ruling.doubted(take self, doubt: Doubt) -> Ruling {
  if doubt is :cut_short and @judgement.verdict is :not_judged { return self }
  Ruling { judgement: Judgement { verdict: :not_judged, doubt }, aliased: @aliased }
}

fn Ruling.is_endangered(self) -> Bool { @judgement.verdict is :wrong_file | :failure }

fn Findings.fit_at(edit self, placement: Placement) -> Fit {
  match placement {
    :placed(route) => Fit { ruling: judge(@forecast, route) }
    :adrift(names) => {
      if not @guesses.has(names) { @guesses[names] = fit_of_guess(@forecast, @atlas, names) }
      @guesses[names]
    }
    :outside_roots | :cancelled | :nowhere => Fit {}
  }
}

fn fit_of_guess(forecast: Forecast, atlas: Atlas, names: [Text]) -> Fit {
  // A guess is never milder than one of the places that it fits.
  claim every route in atlas.guess(forecast, names) {
    result.ruling is some(ruling)
      and Int(ruling.judgement.verdict) <= Int(judge(forecast, route).judgement.verdict)
  }

  claim if result.is_safe() {
    not atlas.guess(forecast, names).is_empty()
      and (every route in atlas.guess(forecast, names) { is_sure(forecast, route) })
      and every route in atlas.readings_from_top(forecast, names) { route.is_certain(forecast) }
  }

  routes = atlas.guess(forecast, names)
  rulings = routes.map(route => judge(forecast, route))
  worst = rulings.min_by(ruling => ruling.judgement.rank()) else return Fit {}
  ruling = Ruling {
    ..worst,
    judgement: Judgement { ..worst.judgement, guessed_among: routes.size },
  }

  // Searching the other places is slow, so it stops once the guess can't be called safe.
  if worst.judgement.verdict is not :safe { return Fit { ruling } }

  // A tree may hold a copy of itself, and backup/TRADE explains more of D:\TRADE\A~1 than the top.
  from_top = atlas.readings_from_top(forecast, names)
  if from_top.any(route => route.worst(forecast) is not :right_file) {
    return Fit { ruling, is_endangered_from_top: true }
  }

  Fit {
    ruling,
    may_mean_other_folder: atlas.may_mean_other_folder(forecast, names, routes[0].skipped),
  }
}

fn judge(forecast: Forecast, route: Route) -> Ruling {
  claim if result.judgement.verdict is :safe { is_sure(forecast, route) }

  var judgement = Judgement {
    verdict: :safe,
    meant: route.target().map(id => forecast.tree.path(id)),
  }

  match route.worst(forecast) {
    :wrong_file(id) => {
      judgement.verdict = :wrong_file
      judgement.could_open = forecast.tree.path(id)
    }
    :nothing => judgement.verdict = :failure
    :right_file => if route.leaves_out_alias { judgement.verdict = :not_judged }
  }

  if route.leaves_out_alias { judgement.doubt = :cut_short }
  match route.expected(forecast) {
    :wrong_file(id) => {
      judgement.expected = :wrong_file
      judgement.could_open = forecast.tree.path(id)
    }
    :nothing => judgement.expected = :failure
    :right_file => if not route.leaves_out_alias { judgement.expected = :right_file }
  }

  Ruling { judgement, aliased: route.aliased_entries(forecast) }
}

fn Ruling.is_worth_listing(self, forecast: Forecast, mention: Mention) -> Bool {
  match mention.role {
    :main => true
    // It's enough that it would be endangered at another place that it may lead to.
    :second_reading => @is_endangered() or @judgement.doubt is some(:other_top | :other_folder)
    :beginning => @is_endangered() and @ends_in_recorded_alias(forecast, mention)
    // Where an unrecorded name fails, so does the longer one that's listed.
    :without_signs =>
      @judgement.verdict is :wrong_file or @is_endangered() and @judgement.meant is not none
  }
}

fn Ruling.ends_in_recorded_alias(self, forecast: Forecast, mention: Mention) -> Bool {
  @aliased.last() is some(id)
    and mention.names.last() is some(name)
    and forecast.tree.nodes[id].alias == fold(name)
}

fn Judgement.rank(self) -> Int { Int(@verdict) * Expected.all.size + Int(@expected) }

// Sorts the gravest first, and otherwise keeps the order.
pub fn ranked(findings: [Finding]) -> List<Finding> {
  claim is_permutation(result, findings)
  claim wrong_files_lead(result)

  findings.sorted_by(finding => finding.judgement.rank())
}

// Nothing is listed above a reference that could reach the wrong file, except another that could.
pub spec fn wrong_files_lead(findings: [Finding]) -> Bool {
  every later in 0..findings.size {
    every earlier in 0..later {
      if findings[later].judgement.verdict is :wrong_file {
        findings[earlier].judgement.verdict is :wrong_file
      }
    }
  }
}
