// Turns the settings files' references into verdicts, and ranks them.
import ./forecast { Forecast }
import ./mentions { Mention }
import ./placing { Atlas, start_near_home, without_dots }
import ./route { Route, follow, may_go_astray }
import ./rule { fold }
import ./tree { Id }

// The worst that can happen to a reference in any order of creation. The gravest comes first.
pub type Verdict = wrong_file | failure | not_judged | safe

// What happens to it in the expected order. The gravest comes first.
pub type Expected = wrong_file | failure | unknown | right_file

pub table Doubt  | message: Str {
  outside_roots  | "its alias isn't below any --root"
  cancelled      | "its alias is cancelled by .."
  nowhere        | "it matches nothing in the table and the tree"
  cut_short      | "one of its aliases is above the tree, or below a link, an unreadable folder or an unknown name"
  longer_path    | "it may be the end of a longer path"
  other_top      | "it's endangered if the tree's top is further along it"
  other_folder   | "it may lead through another folder, where it isn't safe"
  partly_written | "its alias is only partly written"
}

pub data Judgement {
  verdict: Verdict,
  expected: Expected = :unknown,
  meant: Text? = none,       // The path that it opened on the old disk, if the table says.
  could_open: Text? = none,  // A wrong file. It's the expected one, if that's wrong.
  doubt: Doubt? = none,
  guessed_among: Size? = none,  // How many places it fits, if its place is a guess.
}

pub data Finding { file: Text, line: Size, text: Text, judgement: Judgement }

// A judgement, with the entries that the reference names by their aliases.
data Ruling { judgement: Judgement, aliased: List<Id> = [] }

pub type Findings {
  pub readonly atlas: Atlas,
  // A common name can fit thousands of folders, so each path is only guessed once.
  guesses: Map<List<Text>, Ruling> = Map(),
  safe_anywhere: Map<List<Text>, Bool> = Map(),  // The same goes for a relative path's starts.
  pub readonly found: List<Finding> = [],
  pub readonly mentioned_in: Map<Id, Set<Text>> = Map(),
  pub readonly files_read: Size = 0,
}

spec fn is_sure(forecast: Forecast, route: Route) -> Bool {
  route.is_certain(forecast) and not route.leaves_out_alias
}

pub fn Findings.new(forecast: Forecast, roots: [Text]) -> Findings {
  Findings { atlas: Atlas.new(forecast, roots) }
}

spec fn was_listed(
  forecast: Forecast,
  found: [Finding],
  file: Str,
  home: Id?,
  mention: Mention,
) -> Bool {
  any Findings.rule_on(_, _, judged, folder) returned ruling {
    is_endangered = ruling.judgement.verdict is :wrong_file | :failure
    is_harmless = match mention.role {
      :main => false
      :second_reading =>
        not is_endangered and ruling.judgement.doubt is not some(:other_top | :other_folder)
      :without_signs =>
        not is_endangered or ruling.judgement.verdict is :failure and ruling.judgement.meant is none
      :beginning => not (is_endangered
        and ruling.aliased.last() is some(id)
        and mention.names.last() is some(name)
        and forecast.tree.nodes.get(id)?.alias == fold(name))
    }

    is_listed = any finding in found {
      finding.file == file
        and finding.line == mention.line
        and finding.text == mention.text
        and finding.judgement == ruling.judgement
    }

    judged == mention and folder == home and (is_listed or is_harmless)
  }
}

// `home` is the settings file's folder, if it's in the tree.
pub fn Findings.add_file(edit self, forecast: Forecast, file: Str, home: Id?, text: Str) {
  claim (old @found).is_prefix_of(@found)

  // Each reference is judged, and listed with that judgement unless it's a harmless second reading.
  spec seen = mentions.find_all(forecast.rule, (old @atlas).vocabulary, text)
  claim every mention in seen { was_listed(forecast, @found, file, home, mention) }

  @files_read += 1
  for done, mention in mentions.find_all(forecast.rule, @atlas.vocabulary, text) {
    invariant (old @found).is_prefix_of(@found)
    invariant every earlier in seen[..done] { was_listed(forecast, @found, file, home, earlier) }

    ruling = @rule_on(forecast, mention, home)
    if not ruling.is_worth_listing(forecast, mention) { continue }
    for id in ruling.aliased { @mentioned_in.get_or_insert(id, Set()).add(file) }
    @found.push(Finding {
      file,
      line: mention.line,
      text: mention.text,
      judgement: ruling.judgement,
    })
  }
}

fn Findings.rule_on(edit self, forecast: Forecast, mention: Mention, home: Id?) -> Ruling {
  claim identical(self, Findings { ..old self, guesses: @guesses, safe_anywhere: @safe_anywhere })
  claim every names, guess in @guesses {
    (old @guesses).get(names) == guess or guess == judge_guesses(forecast, @atlas, names)
  }

  claim every path, is_safe in @safe_anywhere {
    (old @safe_anywhere).get(path) == is_safe
      or is_safe == is_safe_wherever_found(forecast, @atlas, path)
  }

  claim if mention.is_partly_written { result.judgement.verdict is not :safe }

  // Nothing in the tree vouches for a path that leads outside it.
  claim if @atlas.climbs_out(forecast, mention, home) or @atlas.is_on_other_drive(mention) {
    result.judgement.verdict is not :safe
  }

  // The judgement is the one for the path's place. A doubt never takes the place of a danger.
  claim last Findings.rule_on_place(_, _, placed, folder) returned ruling
    and placed == mention
    and folder == home
    and if ruling.judgement.verdict is :safe | :not_judged and mention.is_partly_written {
      result == ruling.doubted(:partly_written)
    } else if ruling.judgement.verdict is :safe and mention.anchor is :relative {
      last Findings.is_safe_from_any_start(_, _, names) returned is_safe
        and names == without_dots(mention.names).1
        and result
          == if is_safe {
            ruling.doubted_if_outside(forecast, @atlas, mention, home)
          } else {
            ruling.doubted(:other_folder)
          }
    } else if ruling.judgement.verdict is :safe {
      result == ruling.doubted_if_outside(forecast, @atlas, mention, home)
    } else {
      result == ruling
    }

  ruling = @rule_on_place(forecast, mention, home)
  if ruling.judgement.verdict is :safe | :not_judged and mention.is_partly_written {
    return ruling.doubted(:partly_written)
  }

  if ruling.judgement.verdict is not :safe { return ruling }
  if mention.anchor is :relative
      and not @is_safe_from_any_start(forecast, without_dots(mention.names).1) {
    return ruling.doubted(:other_folder)
  }

  ruling.doubted_if_outside(forecast, @atlas, mention, home)
}

fn Ruling.doubted_if_outside(
  self,
  forecast: Forecast,
  atlas: Atlas,
  mention: Mention,
  home: Id?,
) -> Ruling {
  if atlas.climbs_out(forecast, mention, home) { return @doubted(:cut_short) }
  if atlas.is_on_other_drive(mention) { @doubted(:outside_roots) } else { self }
}

// Returns true if the path is safe from each folder that has all of its aliases. From there it's
// judged as far as its names exist, so it's tried at each length that takes in the last alias.
fn Findings.is_safe_from_any_start(edit self, forecast: Forecast, names: [Text]) -> Bool {
  claim identical(self, Findings { ..old self, safe_anywhere: @safe_anywhere })
  claim if result {
    every length in 1..=names.size {
      if not names[length..].any(name => forecast.is_alias(name)) {
        @safe_anywhere.get(names[..length]) == true
      }
    }
  }

  // Each answer that's remembered is the one that was worked out for its path.
  claim every path, is_safe in @safe_anywhere {
    (old @safe_anywhere).get(path) == is_safe
      or is_safe == is_safe_wherever_found(forecast, @atlas, path)
  }

  last_alias = names.find_last_where(name => forecast.is_alias(name)) else panic("it's a reference")
  for length in last_alias + 1..=names.size {
    part = names[..length]
    if not @safe_anywhere.has(part) {
      @safe_anywhere[part] = is_safe_wherever_found(forecast, @atlas, part)
    }

    if not @safe_anywhere[part] { return false }
  }

  true
}

fn is_safe_wherever_found(forecast: Forecast, atlas: Atlas, names: [Text]) -> Bool {
  claim if result {
    every start in atlas.recorded_starts(forecast, names) {
      follow(forecast, start, names) is some(route) and is_sure(forecast, route)
    }
  }

  atlas.recorded_starts(forecast, names).all(start => {
    follow(forecast, start, names) is some(route)
      and not route.leaves_out_alias
      and route.always_arrives(forecast)
  })
}

fn Findings.rule_on_place(edit self, forecast: Forecast, mention: Mention, home: Id?) -> Ruling {
  claim identical(self, Findings { ..old self, guesses: @guesses })
  claim if result.judgement.verdict is :safe {
    match @atlas.place(forecast, mention, home) {
      :placed(route) => is_sure(forecast, route)
      :adrift(names) => @guesses.get(names)?.judgement.verdict == :safe
        and not (mention.follows_full_path and @atlas.has_roots())
      :outside_roots | :cancelled | :nowhere => false
    }
  }

  // A path that's placed gets its route's judgement, and no doubt softens an endangered guess.
  claim match @atlas.place(forecast, mention, home) {
    :placed(route) => result == judge(forecast, route)
    :adrift(names) => @guesses.get(names) is some(guess)
      and (guess.judgement.verdict is :safe | :not_judged or result == guess)
    :outside_roots | :cancelled | :nowhere => result.judgement.verdict is :not_judged
  }

  // Each guess that's remembered is the one that was worked out for its path.
  claim every names, guess in @guesses {
    (old @guesses).get(names) == guess or guess == judge_guesses(forecast, @atlas, names)
  }

  match @atlas.place(forecast, mention, home) {
    :placed(route) => judge(forecast, route)
    :adrift(names) => {
      if not @guesses.has(names) { @guesses[names] = judge_guesses(forecast, @atlas, names) }

      // A line can't always tell whether a space ends a path, so this may be the rest of one that's
      // below no root. That depends on the line, so it isn't kept with the guess.
      guess = @guesses[names]
      is_safe_there = guess.judgement.verdict is :safe
        or guess.judgement.verdict is :not_judged and guess.judgement.doubt == :other_folder
      if is_safe_there and mention.follows_full_path and @atlas.has_roots() {
        return guess.doubted(:longer_path)
      }

      if is_safe_there
          and start_near_home(forecast, mention, home) is some(start)
          and may_go_astray(forecast, start, names) {
        return guess.doubted(:other_folder)
      }

      guess
    }
    :outside_roots => not_judged(:outside_roots)
    :cancelled => not_judged(:cancelled)
    :nowhere => not_judged(:nowhere)
  }
}

fn not_judged(doubt: Doubt) -> Ruling {
  Ruling { judgement: Judgement { verdict: :not_judged, doubt } }
}

fn Ruling.doubted(self, doubt: Doubt) -> Ruling {
  Ruling { ..not_judged(doubt), aliased: @aliased }
}

fn judge_guesses(forecast: Forecast, atlas: Atlas, names: [Text]) -> Ruling {
  // A guess is never milder than one of the places that it fits.
  claim every route in atlas.guess(forecast, names) {
    Int(result.judgement.verdict) <= Int(judge(forecast, route).judgement.verdict)
  }

  claim if result.judgement.verdict is :safe {
    not atlas.guess(forecast, names).is_empty()
      and (every route in atlas.guess(forecast, names) { is_sure(forecast, route) })
      and every route in atlas.readings_from_top(forecast, names) { route.is_certain(forecast) }
  }

  routes = atlas.guess(forecast, names)
  rulings = routes.map(route => judge(forecast, route))
  worst = rulings.min_by(ruling => ruling.judgement.rank()) else return not_judged(:nowhere)

  // A tree may hold a copy of itself, and backup/TRADE explains more of D:\TRADE\A~1 than the top.
  if worst.judgement.verdict is :safe
      and atlas.readings_from_top(forecast, names)
        .any(route => route.worst(forecast) is not :right_file) {
    return worst.doubted(:other_top)
  }

  if worst.judgement.verdict is :safe
      and (atlas.may_lead_elsewhere(forecast, names, routes[0].skipped)
        or atlas.may_fit_unrecorded(forecast, names, routes[0].skipped)) {
    return worst.doubted(:other_folder)
  }

  Ruling { ..worst, judgement: Judgement { ..worst.judgement, guessed_among: routes.size } }
}

fn judge(forecast: Forecast, route: Route) -> Ruling {
  claim if result.judgement.verdict is :safe { is_sure(forecast, route) }

  var judgement = Judgement {
    verdict: :safe,
    meant: route.target().map(id => forecast.tree.path(id)),
  }

  match route.worst(forecast) {
    :wrong_file(id) => {
      judgement.verdict = :wrong_file
      judgement.could_open = forecast.tree.path(id)
    }
    :nothing => judgement.verdict = :failure
    :right_file => if route.leaves_out_alias { judgement.verdict = :not_judged }
  }

  if route.leaves_out_alias { judgement.doubt = :cut_short }
  match route.expected(forecast) {
    :wrong_file(id) => {
      judgement.expected = :wrong_file
      judgement.could_open = forecast.tree.path(id)
    }
    :nothing => judgement.expected = :failure
    :right_file => if not route.leaves_out_alias { judgement.expected = :right_file }
  }

  Ruling { judgement, aliased: route.aliased_entries(forecast) }
}

fn Ruling.is_worth_listing(self, forecast: Forecast, mention: Mention) -> Bool {
  is_endangered = @judgement.verdict is :wrong_file | :failure
  match mention.role {
    :main => true
    // It's enough that it would be endangered at another place that it may lead to.
    :second_reading => is_endangered or @judgement.doubt is some(:other_top | :other_folder)
    :beginning => is_endangered and @ends_in_recorded_alias(forecast, mention)
    // Where an unrecorded name fails, so does the longer one that's listed.
    :without_signs =>
      @judgement.verdict is :wrong_file or is_endangered and @judgement.meant is not none
  }
}

fn Ruling.ends_in_recorded_alias(self, forecast: Forecast, mention: Mention) -> Bool {
  @aliased.last() is some(id)
    and mention.names.last() is some(name)
    and forecast.tree.nodes[id].alias == fold(name)
}

fn Judgement.rank(self) -> Int { Int(@verdict) * Expected.all.size + Int(@expected) }

// Sorts the gravest first, and otherwise keeps the order.
pub fn ranked(findings: [Finding]) -> List<Finding> {
  claim is_permutation(result, findings)
  claim wrong_files_lead(result)

  findings.sorted_by(finding => finding.judgement.rank())
}

// Nothing is listed above a reference that could reach the wrong file, except another that could.
pub spec fn wrong_files_lead(findings: [Finding]) -> Bool {
  every later in 0..findings.size {
    every earlier in 0..later {
      if findings[later].judgement.verdict is :wrong_file {
        findings[earlier].judgement.verdict is :wrong_file
      }
    }
  }
}
