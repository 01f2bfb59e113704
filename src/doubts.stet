// The reasons why a reference isn't judged, and which one is given when it has several.
part of findings

pub table Doubt  | message: Str {
  outside_roots  | "its alias isn't below any --root"
  cancelled      | "its alias is cancelled by .."
  nowhere        | "it matches nothing in the table and the tree"
  cut_short      | "one of its aliases is above the tree, or below a link, an unreadable folder or an unknown name"
  longer_path    | "it may be the end of a longer path"
  other_top      | "it's endangered if the tree's top is further along it"
  other_folder   | "it may lead through another folder, where it isn't safe"
  partly_written | "its alias is only partly written"
}

// Returns the doubt about a reference that isn't endangered, or none if it's safe. Every doubt is
// given here, and an earlier one takes precedence over a later one.
fn Findings.first_doubt(
  edit self,
  mention: Mention,
  home: Id?,
  placement: Placement,
  fit: Fit,
) -> Doubt? {
  if mention.is_partly_written { return :partly_written }

  // The path couldn't be followed to its last alias.
  if placement is :outside_roots { return :outside_roots }
  if placement is :cancelled { return :cancelled }
  ruling = fit.ruling else return :nowhere
  if ruling.judgement.verdict is :not_judged { return :cut_short }

  // It's safe where it fits best, but that's a guess.
  if placement is :adrift(names) {
    if fit.is_endangered_from_top { return :other_top }

    // A line can't always tell whether a space ends a path, so this may be the rest of one that's
    // below no root.
    if mention.follows_full_path and @atlas.has_roots() { return :longer_path }
    if fit.may_mean_other_folder { return :other_folder }
    if start_near_home(@forecast, mention, home) is some(start)
        and may_be_endangered_from(@forecast, start, names) {
      return :other_folder
    }
  }

  // A cd may come before a relative path.
  if mention.anchor is :relative and not @is_safe_from_any_start(without_dots(mention.names).1) {
    return :other_folder
  }

  // Nothing in the tree vouches for a path that leads outside it.
  if @atlas.climbs_out(@forecast, mention, home) { return :cut_short }
  if @atlas.is_on_other_drive(mention) { return :outside_roots }
  none
}

spec fn is_safe_from_every_start(forecast: Forecast, atlas: Atlas, names: [Text]) -> Bool {
  every length in 1..=names.size {
    if not names[length..].any(name => forecast.is_alias(name)) {
      is_safe_wherever_found(forecast, atlas, names[..length])
    }
  }
}

// Returns true if the path is safe from each folder that has all of its aliases. From there it's
// judged as far as its names exist, so it's tried at each length that takes in the last alias.
fn Findings.is_safe_from_any_start(edit self, names: [Text]) -> Bool {
  claim identical(self, Findings { ..old self, safe_anywhere: @safe_anywhere })
  claim result == is_safe_from_every_start(@forecast, @atlas, names)

  last_alias =
    names.find_last_where(name => @forecast.is_alias(name)) else panic("it's a reference")
  for length in last_alias + 1..names.size + 1 {
    invariant every done in last_alias + 1..length {
      is_safe_wherever_found(@forecast, @atlas, names[..done])
    }

    prove not names[length..].any(name => @forecast.is_alias(name))
    part = names[..length]
    if not @safe_anywhere.has(part) {
      @safe_anywhere[part] = is_safe_wherever_found(@forecast, @atlas, part)
    }

    if not @safe_anywhere[part] { return false }
  }

  true
}

fn is_safe_wherever_found(forecast: Forecast, atlas: Atlas, names: [Text]) -> Bool {
  claim if result {
    every start in atlas.recorded_starts(forecast, names) {
      follow(forecast, start, names) is some(route) and is_sure(forecast, route)
    }
  }

  atlas.recorded_starts(forecast, names).all(start => {
    follow(forecast, start, names) is some(route)
      and not route.leaves_out_alias
      and route.always_arrives(forecast)
  })
}
