// Follows one path through the old disk, and judges where it may lead after the copy.
import ./forecast { Forecast }
import ./rule { fold }
import ./tree { Id }

// One name of the path, and what it opened on the old disk. That's none for an alias that the
// table doesn't record.
data Hop { folded: Text, meant: Id? }

pub type Route {
  start: Id,
  pub readonly skipped: Size,  // How many of the path's names come before its start.
  hops: List<Hop>,
  pub readonly is_confirmed: Bool,  // Its aliases show that the path may really lead this way.
  // The route ends early at a link, or at a name that isn't known, such as a log that's yet to be
  // written. This is true if the path had another alias, before the route's start or after its end.
  pub readonly leaves_out_alias: Bool,
} where hops.size > 0

pub type Arrival = right_file | wrong_file(Id) | nothing

// The hops are the first of the names, each looked up on the old disk where the one before led.
spec fn retraces(forecast: Forecast, start: Id, names: [Text], hops: [Hop]) -> Bool {
  hops.size <= names.size and every step, hop in hops {
    reached: Id? = if step == 0 { start } else { hops[step - 1].meant }
    hop.folded == fold(names[step])
      and reached is some(folder)
      and hop.meant == forecast.tree.meant_by(folder, names[step])
  }
}

// Follows the names, apart from the first `skipped`. Returns none if it would meet no alias.
pub fn follow(forecast: Forecast, start: Id, names: [Text], skipped: Size = 0) -> Route? {
  claim if result is some(route) {
    route.start == start and retraces(forecast, start, names[skipped..], route.hops)
  }

  // No alias is quietly left out.
  claim if result is some(route) and not route.leaves_out_alias {
    every index, name in names {
      skipped <= index < skipped + route.hops.size or not forecast.is_alias(name)
    }
  }

  var hops = List<Hop>(), at = start, has_alias = false, is_confirmed = false
  for done, name in names[skipped..] {
    invariant hops.size == done and if done == 0 { at == start } else { hops[done - 1].meant == at }

    if forecast.is_opaque(at) { break }
    meant = forecast.tree.meant_by(at, name)
    if forecast.is_alias(name) {
      has_alias = true
      is_confirmed = is_confirmed or meant is some(id) and is_landmark(forecast, name, id)
    } else if meant is none {
      break
    }

    hops.push(Hop { folded: fold(name), meant })
    at = meant else break
  }

  if not has_alias { return none }
  leaves_out_alias = [names[..skipped], names[skipped + hops.size..]].any(part => {
    part.any(name => forecast.is_alias(name))
  })

  has_found_all = hops[hops.size - 1].meant is not none and not leaves_out_alias
  Route { start, skipped, hops, is_confirmed: is_confirmed or has_found_all, leaves_out_alias }
}

// Returns true if the names are endangered from this folder, or go out of sight before their first
// alias. Opening nothing only counts if the table confirms that they may lead this way.
pub fn may_be_endangered_from(forecast: Forecast, start: Id, names: [Text]) -> Bool {
  var at = start
  for name in names {
    // Even a link that a plan leaves out may have led to an alias that the table doesn't have.
    if forecast.tree.nodes[at].kind.is_opaque { return true }
    if forecast.is_alias(name) { break }
    at = forecast.tree.meant_by(at, name) else return false
  }

  route = follow(forecast, start, names) else return false
  match route.worst(forecast) {
    :wrong_file(_) => true
    :nothing => route.is_confirmed
    :right_file => false
  }
}

// Returns true if the names fit from this entry, but the table can't say what one of their aliases
// opened. Either it's out of sight, or it's unrecorded and an entry with no recorded alias could
// take it. `has_met_one` says that an earlier alias led here in that way.
pub fn meets_unrecorded_alias_from(
  forecast: Forecast,
  at: Id,
  names: [Text],
  has_met_one: Bool = false,
) -> Bool {
  name = names.first() else return has_met_one
  kind = forecast.tree.nodes[at].kind
  if kind is :file | :special { return false }
  if kind.is_opaque {
    return has_met_one or names.any(later => forecast.is_alias(later))
  }

  if forecast.tree.meant_by(at, name) is some(id) {
    return meets_unrecorded_alias_from(forecast, id, names[1..], has_met_one)
  }

  // As in `follow`, a name that doesn't exist may be one that's yet to be written.
  if not forecast.is_alias(name) {
    return has_met_one and not names.any(later => forecast.is_alias(later))
  }

  taker = forecast.search_holders(at, fold(name), id => {
    is_unrecorded = forecast.tree.nodes[id].alias is none
    if is_unrecorded and meets_unrecorded_alias_from(forecast, id, names[1..], true) {
      id
    } else {
      none
    }
  })

  taker is not none
}

// Returns true if finding this entry is enough to place a path. A folder that's simply called DATA
// isn't, even if that's an alias elsewhere, or it would hide the place where the whole path fits.
fn is_landmark(forecast: Forecast, name: Str, id: Id) -> Bool {
  forecast.rule.is_numbered(name) or forecast.tree.nodes[id].alias == fold(name)
}

// Returns what the route opened on the old disk, if the table says.
pub fn Route.target(self) -> Id? { @hops[@hops.size - 1].meant }

// Returns the entries that the route opened by an alias.
pub fn Route.aliased_entries(self, forecast: Forecast) -> List<Id> {
  @hops.filter(hop => forecast.is_alias(hop.folded)).filter_map(hop => hop.meant)
}

// Returns where the route leads after the expected copy.
pub fn Route.expected(self, forecast: Forecast) -> Arrival {
  var at = @start
  for hop in @hops {
    if forecast.is_opaque(at) { break }
    at = forecast.expected_holder(at, hop.folded) else return :nothing
  }

  if @target() == at { :right_file } else { :wrong_file(at) }
}

// The table says what each of the route's names opened, and no copy can take the name from that.
pub spec fn Route.is_certain(self, forecast: Forecast) -> Bool {
  every hop in @hops {
    hop.meant is some(id) and forecast.always_opens(hop.folded, id)
  }
}

// Returns true if the route opens what it did before, after every copy.
pub fn Route.always_arrives(self, forecast: Forecast) -> Bool {
  claim if result { @is_certain(forecast) }

  @hops.all(hop => hop.meant is some(id) and forecast.always_opens(hop.folded, id))
}

// Returns the worst place that the route leads after any copy.
pub fn Route.worst(self, forecast: Forecast) -> Arrival {
  claim if result is :right_file { @is_certain(forecast) }

  if @find_wrong_file(forecast, @start, 0) is some(id) { return :wrong_file(id) }
  if @always_arrives(forecast) { :right_file } else { :nothing }
}

// Each folder's order is independent of the others', so any holder of one name can be combined with
// any holder of the next. A rival folder that can't be seen into may have the rest of the path.
fn Route.find_wrong_file(self, forecast: Forecast, at: Id, done: Size) -> Id? {
  if done == @hops.size or forecast.is_opaque(at) {
    return if @target() == at { none } else { at }
  }

  forecast.search_holders(
    at,
    @hops[done].folded,
    next => @find_wrong_file(forecast, next, done + 1),
  )
}
