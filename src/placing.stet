// Decides which part of the tree a path in a settings file is talking about.
import ./forecast { Forecast }
import ./mentions { Mention, Vocabulary }
import ./route { Route, follow, may_be_endangered_from, meets_unrecorded_alias_from }
import ./rule { Series, fold }
import ./tree { Id, Kind, top }

pub type Placement =
  | placed(Route)
  | adrift(names: List<Text>)  // The path's start is unknown, so it has to be guessed.
  | outside_roots
  | cancelled  // Its only aliases below a root are followed by ..
  | nowhere

// The nodes that are filed under each key.
type Index<K: Key + Copy> { ids: Map<K, List<Id>> = Map() }

fn Index.add(edit self, key: K, id: Id) {
  from key

  @ids.get_or_insert(key, []).push(id)
}

fn Index.at(self, key: K) -> [Id] {
  from self

  if @ids.get(key) is some(ids) { ids } else { [] }
}

pub type Atlas {
  roots: List<List<Text>> = [],    // The folded names of each old path to the tree's top.
  called: Index<Text> = Index {},  // The nodes that have each folded name or alias.
  // The same for just the links and the folders that couldn't be listed.
  opaque: Index<Text> = Index {},
  // For each series, an entry with no recorded alias that may try it, in each folder that has one.
  unrecorded: Index<Series> = Index {},
  pub readonly vocabulary: Vocabulary = Vocabulary.new(),
}

const separators = ascii_set("/\\")

pub fn Atlas.new(forecast: Forecast, roots: [Text]) -> Atlas {
  var atlas = Atlas {}
  for root in roots {
    names = root.split_in(separators).filter(name => name != "")
    for name in names { atlas.vocabulary.add_name(forecast.rule, name) }
    atlas.roots.push(names.map(name => fold(name)))
  }

  for id, node in forecast.tree.nodes {
    if id == top or node.kind is :system_folder { continue }
    atlas.add_called(fold(node.name), id, node.kind)
    atlas.vocabulary.add_name(forecast.rule, node.name)
    if node.alias is some(alias) {
      atlas.add_called(alias, id, node.kind)
      atlas.vocabulary.add_alias(forecast.rule, alias)
    } else if node.kind.is_present {
      atlas.add_unrecorded(forecast, id)
    }
  }

  atlas
}

fn Atlas.add_called(edit self, folded: Text, id: Id, kind: Kind) {
  @called.add(folded, id)
  if kind is :link | :unreadable { @opaque.add(folded, id) }
}

fn Atlas.add_unrecorded(edit self, forecast: Forecast, id: Id) {
  node = forecast.tree.nodes[id]
  var series = forecast.rule.first_series(node.name) else return
  loop {
    // A sibling that tries this series tries all the later ones too.
    latest = @unrecorded.at(series).last()
    if latest is some(other) and forecast.tree.nodes[other].parent == node.parent { return }
    @unrecorded.add(series, id)
    series = forecast.rule.next_series(series) else return
  }
}

pub fn Atlas.has_roots(self) -> Bool { not @roots.is_empty() }

// `home` is the settings file's folder, if it's in the tree.
pub fn Atlas.place(self, forecast: Forecast, mention: Mention, home: Id?) -> Placement {
  (_, names) = without_dots(mention.names)
  if start_near_home(forecast, mention, home) is some(start)
      and follow(forecast, start, names) is some(route)
      and route.is_confirmed {
    return :placed(route)
  }

  root_length = if @may_begin_with_root(mention) { @root_length(names) } else { none }
  if root_length is none {
    if not (mention.anchor is :full and @has_roots()) { return :adrift(names) }

    // If it does begin with a root as it's written, it has climbed out again.
    if @root_length(mention.names) is none { return :outside_roots }
  }

  rest = names[(root_length else 0)..]
  if not rest.any(name => forecast.is_alias(name)) {
    return if cancels_alias(forecast, mention.names) { :cancelled } else { :outside_roots }
  }

  if root_length is none { return :outside_roots }
  :placed(follow(forecast, top, rest) else return :nowhere)
}

fn cancels_alias(forecast: Forecast, names: [Text]) -> Bool {
  without_dots(names).1.count(name => forecast.is_alias(name))
    < names.count(name => forecast.is_alias(name))
}

// Returns true if a path climbs from its batch file's folder to above the top, and doesn't come
// back down by the names that a root ends in. On Windows, .. stops at the drive.
pub fn Atlas.climbs_out(self, forecast: Forecast, mention: Mention, home: Id?) -> Bool {
  if mention.anchor is not :own_folder { return false }
  (climbs, names) = without_dots(mention.names)
  above_top = climbs - forecast.tree.depth(home else return false)
  above_top > 0 and not @roots.any(root => {
    way_back = (if has_drive(root) { root[1..] } else { root[..] }).last_items(above_top)
    not way_back.is_empty() and names.first_items(way_back.size).map(name => fold(name)) == way_back
  })
}

// Returns true for a relative path on a drive that none of the roots is on.
pub fn Atlas.is_on_other_drive(self, mention: Mention) -> Bool {
  mention.drive is some(drive) and @has_roots() and not @roots.any(root => root.has(drive))
}

// Returns where a relative path starts, if it's taken from its settings file's folder.
pub fn start_near_home(forecast: Forecast, mention: Mention, home: Id?) -> Id? {
  if mention.anchor is not :relative | :own_folder { return none }
  forecast.tree.ancestor(try home, without_dots(mention.names).0)
}

fn has_drive(names: [Text]) -> Bool { names.first() is some(first) and first.ends_with(":") }

// Resolves . and .. by their spelling, as Windows does. Also returns how many levels the path
// climbs.
pub fn without_dots(names: [Text]) -> (Size, List<Text>) {
  var climbs = 0, kept = List<Text>()
  for name in names {
    if name == ".." {
      if kept.pop() is none { climbs += 1 }
    } else if name != "." {
      kept.push(name)
    }
  }

  (climbs, kept)
}

// One separator may be an option's, as in /ftmp\..\TRADE, so the root has to follow it as written.
fn Atlas.may_begin_with_root(self, mention: Mention) -> Bool {
  mention.anchor is :full or mention.anchor is :unknown and @root_length(mention.names) is not none
}

// A root with no names would begin every path, so it says nothing about any of them.
fn Atlas.root_length(self, names: [Text]) -> Size? {
  folded = names.map(name => fold(name))
  @roots
    .filter(root => not root.is_empty() and folded.first_items(root.size) == root)
    .map(root => root.size)
    .max()
}

// Returns each place that the path fits. Either it starts somewhere in the tree, or the tree's top
// is somewhere along it. The reading that explains more of the path wins.
pub fn Atlas.guess(self, forecast: Forecast, names: [Text]) -> List<Route> {
  routes = @readings_from_anywhere(forecast, names, if has_drive(names) { 1 } else { 0 })
  if not routes.is_empty() { return routes }

  for skipped in 1..names.size {
    if follow(forecast, top, names, skipped) is some(route) and route.is_confirmed {
      return [route]
    }
  }

  []
}

fn Atlas.readings_from_anywhere(
  self,
  forecast: Forecast,
  names: [Text],
  skipped: Size,
) -> List<Route> {
  @possible_starts(forecast, names[skipped..])
    .filter_map(start => follow(forecast, start, names, skipped))
    .filter(route => route.is_confirmed)
}

// Returns true if a guess that's safe where it fits best may mean a folder where it isn't. There it
// would either be endangered, or meet an alias that the table doesn't record. `skipped` is how many
// of its first names the best fit leaves unexplained.
pub fn Atlas.may_mean_other_folder(self, forecast: Forecast, names: [Text], skipped: Size) -> Bool {
  @may_be_endangered_by_skipped_names(forecast, names, skipped)
    or @meets_unrecorded_alias_in_any_reading(forecast, names, skipped)
}

// Returns true if the names that a guess skipped may lead to a folder where the path isn't safe.
// One may be an entry's, or they may stand for any folder, as a share can. But a drive's path
// spells out its folders, and a root says what the top was called.
fn Atlas.may_be_endangered_by_skipped_names(
  self,
  forecast: Forecast,
  names: [Text],
  skipped: Size,
) -> Bool {
  for at, name in names[..skipped] {
    if @nodes_called(name).any(id => may_be_endangered_from(forecast, id, names[at + 1..])) {
      return true
    }
  }

  @may_skip_any_folder(forecast, names, skipped)
    and @readings_from_anywhere(forecast, names, skipped)
      .any(route => route.worst(forecast) is not :right_file)
}

fn Atlas.may_skip_any_folder(self, forecast: Forecast, names: [Text], skipped: Size) -> Bool {
  skipped > 0 and not has_drive(names) and not @may_name_top(forecast, fold(names[skipped - 1]))
}

// Returns true if the folders that a guess names also fit a place where the table can't say what
// its alias opened. The path is tried from all the starts that it would be with a whole table.
fn Atlas.meets_unrecorded_alias_in_any_reading(
  self,
  forecast: Forecast,
  names: [Text],
  skipped: Size,
) -> Bool {
  @meets_unrecorded_alias_from_any_folder(
    forecast,
    if has_drive(names) { names[1..] } else { names },
  )
    or @may_skip_any_folder(forecast, names, skipped)
      and @meets_unrecorded_alias_from_any_folder(forecast, names[skipped..])
    or @top_positions(forecast, names)
      .any(at => meets_unrecorded_alias_from(forecast, top, names[at..]))
}

// A path that names no folder has none that could fit.
fn Atlas.meets_unrecorded_alias_from_any_folder(self, forecast: Forecast, names: [Text]) -> Bool {
  if names.size < 2 { return false }
  for depth, name in names {
    folded = fold(name)
    rivals: [Id] = if forecast.rule.read_alias(folded) is some(alias) {
      @unrecorded.at(alias.series)
    } else {
      []
    }

    for entries in [@opaque.at(folded), rivals] {
      // The earlier names all have to exist, and thousands of folders may have such an entry.
      starts = if names[..depth].any(earlier => @nodes_called(earlier).size < entries.size) {
        @starts_for_rarest(forecast, names[..depth])
      } else {
        entries.filter_map(id => forecast.tree.ancestor(id, depth + 1))
      }

      if starts.any(start => meets_unrecorded_alias_from(forecast, start, names)) { return true }
    }
  }

  false
}

// Returns each reading that has the tree's top along the path, even if another explains more of it.
pub fn Atlas.readings_from_top(self, forecast: Forecast, names: [Text]) -> List<Route> {
  @top_positions(forecast, names)
    .filter_map(skipped => follow(forecast, top, names, skipped))
    .filter(route => route.is_confirmed)
}

// Returns how many of the names may lead to the top. Roots say what it was called, so with those it
// has to follow that name or an alias for it.
fn Atlas.top_positions(self, forecast: Forecast, names: [Text]) -> List<Size> {
  var positions = List<Size>()
  for at in 1..names.size {
    if not @has_roots() or @may_name_top(forecast, fold(names[at - 1])) { positions.push(at) }
  }

  positions
}

fn Atlas.may_name_top(self, forecast: Forecast, folded: Str) -> Bool {
  @roots.any(root => {
    name = root.last() else return false
    name == folded
      or forecast.rule.read_alias(folded) is some(alias) and forecast.rule.can_give(name, alias)
  })
}

// The names up to the first alias all have to exist, so the rarest of them narrows the search most.
fn Atlas.possible_starts(self, forecast: Forecast, names: [Text]) -> List<Id> {
  first_alias = names.find_where(name => forecast.is_alias(name)) else return []
  @starts_for_rarest(forecast, names[..first_alias + 1])
}

// Returns each folder from which every one of the names opened something on the old disk.
pub fn Atlas.recorded_starts(self, forecast: Forecast, names: [Text]) -> List<Id> {
  @starts_for_rarest(forecast, names).filter(start => forecast.tree.has_path(start, names))
}

fn Atlas.starts_for_rarest(self, forecast: Forecast, names: [Text]) -> List<Id> {
  depth = names.find_min_by(name => @nodes_called(name).size) else panic("there's a name")
  Set.of(@nodes_called(names[depth]).filter_map(id => forecast.tree.ancestor(id, depth + 1))).keys()
}

fn Atlas.nodes_called(self, name: Str) -> [Id] { @called.at(fold(name)) }
