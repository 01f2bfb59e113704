// Draws a whole survey's input: a rule, a tree with a history, its table, and paths into it. What
// a path can open is found by trying every order on the model, with none of the program's code.
import sim
import ./draw
import ./model
import ./plain_scan { Known }

pub type History =
  | recorded    // It was on the old disk, and the table has it.
  | gone        // The same, but it has been deleted since.
  | unrecorded  // It came after the table was made.

pub data Entry { name: Text, parent: Size, is_folder: Bool, history: History, alias: Text? = none }

// Entries are known by their positions, and the top is the first.
pub data World {
  rule: model.Rule,
  entries: List<Entry>,
  home: Size = 0,  // The folder of the settings file.
  // Each folder after each order of copying. The first order is by name.
  copies: Map<Size, List<List<model.File>>> = Map(),
}

pub const settings_name = "app.ini"

pub fn any_world() -> World {
  rule = draw.rule()
  old_rule = if draw.one_in(6) { draw.rule() } else { rule }
  top = Entry { name: "", parent: 0, is_folder: true, history: :recorded }
  var world = World { rule, entries: [top] }
  world.fill(old_rule, 0, 3)

  world.home = sim.one_of(world.folders())
  world.entries.push(Entry {
    name: settings_name,
    parent: world.home,
    is_folder: false,
    history: :unrecorded,
  })

  for folder in world.folders() {
    names = world.children(folder).map(id => world.entries[id].name)
    by_name = names.sorted_by(name => (model.upper(name), Text(name)))
    world.copies[folder] = model.orders(by_name).map(order => model.create_all(rule, order))
  }

  world
}

// Folders often repeat their parent's names, so that a path can fit in the wrong place.
fn World.fill(edit self, old_rule: model.Rule, folder: Size, depth: Int, inherited: [Text] = []) {
  var names = draw.shuffled(inherited)
  names.truncate(Sim.below(3))
  for name in draw.similar_names(old_rule, 3 - names.size) { names.push_unique(name) }
  if draw.one_in(2) {
    names.push_unique(draw.text(["Ledger one", "data", "Trade"]))
  }

  old_files = model.create_all(old_rule, names)
  for name in names {
    old_file = old_files.first_where(file => file.name == name)
    has_twin = names.count(other => model.upper(other) == model.upper(name)) > 1
    history: History = if @entries[folder].history is :gone {
      if old_file is none { continue }
      :gone
    } else if old_file is none or @entries[folder].history is :unrecorded or draw.one_in(10) {
      :unrecorded
    } else if not has_twin and draw.one_in(10) {
      :gone
    } else {
      :recorded
    }

    if draw.one_in(12) { continue }  // It was deleted before the table was made, leaving a gap.
    is_folder = depth > 1 and draw.one_in(2)
    alias = if history is :unrecorded { none } else { old_file?.alias }
    @entries.push(Entry { name, parent: folder, is_folder, history, alias })
    if is_folder { @fill(old_rule, @entries.size - 1, depth - 1, names) }
  }
}

pub fn World.ids_where(self, is_wanted: fn(Entry) -> Bool) -> List<Size> {
  List.filled_by(@entries.size, id => Size(id)).filter(id => is_wanted(@entries[id]))
}

// Returns the folders that are there to be copied.
pub fn World.folders(self) -> List<Size> {
  @ids_where(entry => entry.is_folder and entry.history is not :gone)
}

pub fn World.children(self, folder: Size) -> List<Size> {
  @ids_where(entry => entry.parent == folder and entry.history is not :gone).filter(id => id != 0)
}

// Returns the entries on the way down to this one, without the top.
pub fn World.way_to(self, id: Size) -> List<Size> {
  if id == 0 { [] } else { @way_to(@entries[id].parent) + [id] }
}

pub fn World.path(self, id: Size) -> Text {
  if id == 0 { "." } else { @way_to(id).map(step => @entries[step].name).join("/") }
}

pub fn World.table_text(self) -> Text {
  rows = @ids_where(entry => entry.history is not :unrecorded)[1..]
    .map(id => "\"{@path(id)}\",\"{@entries[id].alias else ""}\"\n")
  "path,alias\n{draw.shuffled(rows).join("")}"
}

// Returns the same world, with a table that leaves out some of the aliases that the rule gave. One
// that's now an entry's own name stays, or nothing could tell that it once meant another.
pub fn World.partly_recorded(self) -> World {
  var world = copy self
  for edit entry in world.entries {
    alias = entry.alias else continue
    is_a_name =
      @entries.any(other => other.parent == entry.parent and model.upper(other.name) == alias)
    if model.candidates(@rule, entry.name).has(alias) and not is_a_name and draw.one_in(3) {
      entry.alias = none
    }
  }

  world
}

// Returns what the table says of a folder. A short name that's gone counts as its own alias.
pub fn World.recorded(self, folder: Size) -> model.Table {
  files =
    @children(folder).map(id => model.File { name: @entries[id].name, alias: @entries[id].alias })
  gone = @entries.filter(entry => entry.parent == folder and entry.history is :gone)
  model.Table { files, gone: gone.map(entry => entry.alias else model.upper(entry.name)) }
}

// Returns the same world, with just the one copy that --copy-to makes.
pub fn World.planned(self) -> World {
  var world = copy self
  for folder in @folders() {
    var recorded = @recorded(folder)
    recorded.files.sort_by(file => model.upper(file.name))
    world.copies[folder] = [model.planned_copy(@rule, recorded)]
  }

  world
}

// Returns true if some order of copying finds this entry's name in use.
pub fn World.may_clash(self, id: Size) -> Bool {
  entry = @entries[id]
  @copies[entry.parent].any(files => not files.any(file => file.name == entry.name))
}

// Returns what the names open from this folder after each copy, with none where they open nothing.
// The first is for the copy that goes by name.
pub fn World.arrivals(self, from: Size, names: [Text]) -> List<Size?> {
  name = names.first() else return [from]
  copies = @copies.get(from) else return [none]
  var opened = List<Text?>(), reached = List<Size?>()
  for files in copies { opened.push_unique(model.open(files, name)) }
  for found in opened {
    next = @children(from).first_where(id => found == @entries[id].name)
    reached.append(if next is some(id) { @arrivals(id, names[1..]) } else { [none] })
  }

  reached
}

// Names that led from one entry down to another on the old disk, at least one of them an alias.
pub data OldPath { from: Size, names: List<Text>, target: Size }

// Returns none if the table has no alias on a way down from the folders that `may_start` allows.
pub fn World.any_path(self, may_start: fn(Size) -> Bool) -> OldPath? {
  var choices = List<List<Size>>()
  for target in @ids_where(entry => entry.history is not :unrecorded) {
    way = @way_to(target)
    for at, id in way {
      if may_start(@entries[id].parent)
          and way[at..].any(step => @entries[step].alias is not none) {
        choices.push(way[at..])
      }
    }
  }

  if choices.is_empty() { return none }
  way = sim.one_of(choices)
  surely_aliased = sim.one_of(way.filter(id => @entries[id].alias is not none))
  OldPath {
    from: @entries[way[0]].parent,
    names: way.map(id => @spelling(id, id == surely_aliased or draw.one_in(2))),
    target: way[way.size - 1],
  }
}

// Returns where the names led from each folder that has all of their aliases. A path that goes on
// to a name that doesn't exist is cut there.
pub fn World.paths_from_anywhere(self, names: [Text]) -> List<OldPath> {
  @ids_where(entry => entry.is_folder).filter_map(from => {
    var path = OldPath { from, names: [], target: from }
    for name in names {
      path.target = @opened_by(path.target, name) else break
      path.names.push(name)
    }

    if names[path.names.size..].any(name => @is_alias(name)) { none } else { path }
  })
}

fn World.is_alias(self, name: Str) -> Bool {
  @entries.any(entry => entry.alias == model.upper(name))
    or Known { rule: @rule, names: [], aliases: [] }.looks_numbered(model.upper(name))
}

// Returns what a name opened on the old disk, by the table. An alias comes before an entry's name.
fn World.opened_by(self, folder: Size, name: Str) -> Size? {
  inside = @ids_where(entry => entry.parent == folder).sorted_by(id => @entries[id].name[..])
  inside.first_where(id => @entries[id].alias == model.upper(name))
    else inside.first_where(id => @entries[id].name == name)
    else inside.first_where(id => model.upper(@entries[id].name) == model.upper(name))
}

// Only its own spelling tells a name from one that differs in case.
fn World.spelling(self, id: Size, is_by_alias: Bool) -> Text {
  entry = @entries[id]
  if is_by_alias and entry.alias is some(alias) { return draw.in_any_case(alias) }

  twins = @ids_where(
    other => other.parent == entry.parent and model.upper(other.name) == model.upper(entry.name)
  )

  if twins.size > 1 { entry.name } else { draw.in_any_case(entry.name) }
}

// How a settings file says where a path starts. Only the first four say it exactly.
pub table Start | is_exact: Bool {
  drive         | true
  server        | true
  relative      | true
  own_folder    | true
  variable      | false  // It stands for a folder in the tree.
  share         | false  // So does this, and no root names it.
  fragment      | false  // The same, with the end of the folder's name after the variable.
  above_top     | false  // It stands for the folder that the tree is in.
}

// Some are called the same as a folder that the tree may have.
const variables: [Str] = [
  `%BASE%\`,
  `${base}\`,
  `$(Base)\`,
  `!BASE!\`,
  "[BASE]",
  `$BASE\`,
  `$data\`,
  `$env:data\`,
  `old_$year\`,
  `%1\`,
  `%~2\`,
  `%~dp1\`,
  `%%d\`,
  `%%~dpf\`,
]

pub const roots = `--root 'D:\TRADE' --root '\\nas\trade'`

// Returns no roots, or those, perhaps with one more that has no drive or server.
pub fn any_roots() -> Text {
  if draw.one_in(2) { return "" }
  roots + draw.text(["", ` --root '\TRADE'`, ` --root '\'`, " --root ''"])
}

// What a settings file has around a path, and what it makes of a backslash and an ampersand.
table Syntax | before: Str   | after: Str    | separator: Str | ampersand: Str {
  ini        | "file="       | ""            | `\`            | "&"
  registry   | `"File"="`    | `"`           | `\\`           | "&"
  xml        | "<file>"      | "</file>"     | `\`            | "&amp;"
  yaml       | "  - file: '" | "' # old"     | "/"            | "&"
  batch      | "copy /y "    | ` C:\old.bak` | `\`            | "^&"
  list       | "files=x.db;" | ";y.db"       | `\`            | "&"
}

pub data Reference { line: Text, start: Start, path: OldPath }

// With some markers, a variable that begins the path makes a partly written name by chance.
pub fn World.starts_partly_written(self, reference: Reference) -> Bool {
  reference.line.contains("old{@rule.marker}$year")
    or "0123456789".chars.any(digit => reference.line.contains("[BASE]{@rule.marker}{digit}"))
}

// By NOTES.md's rule, %~2 is a reference and no variable if something is called ~2.
fn World.has_name(self, name: Str) -> Bool {
  @entries.any(entry => entry.name == name or entry.alias == name)
}

// `option` is glued to the front of the path, and `ending` to its end.
pub fn World.any_reference(self, option: Str = "", ending: Str = "") -> Reference? {
  start = sim.one_of(Start.all)
  way_home = [Size(0)] + @way_to(@home)
  path = try @any_path(folder => match start {
    :drive | :server | :above_top => folder == 0
    :relative | :own_folder => way_home.has(folder)
    :variable | :share | :fragment => true
  })

  climbs = `..\`.repeat(way_home.size - 1 - (way_home.find(path.from) else 0))
  lead_in: Text = match start {
    :drive => draw.in_any_case(`D:\Trade\`)
    :server => `\\nas\trade\`
    :relative => draw.text(["", `.\`, `tmp\..\`]) + climbs
    :own_folder => "%~dp0{climbs}"
    :variable =>
      draw.text(variables.filter(text => not @has_name(text.trim_chars(ascii_set(`%\`)))))
    :share => `\\old\prices\`
    :fragment => `%BASE%old\`
    :above_top => `%DRIVE%\TRADE\`
  }

  syntax = if option == "" { sim.one_of(Syntax.all) } else { Syntax.batch }
  written = (lead_in + path.names.join(`\`) + ending).replace(`\`, syntax.separator)
  line = "{syntax.before}{option}{written.replace("&", syntax.ampersand)}{syntax.after}"
  Reference { line, start, path }
}

// Returns up to eight of those.
pub fn World.any_references(self, ending: Str = "") -> List<Reference> {
  List.filled_by(8, _ => @any_reference(ending: ending)).filter_map(reference => reference)
}

// The wildcards, and each kind of variable that NOTES.md lists.
const stand_ins: [Str] = [
  "?",
  "*",
  "%N%",
  "!N!",
  `${n}`,
  "$(N)",
  "[n]",
  "%1",
  "%%f",
  "%~dp1",
  "%%~nf",
  "%A%%B%",
  "%NAME:~0,6%",
  "$clientnumber",
  "$env:clientnumber",
]

// Returns a name with one of those right beside its marker or after its dot, or with a wildcard
// anywhere after its number. No entry has a name like it.
pub fn World.any_partial_name(self) -> Text {
  marker = @rule.marker
  stand_in = draw.text(stand_ins)
  extension = draw.text(["", ".TXT", ".*", ".%EXT%"])
  if draw.one_in(3) {
    ending = draw.text([".{stand_in}", "*", "?.TXT", ".T?T", ".TXT*", "%N%.*", ".TXT.*"])
    return "{draw.text(["QZ", "7", "qü", "__"])}{marker}{1 + Sim.below(12)}{ending}"
  }

  // An underscore would go on with the name of a variable that has no closing mark.
  if draw.one_in(2) and not (marker == "_" and stand_in.ends_with("number")) {
    return "{draw.text(["", "QZ"])}{stand_in}{marker}{1 + Sim.below(12)}{extension}"
  }

  sign = if @rule.kept.contains("&") { draw.text(["", "&"]) } else { "" }
  "{draw.text(["QZ", "7", "qü", "Q*"])}{sign}{marker}{stand_in}{extension}"
}
