// Chooses the tree's settings files, and reads them.
import glob
import io
import ./disk { Gap }
import ./encoding
import ./findings { Findings }
import ./misreading { find_damage }
import ./registry
import ./rule { fold }
import ./tree { Id, Tree }

const extensions = """
  BAT CFG CMD CNF CONF CONFIG DSN ENV INF INI JSON PROPERTIES PS1 REG TOML UDL VBS XML YAML YML
  """

fn is_settings_file(name: Str, patterns: [Text]) -> Bool {
  fold(name).cut_last('.').1 is some(extension) and extensions.words().has(extension)
    or patterns.any(pattern => matches(pattern, name))
}

fn matches(pattern: Str, name: Str) -> Bool { glob.matches_wildcard(fold(pattern), fold(name)) }

spec fn is_accounted_for(path: Str, gaps: [Gap]) -> Bool {
  (any Findings.add_file(_, file, _, _) returned _ { file == path })
    or any gap in gaps { gap.path == path }
}

pub spec fn has_read_all_it_tried() -> Bool {
  io.Folder.open never failed and io.File.read_all never failed
}

pub spec fn matches_a_file(tree: Tree, pattern: Str) -> Bool {
  any node in tree.nodes {
    node.kind is :file | :link | :special and glob.matches_wildcard(fold(pattern), fold(node.name))
  }
}

// Reads the files that have a usual extension or match a pattern, in the order of their paths. One
// that can't be read, or is a link or a pipe, becomes a gap, and so does a pattern that
// matches none.
pub fn scan_tree(
  root: io.Folder,
  tree: Tree,
  patterns: [Text],
  edit findings: Findings,
  edit gaps: List<Gap>,
) {
  claim (old gaps).is_prefix_of(gaps) and (old findings.found).is_prefix_of(findings.found)
  claim if gaps.size == (old gaps).size { has_read_all_it_tried() }
  claim if gaps.size == (old gaps).size {
    every pattern in patterns { matches_a_file(tree, pattern) }
  }

  // Each settings file is either scanned or a gap.
  claim every id, node in tree.nodes {
    if node.kind is :file | :link | :special and is_settings_file(node.name, patterns) {
      is_accounted_for(tree.path(id), gaps)
    }
  }

  note_unmatched(tree, patterns, edit gaps)

  var chosen = List<(Text, Id)>()
  for id, node in tree.nodes {
    invariant every earlier, other in tree.nodes[..id] {
      if other.kind is :file | :link | :special and is_settings_file(other.name, patterns) {
        any pair in chosen { pair.0 == tree.path(earlier) }
      }
    }

    if node.kind is :file | :link | :special and is_settings_file(node.name, patterns) {
      chosen.push((tree.path(id), node.parent))
    }
  }

  chosen.sort()
  for done, (path, home) in chosen {
    invariant every pair in chosen[..done] { is_accounted_for(pair.0, gaps) }

    bytes = root.open(path).read_all() catch e {
      gaps.push(disk.gap_at(path, e))
      continue
    }

    scan_file(path, home, bytes, edit findings, edit gaps)
  }
}

fn note_unmatched(tree: Tree, patterns: [Text], edit gaps: List<Gap>) {
  claim (old gaps).is_prefix_of(gaps)
  claim if gaps.size == (old gaps).size {
    every pattern in patterns { matches_a_file(tree, pattern) }
  }

  for pattern in Set.of(patterns) {
    if not tree.nodes.any(
      node => node.kind is :file | :link | :special and matches(pattern, node.name)
    ) {
      gaps.push(Gap { path: "--settings {pattern}", reason: "no file's name matches it" })
    }
  }
}

// `home` is the settings file's folder, if it's in the tree.
pub fn scan_file(path: Str, home: Id?, bytes: [u8], edit findings: Findings, edit gaps: List<Gap>) {
  text = encoding.decode(bytes)
  decoded = registry.decode_strings(text)
  findings.add_file(path, home, decoded.text)

  vocabulary = findings.atlas.vocabulary
  if find_damage(findings.forecast.rule, vocabulary, bytes, text, decoded) is some(damage) {
    gaps.push(Gap { path, reason: damage.reason })
  }
}

expect is_settings_file(each("app.ini", "RUN.Bat", "web.exe.config", ".env"), [])
expect not is_settings_file(each("ini", "app.ini.bak", "notes.txt"), ["*.prg"])
expect is_settings_file("Menu.PRG", ["*.txt", "*.prg"])
