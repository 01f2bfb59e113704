// Reads the old alias table, which is CSV with the columns path and alias.
import csv
import ./tree { Conflict, Tree }

pub data TableError { line: Int, message: Text }

// Records each row in the tree. A table that contradicts itself is refused.
pub fn record_all(text: Str, edit tree: Tree) {
  {
    var reader = csv.named_reader(text, ',')
    reader.rename_columns(name => name.trim().lower_ascii())
    if not (reader.names.has("path") and reader.names.has("alias")) {
      fail TableError { line: 1, message: "the header needs the columns path and alias" }
    }

    while reader.next() {
      path = reader.get("path") else panic("the header has a path")
      alias = reader.get("alias") else panic("the header has an alias")
      record_row(reader.line, path, alias.trim(), edit tree)
    }
  } catch csv.ParseError(e) {
    fail TableError { line: e.line, message: "{e.kind.message()}" }
  }
}

const separators = ascii_set("/\\")

fn record_row(line: Int, path: Str, alias: Str, edit tree: Tree) {
  names = path.split_in(separators).filter(name => name != "" and name != ".")
  is_absolute = path.find_in(separators) == 0 or path.get(1) == ':'
  if is_absolute or names.is_empty() or names.has("..") {
    fail TableError { line, message: "the path must lead down from the top of the tree" }
  }

  if alias.find_in(separators) is not none {
    fail TableError { line, message: "the alias must be one name, and not a path" }
  }

  tree.record(names, alias) catch conflict {
    message = match conflict {
      :has_other_alias(other) => "{path} already has the alias {other}"
      :has_other_owner(other) => "{alias} already belongs to {other}"
    }

    fail TableError { line, message }
  }
}
