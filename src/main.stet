// The command: reads the rule, the table and the tree, and prints the survey.
import cli
import io
import json
import system
import ./alias_table
import ./disk { CopyOrder, Gap }
import ./encoding
import ./findings { Findings }
import ./forecast { Forecast }
import ./report
import ./rule { Rule }
import ./settings_files
import ./survey { Survey }

// The survey changes nothing on the disk.
claim never uses files except [files.read]

// Finds references to numbered short names, such as REPORT~1.TXT, that could point at a different
// file once the tree is copied. It changes nothing.
data Options {
  rule: cli.File,            // the alias rule, as JSON
  aliases: cli.File,         // the old alias table, as CSV with the columns path and alias
  order: CopyOrder = :name,  // the order that the copy is expected to use
  roots: List<Text>,         // a path by which the old programs reach the tree, such as D:\TRADE
  patterns: List<Text>,      // also read the files with names like this, such as '*.prg'
  json: Bool,                // print JSON
  tree: cli.File,
  others: List<cli.File>,  // settings files that aren't in the tree
}

Options is cli.Cli {
  rule as "--rule"
  aliases as "--table"
  order as "--order"
  roots as "--root PATH"
  patterns as "--settings PATTERN"
  tree as "TREE"
  others as "FILE"
}

// An input that the survey can't start without is unreadable or wrong.
data BadInput { message: Text }

fn read_rule(file: cli.File) -> Rule {
  text = encoding.decode(io.read(file.path()))
  rule = json.decode_strict<Rule>(text) catch e { fail BadInput { message: "{file.text()}: {e}" } }
  if rule.flaw() is some(flaw) { fail BadInput { message: "{file.text()}: {flaw.message}" } }
  rule
}

spec fn has_missed_nothing() -> Bool {
  disk.has_listed_all_it_tried() and settings_files.has_read_all_it_tried() and io.read never failed
}

fn run_survey(options: Options) -> Survey {
  claim if succeeds and result.not_surveyed.is_empty() { has_missed_nothing() }
  claim if succeeds and result.not_surveyed.is_empty() {
    last Forecast.new returned surveyed and every pattern in options.patterns {
      settings_files.matches_a_file(surveyed.tree, pattern)
    }
  }

  rule = read_rule(options.rule)
  table_text = encoding.decode(io.read(options.aliases.path()))
  root = io.Folder.open_to_read(options.tree.path())

  var gaps = List<Gap>()
  var tree = disk.read_tree(root, options.order, edit gaps)
  alias_table.record_all(table_text, edit tree) catch e {
    fail BadInput { message: "{options.aliases.text()}:{e.line}: {e.message}" }
  }

  forecast = Forecast.new(rule, tree)
  var findings = Findings.new(forecast, options.roots)
  settings_files.scan_tree(root, forecast, options.patterns, edit findings, edit gaps)
  for file in options.others {
    bytes = io.read(file.path())
    settings_files.scan_file(forecast, file.text(), none, bytes, edit findings, edit gaps)
  }

  Survey.new(forecast, findings, gaps)
}

fn complain(message: Str) -> u8 { io.report(2, "shortnames: {system.unquoted_line(message)}") }

fn main() -> u8 {
  // A survey only ends with 0 if it's all clear, and no listing or read failed on the way.
  claim if result == 0 and run_survey called {
    (last run_survey returned survey and survey.conclusion() is :all_clear) and has_missed_nothing()
  }

  options = cli.read<Options>("shortnames") catch e { return cli.report(e) }
  survey = run_survey(options) catch failure {
    return match failure {
      BadInput(e) => complain(e.message)
      io.Error(e) => complain(e.unquoted())
    }
  }

  output = if options.json { json.encode(survey) + "\n" } else { report.render(survey) }
  io.with_stdout(add => add(output)) catch e {
    return complain("the report is incomplete: {e.unquoted()}")
  }

  survey.conclusion().exit_code
}
