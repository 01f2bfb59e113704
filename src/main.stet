// The command: reads the rule, the table and the tree, makes any copy, and prints the survey.
import cli
import io
import json
import system
import ./alias_table
import ./copy_survey { CopySurvey }
import ./copying { Target }
import ./destination
import ./disk { CopyOrder, Gap }
import ./encoding
import ./findings { Findings }
import ./forecast { Forecast }
import ./plan { Plan, find_clash }
import ./refusal { Refusal }
import ./report
import ./rule { Rule }
import ./settings_files
import ./survey { Survey }
import ./tree { Tree }

// Only a copy changes the disk, and only --copy-to makes one.
claim never uses files except [files.read, copying.open, copying.make]

spec fn is_copy_asked_for() -> Bool {
  any cli.read<Options>(_, _, _, _, _) returned options { options.copy_to is not none }
}

claim before copying.open(_, _) { is_copy_asked_for() }
claim before copying.make(_, _, _, _) { is_copy_asked_for() }

// Finds references to numbered short names, such as REPORT~1.TXT, that could point at a different
// file once the tree is copied. It changes nothing, unless it's asked to make the copy.
data Options {
  rule: cli.File,            // the alias rule, as JSON
  aliases: cli.File,         // the old alias table, as CSV with the columns path and alias
  order: CopyOrder = :name,  // the order that the copy is expected to use
  roots: List<Text>,         // a path by which the old programs reach the tree, such as D:\TRADE
  patterns: List<Text>,      // also read the files with names like this, such as '*.prg'
  copy_to: cli.File?,        // copy the tree into this empty or new folder, giving the aliases back
  json: Bool,                // print JSON
  tree: cli.File,
  others: List<cli.File>,  // settings files that aren't in the tree
}

Options is cli.Cli {
  rule as "--rule"
  aliases as "--table"
  order as "--order"
  roots as "--root PATH"
  patterns as "--settings PATTERN"
  copy_to as "--copy-to DEST"
  tree as "TREE"
  others as "FILE"
}

// An input that the survey can't start without is unreadable or wrong, or the copy is refused.
data BadInput { message: Text }

// A read or a write failed once the copy had begun.
data Incomplete { cause: io.Error }

data Inputs { rule: Rule, root: io.Folder, tree: Tree, gaps: List<Gap> }

data Outcome { output: Text, exit_code: u8 }

fn read_rule(file: cli.File) -> Rule {
  text = encoding.decode(io.read(file.path()))
  rule = json.decode_strict<Rule>(text) catch e { fail BadInput { message: "{file.text()}: {e}" } }
  if rule.flaw() is some(flaw) { fail BadInput { message: "{file.text()}: {flaw.message}" } }
  rule
}

spec fn has_missed_nothing() -> Bool {
  disk.has_listed_all_it_tried() and settings_files.has_read_all_it_tried() and io.read never failed
}

fn read_inputs(options: Options) -> Inputs {
  claim if succeeds and result.gaps.is_empty() { disk.has_listed_all_it_tried() }

  rule = read_rule(options.rule)
  table_text = encoding.decode(io.read(options.aliases.path()))
  root = io.Folder.open_to_read(options.tree.path())

  var gaps = List<Gap>()
  var tree = disk.read_tree(root, options.order, edit gaps)
  alias_table.record_all(table_text, edit tree) catch e {
    fail BadInput { message: "{options.aliases.text()}:{e.line}: {e.message}" }
  }

  Inputs { rule, root, tree, gaps }
}

fn judge_references(
  options: Options,
  root: io.Folder,
  forecast: Forecast,
  take gaps: List<Gap>,
) -> Survey {
  claim if succeeds and result.not_surveyed.is_empty() {
    (old gaps).is_empty()
      and settings_files.has_read_all_it_tried()
      and every pattern in options.patterns {
        settings_files.matches_a_file(forecast.tree, pattern)
      }
  }

  var findings = Findings.new(forecast, options.roots)
  settings_files.scan_tree(root, forecast.tree, options.patterns, edit findings, edit gaps)
  for file in options.others {
    bytes = io.read(file.path())
    settings_files.scan_file(file.text(), none, bytes, edit findings, edit gaps)
  }

  Survey.new(forecast, findings, gaps)
}

fn run_survey(options: Options) -> Survey {
  claim if succeeds and result.not_surveyed.is_empty() { has_missed_nothing() }
  claim if succeeds and result.not_surveyed.is_empty() {
    last Forecast.new returned surveyed and every pattern in options.patterns {
      settings_files.matches_a_file(surveyed.tree, pattern)
    }
  }

  Inputs { rule, root, tree, gaps } = read_inputs(options)
  judge_references(options, root, Forecast.new(rule, tree), gaps)
}

// All that can refuse the copy comes before its first write, and fails with a Refusal.
fn run_copy(options: Options, to: cli.File) -> CopySurvey {
  claim before open_destination(_, _, _, _) {
    destination.check returned _
      and last find_clash returned none
      and disk.has_listed_all_it_tried()
      and Plan.new returned _
      and judge_references returned _
  }

  claim never uses files except [files.read, open_destination, copying.make]
  claim before copying.make(_, _, _, _) { open_destination returned _ }

  // Nothing that was found is dropped on the way to the report.
  claim if succeeds {
    (last judge_references returned judged and result.survey.value == judged)
      and (last copying.make returned looked_up and result.not_confirmed == looked_up)
      and last Plan.new returned planned
      and result.not_copied.size == planned.left_out.size
  }

  Inputs { rule, root, tree: original, gaps } = read_inputs(options)
  already_there = destination.check(to.path(), root)

  var tree = original
  for name in already_there { tree.add_system_folder(name) }
  if find_clash(rule, tree) is some(clash) { fail Refusal.clash(clash) }
  if gaps.first() is some(gap) { fail Refusal.unlisted(root.name_of(gap.path), gap.reason) }

  plan = Plan.new(rule, tree) catch twins { fail Refusal.twins(twins) }
  forecast = Forecast.of_plan(rule, tree, plan)
  survey = judge_references(options, root, forecast, gaps)
  target = open_destination(to, root, forecast.tree, already_there)
  unconfirmed = copying.make(root, target, forecast.tree, plan) catch cause {
    fail Incomplete { cause }
  }

  CopySurvey.new(forecast.tree, plan, survey, unconfirmed)
}

// The survey may have taken minutes, so the destination is checked again before it's made. Its path
// can change even then, so it's checked once more when it's open, and other copies are locked out.
fn open_destination(to: cli.File, root: io.Folder, tree: Tree, already_there: [Text]) -> Target {
  claim before copying.open(_, _) {
    last destination.check returned found and found == already_there
  }

  claim if succeeds {
    not result.is_locked_by_another
      and last destination.check_open returned found
      and found == already_there
  }

  claim after copying.open(_, _) returned _ { destination.check_open called }

  if destination.check(to.path(), root) != already_there { fail Refusal.changed }
  target = copying.open(to.path(), tree) catch cause { fail Incomplete { cause } }
  if destination.check_open(target.folder, root) != already_there { fail Refusal.changed }
  if target.is_locked_by_another { fail Refusal.locked }
  target
}

fn run(options: Options) -> Outcome {
  if options.copy_to is some(to) {
    copied = run_copy(options, to) catch Refusal(refusal) {
      fail BadInput { message: refusal.message(to.text()) }
    }

    output = if options.json { json.encode(copied) + "\n" } else { report.render_copy(copied) }
    return Outcome { output, exit_code: copied.conclusion().exit_code }
  }

  survey = run_survey(options)
  output = if options.json { json.encode(survey) + "\n" } else { report.render(survey) }
  Outcome { output, exit_code: survey.conclusion().exit_code }
}

fn complain(message: Str) -> u8 { io.report(2, "shortnames: {system.unquoted_line(message)}") }

fn main() -> u8 {
  // A survey only ends with 0 if it's all clear, and no listing or read failed on the way.
  claim if result == 0 and run_survey called {
    (last run_survey returned survey and survey.conclusion() is :all_clear) and has_missed_nothing()
  }

  // A copy only ends with 0 if it's all clear, and ends with 2 if it fails.
  claim if result == 0 and run_copy called {
    last run_copy returned copied and copied.conclusion() is :all_clear
  }

  claim result == 2 or copying.open never failed and copying.make never failed

  options = cli.read<Options>("shortnames") catch e { return cli.report(e) }
  outcome = run(options) catch failure {
    return match failure {
      BadInput(e) => complain(e.message)
      Incomplete(e) => complain("the copy is incomplete: {e.cause.unquoted()}")
      io.Error(e) => complain(e.unquoted())
    }
  }

  io.with_stdout(add => add(outcome.output)) catch e {
    return complain("the report is incomplete: {e.unquoted()}")
  }

  outcome.exit_code
}
