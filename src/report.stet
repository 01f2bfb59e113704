// Writes the survey for a person to read.
import ./competition { Competitor, FolderAtRisk }
import ./confirming { Opened }
import ./copy_survey { CopySurvey }
import ./encoding
import ./findings { Finding, Judgement, Verdict }
import ./ordering { Obstacle, Step }
import ./survey { Survey }

type Page { text: Text = "" }

// Every line goes through here, so no name can bring control characters with it.
fn Page.line(edit self, depth: Size, line: Str) {
  @text.add("{"  ".repeat(depth)}{encoding.printable(line)}\n")
}

fn Page.heading(edit self, title: Str) {
  @text.add("\n")
  @line(0, title)
}

// A section with no lines is left out.
fn Page.section(edit self, title: Str, lines: [Text]) {
  if not lines.is_empty() { @heading(title) }
  for line in lines { @line(1, line) }
}

pub fn render(survey: Survey) -> Text {
  var page = Page {}
  page.add_survey(survey)
  page.text
}

pub fn render_copy(copied: CopySurvey) -> Text {
  var page = Page {}
  page.line(0, "Entries copied: {copied.entries_copied}")
  page.line(0, "Aliases given back: {copied.aliases_given_back}")
  page.line(0, "Confirmed on the disk: {copied.confirmed_on_the_disk}")
  page.add_survey(copied.survey.value)
  page.section("NOT COPIED", copied.not_copied)
  page.section("ALIASES LOST", copied.aliases_lost.map(lost => "{lost.path}: was {lost.alias}"))
  not_confirmed: List<Text> = if copied.disk_shows_no_aliases {
    ["the disk shows no aliases"]
  } else {
    copied.not_confirmed.map(entry => "{entry.path}: {entry.alias} {describe_lookup(entry.opens)}")
  }

  page.section("NOT CONFIRMED", not_confirmed)
  page.section("ALREADY THERE", copied.already_there)
  page.text
}

table describe_lookup(opens: Opened) -> Str {
  :nothing      => "opens nothing"
  :another_file => "opens another file"
}

fn Page.add_survey(edit self, survey: Survey) {
  @add_summary(survey)
  for at, finding in survey.references {
    verdict = finding.judgement.verdict
    if survey.references.get(at - 1)?.judgement.verdict != verdict {
      @heading(title(verdict).upper_ascii())
    }

    @add_finding(finding)
  }

  @section("NOT SURVEYED", survey.not_surveyed.map(gap => "{gap.path}: {gap.reason}"))
  @section("IN THE TABLE BUT NOT IN THE TREE", survey.gone)
  for folder in (survey.folders else []) { @add_folder(folder) }
}

table title(verdict: Verdict) -> Str {
  :wrong_file => "could reach the wrong file"
  :failure    => "could fail"
  :not_judged => "not judged"
  :safe       => "safe"
}

fn Page.add_summary(edit self, survey: Survey) {
  @line(0, "Settings files read: {survey.settings_files_read}")
  @line(0, "References: {survey.references.size}")
  for verdict in Verdict.all {
    count = survey.references.count(finding => finding.judgement.verdict == verdict)
    if count > 0 { @line(1, "{title(verdict)}: {count}") }
  }

  if not survey.not_surveyed.is_empty() { @line(0, "Not surveyed: {survey.not_surveyed.size}") }
  if not survey.gone.is_empty() {
    @line(0, "In the table but not in the tree: {survey.gone.size}")
  }

  if survey.folders is some(folders) { @line(0, "Folders at risk: {folders.size}") }
}

fn Page.add_finding(edit self, finding: Finding) {
  judgement = finding.judgement
  @line(1, "{finding.file}:{finding.line}: {finding.text}")
  if judgement.meant is some(path) {
    @line(2, "meant {path}")
  } else if judgement.verdict is not :not_judged {
    @line(2, "the table doesn't say what it meant")
  }

  if describe_danger(judgement) is some(danger) { @line(2, danger) }
  if judgement.doubt is some(doubt) { @line(2, doubt.message) }
  if judgement.guessed_among is some(places) {
    @line(
      2,
      if places == 1 {
        "its folder is a guess"
      } else {
        "its folder is a guess: the worst of {places} that fit"
      },
    )
  }
}

fn describe_danger(judgement: Judgement) -> Text? {
  if judgement.verdict is :safe | :not_judged { return none }
  other_orders = if judgement.could_open is some(path) {
    "could open {path}"
  } else {
    "could open nothing"
  }

  match judgement.expected {
    :wrong_file => "expected to open {try judgement.could_open}"
    :failure if judgement.verdict is :failure => "expected to open nothing"
    :failure => "expected to open nothing, but in another order {other_orders}"
    :right_file => "expected to hold, but in another order {other_orders}"
    :unknown => other_orders
  }
}

fn Page.add_folder(edit self, folder: FolderAtRisk) {
  @heading("FOLDER {folder.path}")
  for group in folder.groups {
    @line(1, "Competing names:")
    for competitor in group { @add_competitor(competitor) }
  }

  match folder.proposal {
    :order(steps) => @add_order(steps)
    :impossible(obstacles) => {
      @line(1, "No order gives every alias back:")
      for obstacle in obstacles { @line(2, describe_obstacle(obstacle)) }
    }
  }
}

fn Page.add_competitor(edit self, competitor: Competitor) {
  was = if competitor.recorded_alias is some(alias) { "was {alias}" } else { "no recorded alias" }
  expected = match competitor.expected {
    :short => "short already"
    :aliased(alias) => "expected {alias}"
    :out_of_numbers => "expected to run out of numbers"
    :clashed => "expected to clash"
  }

  @line(2, "{competitor.name}: {was}, {expected}")
  if not competitor.mentioned_in.is_empty() {
    @line(3, "mentioned in {competitor.mentioned_in.join(", ")}")
  }

  if competitor.may_clash {
    @line(3, "its name may be in use when it's copied, so one file could overwrite another")
  }
}

fn Page.add_order(edit self, steps: [Step]) {
  @line(1, "Create in this order:")
  for at, step in steps {
    action = match step {
      :create(name, some(alias)) => "{name} -> {alias}"
      :create(name, none) => name
      :placeholder(name) => "placeholder: {name}"
    }

    @line(2, "{at + 1}. {action}")
  }

  if steps.any(step => step is :placeholder(_)) { @line(2, "Then delete the placeholders.") }
}

fn describe_obstacle(obstacle: Obstacle) -> Text {
  match obstacle {
    :not_by_rule(name, alias) => "the rule never gives {alias} to {name}"
    :alias_is_name(name, alias) => "{alias} belonged to another file, and {name} now has that name"
    :same_name(first, second) => "{first} and {second} differ only in case"
  }
}
