// Writes the survey for a person to read.
import ./competition { Competitor, FolderAtRisk }
import ./encoding
import ./ordering { Obstacle, Step }
import ./survey { Survey }

type Page { text: Text = "" }

// Every line goes through here, so no name can bring control characters with it.
fn Page.line(edit self, depth: Size, line: Str) {
  @text.add("{"  ".repeat(depth)}{encoding.printable(line)}\n")
}

fn Page.heading(edit self, title: Str) {
  @text.add("\n")
  @line(0, title)
}

pub fn render(survey: Survey) -> Text {
  var page = Page {}
  page.line(0, "Folders at risk: {survey.folders.size}")
  if not survey.not_surveyed.is_empty() { page.heading("NOT SURVEYED") }
  for gap in survey.not_surveyed { page.line(1, "{gap.path}: {gap.reason}") }
  for folder in survey.folders { page.add_folder(folder) }
  page.text
}

fn Page.add_folder(edit self, folder: FolderAtRisk) {
  @heading("FOLDER {folder.path}")
  for group in folder.groups {
    @line(1, "Competing names:")
    for competitor in group { @add_competitor(competitor) }
  }

  match folder.proposal {
    :order(steps) => @add_order(steps)
    :impossible(obstacles) => {
      @line(1, "No order gives every alias back:")
      for obstacle in obstacles { @line(2, describe_obstacle(obstacle)) }
    }
  }
}

fn Page.add_competitor(edit self, competitor: Competitor) {
  was = if competitor.recorded_alias is some(alias) { "was {alias}" } else { "no recorded alias" }
  expected = match competitor.expected {
    :short => "short already"
    :aliased(alias) => "expected {alias}"
    :out_of_numbers => "expected to run out of numbers"
    :clashed => "expected to clash"
  }

  @line(2, "{competitor.name}: {was}, {expected}")
  if competitor.may_clash {
    @line(3, "its name may be in use when it's copied, so one file could overwrite another")
  }
}

fn Page.add_order(edit self, steps: [Step]) {
  @line(1, "Create in this order:")
  for at, step in steps {
    action = match step {
      :create(name, some(alias)) => "{name} -> {alias}"
      :create(name, none) => name
      :placeholder(name) => "placeholder: {name}"
    }

    @line(2, "{at + 1}. {action}")
  }

  placeholders = steps.count(step => step is :placeholder(_))
  if placeholders > 0 {
    @line(2, "Then delete the {placeholders.with_noun("placeholder", "placeholders")}.")
  }
}

fn describe_obstacle(obstacle: Obstacle) -> Text {
  match obstacle {
    :not_by_rule(name, alias) => "the rule never gives {alias} to {name}"
    :alias_is_name(name, alias) => "{alias} belonged to another file, and {name} now has that name"
    :same_name(first, second) => "{first} and {second} differ only in case"
  }
}
