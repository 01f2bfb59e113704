// Compares the verdicts, orders and copies of drawn trees with the model's.
import file_details
import json
import system
import server/scenarios { main_host, run_command, write_file }
import ../copy_survey { CopySurvey, LostAlias }
import ../draw
import ../findings { Finding, Judgement, Verdict }
import ../main { at_risk, inputs, whole_disk, with_world }
import ../model
import ../samples
import ../survey { Survey }
import ../worlds { OldPath, Reference, World }

fn true_verdict(world: World, path: OldPath) -> Verdict {
  reached = world.arrivals(path.from, path.names)
  if reached.any(id => id is not none and id != path.target) { return :wrong_file }
  if reached.has(none) { :failure } else { :safe }
}

fn is_safe_from_anywhere(world: World, names: [Text]) -> Bool {
  world.paths_from_anywhere(names).all(path => true_verdict(world, path) is :safe)
}

fn expect_exactly_right(world: World, path: OldPath, finding: Finding) {
  judgement = finding.judgement
  expect judgement.verdict == true_verdict(world, path)
  expect judgement.meant == world.path(path.target)

  reached = world.arrivals(path.from, path.names)
  wrong_files =
    reached.filter_map(id => id).filter(id => id != path.target).map(id => world.path(id))
  expect if judgement.could_open is some(other) {
    wrong_files.has(other)
  } else {
    wrong_files == []
  }

  match reached[0] {
    none => expect judgement.expected == :failure
    some(id) if id == path.target => expect judgement.expected == :right_file
    some(id) => expect judgement.expected == :wrong_file and judgement.could_open == world.path(id)
  }
}

// A relative path that's safe where it starts is doubted just if it isn't safe from anywhere.
fn expect_right_or_doubted(world: World, reference: Reference, finding: Finding) {
  if reference.start is :relative
      and true_verdict(world, reference.path) is :safe
      and not is_safe_from_anywhere(world, reference.path.names) {
    expect finding.judgement == Judgement { verdict: :not_judged, doubt: :other_folder }
  } else {
    expect_exactly_right(world, reference.path, finding)
  }
}

test "from a settings file's text, each verdict is the worst that any order gives" (_seed: u8)
    with scenarios {
  world = worlds.any_world()
  references = world.any_references().filter(reference => reference.start.is_exact)
  with_world(world, references, () => {
    run = run_command("{inputs} {worlds.roots} --json tree")
    survey = json.decode<Survey>(run.stdout)
    expect survey.references.map(finding => finding.line).sorted()
      == List.filled_by(references.size, at => Size(at + 1))
    for finding in survey.references {
      expect_right_or_doubted(world, references[finding.line - 1], finding)
    }

    if references.any(reference => true_verdict(world, reference.path) is not :safe) {
      expect run.exit_code == 1
    }
  })
}

test "a relative path is only called safe if it's safe wherever it may start" (_seed: u8)
    with scenarios {
  world = worlds.any_world()
  references = List
    .filled_by(16, _ => world.any_path(_ => true))
    .filter_map(path => path)
    .map(path => {
      lead_in = draw.text(["", "D:", `.\`, `..\`, `..\..\`, `tmp\..\`])
      Reference { line: "file={lead_in}{path.names.join(`\`)}", start: :relative, path }
    })

  with_world(world, references, () => {
    run = run_command("{inputs} {worlds.any_roots()} --json tree")
    found = json.decode<Survey>(run.stdout).references
    for at, reference in references {
      if is_safe_from_anywhere(world, reference.path.names) { continue }
      expect found.any(finding => finding.line == at + 1 and finding.judgement.verdict is not :safe)
      expect run.exit_code != 0
    }
  })
}

test "a guess at a path's folder never makes it look safer than it is" (_seed: u8) with scenarios {
  world = worlds.any_world()
  references = world.any_references()
  with_world(world, references, () => {
    run = run_command("{inputs} {worlds.any_roots()} --json tree")
    survey = json.decode<Survey>(run.stdout)
    for at, reference in references {
      on_line = survey.references.filter(finding => finding.line == at + 1)
      whole = on_line.filter(finding => finding.judgement.doubt != :partly_written)
      expect on_line.size - whole.size == if world.starts_partly_written(reference) { 1 } else { 0 }

      truth = true_verdict(world, reference.path)
      if truth is :safe and whole.is_empty() and not on_line.is_empty() { continue }
      [finding] = whole else panic("line {at + 1} has one reference")
      if truth is not :safe {
        expect finding.judgement.verdict != :safe and run.exit_code != 0
      }

      // All the places that fit a whole path are compared, and these include the true one.
      if reference.start is :variable {
        expect Int(finding.judgement.verdict) <= Int(truth)
        if finding.judgement.guessed_among == 1 {
          expect_exactly_right(world, reference.path, finding)
        }
      }
    }
  })
}

test "an option that's glued to an endangered path doesn't hide it" (_seed: u8) with scenarios {
  world = worlds.any_world()
  references = List
    .filled_by(8, _ => world.any_reference(draw.text(["-I", "/f"])))
    .filter_map(reference => reference)
    .filter(reference => true_verdict(world, reference.path) is not :safe)
  with_world(world, references, () => {
    run = run_command("{inputs} {worlds.any_roots()} --json tree")
    unsafe = json.decode<Survey>(run.stdout).references
      .filter(found => found.judgement.verdict is not :safe)
    for at, _ in references {
      expect unsafe.any(finding => finding.line == at + 1) and run.exit_code != 0
    }
  })
}

test "a partly written alias is listed to its end, and is never all clear" (_seed: u8)
    with scenarios {
  world = worlds.any_world()
  name = world.any_partial_name()
  references = world.any_references(ending: "\\{name}")
  with_world(world, references, () => {
    write_file("bare.txt", "del {draw.text(["", `"`, "'", "("])}{name}{draw.text(["", ")", "."])}")
    run = run_command("{inputs} {worlds.roots} --json tree bare.txt")
    expect run.exit_code != 0

    found = json.decode<Survey>(run.stdout).references
    expect found.any(finding => finding.file == "bare.txt" and finding.text == name)
    for at, reference in references {
      if not reference.start.is_exact { continue }
      on_line = found.filter(finding => finding.file != "bare.txt" and finding.line == at + 1)
      expect on_line.all(finding => finding.judgement.verdict is not :safe)

      [finding] = on_line.filter(finding => finding.text.size > name.size)
        else panic("line {at + 1} has one whole path")
      expect reference.line.contains(finding.text)
      expect finding.text.replace("&amp;", "&").replace("^&", "&").ends_with(name)
      if true_verdict(world, reference.path) is :safe {
        expect finding.judgement.doubt == :partly_written
      } else {
        expect_exactly_right(world, reference.path, finding)
      }
    }
  })
}

test "a table that leaves aliases out doesn't hide a path to the wrong file" (_seed: u8)
    with scenarios {
  world = worlds.any_world()
  references = world.any_references()
    .filter(reference => reference.start.is_exact)
    // A path that begins with an unknown marker and number can't be told from a batch file's %~1.
    .filter(
      reference => reference.start is :drive | :server
        or not reference.path.names[0].starts_with(world.rule.marker)
    )
    .filter(reference => true_verdict(world, reference.path) is :wrong_file)
  with_world(world.partly_recorded(), references, () => {
    survey = json.decode<Survey>(run_command("{inputs} {worlds.roots} --json tree").stdout)
    for at, _ in references {
      expect survey.references.any(
        finding => finding.line == at + 1 and finding.judgement.verdict is not :safe
      )
    }
  })
}

test "every folder gets an order that works, or has none, or needs none" (_seed: u8)
    with scenarios {
  world = worlds.any_world()
  with_world(world, [], () => {
    run = run_command("{inputs} --json tree")
    survey = json.decode<Survey>(run.stdout)
    for id in world.folders() {
      recorded = world.recorded(id)
      listed = at_risk(survey).first_where(folder => folder.path == world.path(id))
      match listed?.proposal {
        some(:order(steps)) => samples.expect_order_works(world.rule, recorded, steps)
        some(:impossible(_)) => expect not model.has_order(world.rule, recorded)
        none => expect world.copies[id].all(copied => model.is_restored(recorded, copied))
      }

      competitors = listed?.groups.flat_map(group => group) else []
      expect Set.of(competitors.filter(named => named.may_clash).map(named => named.name))
        == Set.of(
          world.children(id)
            .filter(child => world.may_clash(child))
            .map(child => world.entries[child].name)
        )
    }

    may_lose_a_file =
      world.folders().any(id => world.children(id).any(child => world.may_clash(child)))
    expect run.exit_code == if may_lose_a_file { 1 } else { 0 }
  })
}

fn has_twins(world: World) -> Bool {
  world.folders().any(id => model.has_twins(world.children(id).map(at => world.entries[at].name)))
}

// Puts a link in the place of some of the entries that are gone, and returns their paths.
fn plant_links(world: World) -> List<Text> {
  paths = world
    .ids_where(entry => entry.history is :gone and world.entries[entry.parent].history is not :gone)
    .filter(_ => draw.one_in(2))
    .map(id => world.path(id))
  main_host().run_function(
    () => for path in paths {
      file_details.make_symlink("elsewhere", system.any_path("tree/{path}")) catch e {
        panic("{e}")
      }
    }
  )

  paths
}

fn expect_copy_of(world: World, copied: CopySurvey) {
  ids = world.ids_where(entry => entry.history is not :gone)[1..]
  expect whole_disk()
      .filter_map(entry => entry.0.strip_prefix("new/").map(path => Text(path)))
      .sorted()
    == ids.map(id => world.path(id)).sorted()

  var lost = List<LostAlias>(), given_back = List<Text>()
  for id in ids {
    entry = world.entries[id]
    alias = entry.alias else continue
    if model.is_lost(world.rule, world.recorded(entry.parent), model.File {
      name: entry.name,
      alias,
    }) {
      lost.push(LostAlias { path: world.path(id), alias })
    } else {
      given_back.push(world.path(id))
    }
  }

  expect copied.entries_copied == ids.size and copied.aliases_given_back == given_back.size
  expect copied.aliases_lost == lost.sorted_by(entry => entry.path[..])
  expect copied.not_confirmed.map(entry => entry.path) == given_back.sorted()
}

test "in a copy, each verdict is what the path opens there, and links count as gone" (_seed: u8)
    with scenarios {
  world = worlds.any_world().planned()
  references = world.any_references()
  with_world(world, references, () => {
    links = plant_links(world)
    arguments = "{inputs} {worlds.roots} --json --copy-to new tree"
    if has_twins(world) {
      before = whole_disk()
      run = run_command(arguments)
      expect run.exit_code == 2 and run.stderr.ends_with(" differ only in case\n")
      expect whole_disk() == before
      return
    }

    run = run_command(arguments)
    copied = json.decode<CopySurvey>(run.stdout)
    expect_copy_of(world, copied)
    expect copied.not_copied == links.sorted()
    for at, reference in references {
      on_line = copied.survey.value.references.filter(finding => finding.line == at + 1)
      truth = true_verdict(world, reference.path)
      if truth is not :safe {
        expect not on_line.is_empty() and run.exit_code != 0
        expect on_line.all(finding => finding.judgement.verdict != :safe)
      }

      if not reference.start.is_exact { continue }
      [finding] = on_line else panic("line {at + 1} has one reference")
      expect_right_or_doubted(world, reference, finding)

      expect truth is :safe or run.exit_code == 1
    }
  })
}
