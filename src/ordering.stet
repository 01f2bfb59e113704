// Finds an order of creation that gives every recorded alias in one folder back to its owner.
import ./directory { Directory }
import ./rule { Rule, fold }
import ./tree { Id, Kind, Tree }

// A name in the folder, with the folded alias that the table records for it, if that's another
// name.
pub data Member { name: Text, alias: Text? }

pub data Folder {
  members: List<Member>,
  retired: List<Text> = [],  // The recorded aliases of files that are gone. Nothing may get these.
}

// Entries of the kinds that aren't members count as gone.
pub fn recorded_folder(rule: Rule, tree: Tree, folder: Id, is_member: fn(Kind) -> Bool) -> Folder {
  var recorded = Folder { members: [] }
  for id in tree.nodes[folder].children {
    node = tree.nodes[id]
    if is_member(node.kind) {
      recorded.members.push(Member { name: node.name, alias: node.alias })
    } else if node.old_short_name(rule) is some(alias) {
      recorded.retired.push(alias)
    }
  }

  recorded
}

// A placeholder is an empty file that's named for the alias to be skipped. All of them stay until
// the last step is done.
pub type Step = create(name: Text, alias: Text?) | placeholder(Text)

pub type Obstacle =
  | not_by_rule(name: Text, alias: Text)    // The rule never gives this name this alias.
  | alias_is_name(name: Text, alias: Text)  // Another file's alias is this file's own name.
  | same_name(first: Text, second: Text)    // These differ only in case.

pub type Proposal = order(List<Step>) | impossible(List<Obstacle>)

// No alias may be recorded twice in the folder.
pub fn propose(rule: Rule, folder: Folder) -> Proposal {
  claim if result is :order(steps) { restores(rule, folder, steps) }

  // A folder is refused just when something stands in the way, and each reason that's given is
  // true.
  claim (result is :impossible(_))
    == any at in 0..folder.members.size { is_blocked(rule, folder, at) }
  claim if result is :impossible(obstacles) {
    not obstacles.is_empty() and every obstacle in obstacles { is_real(rule, folder, obstacle) }
  }

  obstacles = find_obstacles(rule, folder)
  if not obstacles.is_empty() { return :impossible(obstacles) }

  steps = arrange(rule, folder)
  if not restores(rule, folder, steps) { panic("an order failed its replay") }
  :order(steps)
}

spec fn is_recorded(folder: Folder, alias: Str) -> Bool {
  folder.retired.has(alias) or any member in folder.members { member.alias == alias }
}

// The member's name is an earlier one's or a recorded alias, or the rule can't give it its own.
spec fn is_blocked(rule: Rule, folder: Folder, at: Int) -> Bool {
  member = folder.members.get(at) else return false
  (any earlier in 0..at { fold(folder.members[earlier].name) == fold(member.name) })
    or is_recorded(folder, fold(member.name))
    or member.alias is some(alias) and not is_by_rule(rule, member.name, alias)
}

spec fn is_real(rule: Rule, folder: Folder, obstacle: Obstacle) -> Bool {
  match obstacle {
    :not_by_rule(name, alias) => (any member in folder.members {
      member.name == name and member.alias == alias
    }) and not is_by_rule(rule, name, alias)
    :alias_is_name(name, alias) => (any member in folder.members { member.name == name })
      and fold(name) == alias
      and is_recorded(folder, alias)
    :same_name(first, second) => fold(first) == fold(second) and any at, member in folder.members {
      member.name == second and any earlier in 0..at { folder.members[earlier].name == first }
    }
  }
}

fn Folder.recorded_aliases(self) -> Set<Text> {
  claim every alias: Text { result.has(alias) == is_recorded(self, alias) }

  Set.of(@members.filter_map(member => member.alias) + @retired)
}

fn find_obstacles(rule: Rule, folder: Folder) -> List<Obstacle> {
  claim result.is_empty() == every at in 0..folder.members.size { not is_blocked(rule, folder, at) }
  claim every obstacle in result { is_real(rule, folder, obstacle) }

  recorded = folder.recorded_aliases()
  var obstacles = List<Obstacle>(), spellings = Map<Text, Text>()
  for at, member in folder.members {
    invariant every done in 0..at { spellings.has(fold(folder.members[done].name)) }
    invariant every key, name in spellings {
      key == fold(name) and any done in 0..at { folder.members[done].name == name }
    }

    invariant obstacles.is_empty() == every done in 0..at { not is_blocked(rule, folder, done) }

    folded = fold(member.name)
    if spellings.get(folded) is some(first) { obstacles.push(:same_name(first, member.name)) }
    spellings[folded] = member.name

    if recorded.has(folded) { obstacles.push(:alias_is_name(member.name, folded)) }
    if member.alias is some(alias) and not is_by_rule(rule, member.name, alias) {
      obstacles.push(:not_by_rule(member.name, alias))
    }
  }

  obstacles
}

fn is_by_rule(rule: Rule, name: Str, alias: Str) -> Bool {
  rule.read_alias(alias) is some(parts) and rule.can_give(name, parts)
}

spec fn is_a_name(folder: Folder, alias: Str) -> Bool {
  any member in folder.members { fold(member.name) == alias }
}

spec fn is_lost(rule: Rule, folder: Folder, member: Member) -> Bool {
  member.alias is some(alias)
    and (is_a_name(folder, alias) or not is_by_rule(rule, member.name, alias))
}

// Gives up the aliases that no order can give back, so that the others can have one. Their owners
// become files that the table doesn't know.
pub fn Folder.without_lost_aliases(self, rule: Rule) -> Folder {
  claim result.members.size == @members.size
  claim every at, member in @members {
    result.members[at].name == member.name
      and result.members[at].alias == if is_lost(rule, self, member) { none } else { member.alias }
  }

  // An alias that's given up is still kept from everyone else, unless it's their own name.
  claim every alias: Text {
    is_recorded(result, alias) == (is_recorded(self, alias) and not is_a_name(self, alias))
  }

  // So only names that differ in case can still leave the folder with no order.
  claim every at, member in @members {
    is_blocked(rule, result, at)
      == any earlier in 0..at { fold(@members[earlier].name) == fold(member.name) }
  }

  names = Set.of(@members.map(member => fold(member.name)))
  prove every alias: Text { names.has(alias) == is_a_name(self, alias) }

  members = @members.map(member => {
    can_return =
      member.alias is some(own) and not names.has(own) and is_by_rule(rule, member.name, own)
    Member { name: member.name, alias: if can_return { member.alias } else { none } }
  })

  given_back = Folder { members }.recorded_aliases()
  retired =
    @recorded_aliases().keys().filter(alias => not names.has(alias) and not given_back.has(alias))
  Folder { members, retired }
}

// Short names go first, before an alias can take their place. Then come the owners by rising
// number, so that a number is only skipped once its owner, if it has one, has had its turn. Names
// that the table doesn't know get what's left.
fn turn(rule: Rule, member: Member) -> Int {
  if rule.fits(member.name) { return -1 }
  alias = member.alias else return Int.max_value()
  parts = rule.read_alias(alias) else panic("an alias that can't be read is an obstacle")
  parts.number
}

fn arrange(rule: Rule, folder: Folder) -> List<Step> {
  recorded = folder.recorded_aliases()
  var turns = folder.members.map(member => (turn(rule, member), member))
  turns.sort_by_int(pair => pair.0)

  var directory = Directory.new(), steps = List<Step>()
  for (_, member) in turns {
    while directory.preview(rule, member.name) is :aliased(offered) {
      is_acceptable = if member.alias is some(own) {
        offered == own
      } else {
        not recorded.has(offered)
      }

      if is_acceptable { break }
      _ = directory.create(rule, offered)
      steps.push(:placeholder(offered))
    }

    creation = directory.create(rule, member.name)
    steps.push(:create(member.name, if creation is :aliased(alias) { alias } else { none }))
  }

  steps
}

// Replays the steps in an empty folder. Returns true if they create each member once, with the
// alias that the step states, and every recorded alias goes to its owner and to nobody else.
pub fn restores(rule: Rule, folder: Folder, steps: [Step]) -> Bool {
  recorded = folder.recorded_aliases()
  var waiting = Map.of(folder.members, member => (member.name, member.alias))
  var directory = Directory.new()
  for step in steps {
    match step {
      :placeholder(name) => if directory.create(rule, name) is not :short { return false }
      :create(name, stated) => {
        wanted = waiting.swap_remove(name) else return false
        given: Text? = match directory.create(rule, name) {
          :aliased(alias) => alias
          :short | :out_of_numbers => none
          :clashed => return false
        }

        short_name = given else fold(name)
        is_right = if wanted is some(own) {
          short_name == own
        } else {
          not recorded.has(short_name)
        }

        if given != stated or not is_right { return false }
      }
    }
  }

  waiting.is_empty()
}
