// One folder on the disk that receives the copy, which hands out aliases as names are created.
import ./rule { Rule, Series, fold, spelled, spells_its_aliases }

pub type Creation =
  | short  // The name is short as it is.
  | aliased(Text)
  | out_of_numbers  // The name exists, but the rule doesn't say what alias it has.
  | clashed         // The name was in use already, so nothing new was created.

pub type Directory {
  // Every name and alias that's in use, folded.
  pub readonly taken: Set<Text> = Set(),
  // Where the last search of each series stopped. Starting there keeps a folder of many thousands
  // of similar names from taking quadratic time.
  searched: Map<Series, Int> = Map(),
}
  claim every series, stop in @searched { is_taken_below(@taken, series, stop) }

spec fn holds(taken: Set<Text>, name: [u8]) -> Bool {
  name.size <= Size.max_items() and is_utf8(name) and taken.has(name)
}

spec fn is_taken(taken: Set<Text>, series: Series, number: Int) -> Bool {
  holds(taken, spelled(series.letters, series.marker, number, series.extension))
}

spec fn is_taken_below(taken: Set<Text>, series: Series, stop: Int) -> Bool {
  series.first <= stop and every number in series.first..stop { is_taken(taken, series, number) }
}

pub fn Directory.new() -> Directory { Directory {} }

// Returns the lowest number of the series that's free, or none if it's full.
fn Directory.lowest_free(edit self, series: Series) -> Int? {
  claim identical(@taken, old @taken)
  claim if result is some(number) {
    number <= series.last
      and not is_taken(@taken, series, number)
      and is_taken_below(@taken, series, number)
  } else {
    every number in series.first..=series.last { is_taken(@taken, series, number) }
  }

  var number: Int = @searched.get(series) else series.first
  while number <= series.last and @taken.has(series.alias(number)) { number += 1 }

  @searched[series] = number
  if number <= series.last { number } else { none }
}

spec fn are_taken_below(taken: Set<Text>, rule: Rule, start: Series, stop: Int) -> Bool {
  every number in rule.first_number..stop { holds(taken, rule.alias_at(start, number)) }
}

// A long name gets the lowest number of any length whose alias is free, and runs out only if none
// is.
spec fn follows_rule(taken: Set<Text>, rule: Rule, first: Series?, creation: Creation) -> Bool {
  start = first else return creation is :short
  if creation is :aliased(alias) {
    not taken.has(alias) and any number in rule.first_number..=rule.last_number {
      alias == rule.alias_at(start, number) and are_taken_below(taken, rule, start, number)
    }
  } else {
    creation is :out_of_numbers and are_taken_below(taken, rule, start, rule.last_number + 1)
  }
}

// Returns what would happen if the name were created now.
pub fn Directory.preview(edit self, rule: Rule, name: Str) -> Creation {
  claim identical(@taken, old @taken)
  claim (result is :clashed) == @taken.has(fold(name))
  claim if result is :aliased(alias) { not @taken.has(alias) }
  claim if rule.first_number <= rule.last_number and result is not :clashed {
    follows_rule(@taken, rule, rule.first_series(name), result)
  }

  if @taken.has(fold(name)) { return :clashed }
  var series = rule.first_series(name) else return :short
  spec start = series
  loop {
    invariant if rule.first_number <= rule.last_number {
      rule.is_series_of(series, start.letters, start.extension)
        and are_taken_below(@taken, rule, start, series.first)
    }

    proof spells_its_aliases(rule, start, series)
    if @lowest_free(series) is some(number) { return :aliased(series.alias(number)) }
    series = rule.next_series(series) else return :out_of_numbers
  }
}

pub fn Directory.create(edit self, rule: Rule, name: Str) -> Creation {
  // No alias is given out twice.
  claim if result is :aliased(alias) { not (old @taken).has(alias) and @taken.has(alias) }
  claim if rule.first_number <= rule.last_number and result is not :clashed {
    follows_rule(old @taken, rule, rule.first_series(name), result)
  }

  claim (result is :clashed) == (old @taken).has(fold(name))

  // The name and its alias are in use from now on, and nothing else changes.
  claim every used in old @taken { @taken.has(used) }
  claim @taken.has(fold(name))
  claim every used in @taken {
    (old @taken).has(used) or used == fold(name) or result is :aliased(alias) and used == alias
  }

  creation = @preview(rule, name)
  @taken.add(fold(name))
  if creation is :aliased(alias) { @taken.add(alias) }
  creation
}

// Returns the furthest number of the series that any name has tried. That's one past its last
// number if a name found it full, and none if no name has got as far as this series.
pub fn Directory.furthest_tried(self, series: Series) -> Int? { @searched.get(series) }
