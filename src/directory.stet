// One folder on the disk that receives the copy, which hands out aliases as names are created.
import ./rule { Rule, Series, fold }

pub type Creation =
  | short  // The name is short as it is.
  | aliased(Text)
  | out_of_numbers  // The name exists, but the rule doesn't say what alias it has.
  | clashed         // The name was in use already, so nothing new was created.

pub type Directory {
  // Every name and alias that's in use, folded.
  pub readonly taken: Set<Text> = Set(),
  // Where the last search of each series stopped. Starting there keeps a folder of many thousands
  // of similar names from taking quadratic time.
  searched: Map<Series, Int> = Map(),
}
  claim every series, stop in @searched { is_taken_below(@taken, series, stop) }

spec fn is_taken_below(taken: Set<Text>, series: Series, stop: Int) -> Bool {
  series.first <= stop and every number in series.first..stop { taken.has(series.alias(number)) }
}

pub fn Directory.new() -> Directory { Directory {} }

// Returns the lowest number of the series that's free, or none if it's full.
fn Directory.lowest_free(edit self, series: Series) -> Int? {
  claim identical(@taken, old @taken)
  claim if result is some(number) {
    number <= series.last
      and not @taken.has(series.alias(number))
      and is_taken_below(@taken, series, number)
  } else {
    every number in series.first..=series.last { @taken.has(series.alias(number)) }
  }

  var number: Int = @searched.get(series) else series.first
  while number <= series.last and @taken.has(series.alias(number)) { number += 1 }

  @searched[series] = number
  if number <= series.last { number } else { none }
}

// Returns what would happen if the name were created now.
pub fn Directory.preview(edit self, rule: Rule, name: Str) -> Creation {
  claim identical(@taken, old @taken)
  claim (result is :clashed) == @taken.has(fold(name))
  claim if result is :aliased(alias) { not @taken.has(alias) }

  if @taken.has(fold(name)) { return :clashed }
  var series = rule.first_series(name) else return :short
  loop {
    if @lowest_free(series) is some(number) { return :aliased(series.alias(number)) }
    series = rule.next_series(series) else return :out_of_numbers
  }
}

pub fn Directory.create(edit self, rule: Rule, name: Str) -> Creation {
  // No alias is given out twice.
  claim if result is :aliased(alias) { not (old @taken).has(alias) and @taken.has(alias) }
  claim every used in old @taken { @taken.has(used) }

  creation = @preview(rule, name)
  @taken.add(fold(name))
  if creation is :aliased(alias) { @taken.add(alias) }
  creation
}

// Returns the furthest number of the series that any name has tried. That's one past its last
// number if a name found it full, and none if no name has got as far as this series.
pub fn Directory.furthest_tried(self, series: Series) -> Int? { @searched.get(series) }
