// Works out which names in one folder could get an alias, over every order of creation.
//
// There's no need to try the orders. Each long name takes the first free number and moves on when a
// series is full, so the order decides who gets which number but not which numbers are used. Any
// name that can reach a series can be timed to get any of them. The one exception is a short name
// that looks like an alias: it pushes the others up if it's created early, and clashes if it's
// late. So two trial copies, with and without the short names, give the two extremes.
import ./directory { Directory }
import ./rule { Alias, Rule, Series }

// The names that can reach one series.
data Pool {
  rivals: List<Size>,
  highest_possible: Int,  // No order gives out a higher number.
  highest_certain: Int?,  // Every order uses this number and those below it.
}

// Names are known by their positions in the list that the contest was made from.
pub type Contest {
  pools: Map<Series, Pool>,
  // The long names, grouped so that those in different groups never affect each other. The key is
  // the last series that they can reach.
  pub readonly families: Map<Series, List<Size>>,
}

pub fn Contest.new(rule: Rule, names: [Text]) -> Contest {
  var crowded = Directory.new(), sparse = Directory.new()
  for name in names {
    if rule.is_numbered(name) { _ = crowded.create(rule, name) }
  }

  for name in names {
    if rule.fits(name) { continue }
    _ = crowded.create(rule, name)
    _ = sparse.create(rule, name)
  }

  var pools = Map<Series, Pool>(), families = Map<Series, List<Size>>()
  for position, name in names {
    var series = rule.first_series(name) else continue
    loop {
      furthest = crowded.furthest_tried(series) else panic("the trial copy got this far")
      edit pool = pools.get_or_insert(series, Pool {
        rivals: [],
        highest_possible: furthest,
        highest_certain: sparse.furthest_tried(series),
      })

      pool.rivals.push(position)
      if furthest <= series.last { break }
      series = rule.next_series(series) else break
    }

    families.get_or_insert(series, []).push(position)
  }

  Contest { pools, families }
}

// Returns the long names that get this alias in at least one order.
pub fn Contest.rivals(self, alias: Alias) -> [Size] {
  pool = @pools.get(alias.series) else return []
  if alias.number <= pool.highest_possible { pool.rivals } else { [] }
}

// Returns true if there are enough long names to use up this alias in every order.
pub fn Contest.always_uses(self, alias: Alias) -> Bool {
  @pools.get(alias.series)?.highest_certain is some(highest) and alias.number <= highest
}
