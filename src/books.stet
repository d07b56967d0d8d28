// A report's books: what stood at its start and its end, and what made the difference. The
// balances are in whole numbers, so they hold exactly.
import json { Json }
import time { Date }
import ./report { Report }
import ./stock { Scale }
import ./trees { Diameter, Measurement }
import ./years { years_between }

pub data Balance<N> {
  start: N,
  baseline: N,
  new_growth: N,
  missed_before: N,
  growth: N,
  reclassified: N,
  deaths: N,
  harvested: N,
  end: N,
  missing: N,  // The part of `end` that wasn't found.
}

pub Balance<N: Json> is Json

pub fn Balance.filled<N: Copy>(value: N) -> Balance<N> {
  Balance {
    start: value,
    baseline: value,
    new_growth: value,
    missed_before: value,
    growth: value,
    reclassified: value,
    deaths: value,
    harvested: value,
    end: value,
    missing: value,
  }
}

pub fn Balance.plus<N: Addable>(self, other: Balance<N>) -> Balance<N> {
  Balance {
    start: @start + other.start,
    baseline: @baseline + other.baseline,
    new_growth: @new_growth + other.new_growth,
    missed_before: @missed_before + other.missed_before,
    growth: @growth + other.growth,
    reclassified: @reclassified + other.reclassified,
    deaths: @deaths + other.deaths,
    harvested: @harvested + other.harvested,
    end: @end + other.end,
    missing: @missing + other.missing,
  }
}

pub fn Balance.map<N, M>(self, convert: fn(N) -> M) -> Balance<M> {
  Balance {
    start: convert(@start),
    baseline: convert(@baseline),
    new_growth: convert(@new_growth),
    missed_before: convert(@missed_before),
    growth: convert(@growth),
    reclassified: convert(@reclassified),
    deaths: convert(@deaths),
    harvested: convert(@harvested),
    end: convert(@end),
    missing: convert(@missing),
  }
}

spec fn is_balanced(it: Balance<Int>) -> Bool {
  it.start
      + it.baseline
      + it.new_growth
      + it.missed_before
      + it.growth
      + it.reclassified
      - it.deaths
      - it.harvested
    == it.end
}

// A survivor leaves its earlier species and joins its present one, so those cancel out unless its
// species changed, or it's thick enough to count at just one of its two diameters.
type Event =
  | baseline
  | new_growth
  | missed_before
  | died
  | harvested
  | missing
  | left
  | joined(from: Diameter, since: Date)

data Entry { species: Str, diameter: Diameter, event: Event }

fn Entry.new(measurement: Measurement, event: Event) -> Entry {
  Entry { species: measurement.species, diameter: measurement.diameter_cm, event }
}

// What these entries put in the start and in the end.
spec fn ends_of(entries: [Entry], scale: Scale) -> (Int, Int) {
  (entries.sum(it => it.at_start(scale)), entries.sum(it => it.at_end(scale)))
}

spec fn Entry.weight(self, scale: Scale) -> Int {
  if scale.species is some(name) and name != @species { return 0 }
  if scale.at_least_cm is some(least) and @diameter.units < least.units { return 0 }
  if scale.is_squared { @diameter.units * @diameter.units } else { 1 }
}

spec fn Entry.at_start(self, scale: Scale) -> Int {
  if @event is :left | :died | :harvested | :missing { @weight(scale) } else { 0 }
}

spec fn Entry.at_end(self, scale: Scale) -> Int {
  if @event is :left | :died | :harvested { 0 } else { @weight(scale) }
}

fn entries(report: Report) -> List<Entry> {
  claim every scale: Scale {
    ends_of(result, scale) == (stock.opening(report, scale), stock.closing(report, scale))
  }

  left = report.survivors.map(it => Entry(it.earlier, :left))
  joined =
    report.survivors.map(it => Entry(it.measured, :joined(it.earlier.diameter_cm, it.earlier_on)))
  died = report.deaths.map(it => Entry(it.last, :died))
  harvested = report.harvested.map(it => Entry(it.last, :harvested))
  missing = report.missing.map(it => Entry(it.last, :missing))
  baseline = report.baseline.map(it => Entry(it.measured, :baseline))
  new_growth = report.new_growth.map(it => Entry(it.measured, :new_growth))
  missed_before = report.missed_before.map(it => Entry(it.measured, :missed_before))
  prove every scale: Scale {
    ends_of(left, scale) == (report.survivors.sum(it => stock.weight(it.earlier, scale)), 0)
  }

  prove every scale: Scale {
    ends_of(joined, scale) == (0, report.survivors.sum(it => stock.weight(it.measured, scale)))
  }

  prove every scale: Scale {
    ends_of(died, scale) == (report.deaths.sum(it => stock.weight(it.last, scale)), 0)
  }

  prove every scale: Scale {
    ends_of(harvested, scale) == (report.harvested.sum(it => stock.weight(it.last, scale)), 0)
  }

  prove every scale: Scale {
    ends_of(missing, scale)
      == (
        report.missing.sum(it => stock.weight(it.last, scale)),
        report.missing.sum(it => stock.weight(it.last, scale)),
      )
  }

  prove every scale: Scale {
    ends_of(baseline, scale) == (0, report.baseline.sum(it => stock.weight(it.measured, scale)))
  }

  prove every scale: Scale {
    ends_of(new_growth, scale) == (0, report.new_growth.sum(it => stock.weight(it.measured, scale)))
  }

  prove every scale: Scale {
    ends_of(missed_before, scale)
      == (0, report.missed_before.sum(it => stock.weight(it.measured, scale)))
  }

  left + joined + died + harvested + missing + baseline + new_growth + missed_before
}

// `weigh` says how much a stem counts for.
fn balance(entries: [Entry], weigh: fn(Diameter) -> Int) -> Balance<Int> {
  claim is_balanced(result)

  var sum = Balance.filled(0)
  for entry in entries {
    invariant is_balanced(sum)

    weight = weigh(entry.diameter)
    if entry.event is :left | :died | :harvested | :missing { sum.start += weight }
    if entry.event is not :left | :died | :harvested { sum.end += weight }
    match entry.event {
      :baseline => sum.baseline += weight
      :new_growth => sum.new_growth += weight
      :missed_before => sum.missed_before += weight
      :died => sum.deaths += weight
      :harvested => sum.harvested += weight
      :missing => sum.missing += weight
      :left => sum.reclassified -= weight
      :joined(from, _) => {
        earlier = weigh(from)
        sum.reclassified += earlier
        sum.growth += weight - earlier
      }
    }
  }

  sum
}

// The books of one species, or of all.
pub type Ledger {
  pub readonly trees: Balance<Int>,
  pub readonly squares: Balance<Int>,  // Of the diameters, in square millimeters.
  pub readonly yearly_growth: F64,     // Of those squares.
}
  claim is_balanced(@trees) and is_balanced(@squares)

fn square(diameter: Diameter) -> Int { diameter.units * diameter.units }

// Each survivor has its own interval, since one that was missing has had longer to grow.
fn Entry.yearly_growth(self, date: Date) -> F64 {
  :joined(from, since) = @event else return 0
  F64(square(@diameter) - square(from)) / years_between(since, date)
}

fn Ledger.new(entries: [Entry], date: Date) -> Ledger {
  claim (result.trees.start, result.trees.end)
    == ends_of(entries, Scale { species: none, at_least_cm: none, is_squared: false })
  claim (result.squares.start, result.squares.end)
    == ends_of(entries, Scale { species: none, at_least_cm: none, is_squared: true })

  Ledger {
    trees: balance(entries, _ => 1),
    squares: balance(entries, square),
    yearly_growth: entries.sum(entry => entry.yearly_growth(date)),
  }
}

// `species` has each one with a tree at the start or the end.
pub data Books { total: Ledger, species: Map<Text, Ledger> }

spec fn balance_in(found: Ledger?, scale: Scale) -> Balance<Int> {
  ledger = found else return Balance.filled(0)
  if scale.is_squared { ledger.squares } else { ledger.trees }
}

pub spec fn Books.balance(self, scale: Scale) -> Balance<Int> {
  balance_in(if scale.species is some(name) { @species.get(name) } else { some(@total) }, scale)
}

proof fn ends_of_species(entries: [Entry], name: Str, scale: Scale) {
  claim if scale.species == name {
    ends_of(entries.filter(it => it.species == name), Scale { ..scale, species: none })
      == ends_of(entries, scale)
  }

  spec of_any_species = Scale { ..scale, species: none }
  filter_sum(entries, it => it.species == name, it => it.at_start(of_any_species))
  filter_sum(entries, it => it.species == name, it => it.at_end(of_any_species))
}

// With `at_least_cm`, a tree is in the start or the end only if it was that thick at the time.
pub fn Books.new(report: Report, at_least_cm: Diameter?) -> Books {
  claim every scale: Scale {
    if scale.at_least_cm == at_least_cm {
      result.balance(scale).start == stock.opening(report, scale)
    }
  }

  claim every scale: Scale {
    if scale.at_least_cm == at_least_cm {
      result.balance(scale).end == stock.closing(report, scale)
    }
  }

  var all = entries(report)
  spec of_every_size = all
  if at_least_cm is some(least) { all.retain(it => it.diameter >= least) }
  prove every scale: Scale {
    if scale.at_least_cm == at_least_cm {
      ends_of(all, Scale { ..scale, at_least_cm: none }) == ends_of(of_every_size, scale)
    }
  }

  groups = all.group_by(it => copy it.species)
  var species = Map<Text, Ledger>()
  for name, group in groups {
    invariant every scale: Scale {
      if scale.species is some(it) and scale.at_least_cm is none {
        (balance_in(species.get(it), scale).start, balance_in(species.get(it), scale).end)
          == if _rest.has(it) or not groups.has(it) { (0, 0) } else { ends_of(all, scale) }
      }
    }

    prove every scale: Scale {
      if scale.species == name {
        ends_of(group, Scale { ..scale, species: none }) == ends_of(all, scale)
      }
    } by {
      ends_of_species(all, name, scale)
    }

    species[name] = Ledger(group, report.date)
  }

  Books { total: Ledger(all, report.date), species }
}
