// Figures per hectare, from reports' books and their plots' radii. Each is a mean over some plots,
// and a single report's is the mean of one.
import json { Json }
import math { pi }
import time { Date }
import ./books { Balance, Books, Ledger }
import ./layout { Radius }
import ./report { Report }
import ./trees { Diameter }
import ./years { years_between }

// Of basal area.
data Yearly { growth: F64, new_growth: F64, deaths: F64, harvested: F64 }

// What the plots so far show of one species or of all, before it's rounded.
data Tally {
  trees: Balance<F64> = Balance.filled(0.0),
  basal_area: Balance<F64> = Balance.filled(0.0),
  yearly: List<Yearly> = [],  // One for each remeasured plot that has the species.
}

// `years` is the time since the previous report, if there is one.
fn Tally.add(edit self, ledger: Ledger, radius_m: Radius, years: F64?) {
  hectares = pi * F64(radius_m).powi(2) / 10_000
  area_of_square = pi / 4 / 1_000_000 / hectares
  basal_area = ledger.squares.map(squares => F64(squares) * area_of_square)
  @trees = @trees.plus(ledger.trees.map(count => F64(count) / hectares))
  @basal_area = @basal_area.plus(basal_area)

  interval = years else return
  @yearly.push(Yearly {
    growth: ledger.yearly_growth * area_of_square,
    new_growth: basal_area.new_growth / interval,
    deaths: basal_area.deaths / interval,
    harvested: basal_area.harvested / interval,
  })
}

type Tenths = Decimal(1)
type Thousandths = Decimal(3)

fn tenths(figure: F64) -> Tenths {
  Tenths.from_float(figure, :half_even) else panic("a plot has a limit on its trees")
}

fn thousandths(figure: F64) -> Thousandths {
  Thousandths.from_float(figure, :half_even)
    else panic("trees are limited in number and size, and surveys are at least a day apart")
}

pub data YearlyFigures {
  growth: Thousandths,
  new_growth: Thousandths,
  deaths: Thousandths,
  harvested: Thousandths,
  growth_error: Thousandths?,  // With two plots or more.
}

// The plots that aren't in `yearly` count as 0.
fn YearlyFigures.new(yearly: [Yearly], plot_count: Int) -> YearlyFigures {
  plots = F64(plot_count)
  growth = yearly.sum(it => it.growth) / plots
  squared_deviations =
    yearly.sum(it => (it.growth - growth).powi(2)) + F64(plot_count - yearly.size) * growth.powi(2)
  YearlyFigures {
    growth: thousandths(growth),
    new_growth: thousandths(yearly.sum(it => it.new_growth) / plots),
    deaths: thousandths(yearly.sum(it => it.deaths) / plots),
    harvested: thousandths(yearly.sum(it => it.harvested) / plots),
    growth_error: if plot_count < 2 {
      none
    } else {
      thousandths((squared_deviations / (plots - 1) / plots).sqrt())
    },
  }
}

// `species` is none in a total.
pub data Figures is Json {
  species: Text?,
  trees: Balance<Tenths>,
  basal_area: Balance<Thousandths>,
  yearly: YearlyFigures?,
}

fn Figures.new(species: Str?, tally: Tally, plot_count: Int) -> Figures {
  Figures {
    species,
    trees: tally.trees.map(sum => tenths(sum / F64(plot_count))),
    basal_area: tally.basal_area.map(sum => thousandths(sum / F64(plot_count))),
    yearly: if tally.yearly.is_empty() { none } else { YearlyFigures(tally.yearly, plot_count) },
  }
}

// A mean of no plots has no total.
pub data Growth is Json { at_least_cm: Diameter?, total: Figures?, species: List<Figures> }

// The plots that a mean is taken over. With `at_least_cm`, only trees that thick are counted.
pub type Sample {
  at_least_cm: Diameter?,
  plot_count: Int = 0,
  total: Tally = Tally {},
  species: Map<Text, Tally> = Map(),
}

pub fn Sample.new(at_least_cm: Diameter?) -> Sample { Sample { at_least_cm } }

// Adds a plot by one of its reports. `previous` is the date of the report before, if there is one.
pub fn Sample.add(edit self, report: Report, previous: Date?, radius_m: Radius) {
  books = Books(report, @at_least_cm)
  years = previous.map(date => years_between(date, report.date))
  @plot_count += 1
  @total.add(books.total, radius_m, years)
  for name, ledger in books.species {
    @species.get_or_insert(name, Tally {}).add(ledger, radius_m, years)
  }
}

pub fn Sample.mean(self) -> Growth {
  Growth {
    at_least_cm: @at_least_cm,
    total: if @plot_count == 0 { none } else { Figures(none, @total, @plot_count) },
    species: @species.keys().sorted().map(name => Figures(name, @species[name], @plot_count)),
  }
}
