// Figures per hectare, from a report's books and its plot's radius.
import json { Json }
import math { pi }
import time { Date }
import ./books { Balance, Books, Ledger, years_between }
import ./layout { Radius }
import ./report { Report }

// Of basal area.
data Yearly<N> { growth: N, new_growth: N, deaths: N, harvested: N }
Yearly<N: Json> is Json

fn Yearly.map<N, M>(self, convert: fn(N) -> M) -> Yearly<M> {
  Yearly {
    growth: convert(@growth),
    new_growth: convert(@new_growth),
    deaths: convert(@deaths),
    harvested: convert(@harvested),
  }
}

// What a plot shows of one species or of all, before it's rounded.
data Sample { trees: Balance<F64>, basal_area: Balance<F64>, yearly: Yearly<F64>? }

// `years` is the time since the previous report, if there is one.
fn Sample.new(ledger: Ledger, radius_m: Radius, years: F64?) -> Sample {
  hectares = pi * F64(radius_m).powi(2) / 10_000
  area_of_square = pi / 4 / 1_000_000 / hectares
  basal_area = ledger.squares.map(squares => F64(squares) * area_of_square)
  Sample {
    trees: ledger.trees.map(count => F64(count) / hectares),
    basal_area,
    yearly: years.map(it => Yearly {
      growth: ledger.yearly_growth * area_of_square,
      new_growth: basal_area.new_growth / it,
      deaths: basal_area.deaths / it,
      harvested: basal_area.harvested / it,
    }),
  }
}

type Tenths = Decimal(1)
type Thousandths = Decimal(3)

fn tenths(figure: F64) -> Tenths {
  Tenths.from_float(figure, :half_even) else panic("a plot has a limit on its trees")
}

fn thousandths(figure: F64) -> Thousandths {
  Thousandths.from_float(figure, :half_even)
    else panic("trees are limited in number and size, and surveys are at least a day apart")
}

// `species` is none in a total.
pub data Figures is Json {
  species: Text?,
  trees: Balance<Tenths>,
  basal_area: Balance<Thousandths>,
  yearly: Yearly<Thousandths>?,
}

fn Figures.new(species: Str?, sample: Sample) -> Figures {
  Figures {
    species,
    trees: sample.trees.map(tenths),
    basal_area: sample.basal_area.map(thousandths),
    yearly: sample.yearly.map(it => it.map(thousandths)),
  }
}

pub data Growth is Json { total: Figures, species: List<Figures> }

// `previous` is the date of the report before.
pub fn Growth.new(report: Report, previous: Date?, radius_m: Radius) -> Growth {
  years = previous.map(date => years_between(date, report.date))
  books = Books(report)
  Growth {
    total: Figures(none, Sample(books.total, radius_m, years)),
    species: books.species.keys()
      .sorted()
      .map(name => Figures(name, Sample(books.species[name], radius_m, years))),
  }
}
