// Figures per hectare, from a report's books and its plot's radius.
import json { Json }
import math { pi }
import ./books { Balance, Books, Ledger }
import ./layout { Radius }
import ./report { Report }

// What a plot shows of one species or of all, before it's rounded.
data Sample { trees: Balance<F64>, basal_area: Balance<F64> }

fn Sample.new(ledger: Ledger, radius_m: Radius) -> Sample {
  hectares = pi * F64(radius_m).powi(2) / 10_000
  area_of_square = pi / 4 / 1_000_000 / hectares
  Sample {
    trees: ledger.trees.map(count => F64(count) / hectares),
    basal_area: ledger.squares.map(squares => F64(squares) * area_of_square),
  }
}

type Tenths = Decimal(1)
type Thousandths = Decimal(3)

fn tenths(figure: F64) -> Tenths {
  Tenths.from_float(figure, :half_even) else panic("a plot has a limit on its trees")
}

fn thousandths(figure: F64) -> Thousandths {
  Thousandths.from_float(figure, :half_even)
    else panic("a plot has a limit on its trees and their size")
}

// `species` is none in a total.
pub data Figures is Json {
  species: Text?,
  trees: Balance<Tenths>,
  basal_area: Balance<Thousandths>,
}

fn Figures.new(species: Str?, sample: Sample) -> Figures {
  Figures {
    species,
    trees: sample.trees.map(tenths),
    basal_area: sample.basal_area.map(thousandths),
  }
}

pub data Growth is Json { total: Figures, species: List<Figures> }

pub fn Growth.new(report: Report, radius_m: Radius) -> Growth {
  books = Books(report)
  Growth {
    total: Figures(none, Sample(books.total, radius_m)),
    species: books.species.keys()
      .sorted()
      .map(name => Figures(name, Sample(books.species[name], radius_m))),
  }
}
