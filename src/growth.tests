// Checks a mean over plots against a slow model, which works in meters, one tree at a time.
import ./report { Absentee, Newcomer, Survivor }
import ./samples { pine }
import ./survey { Compass }
import ./tolerances { Tolerances }
import ./trees { Diameter, Measurement }

type Kind = birch | pine | spruce
data Stem { kind: Kind, diameter_cm: Diameter }
type Days = Int where 1 <= it <= 40_000

type Outcome =
  | survived(now: Stem, days_missing: u8)
  | died
  | harvested
  | missing
  | new_growth
  | missed_before

// A plot at its second survey, `days` after its first.
data Remeasured { radius_m: Radius, days: Days, stems: List<(Stem, Outcome)> }

fn days_ago(days: Int) -> Date {
  samples.year(2020).plus_days(-days) else panic("that's a date")
}

fn Stem.measurement(self) -> Measurement {
  Measurement { ..pine("", @diameter_cm, 0, 0), species: @kind.name }
}

fn Remeasured.report(self) -> Report {
  var report = Report {
    number: 2,
    date: days_ago(0),
    uploaded_by: "cal",
    committed_by: "fay",
    committed_at: Moment.epoch(),
    tolerances: Tolerances {},
    compass: Compass { rotation_deg: 0 },
    survivors: [],
    deaths: [],
    harvested: [],
    missing: [],
    baseline: [],
    new_growth: [],
    missed_before: [],
    ignored: [],
  }

  for index, (stem, outcome) in @stems {
    (tree, measured) = (index + 1, stem.measurement())
    absentee = Absentee {
      tree,
      last: measured,
      measured_on: days_ago(@days + 99),
      confirmation: none,
    }

    newcomer = Newcomer { tree, line: tree, measured, decided_by: none }
    match outcome {
      :survived(now, days_missing) => report.survivors.push(Survivor {
        tree,
        line: tree,
        earlier: measured,
        earlier_on: days_ago(@days + Int(days_missing)),
        was_missing: days_missing > 0,
        measured: now.measurement(),
        growth_cm: now.diameter_cm - stem.diameter_cm,
        doubts: [],
        decided_by: none,
      })
      :died => report.deaths.push(absentee)
      :harvested => report.harvested.push(absentee)
      :missing => report.missing.push(absentee)
      :new_growth => report.new_growth.push(newcomer)
      :missed_before => report.missed_before.push(newcomer)
    }
  }

  report
}

fn Stem.square_meters(self) -> F64 { pi * (F64(@diameter_cm) / 200).powi(2) }

fn Stem.counts(self, at_least_cm: Diameter?) -> Bool {
  least = at_least_cm else return true
  @diameter_cm >= least
}

// Returns each figure that a tree adds to, with the species that it adds to and the amount.
fn amounts(
  stem: Stem,
  outcome: Outcome,
  days: Days,
  at_least_cm: Diameter?,
) -> List<(Text, Kind, F64)> {
  var found = List<(Text, Kind, F64)>()
  counted = stem.counts(at_least_cm)
  for balance in ["trees", "basal_area"] {
    was = if balance == "trees" { 1.0 } else { stem.square_meters() }
    names: List<Str> = match outcome {
      :survived(_, _) => ["start"]
      :died => ["start", "deaths"]
      :harvested => ["start", "harvested"]
      :missing => ["start", "end", "missing"]
      :new_growth => ["new_growth", "end"]
      :missed_before => ["missed_before", "end"]
    }

    if counted {
      for name in names { found.push(("{balance}.{name}", stem.kind, was)) }
    }

    :survived(now, _) = outcome else continue
    counts = now.counts(at_least_cm)
    if counts {
      size = if balance == "trees" { 1.0 } else { now.square_meters() }
      found.push(("{balance}.end", now.kind, size))
      found.push(("{balance}.growth", now.kind, size - was))
    }

    if now.kind != stem.kind or counts != counted {
      if counted { found.push(("{balance}.reclassified", stem.kind, -was)) }
      if counts { found.push(("{balance}.reclassified", now.kind, was)) }
    }
  }

  latest = if outcome is :survived(now, _) { now } else { stem }
  if not latest.counts(at_least_cm) { return found }

  per_year = stem.square_meters() * 365.25 / F64(days)
  match outcome {
    :survived(now, days_missing) => {
      gain = now.square_meters() - stem.square_meters()
      found.push(("yearly.growth", now.kind, gain * 365.25 / F64(days + Int(days_missing))))
    }
    :died => found.push(("yearly.deaths", stem.kind, per_year))
    :harvested => found.push(("yearly.harvested", stem.kind, per_year))
    :new_growth => found.push(("yearly.new_growth", stem.kind, per_year))
    :missing | :missed_before => {}
  }

  found
}

fn Remeasured.amounts(self, at_least_cm: Diameter?) -> List<(Text, Kind, F64)> {
  @stems.flat_map(((stem, outcome)) => amounts(stem, outcome, @days, at_least_cm))
}

fn Remeasured.per_hectare(self, figure: Str, species: Str?, at_least_cm: Diameter?) -> F64 {
  total = @amounts(at_least_cm).sum(((name, kind, amount)) => {
    if name == figure and (species is none or species == kind.name) { amount } else { 0.0 }
  })

  total * 10_000 / (pi * F64(@radius_m).powi(2))
}

fn average(values: [F64]) -> F64 { values.sum() / F64(values.size) }

fn standard_error(values: [F64]) -> F64 {
  variance = values.sum(it => (it - average(values)).powi(2)) / F64(values.size - 1)
  variance.sqrt() / F64(values.size).sqrt()
}

fn expect_true_figures(shown: Figures, plots: [Remeasured], at_least_cm: Diameter?) {
  sent = json.parse(json.encode(shown))
  for part in ["trees", "basal_area", "yearly"] {
    for name, figure in sent.at(part).decode<Map<Text, F64>>() {
      exact = if name == "growth_error" {
        standard_error(plots.map(it => it.per_hectare("yearly.growth", shown.species, at_least_cm)))
      } else {
        average(plots.map(it => it.per_hectare("{part}.{name}", shown.species, at_least_cm)))
      }

      // That's half of the last place, and a little for the floats, since a figure may be billions.
      half = if part == "trees" { 0.05 } else { 0.0005 }
      expect (figure - exact).abs() <= half + 0.000_05
    }
  }

  expect (shown.yearly?.growth_error is not none) == (plots.size >= 2)
}

fn expect_true_mean(plots: [Remeasured], at_least_cm: Diameter?) {
  var sample = Sample(at_least_cm)
  for plot in plots {
    sample.add(plot.report(), days_ago(plot.days), plot.radius_m)
  }

  growth = sample.mean()
  expect growth.at_least_cm == at_least_cm

  present =
    Kind.all.filter(kind => plots.any(plot => plot.amounts(at_least_cm).any(it => it.1 == kind)))
  expect growth.species.filter_map(it => it.species) == present.map(kind => copy kind.name)
  expect (growth.total is none) == plots.is_empty()
  if growth.total is some(total) { expect_true_figures(total, plots, at_least_cm) }
  for species in growth.species { expect_true_figures(species, plots, at_least_cm) }
}

test "each figure is the plain mean over the plots, rounded once" (plots: List<Remeasured>) {
  expect_true_mean(plots, none)
}

test "each figure of the trees from any diameter up is the plain mean over the plots" (
  plots: List<Remeasured>,
  at_least_cm: Diameter,
) {
  expect_true_mean(plots, at_least_cm)

  // A drawn diameter is seldom exactly a tree's.
  if plots.first()?.stems.first() is some((stem, _)) { expect_true_mean(plots, stem.diameter_cm) }
}
