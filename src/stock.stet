// Why a report starts where the one before it ended: both are what stands in the register between
// them. Only proofs use this, and it calls none of the code that keeps the books.
import ./accounting { is_new }
import ./report { Absentee, Report }
import ./survey { Survey }
import ./trees { Diameter, Measurement, Tree }

// One of the books' balances: of a species or of all, from a diameter up or of every size, and of
// trees or of squared diameters.
pub data Scale { species: Text?, at_least_cm: Diameter?, is_squared: Bool }

pub spec fn weight(it: Measurement, scale: Scale) -> Int {
  if scale.species is some(name) and name != it.species { return 0 }
  if scale.at_least_cm is some(least) and it.diameter_cm.units < least.units { return 0 }
  if scale.is_squared { it.diameter_cm.units * it.diameter_cm.units } else { 1 }
}

pub spec fn standing(register: [Tree], scale: Scale) -> Int {
  range_list(0, register.size).sum(index => weight_at(register, index, scale))
}

spec fn weight_at(register: [Tree], index: Int, scale: Scale) -> Int {
  tree = register.get(index) else return 0
  if tree.is_closed { 0 } else { weight(tree.last, scale) }
}

pub spec fn opening(report: Report, scale: Scale) -> Int {
  report.survivors.sum(it => weight(it.earlier, scale))
    + report.deaths.sum(it => weight(it.last, scale))
    + report.harvested.sum(it => weight(it.last, scale))
    + report.missing.sum(it => weight(it.last, scale))
}

pub spec fn closing(report: Report, scale: Scale) -> Int {
  report.survivors.sum(it => weight(it.measured, scale))
    + report.missing.sum(it => weight(it.last, scale))
    + report.baseline.sum(it => weight(it.measured, scale))
    + report.new_growth.sum(it => weight(it.measured, scale))
    + report.missed_before.sum(it => weight(it.measured, scale))
}

// A list that has each number from 1 to `count` at most once can be added up number by number.
proof fn sum_by_number<T: Exact>(
  items: [T],
  number: fn(T) -> Int,
  amount: fn(T) -> Int,
  count: Int,
  amount_at: fn(Int) -> Int,
) {
  require every it in items {
    1 <= number(it) <= count and amount(it) == amount_at(number(it) - 1)
  }

  require every index in 0..count { items.count(it => number(it) == index + 1) <= 1 }
  claim items.sum(amount)
    == range_list(0, count).sum(index => if items.count(it => number(it) == index + 1) == 1 {
      amount_at(index)
    } else {
      0
    })

  decreases items.size

  if items.last() is some(last) {
    spec rest = items[..items.size - 1]
    sum_by_number(rest, number, amount, count, amount_at)
    sum_differs_at(
      range_list(0, count),
      number(last) - 1,
      index => if items.count(it => number(it) == index + 1) == 1 { amount_at(index) } else { 0 },
      index => if rest.count(it => number(it) == index + 1) == 1 { amount_at(index) } else { 0 },
    )
  }
}

spec fn is_account_of(report: Report, register: [Tree], survey: Survey) -> Bool {
  accounting.lists_each_line_once(report, survey)
    and accounting.lists_each_tree_once(report, register, survey)
    and accounting.lists_only_the_truth(report, register, survey)
    and every line in survey.lines {
      if line.verdict is :same_as(tree) { tree < register.size and not register[tree].is_closed }
    }
}

proof fn opens_with_the_register(report: Report, register: [Tree], survey: Survey, scale: Scale) {
  require is_account_of(report, register, survey)
  claim opening(report, scale) == standing(register, scale)

  spec count = register.size
  sum_by_number(
    report.survivors,
    it => it.tree,
    it => weight(it.earlier, scale),
    count,
    index => weight_at(register, index, scale),
  )
  sum_absentees(report.deaths, register, scale)
  sum_absentees(report.harvested, register, scale)
  sum_absentees(report.missing, register, scale)
}

proof fn sum_absentees(list: [Absentee], register: [Tree], scale: Scale) {
  require every it in list { accounting.is_true_absentee(it, register) }
  require every index in 0..register.size {
    list.count(it => it.tree == index + 1) <= if register[index].is_closed { 0 } else { 1 }
  }

  claim list.sum(it => weight(it.last, scale))
    == range_list(0, register.size).sum(index => if list.count(it => it.tree == index + 1) == 1 {
      weight_at(register, index, scale)
    } else {
      0
    })

  sum_by_number(
    list,
    it => it.tree,
    it => weight(it.last, scale),
    register.size,
    index => weight_at(register, index, scale),
  )
}

spec fn added_weight(survey: Survey, row: Int, scale: Scale) -> Int {
  line = survey.lines.get(row) else return 0
  if is_new(line) { weight(line.measurement, scale) } else { 0 }
}

proof fn added_trees_stand(
  register: [Tree],
  survey: Survey,
  after: [Tree],
  scale: Scale,
  rows: Int,
) {
  require accounting.is_entered(survey, register, after), 0 <= rows <= survey.lines.size
  claim range_list(0, register.size + survey.lines[..rows].count(is_new))
      .sum(index => weight_at(after, index, scale))
    == range_list(0, register.size).sum(index => weight_at(after, index, scale))
      + range_list(0, rows).sum(row => added_weight(survey, row, scale))
  decreases rows

  if rows > 0 { added_trees_stand(register, survey, after, scale, rows - 1) }
}

proof fn added_trees_are_listed(report: Report, register: [Tree], survey: Survey, scale: Scale) {
  require is_account_of(report, register, survey)
  claim report.baseline.sum(it => weight(it.measured, scale))
      + report.new_growth.sum(it => weight(it.measured, scale))
      + report.missed_before.sum(it => weight(it.measured, scale))
    == range_list(0, survey.lines.size).sum(row => added_weight(survey, row, scale))

  sum_by_number(
    report.baseline,
    it => it.line,
    it => weight(it.measured, scale),
    survey.lines.size,
    row => added_weight(survey, row, scale),
  )
  sum_by_number(
    report.new_growth,
    it => it.line,
    it => weight(it.measured, scale),
    survey.lines.size,
    row => added_weight(survey, row, scale),
  )
  sum_by_number(
    report.missed_before,
    it => it.line,
    it => weight(it.measured, scale),
    survey.lines.size,
    row => added_weight(survey, row, scale),
  )
}

proof fn earlier_trees_stand(
  report: Report,
  register: [Tree],
  survey: Survey,
  after: [Tree],
  scale: Scale,
) {
  require is_account_of(report, register, survey), accounting.is_entered(survey, register, after)
  claim report.survivors.sum(it => weight(it.measured, scale))
      + report.missing.sum(it => weight(it.last, scale))
    == range_list(0, register.size).sum(index => weight_at(after, index, scale))

  sum_by_number(
    report.survivors,
    it => it.tree,
    it => weight(it.measured, scale),
    register.size,
    index => weight_at(after, index, scale),
  )
  sum_absentees(report.missing, register, scale)
}

// A report opens with what stood in the register before its commit, and closes with what stands
// after.
pub proof fn follows_the_register(
  report: Report,
  register: [Tree],
  survey: Survey,
  after: [Tree],
  scale: Scale,
) {
  require is_account_of(report, register, survey), accounting.is_entered(survey, register, after)
  claim opening(report, scale) == standing(register, scale)
  claim closing(report, scale) == standing(after, scale)

  opens_with_the_register(report, register, survey, scale)
  earlier_trees_stand(report, register, survey, after, scale)
  added_trees_are_listed(report, register, survey, scale)
  added_trees_stand(register, survey, after, scale, survey.lines.size)
}
