// Time in years of 365.25 days. The limit on growth doesn't use these, since `trees.is_too_fast`
// has to be exact, and so counts whole days.
import time { Date }

const days_per_year = 365.25

pub fn years_between(from: Date, to: Date) -> F64 {
  F64(time.days_between(from, to)) / days_per_year
}

// This can differ in its last bit from dividing by `years_between`, and that decides a tie: 3.3 in
// four years rounds to 0.83 here, and would be 0.82. A committed report's summary mustn't change.
pub fn per_year(amount: F64, from: Date, to: Date) -> F64 {
  amount * days_per_year / F64(time.days_between(from, to))
}
