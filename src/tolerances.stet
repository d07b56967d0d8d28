// How far a plot's measurements may be from what's expected before a forester has to look.
import json { Json }

pub type Centimeters = Decimal(1)
pub type Meters = Decimal(2)
pub type Degrees = Decimal(1)

pub type DiameterTolerance = Centimeters where 0 <= it <= 100
pub type PositionTolerance = Meters where 0.01 <= it <= 100
pub type BearingTolerance = Degrees where 1 <= it <= 45

pub data Tolerances {
  // The error of a diameter tape. A tree may seem to lose this much, or to gain it over its limit.
  shrinkage_cm: DiameterTolerance = 0.5,
  max_growth_cm_per_year: DiameterTolerance = 4,

  // Crews measure every tree from this diameter up, so a new tree was thinner last time.
  min_diameter_cm: DiameterTolerance = 10,

  // A tree may seem to move by `position_m`, plus the arc of `bearing_deg` at its distance.
  position_m: PositionTolerance = 0.5,
  bearing_deg: BearingTolerance = 2,
}

pub Tolerances is Json
