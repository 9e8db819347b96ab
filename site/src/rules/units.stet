// Lengths and weights are exact, so that no rounding of a float can decide a capacity check.

pub type Feet = Decimal(1)
pub type Degrees = Decimal(1)

pub type Coordinate = Feet where -10_000 <= it <= 10_000, "Enter -10,000 to 10,000 ft."
pub type Length = Feet where 0 < it <= 1000, "Enter 0.1 to 1,000 ft."
pub type Margin = Feet where 0 <= it <= 1000, "Enter 0 to 1,000 ft."

// An azimuth is measured clockwise from north.
pub type Azimuth = Degrees where 0 <= it <= 360, "Enter 0 to 360 degrees."

pub type Pounds = Int where 1 <= it <= 10_000_000, "Enter 1 to 10,000,000 lb."
pub type Deduction = Int where 0 <= it <= 10_000_000, "Enter 0 to 10,000,000 lb."

pub type RiggingChange = Int
  where -10_000_000 <= it <= 10_000_000, "Enter -10,000,000 to 10,000,000 lb."

pub type Percent = Int where 1 <= it <= 100, "Enter 1 to 100 percent."

pub type Name = Text where not it.is_blank(), "Enter a name."
