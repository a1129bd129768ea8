// The quantities that people write. All of them are exact decimals.

pub type Feet = Decimal(2)
pub type Amps = Decimal(3)
pub type OhmsPerKft = Decimal(6)  // Ohms for 1,000 feet of one conductor.
pub type Volts = Decimal(2)
pub type Percent = Decimal(2)
pub type Dollars = Decimal(2)
pub type DollarsPerFoot = Decimal(3)  // For one foot of run, with all its wires.

pub type Length = Feet where it >= 0
pub type Load = Amps where it >= 0
pub type Ampacity = Amps where it > 0
pub type Resistance = OhmsPerKft where it > 0
pub type Price = DollarsPerFoot where it > 0
pub type Labor = Dollars where it >= 0, "must be 0 or more"  // For pulling one run again.

// The ways to write feet and amps, in lower case.
pub const length_units: List<Text> = ["ft", "ft.", "feet", "foot", "'", "’"]
pub const load_units: List<Text> = ["a", "amp", "amps"]

// A sum of loads, which may be too large for an Amps.
pub type Milliamps = i128

// The cost of a run or a circuit, which may be too large for a Decimal.
pub type Cents = i128
