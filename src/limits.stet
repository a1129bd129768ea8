// The allowed drop, and how a drop compares with it.
import big
import ./drops { Drop, drop_per_volt }
import ./units { Percent, Volts }

pub type NominalVoltage = Volts where it > 0, "must be above 0"
pub type AllowedPercent = Percent where 0 < it <= 100, "must be above 0, and at most 100"
pub data Limit { voltage: NominalVoltage, percent: AllowedPercent }

// Whether `count` is numerator / denominator, rounded up.
pub spec fn is_rounded_up(count: Int, numerator: Int, denominator: Int) -> Bool {
  (count - 1) * denominator < numerator <= count * denominator
}

// Whether drop / voltage > percent / 100, with each side's fractions multiplied out.
pub spec fn exceeds(drop: Int, limit: Limit) -> Bool {
  drop * Volts(1).units * Percent(100).units
    > limit.percent.units * limit.voltage.units * drop_per_volt
}

pub fn Limit.is_exceeded_by(self, drop: Drop) -> Bool {
  claim result == exceeds(drop.value(), self)

  drop.compare(@hundredth_of_a_percent().mul_int(@percent.units)) > 0
}

// Returns the greatest drop that doesn't exceed the limit.
pub fn Limit.max_drop(self) -> i128 {
  claim result >= 0 and not exceeds(result, self) and exceeds(result + 1, self)

  @hundredth_of_a_percent().mul_int(@percent.units).to_i128() else panic("it's below 10^31")
}

// Returns the drop in hundredths of a percent of the nominal voltage, rounded up.
pub fn Limit.percent_hundredths(self, drop: Drop) -> big.Integer {
  claim is_rounded_up(
    result.value(),
    100 * 100 * drop.value() * Volts(1).units,
    @voltage.units * drop_per_volt,
  )

  // Rounding never makes a bad point look good, or a good one look bad.
  claim (result.value() > @percent.units) == exceeds(drop.value(), self)

  divide_up(drop, @hundredth_of_a_percent())
}

// Returns the drop in hundredths of a volt, rounded up.
pub fn volt_hundredths(drop: Drop) -> big.Integer {
  claim is_rounded_up(result.value(), 100 * drop.value(), drop_per_volt)

  divide_up(drop, Drop.from_int(drop_per_volt / 100))
}

fn Limit.hundredth_of_a_percent(self) -> Drop { Drop.from_int(@voltage.units).mul_int(100_000_000) }

fn divide_up(drop: Drop, step: Drop) -> big.Integer {
  drop.div_rounded(step, :ceiling) else panic("a step is above 0")
}
