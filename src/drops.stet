// The current and the voltage drop along a chain of runs. Nothing here is rounded.
import big
import ./conductors { Conductor }
import ./units { Amps, Feet, Length, Load, Milliamps, OhmsPerKft }

// A run of wire, and the load at its far end. The run's name says what it feeds, or is empty.
pub data Run { length: Length, conductor: Conductor, load: Load, name: Text = "" }

// A drop is counted in units of 10^-14 V, which is what a thousandth of an amp loses in a hundredth
// of a foot, at a millionth of an ohm per 1,000 feet. So every drop is a whole number of them.
pub type Drop = big.Integer
pub const drop_per_volt = 100_000_000_000_000

// The far end of a run, with the current in that run and the drop all the way from the panel.
pub data Point { current: Milliamps, drop: Drop }

// The sum of the loads at and beyond a run.
pub spec fn current_in(runs: [Run], at: Int) -> Int {
  require 0 <= at <= runs.size

  runs[at..].sum(run => run.load.units)
}

// The sum of the drops of the first `count` runs.
pub spec fn drop_after(runs: [Run], count: Int) -> Int {
  require 0 <= count <= runs.size

  if count == 0 { return 0 }
  drop_after(runs, count - 1) + drop_in(runs[count - 1], current_in(runs, count - 1))
}

// Ohm's law, over the wire that goes out and the one that comes back.
pub spec fn drop_in(run: Run, current: Int) -> Int {
  2 * run.length.units * run.conductor.resistance.units * current
}

// Returns the point at the end of each run. The runs are in order, starting at the panel.
pub fn points_along(runs: [Run]) -> List<Point> {
  claim result.size == runs.size
  claim every at, point in result { point.current == current_in(runs, at) }
  claim every at, point in result { point.drop.value() == drop_after(runs, at + 1) }
  claim every at in 1..result.size { result[at - 1].drop.value() <= result[at].drop.value() }

  var points = List<Point>(), drop = Drop.from_int(0), current = total_load(runs)
  for at, run in runs {
    invariant points.size == at and current == current_in(runs, at)
    invariant drop.value() == drop_after(runs, at)

    drop = drop.add(run.own_drop(current))
    points.push(Point { current, drop })
    current -= run.load.units
  }

  points
}

fn total_load(runs: [Run]) -> Milliamps {
  claim result == current_in(runs, 0)

  var total: Milliamps = 0
  for run in runs { total += run.load.units }
  total
}

pub fn Run.own_drop(self, current: Milliamps) -> Drop {
  claim result.value() == drop_in(self, current)
  claim if current >= 0 { result.value() >= 0 }

  // In volts, it's 2 × feet × ohms per foot × amps, with each side's fractions multiplied out.
  claim result.value() * Feet(1).units * OhmsPerKft(1000).units * Amps(1).units
    == 2 * @length.units * @conductor.resistance.units * current * drop_per_volt

  Drop.from_i128(current).mul_int(@conductor.resistance.units).mul_int(@length.units).mul_int(2)
}
