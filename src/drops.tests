import ./units { Resistance }

fn run_of(length: Length, resistance: Resistance, load: Load) -> Run {
  Run {
    length,
    conductor: Conductor { gauge: :awg(12), material: :copper, resistance, ampacity: 20 },
    load,
  }
}

fn millivolts(count: Int) -> Drop { Drop.from_int(count).mul_int(100_000_000_000) }

test "each run carries the loads beyond it, and the drops add up" {
  // 2 × 50 × 0.00193 × 10 = 1.93 V, and then 2 × 25 × 0.003 × 4 = 0.6 V, twice.
  expect points_along([run_of(50, 1.93, 6), run_of(25, 3, 0), run_of(25, 3, 4)]) == [
    Point { current: 10_000, drop: millivolts(1930) },
    Point { current: 4000, drop: millivolts(2530) },
    Point { current: 4000, drop: millivolts(3130) },
  ]
}

test "a run that feeds nothing adds no drop" {
  expect points_along([run_of(100, 2, 1), run_of(500, 2, 0)])[1]
    == Point { current: 0, drop: millivolts(400) }
}

test "the largest numbers don't overflow" {
  most = Int.max_value()
  run = run_of(units.Feet.units(most), units.OhmsPerKft.units(most), units.Amps.units(most))
  expect points_along([run, run])[1].drop == Drop.from_int(most).pow(3).mul_int(6)
}
