import server/scenarios
import ./helpers/command { run_on }
import ./helpers/samples { office }

test "the report shows a mark as part of the run's name" with scenarios {
  expect run_on(office(2, "home run (closed)")).stdout.contains(
    "\n    1  home run (closed)   60 ft   0 A     10 A  12 AWG copper  14 AWG    2.32 V    1.93%\n"
  )
}
