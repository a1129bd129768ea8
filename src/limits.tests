import server/scenarios
import ./helpers/command { run_on }
import ./helpers/samples { circuit_email, example_table }

const limit = Limit { voltage: 120, percent: 3 }

fn millivolts(count: Int) -> Drop { Drop.from_int(count).mul_int(100_000_000_000) }

test "a drop that equals the limit doesn't exceed it" {
  expect not limit.is_exceeded_by(millivolts(each(0, 3599, 3600)))
  expect limit.is_exceeded_by(millivolts(3600).add_int(1))
}

test "figures are rounded up" {
  expect limit.percent_hundredths(millivolts(3600)).to_int() == 300
  expect limit.percent_hundredths(millivolts(3600).add_int(1)).to_int() == 301
  expect volt_hundredths(millivolts(0)).to_int() == 0
  expect volt_hundredths(millivolts(3600)).to_int() == 360
  expect volt_hundredths(millivolts(3601)).to_int() == 361
}

test "a drop at the limit passes, and the least bit more doesn't" with scenarios {
  at_limit = run_on(circuit_email(1, ["90 ft, 10, al, 10 A"]), table: example_table)
  expect at_limit.exit_code == 0 and at_limit.stdout.contains("3.60 V    3.00%\n")
  over = run_on(circuit_email(1, ["90.01 ft, 10, al, 10 A"]), table: example_table)
  expect over.exit_code == 1 and over.stdout.contains("3.61 V    3.01%  over\n")
}
