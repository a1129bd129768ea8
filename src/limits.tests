const limit = Limit { voltage: 120, percent: 3 }

fn millivolts(count: Int) -> Drop { Drop.from_int(count).mul_int(100_000_000_000) }

test "a drop that equals the limit doesn't exceed it" {
  expect not limit.is_exceeded_by(millivolts(each(0, 3599, 3600)))
  expect limit.is_exceeded_by(millivolts(3600).add_int(1))
}

test "figures are rounded up" {
  expect limit.percent_hundredths(millivolts(3600)).to_int() == 300
  expect limit.percent_hundredths(millivolts(3600).add_int(1)).to_int() == 301
  expect volt_hundredths(millivolts(0)).to_int() == 0
  expect volt_hundredths(millivolts(3600)).to_int() == 360
  expect volt_hundredths(millivolts(3601)).to_int() == 361
}
