import ../testing/samples { at, west_east }

fn round_system(strength: F64) -> System {
  System { at: at(2000, 1400), strength, length: 600.0, breadth: 600.0 }
}

test "the wind circles a low counterclockwise, and blows a little into it" {
  low = Field { base: 1012.0, systems: [round_system(-20.0)] }
  expect low.pressure(at(2000, 1400)) == 992.0
  expect low.wind(at(2000, 1800)).toward == 75
  expect low.wind(at(2400, 1400)).toward == 345
  expect low.wind(at(2000, 1400)).knots == 0
}

test "the wind circles a high clockwise, and blows a little out of it" {
  high = Field { base: 1012.0, systems: [round_system(20.0)] }
  expect high.wind(at(2000, 1800)).toward == 255
}

test "a slope of 1 hPa in 100 km drives a westerly of 13 knots" {
  expect Field { base: 1000.0, slope: 0.01, systems: [] }.wind(at(50, 50))
    == Wind { toward: 75, knots: 13 }
}

test "a line's error is how far the true pressure along it is from its label" {
  slope = Field { base: 1000.0, slope: 0.01, systems: [] }
  expect slope.mean_error([west_east(1004, 500), west_east(1012, 1000)]) == 1.5
  expect slope.mean_error([]) is none
}

test "a slope shifts a low's center downhill" {
  // Near the middle, the slope of 0.005 balances the bell's 2 * 20 * d / 600², so d is about 45.
  field = Field { base: 1000.0, slope: 0.005, systems: [round_system(-20.0)] }
  expect field.center_of(field.systems[0]).is_within(4, at(2000, 1355))
}
