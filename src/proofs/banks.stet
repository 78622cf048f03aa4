// Why each of a lane's quotients in floats gives the whole-number answer.
part of banks

// A float's whole part, up to a limit.
spec fn whole(exact: F64, most: Size) -> Int {
  opaque

  exact.to_int_clamped(0, most)
}

proof fn speed_is_exact(opening: LaneOpening, pressure: Speed, exact: F64) {
  spec per_unit = F64(pressure) * (1.0 / F64(fully_open))

  require identical(exact, F64(opening).mul_add(per_unit, 0.5 / F64(fully_open)))

  claim whole(exact, max_speed) == speed_through(opening, pressure)
}

proof fn opening_is_exact(speed: LaneSpeed, pressure: Speed, exact: F64) {
  spec dividend = F64(speed).mul_add(F64(fully_open), F64(pressure / 2) + 0.5)

  require identical(exact, dividend * (1.0 / F64(max(pressure, 1))))

  claim whole(exact, fully_open) == opening_for(speed, pressure)

  spec wanted = Int(speed) * fully_open + pressure / 2
  spec divisor = max(pressure, 1)
  reciprocal_is_exact(wanted, divisor, dividend)
}

proof fn reciprocal_is_exact(n: Int, divisor: Int, moved: F64) {
  require 0 <= n < 1 << 35,
    1 <= divisor <= max_speed,
    (moved - F64(n) - 0.5).abs() <= 0.001,
    0.0 <= moved <= 1e11

  spec exact = moved * (1.0 / F64(divisor))
  claim whole(exact, fully_open) == min(n / divisor, fully_open)

  prove F64(n / divisor) <= exact
  prove exact < F64(n / divisor + 1)
}

proof fn is_between(exact: F64, n: Int, most: Int) {
  require 0 <= n < 1 << 40, 0 <= most < 1 << 30, F64(n) <= exact, exact < F64(n + 1)
  claim whole(exact, most) == min(n, most)
}

proof fn water_is_exact(area: LaneArea, speed: LaneSpeed, exact: F64) {
  require identical(exact, F64(area).mul_add(F64(speed), 0.5) * (1.0 / F64(units.flow_scale)))
  claim whole(exact, max_water) == area * speed / units.flow_scale
}

proof fn speed_along_is_exact(upward: LaneSpeed, cosine: LaneCosine, exact: F64) {
  spec quotient = F64(upward).mul_add(F64(one), -0.5) / F64(cosine)
  spec speed = (Int(upward) * one).ceil_div(cosine)

  require identical(exact, quotient.ceil())

  claim whole(exact, max_speed) == min(speed, max_speed)

  prove 0 <= speed <= 1 << 21
  prove (speed - 1) * cosine < Int(upward) * one <= speed * cosine
  prove quotient <= F64(speed)
  is_between(exact, speed, max_speed)
}

proof fn pressure_is_exact(speed: LaneSpeed, opening: LaneOpening, exact: F64) {
  spec quotient = F64(speed).mul_add(F64(fully_open), -0.5) / F64(opening)

  require opening >= 1, identical(exact, quotient.ceil())

  claim whole(exact, max_speed) == pressure_for(speed, opening)

  pressure = (Int(speed) * fully_open).ceil_div(opening)
  prove 0 <= pressure <= 1 << 34
  prove (pressure - 1) * opening < Int(speed) * fully_open <= pressure * opening
  is_between(exact, pressure, max_speed)
}
