// Why the limits at a sample always allow the full total. Each is rounded up to a whole
// share, so only the rounding of floats can make them fall short, and that's by less than one.
part of limits

// Whether this many shares of a picture of `lux` are enough for this much light, to within a tenth
// of a millionth.
spec fn accounts_for(count: Int, light: F64, lux: F64) -> Bool {
  count >= full
    or (count >= 0
      and (light <= 0.0 or (light <= 2.0 * lux and light / lux * 1e6 <= F64(count) * 1.000_000_1)))
}

// Whether each projector that has any light has the limit for it.
spec fn are_limits_for(limits: [Share], lights: [F64], lux: F64) -> Bool {
  limits.size == lights.size and every at, most in lights {
    limits[at] == limit(most, lux) or (most == 0.0 and limits[at] == 0)
  }
}

proof fn limits_allow_full(limits: [Share], lights: [F64], lux: F64) {
  require is_ordinary(lux), are_limits_for(limits, lights, lux), not (lux > lights.sum())
  claim limits.sum() >= full

  limits_account_for_lights(limits, lights, lux)
}

proof fn limits_account_for_lights(limits: [Share], lights: [F64], lux: F64) {
  require is_ordinary(lux), are_limits_for(limits, lights, lux)
  claim accounts_for(limits.sum(), lights.sum(), lux)

  if lights.size > 0 {
    last = lights.size - 1
    limits_account_for_lights(limits[..last], lights[..last], lux)
    one_more(limits[..last].sum(), lights[..last].sum(), limits[last], lights[last], lux)
    prove identical(lights.sum(), lights[..last].sum() + lights[last])
  }
}

// A limit is at least one share, and the margin on one share is more than a sum can round by.
proof fn one_more(count: Int, light: F64, added: Share, most: F64, lux: F64) {
  require is_ordinary(lux), accounts_for(count, light, lux)
  require added == limit(most, lux) or (most == 0.0 and added == 0)
  claim accounts_for(count + added, light + most, lux)

  if count < full and most < lux {
    if most <= 0.0 {
      less_light(count, count + added, light, light + most, lux)
    } else if light <= 0.0 {
      within_its_limit(most, lux)
      less_light(added, count + added, most, light + most, lux)
    } else {
      both_positive(count, light, most, lux)
    }
  }
}

proof fn less_light(count: Int, more: Int, light: F64, less: F64, lux: F64) {
  require is_ordinary(lux), accounts_for(count, light, lux), more >= count, less <= light
  claim accounts_for(more, less, lux)
}

proof fn within_its_limit(most: F64, lux: F64) {
  require is_ordinary(lux), 0.0 < most < lux
  claim most / lux * 1e6 <= F64(limit(most, lux)) + 1e-8
  claim accounts_for(limit(most, lux), most, lux)
}

proof fn parts_add_up(light: F64, most: F64, lux: F64) {
  require is_ordinary(lux), 0.0 < most < lux, 0.0 < light <= 2.0 * lux
  claim (light + most) / lux * 1e6 <= light / lux * 1e6 + most / lux * 1e6 + 1e-8
}

proof fn both_positive(count: Int, light: F64, most: F64, lux: F64) {
  require 1e-50 <= lux <= 1e50, 0.0 < most < lux, 0.0 < light <= 2.0 * lux, 0 <= count < full
  require light / lux * 1e6 <= F64(count) * 1.000_000_1
  claim accounts_for(count + limit(most, lux), light + most, lux)

  within_its_limit(most, lux)
  parts_add_up(light, most, lux)
}
