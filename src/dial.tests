test "a limit is rounded down, and printed with two places" {
  (limit_mhz, text) = each(
    (23.7299, "23.72"),
    (4.35, "4.35"),
    (15.5, "15.50"),
    (100.0, "100.00"),
    (0.0599, "0.05"),
    (0.0099, "0.00"),
    (0.0, "0.00"),
  )
  expect round_down(limit_mhz).printed() == text
}

test "a limit that's on a step keeps it, and one that's the least bit lower doesn't" {
  for hundredths in 1..=3000 {
    limit_mhz = F64(hundredths) / 100.0
    expect round_down(limit_mhz).hundredths.to_int() == hundredths
    expect round_down(limit_mhz.nextafter(0.0)).hundredths.to_int() == hundredths - 1
  }
}

test "a huge limit gives the last step that reads back within it" {
  limit_mhz = each(1e14, 1e17, 1e300, F64.max_value(), F64.infinity())
  step = round_down(limit_mhz)
  expect step.printed().to_float() == min(limit_mhz, F64.max_value())
  expect not step.next().is_within(limit_mhz)
}
