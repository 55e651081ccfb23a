test "charge is rounded to the nearest nanoamp-hour" {
  expect milliamp_hours(0) == "0.000000"
  expect milliamp_hours(3599) == "0.000000" and milliamp_hours(3600) == "0.000001"
  expect milliamp_hours(7_199_999_999) == "1.000000"
  expect milliamp_hours(i128(7200) * Int.max_value() * 10) == "92233720368547.758070"
}
