test "one or two bands stay in registers, however many readings there are" {
  expect Method.choose(1, each(0, 63)) == :one_band_by_reading
  expect Method.choose(1, each(64, 1 << 30)) == :one_band_by_group
  expect Method.choose(2, each(0, 63)) == :two_bands_by_reading
  expect Method.choose(2, each(64, 1 << 30)) == :two_bands_by_group
}

test "more bands are listed only if there are enough readings to repay it" {
  expect Method.choose(3, 7) == :search_ranges
  expect Method.choose(3, 8) == :search_listed_bands
  expect Method.choose(131_072, 64) == :search_ranges
}

test "listed bands are compared with groups, unless there are too many" {
  expect Method.choose(128, 63) == :search_listed_bands
  expect Method.choose(128, 64) == :listed_bands_by_group
  expect Method.choose(129, 1 << 30) == :search_listed_bands
}
