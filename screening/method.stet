// Chooses how to screen an array. Every method gives the same answer, and they differ in speed.

// Past about this many bands, a binary search for each reading beats a comparison with each band.
pub const max_bands_to_scan = 128

// Bands are quicker to search than ranges, but listing them takes time too. It takes about this
// many readings to make up for the list itself, and one more for every few bands.
pub const readings_to_repay_list = 8
pub const bands_repaid_by_reading = 4

// One or two bands stay in registers, and more have to be listed first. A method that goes by
// groups tests 64 readings at once on vectors, and the others take one reading at a time.
pub type Method =
  | one_band_by_reading
  | one_band_by_group
  | two_bands_by_reading
  | two_bands_by_group
  | listed_bands_by_group
  | search_listed_bands
  | search_ranges

pub inline fn Method.choose(bands: Size, readings: Size) -> Method {
  has_group = readings >= 64
  if bands == 1 {
    return if has_group { :one_band_by_group } else { :one_band_by_reading }
  }

  if bands == 2 {
    return if has_group { :two_bands_by_group } else { :two_bands_by_reading }
  }

  if readings < readings_to_repay_list + bands / bands_repaid_by_reading { return :search_ranges }
  if has_group and bands <= max_bands_to_scan {
    :listed_bands_by_group
  } else {
    :search_listed_bands
  }
}
