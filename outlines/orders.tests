fn fits_at(degrees: [F64]) -> List<Fit> {
  degrees
    .map(one => one.to_radians())
    .map(angle => Fit { angle, length: 0.0, range: Arc { middle: angle, half_width: 0.01 } })
}

expect suggested_by([], [], 99) == [1]
expect suggested_by(fits_at([0.0, 144.3, 215.7]), [], 99) == [5, 1]
expect suggested_by(fits_at([0.0, 120.0, 180.0, 240.0]), [], 99) == [6, 3, 2, 1]
expect suggested_by(fits_at([0.0]), fits_at([10.0, 100.0]), 99) == [4, 2, 1]

// Either mirror may be the one that's off.
expect suggested_by(fits_at([0.0]), fits_at([10.0, 190.9]), 999) == [2, 1]
