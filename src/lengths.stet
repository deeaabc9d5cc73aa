// Exact lengths, and the rules for rounding them.

// A length in the park's own unit, whatever that is.
pub type Length = Decimal(4)

// A length that a ranger may write. The limit lets the route finder hold one in 32 bits.
pub type Given = Length where 0 <= it <= 400_000
pub type Positive = Length where 0 < it <= 400_000

pub type Hundredths = Decimal(2)
pub type Percent = Hundredths where 0 <= it <= 100

// A segment's rounded length, as a number of rounding steps. It's never zero, or two signs in a row
// would show the same distance.
pub type Steps = Int where it >= 1

// A distance may be off by `fixed`, or by `percent` of its measurement if that's more.
pub data Tolerance { fixed: Given = 0, percent: Percent = 0 }

pub fn Tolerance.permitted_error(self, measured: Length) -> Length {
  // Rounding the share down loses nothing, since an error is a whole number of units too.
  share = i128(measured.units) * @percent.units / 10_000
  max(@fixed, Length.units(Int(share)))
}

pub spec fn is_too_far_off(shown: Length, measured: Length, tolerance: Tolerance) -> Bool {
  error = max(shown.units - measured.units, measured.units - shown.units)
  error > tolerance.fixed.units and error * 10_000 > measured.units * tolerance.percent.units
}

pub fn Tolerance.permits(self, shown: Length, measured: Length) -> Bool {
  claim result == not is_too_far_off(shown, measured, self)

  (shown - measured).abs() <= @permitted_error(measured)
}

// Rounds one segment with no regard for the others. A half goes up.
pub fn nearest_steps(measured: Positive, step: Positive) -> Steps {
  max(1, (2 * measured.units + step.units) / (2 * step.units))
}

// Writes a length exactly, with no more decimal places than it needs.
pub fn plain(length: Length) -> Text { length.text().without_trailing_zeros() }

// Writes a length exactly, with at least as many decimal places as the step has.
pub fn like_step(length: Length, step: Length) -> Text {
  places = max(places_needed(length), places_needed(step))
  text = length.text()
  text.first_bytes(text.size - (Length.places - places)).trim_suffix(".")
}

fn places_needed(length: Length) -> Int {
  text = plain(length)
  (_, fraction) = text.cut('.')
  fraction?.size else 0
}
