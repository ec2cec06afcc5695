// Tests of the thresholds use this, so that they don't share `divided_by` with the code.
pub fn multiplied(length: Distance, factor: Int) -> Distance {
  Distance { ..length, numerator: length.numerator.mul(big.Integer.from_int(factor * factor)) }
}
