// Kaucher intervals: ranges with exact fractional ends, which may be reversed.

pub module

import ./src/fraction

pub type Fraction = fraction.Fraction
pub type NotAFraction = fraction.NotAFraction
