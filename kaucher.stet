// Kaucher intervals: ranges with exact fractional ends, which may be reversed.

pub module

import ./src/fraction
import ./src/interval

pub type Fraction = fraction.Fraction
pub type NotAFraction = fraction.NotAFraction
pub type Interval = interval.Interval
pub type NotAnInterval = interval.NotAnInterval
pub type TouchesZero = interval.TouchesZero
