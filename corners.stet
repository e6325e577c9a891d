// Restores lost survey corners by single and double proportionate measurement, in exact fractions
// of a link.

pub module

must be proved

import ./fraction

pub type Fraction = fraction.Fraction
