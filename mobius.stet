// Möbius transformations as exact values.

pub module

import ./algebra/fraction

pub type Fraction = fraction.Fraction
