// This file is only here so that the laws are proved along with the package. Users can't import it.

import ./mobius
import ./plane/laws/arcs
import ./plane/laws/carrying
import ./plane/laws/contact
import ./plane/laws/drawing
import ./plane/laws/equality
import ./plane/laws/fixing
import ./plane/laws/formulas
import ./plane/laws/geodesics
import ./plane/laws/kinds
import ./plane/laws/mapping
import ./plane/laws/measuring
import ./plane/laws/repeating
import ./plane/laws/rounding
import ./plane/laws/shapes
