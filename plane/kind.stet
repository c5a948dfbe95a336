// How a map moves points around its fixed ones. kind_solver.stet finds which kind a map is.

// Seen through some other map, every map is one of these examples, for an angle t that isn't a
// whole turn and a positive k that isn't 1. The last four are mirrored, and z̄ is z's conjugate.
pub type Kind =
  | identity             // Nothing moves.
  | parabolic            // z + 1. Points slide along circles that touch at the one fixed point.
  | elliptic             // z turned by t. Points circle around two fixed points.
  | hyperbolic           // kz. Points flow along arcs from one fixed point to the other.
  | loxodromic           // kz turned by t. Points spiral from one fixed point to the other.
  | reflection           // z̄. A whole circle is fixed.
  | glide_reflection     // z̄ + 1. One point is fixed.
  | rotary_reflection    // 1/z̄ turned by t. Nothing is fixed.
  | dilating_reflection  // kz̄. Points zigzag from one fixed point to the other.
