# The theory
This folder has the package's algebra a second time, as spec functions on whole numbers of any size,
along with the lemmas about it. None of it is compiled. The code claims to agree with it, and
plane/laws/ uses its lemmas to prove the rules. So where it looks like a copy of the code, keep the
two apart: if they were one, a slip would change both the code and its check.

## Twins
Each type of the code has a twin here. Read these files first, from the top. Each has its type's
arithmetic and then its basic facts, so look there before you prove one, and put a new one there.

| The code's type | Its twin | From one to the other | File |
|-|-|-|-|
| `Fraction` | `Ratio` | `ratio_of(fraction)` | ratio.stet, which also has facts about signs |
| `Gaussian` | `Number` | `.value()` | number.stet |
| `Vector`, and so `Point` | `Pair` | `.value()`, `pair_of(point)` | pair.stet |
| Three Points | `Triple` | `pairs(points)` | pair.stet |
| `Matrix` | `Linear` | `.value()` | linear.stet |
| `Form`, and so `Circle` and `Disk` | `Hermitian` | `.value()` | hermitian.stet |
| `Contact` | `Meeting` | `.meeting()` | meeting.stet |
| `Transform` | `Motion` | `.motion()` | motion.stet |
| `Complex` | `Place` | `place_of(number)` | euclid.stet |
| `Span`, and so `Arc` | `Sweep` | `.value()`, `.sweep()` | sweep.stet |
| `Quadratic` | `Parabola` | `.value()` | parabola.stet |
| The x and y of a place on a `Span` | `Blend` | `blend_of(place)` | parabola.stet |

Two more twins are with their subjects. `Formula` has `Coefficients` in formulas.stet, by
`coefficients_of`, and `Intersection` has `Tally` in tally.stet, by `.tally()`. `Kind` needs no twin.

## Subjects
Each other file makes one argument, which its first line names. In this order, no file needs a later
one.

| Subject | Files |
|-|-|
| Whole numbers | divisors, roots, rounding |
| Equality | lowest, sides, proportion |
| Circles | shapes, touching, distances |
| Maps | chains, textbook, formulas |
| Kinds and fixed points | kinds, mirrors, eigen, flow, squares |
| One arc | drawing, carrying, values, geodesics |
| Two arcs | zeros, crossings, overlaps, tally |

## Words
- Two values are *like* or *alike* if they stand for the same thing, however each is written.
- A value is *upright* if it's scaled so that a chosen one of its numbers is real and positive. It's
  *lowest* if it's written as the code stores it, with no common factor.
- A *direct* map isn't mirrored. A map *applies* to a point, and *carries* a circle or an arc.
- Circles *meet* by crossing or touching. Only arcs *overlap*, which is to share a stretch.
- A point's *bearing* says where it is from an arc. It's real on the arc's circle, and positive
  between its ends. An arc's *turn* says which of the arcs between those ends it is.
- A *slope* says which way one circle crosses another, and so which of two crossings is meant.
