# Reviews

## 2027-01-09, at 1c304fd
**No bug found.**

### For the owner to decide
1. **README.md's rounded view can freeze for good, and nothing is refused.** In that example, drag by
   `drag("3/101", "0")` 500 times, and then by `drag("-3/101", "0")` 500 times.
   - Unrounded, that's the identity. Rounded to 12 places, the 440th drag and all 560 after it change
     nothing, so the origin is still sent to (0.999999999992, 0). The view's a and d are stuck at
     1.000000000008, since a drag either way moves them by less than half a place.
   - `constant_formula` never comes, so the example's `catch` doesn't help. With drags of 1/10, it
     freezes at the 137th.
   - Short of a freeze, the view comes back to the wrong place. After 26 drags of 1/2 and 26 back, the
     origin is sent to (-0.119, 0), with nothing refused. After 400 of (3/101, 2/103) and 400 back, it's
     sent to (-0.63, -0.62).
   - Each rounding is just what the ticket asks for, so I don't count it as a bug. Is a warning enough,
     or should the example limit how far a view goes, or give it more places as it goes?
2. **Rounding a map can be refused,** though the ticket says that any map can be rounded. This is the
   open question in NOTES.md. I saw it as described there, and only ever where the rounded ad equals bc.
3. **A negative count of places or bits panics in the caller,** as in `Fraction(1, 2).round(n)` where n
   is -1. NOTES.md says so of places. It matters if the count comes from outside.

### What I tried
All of this was from a separate program that added the package by `stet add`. I compared its answers
with a model in Python, in exact fractions, and in 600 digits for roots. None differed.
- 40,000 maps of all nine kinds, some built from a known kind, or within 10^-30 of another kind: formula,
  pole, powers, rounding, fixed points, which one attracts, and `approximate` at 0 to 200 bits.
- 40,000 pairs of arcs, with many shared ends, shared circles and ends at infinity, and coordinates
  around 2^64 and 2^128: crossings and their order, irrational ones included, `lies_within`, which
  geodesics are refused, rays' directions, and the text for a disk's side.
- 40,000 texts for `Fraction.parse`, with malformed ones, awkward common divisors and ties between
  floats, each then rounded and turned into a float. 40,000 floats, with subnormals, infinities and NaN.
- 50,000 keys of each of the six types, each built in two ways, and README.md's three examples and the demo.
- The lowest and highest Int as exponents of parabolic maps, glides and maps of order three (under 1 ms).
- The slowest calls were parsing a million digits (5 s), an irrational crossing under a power of 10,000
  (4 s), and `approximate` at a million bits (1 s).
