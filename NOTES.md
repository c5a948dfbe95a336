# Notes

## Open questions about the spec
None.

## Rules that must always hold
1. A map sends my three points to the images that I gave, and a definition is refused exactly when
   it repeats a point. A reflection leaves just the points of its circle in place.
2. A composed map does what its parts do in turn, an inverse undoes its map, and a power repeats it.
3. Maps that act alike compare equal, however I built them, and no others do. So do points, circles
   and disks.
4. A point that's on a circle, or in a disk, is still on it or in it after both are mapped, and no
   other point is. Infinity is no exception.
5. Circles that touch still touch exactly after mapping, and no others start to.
6. A circle becomes a line precisely when it passes through the point that's sent to infinity.
7. What I'm told about a map is true of it: its kind, its fixed points, and whether it preserves my
   disk.
8. A point is on an arc exactly when its image is on the arc's image, which runs from the start's
   image to the end's. Infinity is no exception.
9. What I'm told about arcs is true of all their real points, so mapping everything never changes
   whether they overlap, how many points they share, or whether one lies within a disk.
10. A geodesic stays in its disk, and its image is the geodesic between the images of its ends, in
    the disk's image.
11. Rounding moves no number by more than half of the last place that I asked for. A map's numbers
    are those of its formula.
12. A fraction, point or map that needs no more places than I asked for comes back equal.
13. Any of the package's calls, alone or together, can be used in a program that's released. I don't
    have to copy, edit or prove anything first.

## Other rules
- Any number of reflections makes a map, and an odd number gives a *mirrored* one. Three points and
  their images give the map that isn't mirrored.
- "Preserves a disk" means onto. A map that shrinks a disk into itself doesn't preserve it, and nor
  does one that keeps its edge but swaps the two sides.
- Parallel lines touch at infinity. A circle doesn't touch itself.
- A disk includes its edge. `side_of` tells the edge from the inside.
- A circle needs a finite center and a positive radius, so a single point isn't one.
- A circle has all its real points, even those that no Point can name. So x² + y² = 3 and
  x² + y² = 7 aren't equal, though neither passes through any Point.
- `Circle.line` counts infinity as its third point, and so refuses it as a repeat.
- A disk can't be chosen by a point on its edge, and a formula with ad = bc is refused.
- No reflections at all give the identity, and so does a power of 0.
- A map that stretches and turns by half a turn, such as -2z, is loxodromic. Hyperbolic maps don't
  count as loxodromic, as they do in some books.
- `Fraction(n, 0)` is the caller's bug, and panics. `of`, `parse` and `div` return none instead, and
  the string "1/0" doesn't compile.
- A negative number of bits for `approximate` is the caller's bug.
- No size is limited, and none is to be.

### Arcs
- An arc runs along a circle or line from its start to a different end. It includes both, and all
  the real points between. It may start at, end at or pass through infinity.
- Arcs are equal exactly when they have the same start, end and points, so none equals its reverse.
- A complement goes from the same start to the same end, the other way round.
- An arc through three points is refused as their circle would be, and a segment as its line would.
- A geodesic is the arc in a disk whose circle meets the edge at right angles. Its ends may be on the
  edge. A repeat is refused first, and then a start, or else an end, that's outside the disk.
- An arc that reaches a disk's edge, or runs along it, can still lie within the disk.
- Arcs that share a stretch just overlap, even if they share a lone point too. Otherwise every shared
  point is given once, in order along the first arc. Ends, infinity and points of touching count. A
  point is given with a square root only if no Point is equal to it.
- How arcs meet is printed as `overlapping`, `no point`, the one point, or `A and then B`.
- Clockwise is as seen with the y axis pointing up. Exactly half a circle isn't more than half.
- A ray's direction is the way of travel: its line's direction, or the negative of that.

### Rounding
- Nothing is rounded unless I ask. I give the number of decimal places, from 0 up, and a negative
  number is the caller's bug.
- A fraction becomes exactly the nearest one with that many places. A tie goes away from zero.
- A point has its x and its y rounded. Infinity stays infinity.
- A map has the x and the y of its formula's a, b, c and d rounded, where c is 1, or else c is 0 and
  d is 1. The result is the exact map with that formula, and is mirrored exactly when the first one
  was. It may be of another kind, or no longer preserve the same disk.
- Rounding a map is refused exactly when the rounded formula has ad = bc.

### The README's view
- A drag is ignored if the moved view would send the origin more than 999/1000 from the origin. That's
  judged exactly, before rounding. The limit is the example's alone, and `round` has none.
- Any other drag is applied and rounded to 12 places, or is ignored if that rounding is refused.
- A drag by a point on the rim, such as (1, 0), makes no map. It's ignored too.
