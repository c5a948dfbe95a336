# Notes

## Open questions about the spec
None.

## Rules that must always hold
1. A map sends my three points to the images that I gave, and a definition is refused exactly when
   it repeats a point. A reflection leaves just the points of its circle in place.
2. A composed map does what its parts do in turn, an inverse undoes its map, and a power repeats it.
3. Maps that act alike compare equal, however I built them, and no others do. So do points, circles,
   disks and arcs.
4. A point is on a circle, on an arc or in a disk exactly when its image is on or in that one's image.
   Infinity is no exception. An arc's image runs from the start's image to the end's.
5. Mapping everything never changes whether circles touch, whether arcs overlap, how many points they
   share, or whether one lies within a disk.
6. A circle becomes a line precisely when it passes through the point that's sent to infinity.
7. What I'm told is true of all the real points: a map's kind, its fixed points and whether it
   preserves my disk, and how arcs meet and where they lie.
8. A geodesic stays in its disk, and its image is the geodesic between the images of its ends, in the
   disk's image.
9. Rounding moves no number by more than half of the last place that I asked for, and a value that
   needs no more places comes back equal. A map's numbers are those of its formula.
10. Any of the package's calls, alone or together, can be used in a program that's released. I don't
    have to copy, edit or prove anything first.

## Other rules
- Three points and their images give the map that isn't mirrored.
- No reflections at all give the identity, and so does a power of 0.
- A map that stretches and turns by half a turn, such as -2z, is loxodromic. Hyperbolic maps don't
  count as loxodromic, as they do in some books.
- A circle or an arc has all its real points, even those that no Point can name. So x² + y² = 3 and
  x² + y² = 7 aren't equal, though neither passes through any Point.
- Parallel lines touch at infinity. A circle doesn't touch itself.
- An arc through three points is refused as their circle would be. `Circle.line` and `Arc.segment`
  count infinity as their third point, and so refuse it as a repeat.
- A geodesic's ends may be on the disk's edge. A repeat is refused first, and then a start, or else an
  end, that's outside the disk.
- Arcs that share a stretch just overlap, even if they share a lone point too. Otherwise each shared
  point is given once. Ends, infinity and points of touching count.
- How arcs meet is printed as `overlapping`, `no point`, the one point, or `A and then B`.
- Clockwise is as seen with the y axis pointing up. Exactly half a circle isn't more than half.
- A negative count of places or bits is the caller's bug, as `Fraction(n, 0)` is. For a zero
  denominator, `of`, `parse` and `div` return none, and the string "1/0" doesn't compile.
