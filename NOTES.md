# Notes

## Open questions about the spec
- **Is a single reflection a map?** Strictly, only an even number of reflections makes a Möbius
  transformation. We take any number. An odd number gives a *mirrored* map, which does all that the
  others do, and has four kinds of its own. Three points and their images give the map that isn't
  mirrored.
- **Does "preserves a disk" mean onto or into?** We take onto. A map that shrinks a disk into
  itself doesn't preserve it, and nor does one that keeps its edge but swaps the two sides.
- **Do parallel lines touch?** We say that they do, at infinity, since they're the images of
  circles that touch. A circle doesn't touch itself.

## Rules that must always hold
1. A map sends my three points to the images that I gave, and a definition is refused exactly when
   it repeats a point. A reflection leaves just the points of its circle in place.
2. A composed map does what its parts do in turn, an inverse undoes its map, and a power repeats it.
3. Maps that act alike compare equal, however I built them, and no others do. So do points, circles
   and disks.
4. A point that's on a circle, or in a disk, is still on it or in it after both are mapped, and no
   other point is. Infinity is no exception.
5. Circles that touch still touch exactly after mapping, and no others start to.
6. A circle becomes a line precisely when it passes through the point that's sent to infinity.
7. What I'm told about a map is true of it: its kind, its fixed points, and whether it preserves my
   disk.

## Other rules
- A disk includes its edge. `side_of` tells the edge from the inside.
- A circle needs a finite center and a positive radius, so a single point isn't one.
- A circle has all its real points, even those that no Point can name. So x² + y² = 3 and
  x² + y² = 7 aren't equal, though neither passes through any Point.
- `Circle.line` counts infinity as its third point, and so refuses it as a repeat.
- A disk can't be chosen by a point on its edge, and a formula with ad = bc is refused.
- No reflections at all give the identity, and so does a power of 0.
- A map that stretches and turns by half a turn, such as -2z, is loxodromic. Hyperbolic maps don't
  count as loxodromic, as they do in some books.
- `Fraction(n, 0)` is the caller's bug, and panics. `of`, `parse` and `div` return none instead, and
  the string "1/0" doesn't compile.
