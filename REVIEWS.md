# Reviews

## 2027-01-09, a second look, at 14cd4bf
**One bug: most programs that import the package can't be released.** I found no wrong answer.

### Bug 1. `stet release` refuses a program that makes a circle, a disk or an arc, or calls `from_points`
**Input.** Run `stet new caller tool`, and empty its src/ and test/. Add the package as README.md says,
write this as src/main.stet, and run `stet needs src/main.stet --fix` and then `stet release`.

```stet
import geometry/mobius { Circle }

fn main() { Console.print("{Circle.unit()}") }
```

**The right answer** is a release in out/. SPEC.md asks for "a package that other programs import", and
a release is how they ship. This program has no claim or `must` line of its own, and `stet run` prints
the right text.

**What it did,** with Stet 20270105-b000e3838, was exit with 1 and build nothing, even with `--fresh`:

```
release: FAILED: 2 claims aren't proved (deps/geometry.mobius/algebra/integers.stet:11, deps/geometry.mobius/theory/meeting.stet:62).
```

Other programs fail on other claims of the package, so try each of these after a fix.

| The program | The claims that aren't proved |
|-|-|
| README.md's first example | gaussian.stet:65, integers.stet:11, fixed_points.stet:228, hermitian.stet:56, meeting.stet:62 |
| README.md's second example | integers.stet:11, intersection.stet:125, hermitian.stet:56, meeting.stet:62 |
| Prints `Disk.unit()` | integers.stet:11, meeting.stet:62 |
| Prints `Arc.segment(Point("0", "0"), Point("1", "0"))` | integers.stet:11, hermitian.stet:56, meeting.stet:62 |
| Prints `Transform.identity().apply_circle(Circle.unit())` | integers.stet:11, hermitian.stet:56, meeting.stet:62 |
| Prints the map `from_points` that sends 0, 1 and 2 on the x axis to 1, 0 and 3 | gaussian.stet:65 |
| My test caller, which makes circles, disks, arcs and maps in most of the ways there are | circle.stet:23 |

- README.md's third example is released, and so are programs that just print the identity's `kind`, or
  its image of the origin.
- For the first example, `stet prove` fails too. Neither `--thorough` nor a copy of the package's
  proofs/found/ gets it released.
- The package's own checks don't show it. Its gate and its own `stet release` pass, as does
  `stet prove deps` in the caller. So nothing suggests that a claim is false, and Stet may share the fault.

### For the owner to decide
Both are about README.md's rounded view, which the last review saw freeze. Each rounding is what the
ticket asks for, so I don't count them as bugs.
1. **The view can turn the unit disk inside out, and nothing is refused.** From the 28th drag by
   `drag("40/101", "30/103")`, it sends the disk to the outside of a circle, and at that drag the
   origin's image is outside the unit disk. Small random drags, in the example's own range, first
   turned it inside out after 23,000 to 27,000 drags, in four of five runs of 30,000. README.md only
   warns that the view may freeze, or no longer preserve the disk.
2. **Once the example's `catch` is reached, it may never round again.** With `drag("51/101", "0")`,
   the 27th rounding and all later ones are refused, so the digits pile up as they did before the
   ticket. After 6,000 drags, the formula has 45,037 characters, and they've taken 3.6 s in place of 0.05.

Should the example limit how far a view can be dragged?

### What I tried
I compared a separate program's answers with a model in Python, and none of these 80,000 differed.
They were the same in a plain build, a development build and JavaScript (`--js`).
- 20,000 pairs of circles and lines, with many repeats, touches and points at infinity: their text,
  `contact`, `==` and which refusal is given. 20,000 arcs through three points, for their text.
- 20,000 maps from three points, with a point's, a circle's and a disk's image, and `preserves`.
- 5,000 lists of 0 to about 40 reflections, some repeated, and 15,000 Surds built by hand, for `approximate`.

I also tried these, and found nothing wrong.
- Times for 4,000 different reflections and back, a million of one, keys that differ only in high bits,
  Euclid's worst cases, roots next to squares, and rounding to 400,000 places. The slowest took 1.6 s.
- Misuse that mustn't compile: a fraction's literal that's empty or has a hole, editing a `readonly`
  field, and `<` on fractions. A `Formula` can't be saved as Json or Bytes, except by its numbers' text.

## 2027-01-09, at 1c304fd
**No bug found.**

### For the owner to decide
1. **README.md's rounded view can freeze for good, and nothing is refused.** In that example, drag by
   `drag("3/101", "0")` 500 times, and then by `drag("-3/101", "0")` 500 times.
   - Unrounded, that's the identity. Rounded to 12 places, the 440th drag and all 560 after it change
     nothing, so the origin is still sent to (0.999999999992, 0). The view's a and d are stuck at
     1.000000000008, since a drag either way moves them by less than half a place.
   - `constant_formula` never comes, so the example's `catch` doesn't help. With drags of 1/10, it
     freezes at the 137th.
   - Short of a freeze, the view comes back to the wrong place. After 26 drags of 1/2 and 26 back, the
     origin is sent to (-0.119, 0), with nothing refused. After 400 of (3/101, 2/103) and 400 back, it's
     sent to (-0.63, -0.62).
   - Each rounding is just what the ticket asks for, so I don't count it as a bug. Is a warning enough,
     or should the example limit how far a view goes, or give it more places as it goes?
2. **Rounding a map can be refused,** though the ticket says that any map can be rounded. This is the
   open question in NOTES.md. I saw it as described there, and only ever where the rounded ad equals bc.
3. **A negative count of places or bits panics in the caller,** as in `Fraction(1, 2).round(n)` where n
   is -1. NOTES.md says so of places. It matters if the count comes from outside.

### What I tried
All of this was from a separate program that added the package by `stet add`. I compared its answers
with a model in Python, in exact fractions, and in 600 digits for roots. None differed.
- 40,000 maps of all nine kinds, some built from a known kind, or within 10^-30 of another kind: formula,
  pole, powers, rounding, fixed points, which one attracts, and `approximate` at 0 to 200 bits.
- 40,000 pairs of arcs, with many shared ends, shared circles and ends at infinity, and coordinates
  around 2^64 and 2^128: crossings and their order, irrational ones included, `lies_within`, which
  geodesics are refused, rays' directions, and the text for a disk's side.
- 40,000 texts for `Fraction.parse`, with malformed ones, awkward common divisors and ties between
  floats, each then rounded and turned into a float. 40,000 floats, with subnormals, infinities and NaN.
- 50,000 keys of each of the six types, each built in two ways, and README.md's three examples and the demo.
- The lowest and highest Int as exponents of parabolic maps, glides and maps of order three (under 1 ms).
- The slowest calls were parsing a million digits (5 s), an irrational crossing under a power of 10,000
  (4 s), and `approximate` at a million bits (1 s).
