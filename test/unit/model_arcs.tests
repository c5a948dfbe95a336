// Where two arcs meet, as it's worked out by hand: first where their circles do, and then which of
// those points are on both. An arc is given by its start, a point on the way and its end.

import mobius {
  Circle, Complex, FixedPoint, Fraction, Intersection, Point, RoundCircle, Shape, Surd,
}
import ./model { conjugate, cross_ratio, is_on_arc, length_squared, minus, plus, times }

pub fn intersection(first: [Point; 3], second: [Point; 3]) -> Intersection {
  (one, other) = (circle_of(first), circle_of(second))
  if one == other and (reaches_into(first, second) or reaches_into(second, first)) {
    return :overlap
  }

  var shared: List<FixedPoint> = [:rational(first[0]), :rational(first[2])]
  if one != other { shared = crossings(one, other) }
  shared.retain(
    point => position(first, point).1.sign() >= 0 and position(second, point).1.sign() >= 0
  )
  shared.sort_with((a, b) => is_before(position(first, a), position(first, b)))
  :points(shared)
}

fn circle_of(arc: [Point; 3]) -> Shape { Circle.through(arc[0], arc[1], arc[2]).shape() }

// Whether one arc has a given point that's on another, and isn't an end of that one.
fn reaches_into(arc: [Point; 3], other: [Point; 3]) -> Bool {
  arc.any(point => is_on_arc(other, point) and point != other[0] and point != other[2])
}

// Enough bits that rounding can't take a generated crossing past an end, or past the other one.
const precision = 2_000

// Where a point of an arc's circle is: whether it's the end, and if not, its cross ratio.
fn position(arc: [Point; 3], point: FixedPoint) -> (Bool, Fraction) {
  ratio = cross_ratio(point.approximate(precision), arc).coordinates() else return (true, "0")
  (false, ratio.x)
}

fn is_before(a: (Bool, Fraction), b: (Bool, Fraction)) -> Bool {
  not a.0 and (b.0 or a.1.compare(b.1) < 0)
}

// The points that two different circles share.
fn crossings(first: Shape, second: Shape) -> List<FixedPoint> {
  match (first, second) {
    (:line(a), :line(b)) => {
      far: FixedPoint = :rational(Point.infinity())
      height = times(minus(b.nearest, a.nearest), conjugate(b.direction)).y
      steps = height.div(times(a.direction, conjugate(b.direction)).y) else return [far]
      [far, :rational(Point.at(plus(a.nearest, scaled(a.direction, steps))))]
    }
    (:round(round), :line(line)) | (:line(line), :round(round)) => {
      along = times(minus(round.center, line.nearest), conjugate(line.direction)).x
      steps = along.div(length_squared(line.direction)) else panic("a direction isn't zero")
      chord(round, plus(line.nearest, scaled(line.direction, steps)), line.direction)
    }
    // Their common chord is at right angles to the way between the centers.
    (:round(a), :round(b)) => {
      way = minus(b.center, a.center)
      excess = length_squared(way).add(a.radius_squared).sub(b.radius_squared)
      steps = excess.div(length_squared(way).mul("2")) else return []
      chord(a, plus(a.center, scaled(way, steps)), Complex { x: way.y.neg(), y: way.x })
    }
  }
}

// The ends of the chord that has this middle and direction.
fn chord(round: RoundCircle, middle: Complex, direction: Complex) -> List<FixedPoint> {
  half_squared = round.radius_squared.sub(length_squared(minus(middle, round.center)))
  square = half_squared.div(length_squared(direction)) else panic("a direction isn't zero")
  if square.sign() < 0 { return [] }
  if square.sign() == 0 { return [:rational(Point.at(middle))] }

  (above, below) = (square.numerator.magnitude.sqrt(), square.denominator.magnitude.sqrt())
  root = Fraction.of(above.to_integer(), below.to_integer()) else panic("a denominator isn't zero")
  if root.mul(root) == square {
    return [root, root.neg()].map(
      steps => :rational(Point.at(plus(middle, scaled(direction, steps))))
    )
  }

  radicand = scaled(times(direction, direction), square)
  [true, false].map(is_subtracted => :irrational(Surd { base: middle, is_subtracted, radicand }))
}

fn scaled(number: Complex, factor: Fraction) -> Complex { times(number, Complex { x: factor }) }
