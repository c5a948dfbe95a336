// The maps that keep circles round.

import ../algebra/form { Form }
import ../algebra/matrix { Matrix, equal_matrices }
import ../algebra/vector { Vector }
import ../theory/carrying { carried }
import ../theory/chains { chain, is_alike, is_joined, repeated, repeats_add }
import ../theory/divisors { absolute }
import ../theory/kinds { kind_of }
import ../theory/lowest { is_lowest_linear, one_lowest_linear }
import ../theory/meeting { is_same_circle, is_same_disk }
import ../theory/mirrors { what_a_kind_tells }
import ../theory/motion { Motion }
import ../theory/pair { Triple }
import ../theory/proportion
import ../theory/sweep
import ./arc { Arc }
import ./circle { Circle }
import ./disk { Disk, equal_disks }
import ./fixed_points { FixedPoints }
import ./fixed_points_solver { direct_fixed_points, mirror_of }
import ./fixed_points_spec { are_fixed_points_of, the_square_fixes_the_same }
import ./formula { Formula, coefficients_of, motion_of }
import ./kind { Kind }
import ./kind_solver { direct_kind, mirrored_kind }
import ./point { Point, pair_of }
import ./refusal { Refusal, has_repeat, refuse_repeats }

// A Möbius transformation, or its mirrored kin. Two are equal exactly when they act alike, and one
// can be a key.
pub type Transform {
  internal readonly matrix: Matrix,
  // Whether it swaps clockwise and counterclockwise, as an odd number of reflections does. If so,
  // it reflects in the x axis before it applies the matrix.
  pub readonly is_mirrored: Bool,
}
  claim @matrix.value().is_invertible() and is_lowest_linear(@matrix.value())

Transform is Equal

pub Transform is Shown {
  fn text(self) -> Text { "{@formula()}" }
}

internal spec fn Transform.motion(self) -> Motion {
  Motion { linear: @matrix.value(), is_mirrored: @is_mirrored }
}

// Maps are equal exactly when they act alike.
internal proof fn equal_transforms(first: Transform, second: Transform) {
  claim (first == second) == first.motion().acts_like(second.motion())

  (m, n) = (first.matrix.value(), second.matrix.value())
  motion.acts_like_itself(first.motion())
  if first.motion().acts_like(second.motion()) {
    proportion.alike_are_multiples(first.motion(), second.motion())
    one_lowest_linear(m, n.determinant(), n, proportion.multiple(m, n))
  }

  equal_matrices(first.matrix, second.matrix)
}

// Every Transform is made here, and reduced, so that `==` compares maps and not ways to write them.
internal fn Transform.of_matrix(matrix: Matrix, is_mirrored: Bool = false) -> Transform {
  proved require matrix.value().is_invertible()
  claim result.motion().acts_like(Motion { linear: matrix.value(), is_mirrored })

  Transform { matrix: matrix.reduced(), is_mirrored }
}

// The map that moves nothing.
pub fn Transform.identity() -> Transform {
  claim is_alike(result.motion(), chains.identity())

  Transform.of_matrix(Matrix.identity())
}

// Returns the one Möbius transformation that sends each source to the image in the same position.
// It isn't mirrored. This fails if two sources are the same, or two images are.
pub fn Transform.from_points(sources: [Point; 3], images: [Point; 3]) -> Transform fails Refusal {
  claim fails
    == (has_repeat(sources[0], sources[1], sources[2])
      or has_repeat(images[0], images[1], images[2]))
  claim if succeeds {
    result.motion().acts_like(motion.sending(pairs(sources), pairs(images)))
  }

  to_sources = basis_to(sources[0], sources[1], sources[2])
  to_images = basis_to(images[0], images[1], images[2])
  proof motion.sending_reaches_its_points(pairs(sources), pairs(images))
  Transform.of_matrix(to_images.mul(to_sources.adjugate()))
}

internal spec fn pairs(points: [Point; 3]) -> Triple {
  Triple { p: pair_of(points[0]), q: pair_of(points[1]), r: pair_of(points[2]) }
}

fn basis_to(zero: Point, one: Point, infinity: Point) -> Matrix fails Refusal {
  refuse_repeats(zero, one, infinity)
  Matrix.sending_basis_to(zero.vector, one.vector, infinity.vector)
}

internal spec fn reflection_in(mirror: Circle) -> Motion {
  Motion { linear: mirror.form.value().reflector(), is_mirrored: true }
}

// Returns the reflection in a line, or the inversion in a circle.
pub fn Transform.reflection(mirror: Circle) -> Transform {
  claim is_alike(result.motion(), reflection_in(mirror))

  Transform.of_matrix(mirror.form.reflector(), is_mirrored: true)
}

// Returns the map that reflects in each circle in turn, from the first to the last.
pub fn Transform.from_reflections(mirrors: [Circle]) -> Transform {
  spec steps = mirrors.map(mirror => reflection_in(mirror))
  claim is_alike(result.motion(), chain(steps))

  if mirrors.is_empty() { return Transform.identity() }

  // Joining neighbors in rounds means that only the last few steps have long numbers to reduce.
  var parts = List<Transform>()
  for at, mirror in mirrors {
    invariant parts.size == at and every i in 0..at { is_alike(parts[i].motion(), steps[i]) }

    parts.push(Transform.reflection(mirror))
  }

  proof chains.alike_parts(motions(parts), steps)
  while parts.size > 1 {
    invariant parts.size > 0 and is_alike(chain(motions(parts)), chain(steps))
    decreases parts.size

    joined = join_neighbors(parts)
    proof chains.joining_keeps_the_chain(motions(joined), motions(parts))

    parts = joined
  }

  proof chains.chain_of_one(motions(parts))
  parts[0]
}

spec fn motions(transforms: [Transform]) -> [Motion] {
  transforms.map(transform => transform.motion())
}

fn join_neighbors(parts: [Transform]) -> List<Transform> {
  claim is_joined(motions(result), motions(parts))

  List.filled_by(parts.size.ceil_div(2), i => {
    proof motion.acts_like_itself(parts[2 * i].motion())
    if parts.get(2 * i + 1) is some(next) { parts[2 * i].then(next) } else { parts[2 * i] }
  })
}

// Fails if ad = bc, since that formula sends every point to the same place.
pub fn Transform.from_formula(formula: Formula) -> Transform fails Refusal {
  claim fails == motion_of(formula).linear.determinant().is_zero()
  claim if succeeds { is_alike(result.motion(), motion_of(formula)) }

  matrix = formula.matrix()
  if matrix.determinant().is_zero() { fail :constant_formula }
  Transform.of_matrix(matrix, formula.is_mirrored)
}

// Returns the map's formula, to save it or to hand it to a renderer. Its c is 1, or else c is 0 and
// d is 1.
pub fn Transform.formula(self) -> Formula {
  claim is_alike(motion_of(result), @motion())
  claim coefficients_of(result).is_standard()

  Formula.of_matrix(@matrix, @is_mirrored)
}

// Returns the map whose `formula` is this one's, with each x and y rounded as `Fraction.round`
// does. It's only near this map, so it may be of another kind, or no longer preserve the same disk.
// This fails if the rounded formula has ad = bc, as that of z/1000 does at 2 places.
pub fn Transform.round(self, places: Size) -> Transform fails Refusal {
  spec rounded = motion_of(@formula().round(places))
  claim fails == rounded.linear.determinant().is_zero()
  claim if succeeds { is_alike(result.motion(), rounded) }

  Transform.from_formula(@formula().round(places))
}

// Returns the map that applies this one, and then `next`.
pub fn Transform.then(self, next: Transform) -> Transform {
  claim is_alike(result.motion(), @motion().then(next.motion()))

  proof motion.then_is_invertible(@motion(), next.motion())
  first = if next.is_mirrored { @matrix.conjugate() } else { @matrix }
  Transform.of_matrix(next.matrix.mul(first), @is_mirrored != next.is_mirrored)
}

// Returns the map that undoes this one.
pub fn Transform.inverse(self) -> Transform {
  claim is_alike(result.motion(), @motion().inverse())

  proof motion.inverse_is_invertible(@motion())
  undo = @matrix.adjugate()
  Transform.of_matrix(if @is_mirrored { undo.conjugate() } else { undo }, @is_mirrored)
}

// Returns the map that applies this one `exponent` times, or its inverse if that's negative. For
// most maps the result's digits grow in step with the exponent, so limit one that's from outside.
pub fn Transform.power(self, exponent: Int) -> Transform {
  spec step = if exponent < 0 { @motion().inverse() } else { @motion() }
  claim is_alike(result.motion(), repeated(step, absolute(exponent)))

  var product = Transform.identity(), left = exponent
  var square = if exponent < 0 { @inverse() } else { self }

  // These count the steps that are in the product and in the square.
  spec var done = 0
  spec var stride = 1
  proof {
    motion.acts_like_itself(@motion())
    chains.repeated_once(step)
  }

  // The exponent keeps its sign as it's halved, since the lowest Int can't be negated.
  while left != 0 {
    invariant done >= 0 and stride > 0 and done + stride * absolute(left) == absolute(exponent)
    invariant is_alike(product.motion(), repeated(step, done))
    invariant left == 0 or is_alike(square.motion(), repeated(step, stride))
    decreases left.abs()

    if left % 2 != 0 {
      longer = product.then(square)
      proof repeats_add(longer.motion(), product.motion(), square.motion(), step, done, stride)
      product = longer
      spec done += stride
    }

    left /= 2
    if left != 0 {
      longer = square.then(square)
      proof repeats_add(longer.motion(), square.motion(), square.motion(), step, stride, stride)
      square = longer
    }

    spec stride *= 2
  }

  product
}

// Returns a point's image.
pub fn Transform.apply(self, point: Point) -> Point {
  claim pair_of(result).is_like(@motion().apply(pair_of(point)))

  proof motion.inverse_undoes(@motion(), pair_of(point))
  Point.of_vector(@apply_vector(point.vector))
}

fn Transform.apply_vector(self, vector: Vector) -> Vector {
  claim result.value() == @motion().apply(vector.value())

  if @is_mirrored { @matrix.apply(vector.conjugate()) } else { @matrix.apply(vector) }
}

// Returns the image of a circle or a line. It's a line exactly when the circle passes through
// `pole`.
pub fn Transform.apply_circle(self, circle: Circle) -> Circle {
  claim is_same_circle(result.form.value(), @motion().carry(circle.form.value()))

  Circle.of_form(@apply_form(circle.form))
}

// Returns a disk's image, which is the outside of a circle if `pole` is inside the disk.
pub fn Transform.apply_disk(self, disk: Disk) -> Disk {
  claim is_same_disk(result.form.value(), @motion().carry(disk.form.value()))

  Disk.of_form(@apply_form(disk.form))
}

// Returns an arc's image, which runs from the start's image to the end's.
pub fn Transform.apply_arc(self, arc: Arc) -> Arc {
  claim result.sweep().is_like(carried(@motion(), arc.sweep()))
  claim pair_of(result.start).is_like(@motion().apply(pair_of(arc.start)))
  claim pair_of(result.end).is_like(@motion().apply(pair_of(arc.end)))

  spec f = @motion()
  spec s = arc.sweep()
  (start, end) = (@apply(arc.start), @apply(arc.end))
  proof {
    sweep.turned_is_an_arc(arc.plain_sweep(), arc.turn.value())
    motion.image_of(f, pair_of(arc.end), s.end, pair_of(end))
    carrying.images_are_distinct(f, s, pair_of(start), pair_of(end))
  }

  image = Arc.by_way_of(start, @apply_vector(arc.span().middle()), end)
  proof {
    carrying.carried_middle(f, s)
    sweep.turned_is_an_arc(image.plain_sweep(), image.turn.value())
    pair.like_chain(image.sweep().end, pair_of(image.end), f.apply(s.end))
  }

  image
}

// Whether the disk's image is the whole of that same disk, and not a part of it or its opposite.
pub fn Transform.preserves(self, disk: Disk) -> Bool {
  claim result == @motion().keeps_sides(disk.form.value())

  image = @apply_disk(disk)
  proof {
    motion.carried_onto_itself(@motion(), disk.form.value())
    equal_disks(image, disk)
  }

  image == disk
}

fn Transform.apply_form(self, form: Form) -> Form {
  proved require form.value().is_circle()
  claim result.value() == @motion().carry(form.value()) and result.value().is_circle()

  proof motion.carry_keeps_circles(@motion(), form.value())
  (if @is_mirrored { form.conjugate() } else { form }).after(@matrix.adjugate())
}

// Returns the point that's sent to infinity, which may be infinity itself.
pub fn Transform.pole(self) -> Point {
  claim @motion().apply(pair_of(result)).is_like(pair.infinity())

  (inverse, infinity) = (@inverse(), Point.infinity())
  pole = inverse.apply(infinity)
  proof motion.source_of(
    @motion(),
    inverse.motion(),
    pair_of(infinity),
    pair_of(pole),
    pair.infinity(),
  )
  pole
}

// Says how the map moves points around its fixed ones.
pub fn Transform.kind(self) -> Kind {
  claim result == kind_of(@motion())

  if @is_mirrored { mirrored_kind(@matrix) } else { direct_kind(@matrix) }
}

// Returns all the points that the map leaves in place.
pub fn Transform.fixed_points(self) -> FixedPoints {
  claim are_fixed_points_of(result, @motion())

  proof what_a_kind_tells(@motion())
  match @kind() {
    :rotary_reflection => :nowhere
    :reflection => :circle(mirror_of(@matrix))
    // Applying one of these twice gives a map that isn't mirrored, and that fixes the same points.
    :glide_reflection | :dilating_reflection => {
      square = @then(self)
      found = direct_fixed_points(square.matrix)
      proof the_square_fixes_the_same(found, @motion(), square.motion())
      found
    }
    :identity | :parabolic | :elliptic | :hyperbolic | :loxodromic => direct_fixed_points(@matrix)
  }
}
