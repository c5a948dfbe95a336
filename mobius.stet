// Möbius transformations as exact values, which compose and invert, and act on points, circles,
// lines, disks and arcs. Start with `Transform.from_points` or `Transform.from_reflections`.

pub module

// This covers all of the package, so each `never`, `require`, index and sum has to be proved safe.
must only panic explicitly

import ./algebra/complex
import ./algebra/fraction
import ./plane/arc
import ./plane/arc_shape
import ./plane/circle
import ./plane/disk
import ./plane/exact_point
import ./plane/fixed_points
import ./plane/formula
import ./plane/intersection
import ./plane/kind
import ./plane/point
import ./plane/refusal
import ./plane/surd
import ./plane/transform

pub type Fraction = fraction.Fraction
pub type Complex = complex.Complex
pub type Point = point.Point
pub type Circle = circle.Circle
pub type Shape = circle.Shape
pub type RoundCircle = circle.RoundCircle
pub type Line = circle.Line
pub type Contact = circle.Contact
pub type Disk = disk.Disk
pub type Side = disk.Side
pub type Arc = arc.Arc
pub type ArcShape = arc_shape.ArcShape
pub type RoundArc = arc_shape.RoundArc
pub type Ends = arc_shape.Ends
pub type Ray = arc_shape.Ray
pub type Intersection = intersection.Intersection
pub type Transform = transform.Transform
pub type Formula = formula.Formula
pub type Kind = kind.Kind
pub type FixedPoints = fixed_points.FixedPoints
pub type FixedPoint = exact_point.FixedPoint
pub type Flow = fixed_points.Flow
pub type Surd = surd.Surd
pub type Refusal = refusal.Refusal
