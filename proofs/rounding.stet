// How far rounding can take sums of vectors from what algebra says. Each lemma takes a `scale` that
// bounds its coordinates, and gives its error as a share of that.

import vectors { Vec3 }
import extra/space { Mat3 }

pub spec fn is_scale(scale: F64) -> Bool { 1e-40 <= scale <= 1e45 }

pub spec fn is_near(a: F64, b: F64, tolerance: F64) -> Bool { (a - b).abs() <= tolerance }

pub spec fn fits(v: Vec3<F64>, limit: F64) -> Bool {
  v.x.abs() <= limit and v.y.abs() <= limit and v.z.abs() <= limit
}

// This is opaque, so that a proof which only combines lemmas needn't follow its roundings.
pub spec fn along(v: Vec3<F64>, axis: Vec3<F64>) -> F64 {
  opaque
  v.dot(axis)
}

pub spec fn is_unit(axis: Vec3<F64>) -> Bool {
  fits(axis, 1.01) and is_near(along(axis, axis), 1.0, 1e-13)
}

// Whether the axes have length 1 and are at right angles, but for rounding.
pub spec fn are_square(axes: Mat3<F64>) -> Bool {
  is_unit(axes.x)
    and is_unit(axes.y)
    and is_unit(axes.z)
    and along(axes.x, axes.y).abs() <= 1e-13
    and along(axes.z, axes.x).abs() <= 1e-13
    and along(axes.z, axes.y).abs() <= 1e-13
}

pub proof fn along_is_bounded(v: Vec3<F64>, axis: Vec3<F64>, scale: F64) {
  require is_scale(scale), fits(v, scale), fits(axis, 1.01)

  claim along(v, axis).abs() <= 3.1 * scale
}

pub proof fn along_difference(a: Vec3<F64>, b: Vec3<F64>, axis: Vec3<F64>, scale: F64) {
  require is_scale(scale), fits(a, scale), fits(b, scale), fits(axis, 1.01)

  claim is_near(along(a - b, axis), along(a, axis) - along(b, axis), 1e-14 * scale)
}

pub proof fn slide_fits(start: Vec3<F64>, axis: Vec3<F64>, distance: F64, scale: F64) {
  require is_scale(scale), fits(start, scale), fits(axis, 1.01), distance.abs() <= 11.0 * scale

  claim fits(start + axis * distance, 13.0 * scale)
}

// Sliding along an axis adds the distance to that coordinate.
pub proof fn slide_along(start: Vec3<F64>, axis: Vec3<F64>, distance: F64, scale: F64) {
  require is_scale(scale), fits(start, scale), is_unit(axis), distance.abs() <= 11.0 * scale

  spec change = along(start + axis * distance, axis) - along(start, axis)

  claim is_near(change, distance, 1.3e-12 * scale)

  slide(start, axis, distance, axis, scale)
  times_nearly_one(change, distance, along(axis, axis), scale)
}

// It leaves the other coordinates alone.
pub proof fn slide_across(
  start: Vec3<F64>,
  axis: Vec3<F64>,
  distance: F64,
  other: Vec3<F64>,
  scale: F64,
) {
  require is_scale(scale), fits(start, scale), fits(axis, 1.01), distance.abs() <= 11.0 * scale
  require fits(other, 1.01), along(axis, other).abs() <= 1e-13

  spec change = along(start + axis * distance, other) - along(start, other)

  claim change.abs() <= 1.3e-12 * scale

  slide(start, axis, distance, other, scale)
  times_nearly_zero(change, distance, along(axis, other), scale)
}

proof fn slide(start: Vec3<F64>, axis: Vec3<F64>, distance: F64, other: Vec3<F64>, scale: F64) {
  require is_scale(scale), fits(start, scale), fits(axis, 1.01), fits(other, 1.01)
  require distance.abs() <= 11.0 * scale

  spec change = along(start + axis * distance, other) - along(start, other)

  claim is_near(change, distance * along(axis, other), 1e-13 * scale)
}

pub proof fn times_nearly_one(change: F64, distance: F64, factor: F64, scale: F64) {
  require is_scale(scale), distance.abs() <= 11.0 * scale, is_near(factor, 1.0, 1e-13)
  require is_near(change, distance * factor, 1e-13 * scale)

  claim is_near(change, distance, 1.3e-12 * scale) by {
    cases distance >= 0.0, change - distance * factor >= 0.0
  }
}

proof fn times_nearly_zero(change: F64, distance: F64, factor: F64, scale: F64) {
  require is_scale(scale), distance.abs() <= 11.0 * scale, factor.abs() <= 1e-13
  require is_near(change, distance * factor, 1e-13 * scale)

  claim change.abs() <= 1.3e-12 * scale
}

pub proof fn largest_bounds(v: Vec3<F64>) {
  require fits(v, 1e30)

  claim fits(v, v.max_abs_component()) and 0.0 <= v.max_abs_component() <= 1e30
}

// An eye may be 13 times as far out as what it's worked out from, which is still in range.
pub proof fn eye_has_room(scale: F64) {
  require 1e-18 <= scale <= 1e32

  claim scale <= 13.0 * scale <= 1e34
}
