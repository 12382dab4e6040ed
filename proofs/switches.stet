// Why a switch of projection keeps the pivot's size and place. Both eyes are on one line of sight,
// and the perspective one has the pivot at the depth that the parallel lens stands for.

part of camera

// The three ways in which `set_projection` leaves a perspective `eye` lined up with a parallel
// view.
spec fn is_lined_up(eye: Vec3<F64>, view: View, back: Vec3<F64>, distance: F64) -> Bool {
  depth = along(view.position - view.pivot, back)
  if depth == distance or view.pivot == view.position - back * distance {
    identical(eye, view.position)
  } else {
    identical(eye, view.position + back * (distance - depth))
  }
}

proof fn depth_was_right(
  position: Vec3<F64>,
  pivot: Vec3<F64>,
  back: Vec3<F64>,
  distance: F64,
  scale: F64,
) {
  require is_scale(scale), fits(position, scale), fits(pivot, scale), fits(back, 1.01)
  require (position - pivot).dot(back) == distance

  claim is_near(position.dot(back) - pivot.dot(back), distance, 2e-12 * scale)
}

proof fn slide_forward(position: Vec3<F64>, back: Vec3<F64>, distance: F64, scale: F64) {
  require is_scale(scale), fits(position, scale), fits(back, 1.01), 0.0 <= distance <= scale

  spec change = along(position, back) - along(position - back * distance, back)

  claim is_near(change, distance * along(back, back), 1e-13 * scale)
}

// This isn't `identical`, since a coordinate may be 0 in one and -0 in the other.
proof fn equal_points(a: Vec3<F64>, b: Vec3<F64>, axis: Vec3<F64>, scale: F64) {
  require is_scale(scale), fits(a, scale), fits(b, scale), fits(axis, 1.01), a == b

  claim is_near(along(a, axis), along(b, axis), 1e-14 * scale)
}

proof fn ahead_adds_up(position: F64, pivot: F64, ahead: F64, distance: F64, scale: F64) {
  require is_scale(scale),
    position.abs() <= 3.1 * scale,
    pivot.abs() <= 3.1 * scale,
    ahead.abs() <= 3.1 * scale
  require 0.0 <= distance <= scale, is_near(pivot, ahead, 1e-14 * scale)
  require is_near(position - ahead, distance, 1.3e-12 * scale)

  claim is_near(position - pivot, distance, 2e-12 * scale) by {
    cases pivot - ahead >= 0.0, position - ahead - distance >= 0.0
  }
}

proof fn pivot_was_ahead(
  position: Vec3<F64>,
  pivot: Vec3<F64>,
  back: Vec3<F64>,
  distance: F64,
  scale: F64,
) {
  spec ahead = position - back * distance

  require is_scale(scale), fits(position, scale), fits(pivot, scale), is_unit(back)
  require 0.0 <= distance <= scale, pivot == ahead

  claim is_near(along(position, back) - along(pivot, back), distance, 2e-12 * scale)

  slide_forward(position, back, distance, scale)
  times_nearly_one(along(position, back) - along(ahead, back), distance, along(back, back), scale)
  equal_points(pivot, ahead, back, scale)
  along_is_bounded(position, back, scale)
  ahead_adds_up(along(position, back), along(pivot, back), along(ahead, back), distance, scale)
}

proof fn step_is_bounded(position: F64, pivot: F64, depth: F64, distance: F64, scale: F64) {
  require is_scale(scale), position.abs() <= 3.1 * scale, pivot.abs() <= 3.1 * scale
  require 0.0 <= distance <= scale, is_near(depth, position - pivot, 1e-14 * scale)

  claim depth.abs() <= 7.0 * scale
  claim (distance - depth).abs() <= 11.0 * scale
}

proof fn step_makes_up(eye: F64, position: F64, pivot: F64, depth: F64, distance: F64, scale: F64) {
  require is_scale(scale), position.abs() <= 3.1 * scale, pivot.abs() <= 3.1 * scale
  require eye.abs() <= 3.1 * (13.0 * scale), depth.abs() <= 7.0 * scale
  require 0.0 <= distance <= scale, is_near(depth, position - pivot, 1e-14 * scale)
  require is_near(eye - position, distance - depth, 1.3e-12 * scale)

  claim is_near(eye - pivot, distance, 2e-12 * scale) by {
    cases depth - (position - pivot) >= 0.0, eye - position - (distance - depth) >= 0.0
  }
}

// In each of the three ways, the eye is on the line of sight, with the pivot `distance` deep.
proof fn eye_is_lined_up(eye: Vec3<F64>, view: View, axes: Mat3<F64>, distance: F64, scale: F64) {
  spec (position, pivot, back) = (view.position, view.pivot, axes.z)

  require 1e-18 <= scale <= 1e32,
    fits(position, scale),
    fits(pivot, scale),
    0.0 <= distance <= scale
  require are_square(axes), is_lined_up(eye, view, back, distance)

  claim fits(eye, 13.0 * scale)
  claim is_near(along(eye, back) - along(pivot, back), distance, 2e-12 * scale)
  claim is_near(along(eye, axes.x), along(position, axes.x), 1.3e-12 * scale)
  claim is_near(along(eye, axes.y), along(position, axes.y), 1.3e-12 * scale)

  spec depth = along(position - pivot, back)
  if depth == distance or pivot == position - back * distance {
    // The eye hasn't moved along either axis.
    standing_still(position, axes.x, scale)
    standing_still(position, axes.y, scale)
    if depth == distance {
      depth_was_right(position, pivot, back, distance, scale)
    } else {
      pivot_was_ahead(position, pivot, back, distance, scale)
    }
  } else {
    along_difference(position, pivot, back, scale)
    along_is_bounded(position, back, scale)
    step_is_bounded(along(position, back), along(pivot, back), depth, distance, scale)
    slide_fits(position, back, distance - depth, scale)
    slide_along(position, back, distance - depth, scale)
    slide_across(position, back, distance - depth, axes.x, scale)
    slide_across(position, back, distance - depth, axes.y, scale)
    step_makes_up(
      along(eye, back),
      along(position, back),
      along(pivot, back),
      depth,
      distance,
      scale,
    )
  }
}

proof fn standing_still(position: Vec3<F64>, axis: Vec3<F64>, scale: F64) {
  require is_scale(scale), fits(position, scale), fits(axis, 1.01)

  claim fits(position, 13.0 * scale)
  claim is_near(along(position, axis), along(position, axis), 1.3e-12 * scale)
}

proof fn sideways_is_kept(pivot: F64, position: F64, one_eye: F64, other_eye: F64, scale: F64) {
  require is_scale(scale), pivot.abs() <= 3.1 * scale, position.abs() <= 3.1 * scale
  require one_eye.abs() <= 3.1 * (13.0 * scale), other_eye.abs() <= 3.1 * (13.0 * scale)
  require is_near(one_eye, position, 1.3e-12 * scale), is_near(other_eye, position, 1.3e-12 * scale)

  claim is_near(pivot + -one_eye * 1.0, pivot + -other_eye * 1.0, 1e-11 * scale) by {
    cases one_eye - position >= 0.0, other_eye - position >= 0.0
  }
}

proof fn depth_is_kept(pivot: F64, eye: F64, distance: F64, scale: F64) {
  require is_scale(scale), pivot.abs() <= 3.1 * scale, eye.abs() <= 3.1 * (13.0 * scale)
  require 0.0 <= distance <= scale, is_near(eye - pivot, distance, 2e-12 * scale)

  claim is_near(-(pivot + -eye * 1.0), distance, 1e-11 * scale) by {
    cases eye - pivot - distance >= 0.0
  }
}

// Both eyes have the position's coordinate across the picture, so the pivot's is the same too.
proof fn axis_is_kept(eye: Vec3<F64>, parallel: Camera, axis: Vec3<F64>, scale: F64) {
  spec (position, pivot, back) = (parallel.view.position, parallel.view.pivot, parallel.axes().z)

  require parallel.has_true_angles(), parallel.is_within(scale), parallel.view.lens is :parallel(_)
  require fits(pivot, scale),
    fits(eye, 13.0 * scale),
    fits(axis, 1.01),
    along(back, axis).abs() <= 1e-13
  require is_near(along(eye, axis), along(position, axis), 1.3e-12 * scale)

  claim is_near(
    along(pivot, axis) + -along(eye, axis) * 1.0,
    along(pivot, axis) + -along(parallel.eye(), axis) * 1.0,
    1e-11 * scale,
  )

  eye_is_set_back(parallel, scale)
  slide_across(position, back, parallel.setback(), axis, scale)
  along_is_bounded(pivot, axis, scale)
  along_is_bounded(position, axis, scale)
  along_is_bounded(eye, axis, 13.0 * scale)
  along_is_bounded(parallel.eye(), axis, 13.0 * scale)
  sideways_is_kept(
    along(pivot, axis),
    along(position, axis),
    along(eye, axis),
    along(parallel.eye(), axis),
    scale,
  )
}

proof fn largest_length_bounds(camera: Camera) {
  require camera.view.lens is :parallel(_)

  spec (scale, view, box) = (camera.largest_length(), camera.view, camera.drawn_box())

  claim camera.is_within(scale) and fits(view.pivot, scale) and 0.0 <= camera.distance() <= scale

  sizes_are_real(camera)
  prove box_fits(box, 1e18)
  largest_bounds(view.position)
  largest_bounds(view.pivot)
  largest_bounds(box.low)
  largest_bounds(box.high)
  unfold camera.largest_length()
}

proof fn subject_is_kept(perspective: Camera, parallel: Camera) {
  spec (eye, axes, pivot) = (perspective.view.position, parallel.axes(), parallel.view.pivot)

  require parallel.has_true_angles(),
    parallel.view.lens is :parallel(_),
    perspective.view.lens is :perspective
  require identical(perspective.axes(), axes), identical(perspective.view.pivot, pivot)
  require identical(perspective.slopes(), parallel.slopes())
  require is_lined_up(eye, parallel.view, axes.z, parallel.distance())

  claim have_same_subject(perspective, parallel)

  spec scale = parallel.largest_length()
  largest_length_bounds(parallel)
  eye_has_room(scale)
  prove identical(perspective.eye(), eye)
  eye_is_lined_up(eye, parallel.view, axes, parallel.distance(), scale)
  seen_is_along(perspective, pivot)
  seen_is_along(parallel, pivot)
  axis_is_kept(eye, parallel, axes.x, scale)
  axis_is_kept(eye, parallel, axes.y, scale)
  along_is_bounded(pivot, axes.z, scale)
  depth_is_kept(along(pivot, axes.z), along(eye, axes.z), parallel.distance(), scale)
}
