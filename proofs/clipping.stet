// Why the clip planes take in the scene. They're a tenth outside it, and rounding is less than
// that.

part of camera

proof fn offset_is_bounded(box: Bounds<F64>, point: Vec3<F64>, scale: F64) {
  require is_scale(scale), box_fits(box, scale), box.contains_point(point)

  spec (offset, size) = (point - box.center(), box.size())

  claim fits(point, scale) and fits(box.center(), scale * 1.01)
  claim offset.x.abs() <= size.x / 2.0 + 1e-14 * scale
  claim offset.y.abs() <= size.y / 2.0 + 1e-14 * scale
  claim offset.z.abs() <= size.z / 2.0 + 1e-14 * scale

  half_is_enough(box.low.x, point.x, box.high.x, scale)
  half_is_enough(box.low.y, point.y, box.high.y, scale)
  half_is_enough(box.low.z, point.z, box.high.z, scale)
}

proof fn half_is_enough(low: F64, x: F64, high: F64, scale: F64) {
  require is_scale(scale), low.abs() <= scale, high.abs() <= scale, low <= x <= high

  claim x.abs() <= scale and ((low + high) / 2.0).abs() <= scale * 1.01
  claim (x - (low + high) / 2.0).abs() <= (high - low) / 2.0 + 1e-14 * scale
}

proof fn offset_is_in_reach(offset: Vec3<F64>, size: Vec3<F64>, back: Vec3<F64>, scale: F64) {
  require is_scale(scale), is_size(size, 2.01 * scale), fits(back, 1.01), fits(offset, 2.1 * scale)
  require offset.x.abs() <= size.x / 2.0 + 1e-14 * scale
  require offset.y.abs() <= size.y / 2.0 + 1e-14 * scale
  require offset.z.abs() <= size.z / 2.0 + 1e-14 * scale

  claim offset.dot(back).abs() <= size.dot(back.abs()) / 2.0 + 5e-14 * scale by {
    cases back.x >= 0.0, back.y >= 0.0, back.z >= 0.0
  }
}

proof fn center_cancels(
  middle: F64,
  offset: F64,
  origin: F64,
  point: F64,
  center: F64,
  scale: F64,
) {
  spec wider = scale * 1.01

  require is_scale(scale),
    origin.abs() <= 3.1 * wider,
    point.abs() <= 3.1 * wider,
    center.abs() <= 3.1 * wider
  require is_near(middle, origin - center, 1e-14 * wider),
    is_near(offset, point - center, 1e-14 * wider)

  claim is_near(middle - (origin - point), offset, 4e-14 * scale) by {
    cases middle - (origin - center) >= 0.0, offset - (point - center) >= 0.0
  }

  prove middle.abs() <= 7.0 * scale by { cases middle - (origin - center) >= 0.0 }
  prove offset.abs() <= 7.0 * scale by { cases offset - (point - center) >= 0.0 }
}

proof fn depths_differ_by_offset(
  origin: Vec3<F64>,
  point: Vec3<F64>,
  center: Vec3<F64>,
  back: Vec3<F64>,
  scale: F64,
) {
  spec wider = scale * 1.01

  require 1e-40 <= scale <= 1e44,
    fits(origin, scale),
    fits(point, scale),
    fits(center, wider),
    fits(back, 1.01)

  spec (middle, offset) = (along(origin - center, back), along(point - center, back))

  claim fits(point - center, 2.1 * scale)
  claim is_near(middle - (along(origin, back) - along(point, back)), offset, 4e-14 * scale)

  prove fits(point - center, 2.1 * scale) and scale <= wider and is_scale(wider)
  along_difference(origin, center, back, wider)
  along_difference(point, center, back, wider)
  along_is_bounded(origin, back, wider)
  along_is_bounded(point, back, wider)
  along_is_bounded(center, back, wider)
  center_cancels(
    middle,
    offset,
    along(origin, back),
    along(point, back),
    along(center, back),
    scale,
  )
}

proof fn reach_adds_up(difference: F64, offset: F64, reach: F64, scale: F64) {
  require is_scale(scale), 0.0 <= reach <= 3.1 * scale, offset.abs() <= reach + 5e-14 * scale
  require is_near(difference, offset, 4e-14 * scale)

  claim difference.abs() <= reach + 1e-13 * scale by { cases difference - offset >= 0.0 }
}

// A point of the box is no more than `reach_of` deeper or shallower than its middle.
proof fn point_is_in_reach(
  box: Bounds<F64>,
  origin: Vec3<F64>,
  point: Vec3<F64>,
  back: Vec3<F64>,
  scale: F64,
) {
  require 1e-40 <= scale <= 1e44,
    box_fits(box, scale),
    box.contains_point(point),
    fits(origin, scale),
    fits(back, 1.01)

  spec difference = middle_of(box, origin, back) - (along(origin, back) - along(point, back))

  claim fits(point, scale) and difference.abs() <= reach_of(box, back) + 1e-13 * scale

  offset_is_bounded(box, point, scale)
  size_is_bounded(box, scale)
  reach_is_bounded(box.size(), back.abs(), scale)
  depths_differ_by_offset(origin, point, box.center(), back, scale)
  offset_is_in_reach(point - box.center(), box.size(), back, scale)
  reach_adds_up(difference, (point - box.center()).dot(back), reach_of(box, back), scale)
}

proof fn depth_is_in_reach(eye: F64, point: F64, middle: F64, reach: F64, scale: F64) {
  require is_scale(scale), eye.abs() <= 3.1 * scale, point.abs() <= 3.1 * scale
  require middle.abs() <= 6.2 * scale, 0.0 <= reach <= 3.1 * scale
  require (middle - (eye - point)).abs() <= reach + 1e-13 * scale

  spec depth = -(point + -eye * 1.0)

  claim depth.abs() <= 7.0 * scale
  claim middle - reach - 2e-13 * scale <= depth <= middle + reach + 2e-13 * scale by {
    cases middle - (eye - point) >= 0.0
  }
}

proof fn tenth_is_enough(depth: F64, nearest: F64, farthest: F64, clearance: F64, scale: F64) {
  require is_scale(scale), nearest.abs() <= 1e50, farthest.abs() <= 1e50, 1e-28 <= clearance <= 1e19
  require nearest - 2e-13 * scale <= depth <= farthest + 2e-13 * scale
  require 0.9 * clearance <= depth <= 1e50, 1e-11 * scale <= depth

  spec near = max(nearest * 0.9, clearance / 2.0)

  claim near < depth < max(farthest * 1.1, near * 2.0) by {
    cases nearest >= 0.0, farthest >= 0.0, nearest - 2e-13 * scale >= 0.0
  }
}

proof fn ends_are_finite(middle: F64, reach: F64, depth: F64, scale: F64) {
  require is_scale(scale),
    middle.abs() <= 6.2 * scale,
    0.0 <= reach <= 3.1 * scale,
    depth.abs() <= 7.0 * scale

  claim (middle - reach).abs() <= 1e50 and (middle + reach).abs() <= 1e50 and depth <= 1e50
}

// A point of the scene is between the planes, if it's deeper than the clearance and than rounding.
proof fn deep_point_is_unclipped(camera: Camera, point: Vec3<F64>, scale: F64) {
  spec (box, eye, back) = (camera.drawn_box(), camera.eye(), camera.axes().z)
  spec depth = -camera.seen(point).z

  require 1e-40 <= scale <= 1e44, box_fits(box, scale), fits(eye, scale), fits(back, 1.01)
  require box.contains_point(point), 0.9 * camera.clearance() <= depth, 1e-11 * scale <= depth

  claim camera.is_unclipped(point)

  spec (middle, reach) = (middle_of(box, eye, back), reach_of(box, back))
  sizes_are_real(camera)
  seen_is_along(camera, point)
  depths_are_bounded(camera, eye, scale)
  point_is_in_reach(box, eye, point, back, scale)
  along_is_bounded(eye, back, scale)
  depth_is_in_reach(along(eye, back), along(point, back), middle, reach, scale)
  ends_are_finite(middle, reach, depth, scale)
  tenth_is_enough(depth, middle - reach, middle + reach, camera.clearance(), scale)
}

proof fn setback_clears(position: F64, point: F64, middle: F64, reach: F64, gap: F64, scale: F64) {
  require is_scale(scale), position.abs() <= 3.1 * scale, point.abs() <= 3.1 * scale
  require middle.abs() <= 6.2 * scale, 0.0 <= reach <= 3.1 * scale, 0.0 <= gap <= 1.01 * scale
  require (middle - (position - point)).abs() <= reach + 1e-13 * scale

  claim gap - (middle - reach) + (position - point) >= gap - 2e-13 * scale by {
    cases middle - (position - point) >= 0.0
  }
}

proof fn eye_clears(eye: F64, position: F64, point: F64, setback: F64, gap: F64, scale: F64) {
  require is_scale(scale), position.abs() <= 3.1 * scale, point.abs() <= 3.1 * scale
  require eye.abs() <= 3.1 * (13.0 * scale),
    setback.abs() <= 11.0 * scale,
    0.0 <= gap <= 1.01 * scale
  require is_near(eye - position, setback, 1.3e-12 * scale)
  require setback + (position - point) >= gap - 2e-13 * scale

  claim -(point + -eye * 1.0) >= gap - 2e-12 * scale by { cases eye - position - setback >= 0.0 }
}

proof fn gap_is_enough(depth: F64, gap: F64, clearance: F64, scale: F64) {
  require is_scale(scale), 1e-28 <= clearance <= gap <= 1.01 * scale, 0.99e-9 * scale <= gap
  require depth >= gap - 2e-12 * scale

  claim 0.9 * clearance <= depth and 1e-11 * (13.0 * scale) <= depth
}

// Returns the largest length in the scene and the framed box.
spec fn Camera.scene_scale(self) -> F64 { max(magnitude(@drawn_box()), @scene_size()) }

proof fn clearance_outweighs(share: Clearance, size: F64, coordinate: F64) {
  require 1e-18 <= size <= 1e19, 0.0 <= coordinate <= 1e18

  claim 0.999e-9 * max(coordinate, size)
    <= max(share * size, safe_gap(coordinate))
    <= 1.01 * max(coordinate, size)
}

proof fn scene_scale_bounds(camera: Camera) {
  spec (scale, box) = (camera.scene_scale(), camera.drawn_box())

  claim 1e-18 <= scale <= 1e19 and box_fits(box, scale) and camera.scene_size() <= scale
  claim 0.999e-9 * scale <= camera.clearance() <= 1.01 * scale

  sizes_are_real(camera)
  prove box_fits(box, 1e18)
  largest_bounds(box.low)
  largest_bounds(box.high)
  prove magnitude(box) <= 1e18
  clearance_outweighs(camera.settings.clearance, camera.scene_size(), magnitude(box))
}

proof fn margin_of_sizes(clearance: F64, scene: F64, coordinate: F64) {
  require 1e-18 <= scene <= 1e19, 0.0 <= coordinate <= 1e30, 0.999e-9 * scene <= clearance <= 1e19

  claim 0.99e-9 * max(scene, coordinate) <= max(clearance, safe_gap(max(coordinate, coordinate)))
}

proof fn gap_outweighs(camera: Camera) {
  spec coordinate = camera.view.position.max_abs_component()
  spec scale = max(camera.scene_scale(), coordinate)

  claim camera.is_within(scale)
  claim 1e-28 <= camera.clearance() <= camera.gap() and 0.99e-9 * scale <= camera.gap()

  sizes_are_real(camera)
  scene_scale_bounds(camera)
  largest_bounds(camera.view.position)
  margin_of_sizes(camera.clearance(), camera.scene_scale(), coordinate)
  prove camera.scene_size() / 10.0 >= 0.0
}

// The eye is set back until the scene begins a gap away, and that gap is deep enough.
proof fn parallel_point_is_unclipped(camera: Camera, point: Vec3<F64>) {
  spec (box, position, back) = (camera.drawn_box(), camera.view.position, camera.axes().z)

  require camera.has_true_angles(), camera.view.lens is :parallel(_), box.contains_point(point)

  claim camera.is_unclipped(point)

  spec scale = max(camera.scene_scale(), position.max_abs_component())
  spec (middle, reach) = (middle_of(box, position, back), reach_of(box, back))
  spec (eye_z, position_z, point_z) =
    (along(camera.eye(), back), along(position, back), along(point, back))
  gap_outweighs(camera)
  eye_has_room(scale)
  eye_is_set_back(camera, scale)
  depths_are_bounded(camera, position, scale)
  point_is_in_reach(box, position, point, back, scale)
  slide_along(position, back, camera.setback(), scale)
  along_is_bounded(camera.eye(), back, 13.0 * scale)
  setback_clears(position_z, point_z, middle, reach, camera.gap(), scale)
  eye_clears(eye_z, position_z, point_z, camera.setback(), camera.gap(), scale)
  seen_is_along(camera, point)
  gap_is_enough(-camera.seen(point).z, camera.gap(), camera.clearance(), scale)
  deep_point_is_unclipped(camera, point, 13.0 * scale)
}
