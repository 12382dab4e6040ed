// Why a framed box is all visible. proofs/corners.stet measures a point from the box's center, and
// this goes on from there to where the view matrix puts it.

part of camera

spec fn Camera.toward(self) -> Vec3<F64> {
  if @view.lens is :perspective { @axes().z } else { vec3(0.0, 0.0, 0.0) }
}

// Whether the camera is where `frame` puts it, at `distance` from the framed box's center.
spec fn Camera.is_framing(self, distance: F64) -> Bool {
  @has_true_angles()
    and identical(@view.position, @view.framed.center() + @axes().z * distance)
    and (@view.lens is :perspective or identical(@distance(), distance))
    and @has_room(padded_half(@view.framed, @scene_scale()), @clearance(), distance, 8)
}

proof fn along_nothing(v: Vec3<F64>) {
  require fits(v, 1e30)

  claim along(v, vec3(0.0, 0.0, 0.0)) == 0.0
}

proof fn along_commutes(a: Vec3<F64>, b: Vec3<F64>) { claim identical(along(a, b), along(b, a)) }

proof fn need_covers(rise: F64, x: F64, y: F64, clearance: F64, distance: F64) {
  require rise.abs() <= 3.1 * 2e19, 0.0 <= x <= 9e28, 0.0 <= y <= 9e28, 1e-28 <= clearance <= 1e19
  require rise + max(max(x, y), clearance) <= distance
    or (rise == 0.0 and max(x, y) <= distance and clearance <= distance)

  claim rise + x <= distance and rise + y <= distance and rise + clearance <= distance
}

spec fn corner_index(half_size: Vec3<F64>, direction: Vec3<F64>) -> Int {
  claim 0 <= result < 8
    and identical(corners(half_size)[result], corner_toward(half_size, direction))

  (if direction.x >= 0.0 { 1 } else { 0 })
    + (if direction.y >= 0.0 { 2 } else { 0 })
    + (if direction.z >= 0.0 { 4 } else { 0 })
}

// The corner that's farthest in any direction is one of the eight that the distance was chosen for.
proof fn corner_is_clear(
  camera: Camera,
  half_size: Vec3<F64>,
  distance: F64,
  direction: Vec3<F64>,
) {
  spec (axes, slopes, clearance) = (camera.axes(), camera.filled_slopes(), camera.clearance())
  spec corner = corner_toward(half_size, direction)
  spec rise = along(corner, camera.toward())

  require camera.can_fit(half_size, clearance), camera.has_room(half_size, clearance, distance, 8)

  claim rise + along(corner, axes.x).abs() / slopes.x <= distance
  claim rise + along(corner, axes.y).abs() / slopes.y <= distance
  claim rise + clearance <= distance

  spec i = corner_index(half_size, direction)
  corners_fit(half_size)
  prove fits(corners(half_size)[i], 2e19)
    and camera.need(corners(half_size)[i], clearance) <= distance
  slopes_are_in_range(camera.slopes().y, camera.viewport, camera.settings.fill)
  along_nothing(corner)
  along_is_bounded(corner, axes.x, 2e19)
  along_is_bounded(corner, axes.y, 2e19)
  along_is_bounded(corner, camera.toward(), 2e19)
  depth_is_in_range(along(corner, axes.x), slopes.x)
  depth_is_in_range(along(corner, axes.y), slopes.y)
  unfold camera.need(corner, clearance)
  need_covers(
    rise,
    along(corner, axes.x).abs() / slopes.x,
    along(corner, axes.y).abs() / slopes.y,
    clearance,
    distance,
  )
}

proof fn padding_leaves_room(low: F64, x: F64, high: F64, scene: F64) {
  require 1e-18 <= scene <= 1e19, low.abs() <= scene, high.abs() <= scene, low <= x <= high

  spec padding = scene * 1e-11
  spec (offset, half) = (x - (low + high) / 2.0, (high + padding - (low - padding)) / 2.0)

  claim offset.abs() + 9.7e-12 * (scene * 1.01) <= half
  claim offset.abs() <= half and x.abs() <= scene * 1.01
}

proof fn point_is_padded(box: Bounds<F64>, point: Vec3<F64>, scene: F64) {
  require 1e-18 <= scene <= 1e19, box_fits(box, scene), box.contains_point(point)

  spec (offset, half_size, scale) = (point - box.center(), padded_half(box, scene), scene * 1.01)

  claim is_padded(offset, half_size, scale) and is_inside(offset, half_size) and fits(point, scale)

  padded_box_fits(box, scene)
  padding_leaves_room(box.low.x, point.x, box.high.x, scene)
  padding_leaves_room(box.low.y, point.y, box.high.y, scene)
  padding_leaves_room(box.low.z, point.z, box.high.z, scene)
}

// These bound the slide from the center to the position, and the position itself.
spec fn slide_scale(scale: F64, distance: F64) -> F64 { scale + 0.1 * distance }
spec fn position_scale(scale: F64, distance: F64) -> F64 { 1.01 * scale + 1.02 * distance }

proof fn scales_are_in_range(center: Vec3<F64>, back: Vec3<F64>, distance: F64, scale: F64) {
  require 1e-18 <= scale <= 2e19, fits(center, scale), fits(back, 1.01), 0.0 <= distance <= 1e29

  spec (slide, position) = (slide_scale(scale, distance), position_scale(scale, distance))

  claim scale <= slide <= 1e32 and distance.abs() <= 11.0 * slide
  claim scale <= position <= 1e32 and fits(center + back * distance, position)
}

proof fn depth_is_distance_less_rise(
  eye: F64,
  center: F64,
  point: F64,
  rise: F64,
  distance: F64,
  scale: F64,
) {
  require 1e-18 <= scale <= 2e19,
    0.0 <= distance <= 1e29,
    center.abs() <= 3.1 * scale,
    point.abs() <= 3.1 * scale
  require eye.abs() <= 3.1 * position_scale(scale, distance), rise.abs() <= 3.1 * scale
  require is_near(eye - center, distance, 1.3e-12 * slide_scale(scale, distance))
  require is_near(rise, point - center, 1e-14 * scale)

  claim is_near(-(point + -eye * 1.0), distance - rise, 1.4e-12 * scale + 1.4e-13 * distance) by {
    cases eye - center - distance >= 0.0, rise - (point - center) >= 0.0
  }
}

proof fn clearance_makes_deep(depth: F64, distance: F64, rise: F64, clearance: F64, scale: F64) {
  require 1e-18 <= scale <= 2e19, 0.0 <= distance <= 1e29, rise.abs() <= 3.1 * scale
  require 0.98e-9 * scale <= clearance <= 1e19, rise + clearance <= distance
  require is_near(depth, distance - rise, 1.4e-12 * scale + 1.4e-13 * distance)

  claim is_deep(depth, distance, rise, scale)
      and 0.9 * clearance <= depth
      and 1e-11 * position_scale(scale, distance) <= depth by {
    cases depth - (distance - rise) >= 0.0
  }
}

proof fn parallel_depth_is_distance(distance: F64, rise: F64, scale: F64) {
  require 1e-18 <= scale <= 2e19, 0.0 <= distance <= 1e29, rise == 0.0

  claim is_near(distance, distance - rise, 1.4e-12 * scale + 1.4e-13 * distance)
}

proof fn rise_keeps_order(point: F64, corner: F64, clearance: F64, distance: F64, scale: F64) {
  require 1e-18 <= scale <= 2e19, point.abs() <= 3.1 * scale, corner.abs() <= 3.1 * scale
  require point <= corner, 0.0 <= clearance <= 1e19, corner + clearance <= distance

  claim point + clearance <= distance
}

proof fn scale_is_a_little_wider(scene: F64, clearance: F64) {
  require 1e-18 <= scene <= 1e19, 0.999e-9 * scene <= clearance

  claim scene <= scene * 1.01 and 0.98e-9 * (scene * 1.01) <= clearance
}

// Gathers what the other lemmas need to know of the sizes in a framed view.
proof fn framed_sizes(camera: Camera, distance: F64, point: Vec3<F64>) {
  spec (box, scale) = (camera.view.framed, camera.scene_scale() * 1.01)
  spec (offset, half_size) = (point - box.center(), padded_half(box, camera.scene_scale()))

  require camera.is_framing(distance), box.contains_point(point)

  claim 1e-18 <= scale <= 2e19 and 0.0 <= distance <= 1e29
  claim 0.98e-9 * scale <= camera.clearance() and camera.can_fit(half_size, camera.clearance())
  claim fits(point, scale)
    and fits(box.center(), scale)
    and fits(offset, scale)
    and is_size(half_size, scale)
  claim is_padded(offset, half_size, scale) and is_inside(offset, half_size)
  claim camera.is_within(position_scale(scale, distance))
    and camera.drawn_box().contains_point(point)

  sizes_are_real(camera)
  scene_scale_bounds(camera)
  scale_is_a_little_wider(camera.scene_scale(), camera.clearance())
  padded_box_fits(box, camera.scene_scale())
  point_is_padded(box, point, camera.scene_scale())
  scales_are_in_range(box.center(), camera.axes().z, distance, scale)
}

// No point is nearer than the nearest corner, which is a clearance away.
proof fn framed_point_is_deep(camera: Camera, distance: F64, point: Vec3<F64>) {
  spec (center, scale) = (camera.view.framed.center(), camera.scene_scale() * 1.01)
  spec (back, toward, depth) = (camera.axes().z, camera.toward(), camera.scale_at(point))
  spec rise = along(point - center, toward)

  require camera.is_framing(distance), camera.view.framed.contains_point(point)

  claim is_deep(depth, distance, rise, scale) and camera.is_unclipped(point)

  spec half_size = padded_half(camera.view.framed, camera.scene_scale())
  spec corner = corner_toward(half_size, toward)
  spec position = camera.view.position
  framed_sizes(camera, distance, point)
  scales_are_in_range(center, back, distance, scale)
  corner_is_farthest(point - center, half_size, toward, scale)
  corner_is_clear(camera, half_size, distance, toward)
  along_is_bounded(point - center, toward, scale)
  rise_keeps_order(rise, along(corner, toward), camera.clearance(), distance, scale)
  if camera.view.lens is :perspective {
    prove identical(camera.eye(), position)
    seen_is_along(camera, point)
    slide_along(center, back, distance, slide_scale(scale, distance))
    along_difference(point, center, back, scale)
    depth_is_distance_less_rise(
      along(position, back),
      along(center, back),
      along(point, back),
      rise,
      distance,
      scale,
    )
    clearance_makes_deep(depth, distance, rise, camera.clearance(), scale)
    deep_point_is_unclipped(camera, point, position_scale(scale, distance))
  } else {
    along_nothing(point - center)
    parallel_depth_is_distance(distance, rise, scale)
    clearance_makes_deep(depth, distance, rise, camera.clearance(), scale)
    parallel_point_is_unclipped(camera, point)
  }
}

proof fn perspective_drift(drift: F64, distance: F64, rise: F64, depth: F64, scale: F64) {
  require is_deep(depth, distance, rise, scale),
    drift.abs() <= 1.3e-12 * slide_scale(scale, distance)

  claim drift.abs() <= 2.8e-12 * scale + 1.6e-12 * depth
}

proof fn parallel_drift(eye: F64, position: F64, center: F64, distance: F64, scale: F64) {
  require 1e-18 <= scale <= 2e19, 0.0 <= distance <= 1e29, center.abs() <= 3.1 * scale
  require position.abs() <= 3.1 * position_scale(scale, distance)
  require is_near(position, center, 1.3e-12 * slide_scale(scale, distance))
  require is_near(eye, position, 1.3e-12 * position_scale(scale, distance))

  claim is_near(eye, center, 2.8e-12 * scale + 1.6e-12 * distance) by {
    cases position - center >= 0.0, eye - position >= 0.0, eye - center >= 0.0
  }
}

proof fn padding_covers_drift(
  eye: F64,
  center: F64,
  point: F64,
  offset: F64,
  depth: F64,
  scale: F64,
) {
  require 1e-18 <= scale <= 2e19,
    1e-29 <= depth <= 1e30,
    center.abs() <= 3.1 * scale,
    point.abs() <= 3.1 * scale
  require offset.abs() <= 3.1 * scale, is_near(offset, point - center, 1e-14 * scale)
  require is_near(eye, center, 2.8e-12 * scale + 1.6e-12 * depth)

  claim (point + -eye * 1.0).abs() <= offset.abs() + 7e-12 * scale + 2e-12 * depth by {
    cases eye - center >= 0.0, offset - (point - center) >= 0.0, point + -eye * 1.0 >= 0.0
  }
}

proof fn fill_covers_the_rest(seen: F64, reach: F64, slope: F64, fill: Fill, depth: F64) {
  require 7.9e-9 <= slope <= 1.21e7,
    1e-29 <= depth <= 1e30,
    0.0 <= reach <= 1.007 * (slope * fill * depth)
  require seen <= reach + 2e-12 * depth

  claim seen <= 0.999 * (slope * depth)
}

// The eye drifts sideways by its rounding. The padding covers the part of that which grows with the
// scene, and the room outside the fill covers the part which grows with the distance.
proof fn framed_point_is_within_edges(
  camera: Camera,
  distance: F64,
  point: Vec3<F64>,
  axis: Vec3<F64>,
  slope: F64,
) {
  spec (axes, slopes, depth) = (camera.axes(), camera.slopes(), camera.scale_at(point))
  spec seen = along(point, axis) + -along(camera.eye(), axis) * 1.0

  require camera.is_framing(distance), camera.view.framed.contains_point(point)
  require identical((axis, slope), (axes.x, slopes.x))
    or identical((axis, slope), (axes.y, slopes.y))

  claim seen.abs() <= 0.999 * (slope * depth)

  spec (center, scale) = (camera.view.framed.center(), camera.scene_scale() * 1.01)
  spec half_size = padded_half(camera.view.framed, camera.scene_scale())
  spec (position, toward, fill) = (camera.view.position, camera.toward(), camera.settings.fill)
  spec (eye_x, position_x, center_x) =
    (along(camera.eye(), axis), along(position, axis), along(center, axis))
  spec offset_x = along(point - center, axis)
  framed_sizes(camera, distance, point)
  framed_point_is_deep(camera, distance, point)
  scales_are_in_range(center, axes.z, distance, scale)
  slopes_are_in_range(slopes.y, camera.viewport, fill)
  along_nothing(axis)
  along_commutes(axis, axes.z)
  corner_is_clear(
    camera,
    half_size,
    distance,
    outward(axis, side_of(offset_x), toward, slope * fill),
  )
  edge_has_room(point - center, half_size, axis, toward, slope * fill, distance, depth, scale)

  slide_across(center, axes.z, distance, axis, slide_scale(scale, distance))
  along_is_bounded(center, axis, scale)
  if camera.view.lens is :perspective {
    perspective_drift(position_x - center_x, distance, along(point - center, toward), depth, scale)
  } else {
    eye_is_set_back(camera, position_scale(scale, distance))
    slide_across(position, axes.z, camera.setback(), axis, position_scale(scale, distance))
    parallel_drift(eye_x, position_x, center_x, distance, scale)
  }

  along_difference(point, center, axis, scale)
  padding_covers_drift(eye_x, center_x, along(point, axis), offset_x, depth, scale)
  fill_covers_the_rest(seen.abs(), offset_x.abs() + 7e-12 * scale, slope, fill, depth)
}

proof fn framed_point_is_visible(camera: Camera, distance: F64, point: Vec3<F64>) {
  require camera.is_framing(distance), camera.view.framed.contains_point(point)

  claim camera.shows(point)

  seen_is_along(camera, point)
  framed_point_is_deep(camera, distance, point)
  framed_point_is_within_edges(camera, distance, point, camera.axes().x, camera.slopes().x)
  framed_point_is_within_edges(camera, distance, point, camera.axes().y, camera.slopes().y)
}

// Moving the camera doesn't change the distance that a box needs.
proof fn room_is_kept(
  before: Camera,
  after: Camera,
  half_size: Vec3<F64>,
  clearance: F64,
  distance: F64,
) {
  require identical(after.axes(), before.axes()),
    identical(after.filled_slopes(), before.filled_slopes())
  require after.projection() == before.projection(),
    before.has_room(half_size, clearance, distance, 8)

  claim after.has_room(half_size, clearance, distance, 8)

  prove every i in 0..8 {
    identical(
      after.need(corners(half_size)[i], clearance),
      before.need(corners(half_size)[i], clearance),
    )
  }
}

proof fn framed_box_is_visible(before: Camera, after: Camera, half_size: Vec3<F64>, distance: F64) {
  spec box = after.view.framed

  require after.has_true_angles(),
    identical(after.view.position, box.center() + after.axes().z * distance)
  require after.view.lens is :perspective or identical(after.distance(), distance)
  require identical(after.axes(), before.axes()),
    identical(after.filled_slopes(), before.filled_slopes())
  require after.projection() == before.projection(),
    identical(half_size, padded_half(box, after.scene_scale()))
  require before.has_room(half_size, after.clearance(), distance, 8)

  claim every point: Vec3<F64> {
    if box.contains_point(point) { after.shows(point) }
  } by {
    framed_point_is_visible(after, distance, point)
  }

  room_is_kept(before, after, half_size, after.clearance(), distance)
}
