// Why a distance that suits the corners of a padded box suits every point of the box itself.
//
// `toward` is the axis along which a point looks larger. That's the camera's z in perspective, and
// the zero vector in a parallel view, so that one argument serves both.

part of camera

spec fn is_inside(offset: Vec3<F64>, half_size: Vec3<F64>) -> Bool {
  offset.x.abs() <= half_size.x and offset.y.abs() <= half_size.y and offset.z.abs() <= half_size.z
}

spec fn corner_toward(half_size: Vec3<F64>, direction: Vec3<F64>) -> Vec3<F64> {
  opaque
  Vec3 { x, y, z } = half_size
  vec3(
    if direction.x >= 0.0 { x } else { -x },
    if direction.y >= 0.0 { y } else { -y },
    if direction.z >= 0.0 { z } else { -z },
  )
}

proof fn sums_keep_order(a: Vec3<F64>, b: Vec3<F64>) {
  require -1e29 <= a.x <= b.x <= 1e29, -1e29 <= a.y <= b.y <= 1e29, -1e29 <= a.z <= b.z <= 1e29

  claim a.x + a.y + a.z <= b.x + b.y + b.z
}

// In any direction, no point of a box is farther out than a corner.
proof fn corner_is_farthest(
  offset: Vec3<F64>,
  half_size: Vec3<F64>,
  direction: Vec3<F64>,
  scale: F64,
) {
  require scale <= 1e20,
    is_size(half_size, scale),
    is_inside(offset, half_size),
    fits(direction, 1e8)

  spec corner = corner_toward(half_size, direction)

  claim fits(offset, scale) and fits(corner, scale)
  claim along(offset, direction) <= along(corner, direction)

  sums_keep_order(offset * direction, corner * direction)
}

// The direction in which a point goes out of the picture by the edge on `side`, which is 1 or -1.
spec fn outward(axis: Vec3<F64>, side: F64, toward: Vec3<F64>, slope: F64) -> Vec3<F64> {
  axis * side + toward * slope
}

proof fn along_outward(
  v: Vec3<F64>,
  axis: Vec3<F64>,
  side: F64,
  toward: Vec3<F64>,
  slope: F64,
  scale: F64,
) {
  require 1e-18 <= scale <= 1e20,
    fits(v, scale),
    fits(axis, 1.01),
    fits(toward, 1.01),
    side.abs() <= 1.0,
    is_slope(slope)

  spec parts = side * along(v, axis) + slope * along(v, toward)

  claim is_near(
    along(v, outward(axis, side, toward, slope)),
    parts,
    1e-14 * scale + 1e-14 * (slope * scale),
  )
}

proof fn outward_fits(axis: Vec3<F64>, side: F64, toward: Vec3<F64>, slope: F64) {
  require fits(axis, 1.01), fits(toward, 1.01), side.abs() <= 1.0, is_slope(slope)

  claim fits(outward(axis, side, toward, slope), 1e8)
}

proof fn corner_has_room(corner_x: F64, rise: F64, slope: F64, depth: F64) {
  require is_slope(slope),
    1e-29 <= depth <= 1e30,
    rise.abs() <= 1e10 * depth,
    corner_x.abs() <= 1e10 * depth
  require corner_x.abs() / slope + rise <= 1.005 * depth

  claim corner_x.abs() + slope * rise <= 1.006 * (slope * depth) by { cases rise >= 0.0 }
}

// Whether a point that's `rise` toward the camera is `depth` from it, with no loss to rounding.
spec fn is_deep(depth: F64, distance: F64, rise: F64, scale: F64) -> Bool {
  1e-29 <= depth <= 1e30
    and 1e-18 <= scale <= 1e20
    and scale <= 1.1e9 * depth
    and 0.0 <= distance <= 1.001 * depth + 3.2 * scale
    and distance - rise <= 1.0025 * depth
}

spec fn side_of(x: F64) -> F64 {
  if x >= 0.0 { 1.0 } else { -1.0 }
}

// Whether `offset` is inside the box by nearly all of its padding.
spec fn is_padded(offset: Vec3<F64>, half_size: Vec3<F64>, scale: F64) -> Bool {
  offset.x.abs() + 9.7e-12 * scale <= half_size.x
    and offset.y.abs() + 9.7e-12 * scale <= half_size.y
    and offset.z.abs() + 9.7e-12 * scale <= half_size.z
}

proof fn nudge_is_in_padding(offset: F64, half: F64, axis: F64, nudge: F64, scale: F64) {
  require 1e-18 <= scale <= 1e20, offset.abs() + 9.7e-12 * scale <= half <= scale
  require axis.abs() <= 1.01, nudge.abs() <= 9.1e-12 * scale

  claim offset.abs() <= half and (offset + axis * nudge).abs() <= half
}

proof fn nudge_gains(before: F64, after: F64, scale: F64) {
  spec side = side_of(before)

  require 1e-18 <= scale <= 1e20, before.abs() <= 3.1 * scale, after.abs() <= 3.1 * scale
  require is_near(after - before, side * (9e-12 * scale), 1.3e-12 * scale)

  claim before.abs() + 7.5e-12 * scale <= side * after
}

proof fn rise_is_in_depth(
  across: F64,
  corner: F64,
  nudged: F64,
  rise: F64,
  distance: F64,
  depth: F64,
  scale: F64,
) {
  require is_deep(depth, distance, rise, scale), 0.0 <= across <= 9e28, corner + across <= distance
  require corner.abs() <= 3.1 * scale, nudged.abs() <= 3.1 * scale, rise.abs() <= 3.1 * scale
  require is_near(nudged, rise, 1.3e-12 * scale)

  claim (corner - nudged).abs() <= 1e10 * depth
  claim across + (corner - nudged) <= 1.005 * depth by { cases nudged - rise >= 0.0 }
}

// Splits the outward direction into its parts, for the point and for the corner that's beyond it.
proof fn corner_outreaches(
  point_out: F64,
  corner_out: F64,
  point_x: F64,
  point_z: F64,
  corner_x: F64,
  corner_z: F64,
  side: F64,
  slope: F64,
  scale: F64,
) {
  spec error = 1e-14 * scale + 1e-14 * (slope * scale)

  require 1e-18 <= scale <= 1e20,
    is_slope(slope),
    side == 1.0 or side == -1.0,
    point_out <= corner_out
  require point_x.abs() <= 3.1 * scale, point_z.abs() <= 3.1 * scale
  require corner_x.abs() <= 3.1 * scale, corner_z.abs() <= 3.1 * scale
  require is_near(point_out, side * point_x + slope * point_z, error)
  require is_near(corner_out, side * corner_x + slope * corner_z, error)

  claim side * point_x
      <= corner_x.abs()
        + slope * (corner_z - point_z)
        + 1e-13 * scale
        + 1e-13 * (slope * scale) by {
    cases side == 1.0,
      point_out - (side * point_x + slope * point_z) >= 0.0,
      corner_out - (side * corner_x + slope * corner_z) >= 0.0
  }
}

proof fn edge_adds_up(point: F64, nudged: F64, corner: F64, slope: F64, depth: F64, scale: F64) {
  require 1e-18 <= scale <= 1e20, is_slope(slope), 1e-29 <= depth <= 1e30, scale <= 1.1e9 * depth
  require point.abs() <= 3.1 * scale, point.abs() + 7.5e-12 * scale <= nudged, corner.abs() <= 1e50
  require nudged <= corner + 1e-13 * scale + 1e-13 * (slope * scale),
    corner <= 1.006 * (slope * depth)

  claim point.abs() + 7e-12 * scale <= 1.007 * (slope * depth) by { cases corner >= 0.0 }
}

proof fn corner_is_bounded(corner_x: F64, rise: F64, slope: F64, depth: F64, scale: F64) {
  require 1e-18 <= scale <= 1e20, is_slope(slope), 1e-29 <= depth <= 1e30, scale <= 1.1e9 * depth
  require corner_x.abs() <= 3.1 * scale, rise.abs() <= 1e10 * depth

  claim corner_x.abs() <= 1e10 * depth and (corner_x.abs() + slope * rise).abs() <= 1e50
}

// The padding lets the point be nudged toward the nearer edge, and still be inside the corners.
proof fn edge_has_room(
  offset: Vec3<F64>,
  half_size: Vec3<F64>,
  axis: Vec3<F64>,
  toward: Vec3<F64>,
  slope: F64,
  distance: F64,
  depth: F64,
  scale: F64,
) {
  spec side = side_of(along(offset, axis))
  spec direction = outward(axis, side, toward, slope)
  spec corner = corner_toward(half_size, direction)

  require scale <= 2e19,
    is_size(half_size, scale),
    is_padded(offset, half_size, scale),
    is_slope(slope)
  require is_unit(axis), fits(toward, 1.01), along(axis, toward).abs() <= 1e-13
  require is_deep(depth, distance, along(offset, toward), scale)
  require along(corner, toward) + along(corner, axis).abs() / slope <= distance

  claim along(offset, axis).abs() + 7e-12 * scale <= 1.007 * (slope * depth)

  spec nudge = side * (9e-12 * scale)
  spec nudged = offset + axis * nudge
  spec (corner_x, corner_z) = (along(corner, axis), along(corner, toward))
  spec (nudged_x, nudged_z) = (along(nudged, axis), along(nudged, toward))
  spec rise = corner_z - nudged_z
  nudge_is_in_padding(offset.x, half_size.x, axis.x, nudge, scale)
  nudge_is_in_padding(offset.y, half_size.y, axis.y, nudge, scale)
  nudge_is_in_padding(offset.z, half_size.z, axis.z, nudge, scale)
  outward_fits(axis, side, toward, slope)
  corner_is_farthest(nudged, half_size, direction, scale)
  along_is_bounded(offset, axis, scale)
  slide_along(offset, axis, nudge, scale)
  slide_across(offset, axis, nudge, toward, scale)
  nudge_gains(along(offset, axis), nudged_x, scale)
  along_outward(nudged, axis, side, toward, slope, scale)
  along_outward(corner, axis, side, toward, slope, scale)
  corner_outreaches(
    along(nudged, direction),
    along(corner, direction),
    nudged_x,
    nudged_z,
    corner_x,
    corner_z,
    side,
    slope,
    scale,
  )
  depth_is_in_range(corner_x, slope)
  rise_is_in_depth(
    corner_x.abs() / slope,
    corner_z,
    nudged_z,
    along(offset, toward),
    distance,
    depth,
    scale,
  )
  corner_is_bounded(corner_x, rise, slope, depth, scale)
  corner_has_room(corner_x, rise, slope, depth)
  edge_adds_up(
    along(offset, axis),
    side * nudged_x,
    corner_x.abs() + slope * rise,
    slope,
    depth,
    scale,
  )
}
