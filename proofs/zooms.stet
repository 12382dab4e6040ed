// Why a zoom leaves the surface at the depth that it chose. The eye aims for a point that's `after`
// short of the surface. It misses by a few roundings of their coordinates, and the margin keeps
// `after` above a billionth of those, so the miss is a small share of it.

part of camera

// A ray goes one unit deeper for each unit of its length, even at the farthest pixel.
proof fn ray_goes_forward(axes: Mat3<F64>, pixels: Vec2<F64>, pixel_slope: F64) {
  require are_square(axes), pixels.x.abs() <= 1.01e9, pixels.y.abs() <= 1.01e9
  require 0.0 <= pixel_slope <= 24.1

  spec direction = axes.apply(vec3(pixels.x, -pixels.y, 0.0)) * pixel_slope - axes.z

  claim fits(direction, 5e10)
  claim is_near(along(direction, axes.z), -1.0, 0.006)
}

// Each coordinate of the new eye is near its aim, which is `after` short of the surface.
proof fn coordinate_stops_short(eye: F64, direction: F64, before: F64, after: F64) {
  require 1e-30 <= after <= 1e31, 0.0 <= before <= 1e31, direction.abs() <= 5e10

  spec surface = eye + direction * before

  require eye.abs() <= 1.1e9 * after, surface.abs() <= 1.1e9 * after

  spec moved = eye + direction * (before - after)
  spec aim = surface - direction * after

  claim is_near(moved, aim, 1e-4 * after) by { cases direction >= 0.0, before - after >= 0.0 }
  claim aim.abs() <= 6e10 * after and moved.abs() <= 6e10 * after
}

proof fn aim_is_short(surface: Vec3<F64>, direction: Vec3<F64>, back: Vec3<F64>, after: F64) {
  require 1e-30 <= after <= 1e31, fits(surface, 1.1e9 * after), fits(back, 1.01)
  require fits(direction, 5e10), is_near(along(direction, back), -1.0, 0.006)

  claim is_near(
    along(surface - direction * after, back) - along(surface, back),
    after,
    0.007 * after,
  )
}

proof fn miss_is_small(miss: F64, difference: F64, after: F64) {
  require 1e-30 <= after <= 1e31, miss.abs() <= 3.1 * (1e-4 * after)
  require is_near(miss, difference, 1e-14 * (6e10 * after))

  claim difference.abs() <= 1e-3 * after
}

proof fn depths_add_up(moved: F64, aim: F64, surface: F64, after: F64) {
  require 1e-30 <= after <= 1e31, surface.abs() <= 3.1 * (1.1e9 * after)
  require moved.abs() <= 3.1 * (6e10 * after), aim.abs() <= 3.1 * (6e10 * after)
  require is_near(moved, aim, 1e-3 * after), is_near(aim - surface, after, 0.007 * after)

  claim 0.99 * after <= -(surface + -moved * 1.0) <= 1.01 * after by {
    cases moved - aim >= 0.0, aim - surface >= 0.0, surface + -moved * 1.0 >= 0.0
  }
}

// The depth that the view matrix gives the surface is within 1% of `after`.
proof fn move_stops_short(
  eye: Vec3<F64>,
  direction: Vec3<F64>,
  back: Vec3<F64>,
  before: F64,
  after: F64,
) {
  require 1e-30 <= after <= 1e31, 0.0 <= before <= 1e31, fits(back, 1.01)
  require fits(direction, 5e10), is_near(along(direction, back), -1.0, 0.006)

  spec surface = eye + direction * before

  require fits(eye, 1.1e9 * after), fits(surface, 1.1e9 * after)

  spec moved = eye + direction * (before - after)

  claim 0.99 * after <= -(along(surface, back) + -along(moved, back) * 1.0) <= 1.01 * after

  spec aim = surface - direction * after
  coordinate_stops_short(eye.x, direction.x, before, after)
  coordinate_stops_short(eye.y, direction.y, before, after)
  coordinate_stops_short(eye.z, direction.z, before, after)
  along_difference(moved, aim, back, 6e10 * after)
  along_is_bounded(moved, back, 6e10 * after)
  aim_is_short(surface, direction, back, after)
  miss_is_small(along(moved - aim, back), along(moved, back) - along(aim, back), after)
  depths_add_up(along(moved, back), along(aim, back), along(surface, back), after)
}

proof fn division_is_undone(length: F64, factor: Factor) {
  require 1e-30 <= length <= 1e40, factor == 0.0 or 1e-18 <= factor < 1.0

  spec goal = length / factor.abs()

  claim goal >= length
  claim if factor == 0.0 {
    goal > 1e40
  } else {
    0.999999 * length <= goal * factor <= 1.000001 * length
  }
}

proof fn zoomed_in_range(before: F64, factor: Factor, nearest: F64, farthest: F64) {
  require 1e-30 <= nearest <= before <= 1e31, 1e-28 <= farthest <= 1e26

  spec after = zoomed(before, factor, nearest, farthest)

  claim nearest <= after <= 1e31
  claim if factor >= 1.0 { identical(after, max(before / factor, nearest)) }
  claim if factor == 0.0 { identical(after, max(before, farthest)) }
  claim if 0.0 < factor < 1.0 {
    identical(after, max(before, min(before / factor, farthest)))
  }
}

// The parallel claims don't suppose that the angles are accurate, so the margin could be NaN.
proof fn zoomed_without_margin(before: Distance, factor: Factor, nearest: F64, farthest: F64) {
  require nearest.is_nan(), 1e-28 <= farthest <= 1e26

  spec after = zoomed(before, factor, nearest, farthest)

  claim if factor >= 1.0 { after.is_nan() }
  claim if factor == 0.0 { identical(after, max(before, farthest)) }
  claim if 0.0 < factor < 1.0 {
    identical(after, max(before, min(before / factor, farthest)))
  }

  if factor == 0.0 { division_is_undone(before, factor) }
}

// The code's limits and choice of distance are those of the claims.
proof fn goal_is_chosen(camera: Camera, point: Vec3<F64>, before: F64, factor: Factor) {
  require 0.0 <= before <= 1e31

  spec nearest = camera.nearest_to(point)
  spec after = zoomed(before, factor, camera.margin_at(point), camera.farthest())

  claim identical(nearest, camera.margin_at(point))
  claim if before >= nearest {
    identical(after, camera.zoom_goal(before, factor, nearest))
      and 1e-28 <= nearest <= after <= 1e31
  }

  sizes_are_real(camera)
  if before >= nearest { zoomed_in_range(before, factor, nearest, camera.farthest()) }
}

// The same holds of a parallel view, wherever it begins.
proof fn scale_is_chosen(camera: Camera, point: Vec3<F64>, before: Distance, factor: Factor) {
  spec nearest = min(before, camera.nearest_to(point))
  spec after = zoomed(before, factor, min(before, camera.margin_at(point)), camera.farthest())

  claim if after >= 0.0 {
    after == camera.zoom_goal(before, factor, nearest)
      and min(before, camera.clearance()) <= after <= max(before, camera.farthest())
  }

  sizes_are_real(camera)
  prove identical(camera.nearest_to(point), camera.margin_at(point))
  if before >= nearest {
    zoomed_in_range(before, factor, nearest, camera.farthest())
  } else {
    zoomed_without_margin(before, factor, nearest, camera.farthest())
  }
}

proof fn margin_is_real(eye: Point, surface: Point) {
  claim 0.0 <= max(surface.max_abs_component(), eye.max_abs_component()) * 1e-9 <= 1e30
}

// A camera that's already within the margin comes no nearer.
proof fn eye_stays(
  eye: Point,
  direction: Vec3<F64>,
  before: Depth,
  factor: Factor,
  nearest: F64,
  farthest: F64,
) {
  require fits(direction, 5e10), before < nearest, factor >= 1.0

  claim eye + direction * (before - zoomed(before, factor, nearest, farthest)) == eye
}

proof fn shares_keep_order(a: F64, b: F64) {
  require 1e-28 <= a <= b <= 1e31

  claim 0.99 * a <= 0.99 * b
}

// This is what the margin is for: `after` is large beside the rounding of any coordinate.
proof fn margin_outweighs(eye: Vec3<F64>, surface: Vec3<F64>, after: F64) {
  require fits(eye, 1e30), fits(surface, 1e30), 1e-28 <= after <= 1e31
  require max(surface.max_abs_component(), eye.max_abs_component()) * 1e-9 <= after

  claim fits(eye, 1.1e9 * after) and fits(surface, 1.1e9 * after)
}

proof fn pixel_is_in_range(pixel: Pixel, viewport: Viewport, slope: F64) {
  require 0.008 <= slope <= 12.0

  claim (pixel - viewport / 2.0).x.abs() <= 1.01e9 and (pixel - viewport / 2.0).y.abs() <= 1.01e9
  claim 0.0 <= 2.0 * slope / viewport.y <= 24.1
}

proof fn camera_ray_goes_forward(camera: Camera, pixel: Vec2<F64>, ray: Ray) {
  require camera.is_sound_perspective(), camera.ray(pixel) returns found and identical(found, ray)

  claim identical(ray.origin, camera.view.position)
  claim fits(ray.direction, 5e10) and is_near(along(ray.direction, camera.axes().z), -1.0, 0.006)

  pixel_is_in_range(pixel, camera.viewport, camera.slopes().y)
  ray_goes_forward(camera.axes(), pixel - camera.viewport / 2.0, camera.pixel_slope())
}

proof fn zoom_stops_short(
  camera: Camera,
  next: Camera,
  pixel: Vec2<F64>,
  ray: Ray,
  before: Depth,
  factor: Factor,
) {
  spec surface = ray.at(before)
  spec after = zoomed(before, factor, camera.margin_at(surface), camera.farthest())
  spec nearest = camera.nearest_to(surface)
  spec goal = camera.zoom_goal(before, factor, nearest)

  require camera.is_sound_perspective(), camera.ray(pixel) returns found and identical(found, ray)
  require fits(surface, 1e30)
  require identical(next.eye(), camera.view.position + ray.direction * (before - after))
  require identical(next.axes(), camera.axes())

  claim if before >= nearest { 0.99 * goal <= -next.seen(surface).z <= 1.01 * goal }
  claim if factor >= 1.0 {
    next.eye() == camera.eye() or -next.seen(surface).z >= 0.99 * camera.clearance()
  }

  sizes_are_real(camera)
  margin_is_real(camera.view.position, surface)
  goal_is_chosen(camera, surface, before, factor)
  camera_ray_goes_forward(camera, pixel, ray)
  prove identical(surface, camera.view.position + ray.direction * before)
  if before >= nearest {
    margin_outweighs(camera.view.position, surface, after)
    move_stops_short(camera.view.position, ray.direction, camera.axes().z, before, after)
    seen_is_along(next, surface)
    prove 0.99 * after <= -next.seen(surface).z <= 1.01 * after
    shares_keep_order(camera.clearance(), after)
  } else if factor >= 1.0 {
    eye_stays(camera.view.position, ray.direction, before, factor, nearest, camera.farthest())
    prove next.eye() == camera.view.position
  }
}
