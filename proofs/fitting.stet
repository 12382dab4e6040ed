// Why there's always room to frame a box: the distance that it needs is within a camera's range.

part of camera

spec fn is_slope(slope: F64) -> Bool { 7e-10 <= slope <= 1.3e7 }

spec fn Camera.filled_slopes(self) -> Vec2<F64> { @slopes() * @settings.fill }

spec fn Camera.can_fit(self, half_size: Vec3<F64>, clearance: F64) -> Bool {
  @has_true_angles() and is_size(half_size, 2e19) and 1e-28 <= clearance <= 1e19
}

// Returns the least distance from the box's center at which `offset` is within the fill.
spec fn Camera.need(self, offset: Vec3<F64>, clearance: F64) -> F64 {
  opaque
  (axes, slopes) = (@axes(), @filled_slopes())
  depth = max(along(offset, axes.x).abs() / slopes.x, along(offset, axes.y).abs() / slopes.y)
  if @view.lens is :perspective { along(offset, axes.z) + max(depth, clearance) } else { depth }
}

// Whether `distance` is in range, and is enough for the first `count` corners.
spec fn Camera.has_room(
  self,
  half_size: Vec3<F64>,
  clearance: F64,
  distance: F64,
  count: Int,
) -> Bool {
  opaque
  clearance <= distance <= 1e29
    and every i in 0..min(count, 8) { @need(corners(half_size)[i], clearance) <= distance }
}

proof fn slopes_are_in_range(vertical: F64, viewport: Viewport, fill: Fill) {
  require 0.008 <= vertical <= 12.0

  spec horizontal = vertical * viewport.x / viewport.y

  claim 7.9e-9 <= horizontal <= 1.21e7
  claim is_slope(horizontal * fill) and is_slope(vertical * fill)
}

proof fn depth_is_in_range(across: F64, slope: F64) {
  require across.abs() <= 3.1 * 2e19, is_slope(slope)

  claim 0.0 <= across.abs() / slope <= 9e28
}

proof fn sum_is_in_range(rise: F64, depth: F64) {
  require rise.abs() <= 3.1 * 2e19, 0.0 <= depth <= 9e28

  claim rise + depth <= 1e29
}

proof fn need_is_in_range(camera: Camera, offset: Vec3<F64>, clearance: F64) {
  require camera.has_true_angles(), fits(offset, 2e19), 1e-28 <= clearance <= 1e19

  spec (axes, slopes) = (camera.axes(), camera.filled_slopes())
  spec seen = axes.transpose().apply(offset)
  spec depth = max(seen.x.abs() / slopes.x, seen.y.abs() / slopes.y)
  spec need = if camera.view.lens is :perspective { seen.z + max(depth, clearance) } else { depth }

  claim identical(camera.need(offset, clearance), need) and need <= 1e29

  prove identical(seen, vec3(along(offset, axes.x), along(offset, axes.y), along(offset, axes.z)))
  slopes_are_in_range(camera.slopes().y, camera.viewport, camera.settings.fill)
  along_is_bounded(offset, axes.x, 2e19)
  along_is_bounded(offset, axes.y, 2e19)
  along_is_bounded(offset, axes.z, 2e19)
  depth_is_in_range(seen.x, slopes.x)

  // The prover finds this one by itself, but it's the same argument.
  depth_is_in_range(seen.y, slopes.y)
  sum_is_in_range(seen.z, max(depth, clearance))
}

proof fn corners_fit(half_size: Vec3<F64>) {
  require is_size(half_size, 2e19)

  claim every i in 0..8 { fits(corners(half_size)[i], 2e19) }
}

spec fn padded_half(box: Bounds<F64>, scene: F64) -> Vec3<F64> {
  box.expand(scene * 1e-11).size() / 2.0
}

proof fn padding_is_bounded(low: F64, high: F64, scene: F64) {
  require 1e-18 <= scene <= 1e19, -scene <= low <= high <= scene

  spec padding = scene * 1e-11

  claim low - padding <= high + padding
  claim 0.0 <= (high + padding - (low - padding)) / 2.0 <= scene * 1.01 <= 2e19
  claim ((low + high) / 2.0).abs() <= scene * 1.01
}

proof fn padded_box_fits(box: Bounds<F64>, scene: F64) {
  require 1e-18 <= scene <= 1e19, box_fits(box, scene)

  spec padding = vec3(1.0, 1.0, 1.0) * (scene * 1e-11)

  claim identical(padded_half(box, scene), (box.high + padding - (box.low - padding)) / 2.0)
  claim is_size(padded_half(box, scene), scene * 1.01) and scene * 1.01 <= 2e19
  claim fits(box.center(), scene * 1.01)

  padding_is_bounded(box.low.x, box.high.x, scene)
  padding_is_bounded(box.low.y, box.high.y, scene)
  padding_is_bounded(box.low.z, box.high.z, scene)
}

// Returns the camera with only its framed box changed.
spec fn Camera.with_framed(self, framed: Extent) -> Camera {
  Camera { ..self, view: View { ..@view, framed } }
}

proof fn box_can_fit(camera: Camera, framed: Extent) {
  require camera.has_true_angles()

  spec scene = max(magnitude(camera.scene.union(framed)), camera.scene_size())

  claim camera.can_fit(padded_half(framed, scene), camera.clearance_with(framed))
  claim fits(framed.center(), 2e19)

  spec after = camera.with_framed(framed)
  sizes_are_real(after)
  scene_scale_bounds(after)
  prove box_fits(framed, scene)
  padded_box_fits(framed, scene)
}

proof fn position_is_in_range(center: Vec3<F64>, back: Vec3<F64>, distance: F64) {
  require fits(center, 2e19), fits(back, 1.01), 0.0 <= distance <= 1e29

  claim fits(center + back * distance, 1e30)
}
