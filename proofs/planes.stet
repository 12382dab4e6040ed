// Where a parallel view puts its eye, and where the clip planes are.

part of camera

spec fn Camera.drawn_box(self) -> Bounds<F64> { @scene.union(@view.framed) }

spec fn box_fits(box: Bounds<F64>, scale: F64) -> Bool {
  fits(box.low, scale)
    and fits(box.high, scale)
    and box.low.x <= box.high.x
    and box.low.y <= box.high.y
    and box.low.z <= box.high.z
}

// Whether `scale` bounds all that the camera works out its eye from.
spec fn Camera.is_within(self, scale: F64) -> Bool {
  1e-18 <= scale <= 1e32
    and box_fits(@drawn_box(), scale)
    and @scene_size() <= scale
    and fits(@view.position, scale)
}

spec fn middle_of(box: Bounds<F64>, origin: Vec3<F64>, back: Vec3<F64>) -> F64 {
  opaque
  (origin - box.center()).dot(back)
}

spec fn reach_of(box: Bounds<F64>, back: Vec3<F64>) -> F64 {
  opaque
  box.size().dot(back.abs()) / 2.0
}

proof fn middle_is_bounded(box: Bounds<F64>, origin: Vec3<F64>, back: Vec3<F64>, scale: F64) {
  require is_scale(scale), box_fits(box, scale), fits(origin, scale), fits(back, 1.01)

  claim middle_of(box, origin, back).abs() <= 6.2 * scale
}

proof fn size_is_bounded(box: Bounds<F64>, scale: F64) {
  require is_scale(scale), box_fits(box, scale)

  claim identical(box.size(), box.high - box.low)
  claim is_size(box.size(), 2.01 * scale)
}

spec fn is_size(v: Vec3<F64>, limit: F64) -> Bool {
  0.0 <= v.x <= limit and 0.0 <= v.y <= limit and 0.0 <= v.z <= limit
}

proof fn reach_is_bounded(size: Vec3<F64>, weights: Vec3<F64>, scale: F64) {
  require is_scale(scale), is_size(size, 2.01 * scale), is_size(weights, 1.01)

  claim 0.0 <= size.dot(weights) / 2.0 <= 3.1 * scale
}

proof fn depths_are_bounded(camera: Camera, origin: Vec3<F64>, scale: F64) {
  spec (box, back) = (camera.drawn_box(), camera.axes().z)

  require is_scale(scale), box_fits(box, scale), fits(origin, scale), fits(back, 1.01)

  spec (middle, reach) = (middle_of(box, origin, back), reach_of(box, back))

  claim identical(camera.depths_of_scene(origin), Clip {
    near: middle - reach,
    far: middle + reach,
  })

  claim middle.abs() <= 6.2 * scale and 0.0 <= reach <= 3.1 * scale

  middle_is_bounded(box, origin, back, scale)
  size_is_bounded(box, scale)
  reach_is_bounded(box.size(), back.abs(), scale)
}

// Returns how far in front of a parallel view's eye the scene is meant to begin.
spec fn Camera.gap(self) -> F64 {
  opaque
  max(@scene_size() / 10.0, @margin_at(@view.position))
}

// Returns how far behind its position a parallel view's eye is.
spec fn Camera.setback(self) -> F64 {
  back = @axes().z
  @gap() - (middle_of(@drawn_box(), @view.position, back) - reach_of(@drawn_box(), back))
}

proof fn gap_of_sizes(
  size: F64,
  share: Clearance,
  box: Bounds<F64>,
  position: Vec3<F64>,
  scale: F64,
) {
  require 1e-18 <= size <= scale <= 1e32, box_fits(box, scale), fits(position, scale)

  spec clearance = max(share * size, safe_gap(magnitude(box)))
  spec margin =
    max(clearance, safe_gap(max(position.max_abs_component(), position.max_abs_component())))

  claim 0.0 <= max(size / 10.0, margin) <= 1.01 * scale
}

proof fn setback_of_depths(gap: F64, middle: F64, reach: F64, scale: F64) {
  require 1e-18 <= scale <= 1e32,
    0.0 <= gap <= 1.01 * scale,
    middle.abs() <= 6.2 * scale,
    0.0 <= reach <= 3.1 * scale

  claim (gap - (middle - reach)).abs() <= 11.0 * scale
}

// The eye slides back by at most 11 times the scale, which is where the other lemmas get 11 and 13.
proof fn eye_is_set_back(camera: Camera, scale: F64) {
  require camera.has_true_angles(), camera.is_within(scale), camera.view.lens is :parallel(_)

  spec (box, position, back) = (camera.drawn_box(), camera.view.position, camera.axes().z)

  claim identical(camera.eye(), position + back * camera.setback())
  claim 0.0 <= camera.gap() <= 1.01 * scale and camera.setback().abs() <= 11.0 * scale
  claim fits(camera.eye(), 13.0 * scale)

  depths_are_bounded(camera, position, scale)
  gap_of_sizes(camera.scene_size(), camera.settings.clearance, box, position, scale)
  setback_of_depths(camera.gap(), middle_of(box, position, back), reach_of(box, back), scale)
  slide_fits(position, back, camera.setback(), scale)
}

proof fn planes_of_depths(middle: F64, reach: F64, clearance: F64) {
  require middle.abs() <= 6.2 * 1e32, 0.0 <= reach <= 3.1 * 1e32, 1e-28 <= clearance <= 1e19

  spec near = max((middle - reach) * 0.9, clearance / 2.0)

  claim is_in_order(Clip { near, far: max((middle + reach) * 1.1, near * 2.0) })
}

proof fn depths_give_planes(camera: Camera) {
  require camera.has_true_angles()

  spec (box, back) = (camera.drawn_box(), camera.axes().z)
  spec depths = camera.depths_of_scene(camera.eye())
  spec near = max(depths.near * 0.9, camera.clearance() / 2.0)

  claim is_in_order(Clip { near, far: max(depths.far * 1.1, near * 2.0) })

  sizes_are_real(camera)
  prove box_fits(box, 1e18)
  if camera.view.lens is :parallel(_) { eye_is_set_back(camera, 1e30) }
  depths_are_bounded(camera, camera.eye(), 1e32)
  planes_of_depths(middle_of(box, camera.eye(), back), reach_of(box, back), camera.clearance())
}
