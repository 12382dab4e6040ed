// The terms of the claims about what's drawn where. They read the matrices, as a renderer would.

part of camera

// Returns where the view matrix puts `point`. Its x is right, its y is up, and -z is its depth.
spec fn Camera.seen(self, point: Vec3<F64>) -> Vec3<F64> {
  opaque
  @view_matrix().transform_point(point)
}

// Whether the sines, cosines and tangent that the camera works out are accurate. The prover can't
// follow those functions, so this is a condition of the claims that need it.
spec fn Camera.has_true_angles(self) -> Bool {
  opaque
  are_square(@axes()) and 0.008 <= @slopes().y <= 12.0
}

// Returns how near a zoom may come to `point`: the clearance, or a billionth of the largest
// coordinate of that point and of the camera.
spec fn Camera.nearest_to(self, point: Vec3<F64>) -> F64 {
  opaque
  max(@clearance(), max(point.max_abs_component(), @view.position.max_abs_component()) * 1e-9)
}

// Returns the distance that a zoom should leave, from `before`.
spec fn Camera.zoom_goal(self, before: F64, factor: F64, nearest: F64) -> F64 {
  opaque
  farthest = @settings.farthest * max(@scene_size(), @clearance())
  if factor >= 1.0 {
    max(before / factor, nearest)
  } else {
    max(before, min(before / factor, farthest))
  }
}

spec fn Camera.is_sound_perspective(self) -> Bool {
  @view.lens is :perspective and @has_true_angles()
}
