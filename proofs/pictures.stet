// What the proofs of several moves need to know about any camera.

part of camera

proof fn view_is_along(axes: Mat3<F64>, eye: Vec3<F64>, point: Vec3<F64>) {
  spec linear = axes.transpose()
  spec seen = space.Affine { linear, at: -linear.apply(eye) }.to_mat4().transform_point(point)

  claim identical(seen.x, along(point, axes.x) + -along(eye, axes.x) * 1.0)
  claim identical(seen.y, along(point, axes.y) + -along(eye, axes.y) * 1.0)
  claim identical(seen.z, along(point, axes.z) + -along(eye, axes.z) * 1.0)
}

// This is exact, so it keeps the view matrix's own way of subtracting.
proof fn seen_is_along(camera: Camera, point: Vec3<F64>) {
  spec axes = camera.axes()

  claim identical(camera.seen(point).x, along(point, axes.x) + -along(camera.eye(), axes.x) * 1.0)
  claim identical(camera.seen(point).y, along(point, axes.y) + -along(camera.eye(), axes.y) * 1.0)
  claim identical(camera.seen(point).z, along(point, axes.z) + -along(camera.eye(), axes.z) * 1.0)

  unfold camera.seen(point)
  view_is_along(axes, camera.eye(), point)
}

proof fn sizes_are_real(camera: Camera) {
  claim 1e-18 <= camera.scene_size() <= 1e19
  claim 1e-28 <= camera.clearance() <= 1e19
  claim camera.clearance() <= camera.farthest() <= 1e26
}
