// What the proofs of several moves need to know about any camera.

part of camera

// This is exact, so it keeps the view matrix's own way of subtracting.
proof fn seen_is_along(camera: Camera, point: Vec3<F64>) {
  spec axes = camera.axes()

  claim identical(camera.seen(point).x, along(point, axes.x) + -along(camera.eye(), axes.x) * 1.0)
  claim identical(camera.seen(point).y, along(point, axes.y) + -along(camera.eye(), axes.y) * 1.0)
  claim identical(camera.seen(point).z, along(point, axes.z) + -along(camera.eye(), axes.z) * 1.0)
}

proof fn sizes_are_real(camera: Camera) {
  claim 1e-18 <= camera.scene_size() <= 1e19
  claim 1e-28 <= camera.clearance() <= 1e19
  claim camera.clearance() <= camera.farthest() <= 1e26
}

proof fn perspective_spans(angle: F64, viewport: Viewport, clip: Clip) {
  spec slope = (angle / 2.0).tan()

  require 0.008 <= slope <= 12.0

  spec matrix = Mat4.perspective(angle, viewport.x / viewport.y, clip.near, clip.far)

  claim spans(matrix, Vec2 { x: slope * viewport.x / viewport.y, y: slope })

  aspect_cancels(slope, viewport)
}

proof fn aspect_cancels(slope: F64, viewport: Viewport) {
  require 0.008 <= slope <= 12.0

  claim is_near(1.0 / slope * slope, 1.0, 1e-14)
  claim is_near(
    1.0 / slope / (viewport.x / viewport.y) * (slope * viewport.x / viewport.y),
    1.0,
    1e-14,
  )
}

proof fn parallel_spans(slope: F64, viewport: Viewport, distance: Distance, clip: Clip) {
  require 0.008 <= slope <= 12.0, is_in_order(clip)

  spec half = Vec2 { x: slope * viewport.x / viewport.y, y: slope } * distance

  claim spans(Mat4.orthographic(-half.x, half.x, -half.y, half.y, clip.near, clip.far), half)

  prove 1e-40 <= half.x <= 1e40 and 1e-40 <= half.y <= 1e40
  box_spans(half, clip)
}

proof fn box_spans(half: Vec2<F64>, clip: Clip) {
  require 1e-40 <= half.x <= 1e40, 1e-40 <= half.y <= 1e40, is_in_order(clip)

  claim spans(Mat4.orthographic(-half.x, half.x, -half.y, half.y, clip.near, clip.far), half)

  width_spans(half, clip)
  height_spans(half, clip)
}

proof fn width_spans(half: Vec2<F64>, clip: Clip) {
  require 1e-40 <= half.x <= 1e40

  spec columns = Mat4.orthographic(-half.x, half.x, -half.y, half.y, clip.near, clip.far).columns

  claim is_near(columns[0][0] * half.x, 1.0, 1e-14)
  claim columns[3][0] == 0.0
}

proof fn height_spans(half: Vec2<F64>, clip: Clip) {
  require 1e-40 <= half.y <= 1e40

  spec columns = Mat4.orthographic(-half.x, half.x, -half.y, half.y, clip.near, clip.far).columns

  claim is_near(columns[1][1] * half.y, 1.0, 1e-14)
  claim columns[3][1] == 0.0
}
