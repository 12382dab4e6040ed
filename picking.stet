// Goes between pixels and the world. A pixel is measured right and down from the viewport's top
// left corner. A depth is measured from the eye, along the line of sight.

part of camera

// Returns the ray of all that's drawn at `pixel`. Its direction is scaled so that the distance
// along it is the depth, so `ray.at(depth)` is the point at that depth.
pub fn Camera.ray(self, pixel: Vec2<F64>) -> Ray fails Problem {
  sideways = @offset_of(checked_pixel(pixel))
  ray = match @view.lens {
    :perspective => Ray.new(@eye(), sideways - @axes().z)
    :parallel(distance) => Ray.new(@eye() + sideways * distance, -@axes().z)
  }

  ray else panic("a ray is finite, and points forward")
}

// Returns where `point` is drawn, which may be outside the viewport. Returns none if it isn't in
// front of the eye, or if its pixel wouldn't be finite.
pub fn Camera.pixel_of(self, point: Vec3<F64>) -> Vec2<F64>? {
  claim if result is some(pixel) { pixel.is_finite() }

  local = @axes().transpose().apply(point - @eye())
  if not (local.z < 0.0) { return none }
  scale = if @view.lens is :parallel(distance) { distance } else { -local.z }
  pixel = @viewport / 2.0 + Vec2 { x: local.x, y: -local.y } / (@pixel_slope() * scale)
  if pixel.is_finite() { pixel } else { none }
}

// Returns the point that this camera drew at `pixel`, given the depth buffer's value there. Returns
// none for 1, which is a cleared buffer's value.
pub fn Camera.unproject(self, pixel: Vec2<F64>, buffer_value: F64) -> Vec3<F64>? fails Problem {
  if not (0.0 <= buffer_value <= 1.0) { fail :bad_depth }
  ray = @ray(pixel)
  if buffer_value == 1.0 { return none }
  Clip { near, far } = @clip()
  match @view.lens {
    :perspective => ray.at(near * far / (far * (1.0 - buffer_value) + near * buffer_value))
    :parallel(_) => ray.at(near + (far - near) * buffer_value)
  }
}

// Returns the point at a depth of 1 that's drawn at `pixel`, in a perspective camera's coordinates.
fn Camera.direction_of(self, pixel: Pixel) -> Vec3<F64> {
  slopes = (pixel - @viewport / 2.0) * @pixel_slope()
  vec3(slopes.x, -slopes.y, -1.0)
}

// Returns the size of a pixel at a depth of 1.
fn Camera.pixel_slope(self) -> F64 { 2.0 * @slopes().y / @viewport.y }

// Returns the step in the world from the picture's center to `pixel`, at a depth of 1.
fn Camera.offset_of(self, pixel: Vec2<F64>) -> Vec3<F64> {
  @across_picture(pixel - @viewport / 2.0)
}

// Converts a step on the screen to a step in the world, at a depth of 1.
fn Camera.across_picture(self, pixels: Vec2<F64>) -> Vec3<F64> {
  @axes().apply(vec3(pixels.x, -pixels.y, 0.0)) * @pixel_slope()
}
