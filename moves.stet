// Chooses a pivot, orbits about it, pans and looks around.

part of camera

// Chooses the point that the camera orbits about. It may be anywhere, even off the screen.
pub fn Camera.set_pivot(edit self, point: Vec3<F64>) fails Problem {
  claim @has_picture_of(old self)
  claim fails == (Point.of(point) is none)
  claim if succeeds { identical(@pivot(), point) }

  @view.pivot = checked_point(point)
  @stop_glide()
}

// Makes the surface under `pixel` the pivot. `depth` is none over empty space, and then the pivot
// stays where it is, unless it's behind the camera.
pub fn Camera.grab(edit self, pixel: Vec2<F64>, depth: F64?) fails Problem {
  claim @has_picture_of(old self)

  ray = @ray(pixel)
  if depth is some(surface) {
    @set_pivot(ray.at(checked_depth(surface)))
  } else if @view.lens is :perspective and @pivot_depth() is none {
    @set_pivot(ray.at(@distance()))
  }

  @stop_glide()
}

// Returns the distance that movement is scaled to, which is the pivot's depth. For a pivot that's
// behind the camera, it's how far away that is. For a parallel view, it's the depth at which a
// perspective one would have the same scale.
pub fn Camera.distance(self) -> F64 {
  if @view.lens is :parallel(distance) { return distance }
  @pivot_depth() else max((@view.position - @view.pivot).length(), @clearance())
}

// Returns none if the pivot is behind the camera, or too near to be drawn.
fn Camera.pivot_depth(self) -> F64? {
  depth = @signed_pivot_depth()
  if depth >= @clearance() / 2.0 { depth } else { none }
}

// Returns how far the pivot is ahead of the view's position, which is negative if it's behind.
fn Camera.signed_pivot_depth(self) -> F64 { (@view.position - @view.pivot).dot(@axes().z) }

// Turns the model about the pivot, so that its near side goes `right` and `down` by so many
// degrees. The pivot stays at the same place in the picture.
pub fn Camera.orbit(edit self, right: F64, down: F64) fails Problem {
  // So what's proved of `turned`, such as that a turntable stops at a pole, holds of the camera.
  claim if succeeds and Angle.of(right) is some(across) and Angle.of(down) is some(tilt) {
    identical(@view.orientation, (old @view.orientation).turned(across, tilt))
  }

  @swing(@view.pivot, @view.orientation.turned(checked_angle(right), checked_angle(down)))
  @stop_glide()
}

// Turns the picture `clockwise` about `pixel`, by so many degrees. A turntable stays as it is.
pub fn Camera.twist(edit self, pixel: Vec2<F64>, clockwise: F64) fails Problem {
  claim if (old self).style() == :turntable {
    identical(self, Camera { ..old self, glide: @glide })
  }

  (center, angle) = (checked_pixel(pixel), checked_angle(clockwise))
  if @style() is :free {
    sideways = @offset_of(center) * @distance()
    @swing(@view.position + sideways, @view.orientation.twisted(angle))
  }

  @stop_glide()
}

// Swings about the pivot to a standard view. To center the model too, frame it afterward.
pub fn Camera.look_from(edit self, side: Side) fails Problem {
  @swing(@view.pivot, Orientation.of_side(side, @style(), @view.up))
  @stop_glide()
}

// Changing to a turntable rolls the picture about the pivot until it's level and upright.
pub fn Camera.set_style(edit self, style: Style) fails Problem {
  claim if succeeds { @style() == style }

  if style != @style() {
    @swing(@view.pivot, @view.orientation.in_style(style, @view.up))
  }

  @stop_glide()
}

// Turns the camera as if it were fixed to `center` by a rigid arm.
fn Camera.swing(edit self, center: Vec3<F64>, orientation: Orientation) fails Problem {
  arm = @axes().transpose().apply(@view.position - center)
  position = checked_point(center + orientation.axes(@view.up).apply(arm))
  @view = View { ..@view, position, orientation }
}

// Slides the picture, so that the pivot moves by exactly `pixels` on the screen.
pub fn Camera.pan(edit self, pixels: Vec2<F64>) fails Problem {
  step = @across_picture(checked_pixel(pixels)) * @distance()
  @view.position = checked_point(@view.position - step)
  @stop_glide()
}

// Turns the camera about its eye, so that what was drawn at the pixel `from` is drawn at `to`. A
// turntable lets it slip if it can't follow. A parallel view has nowhere to stand, so it pans.
pub fn Camera.look(edit self, from: Vec2<F64>, to: Vec2<F64>) fails Problem {
  claim @has_only_looked(old self)

  spec has_bad_pixel = Pixel.of(from) is none or Pixel.of(to) is none

  claim if has_bad_pixel { fails }
  claim if not has_bad_pixel and (old self).projection() == :perspective { succeeds }

  (start, end) = (checked_pixel(from), checked_pixel(to))
  match @view.lens {
    :perspective =>
      @view.orientation = @view.orientation.looked(@direction_of(start), @direction_of(end))
    :parallel(_) => @pan(end - start)
  }

  @stop_glide()
}
