// The terms of the claims about a camera. A method has to be in its type's module, so the few about
// events and orientations are at the ends of controls.stet and orientation.stet.

part of camera

// These say what a call leaves alone.

// Whether the cameras agree on all that a View leaves out.
spec fn Camera.has_surroundings_of(self, other: Camera) -> Bool {
  identical(@viewport, other.viewport)
    and identical(@scene, other.scene)
    and identical(@settings, other.settings)
}

internal spec fn Camera.has_settings_of(self, other: Camera) -> Bool {
  identical(@settings, other.settings)
}

// Whether a renderer is given the very same numbers by both cameras.
internal spec fn Camera.has_picture_of(self, other: Camera) -> Bool {
  identical(@view_matrix(), other.view_matrix())
    and identical(@viewport, other.viewport)
    and every range: DepthRange {
      identical(@projection_matrix(range), other.projection_matrix(range))
    }
}

// Whether this camera has kept all that a look must leave alone.
internal spec fn Camera.has_only_looked(self, before: Camera) -> Bool {
  identical(@pivot(), before.pivot())
    and @style() == before.style()
    and @projection() == before.projection()
    and (before.projection() == :parallel or identical(@eye(), before.eye()))
}

// These say how far a glide has got.

internal spec fn Camera.is_on_way(self, start: View, goal: Goal, time_left: Duration) -> Bool {
  @glide is some(glide)
    and identical((glide.start, glide.goal), (start, goal))
    and glide.duration - glide.elapsed == time_left
}

internal spec fn Camera.has_arrived(self, start: View, goal: Goal) -> Bool {
  not @is_gliding() and @jumped(start, goal) returns end and identical(self, end)
}

// If both ends are turntables, the camera is one too, with a tilt that's between theirs. The axis
// that it's measured from can only change on arrival.
internal spec fn Camera.is_upright_for(self, start: View, goal: Goal) -> Bool {
  end = match goal {
    :view(view) => view.orientation
    :box(_, some(side)) => Orientation.of_side(side, start.orientation.style(), start.up)
    :box(_, none) => start.orientation
  }

  @view.orientation.is_tilted_between(start.orientation, end)
    and (@view.up == start.up or not @is_gliding())
}

// Whether this camera's glide is `time` further on than that of `before`.
internal spec fn Camera.has_advanced(self, before: Camera, time: Duration) -> Bool {
  Glide { start, goal, duration, elapsed, .. } = before.glide else return identical(self, before)
  if before.is_upright_for(start, goal) and not @is_upright_for(start, goal) { return false }
  time_left = duration - elapsed
  if time >= time_left {
    @has_arrived(start, goal)
  } else {
    @is_on_way(start, goal, time_left - time)
  }
}

// The rest say what's drawn where. They read the matrices, as a renderer would.

// Returns where the view matrix puts `point`. Its x is right, its y is up, and -z is its depth.
spec fn Camera.seen(self, point: Vec3<F64>) -> Vec3<F64> {
  opaque
  @view_matrix().transform_point(point)
}

// Whether the sines, cosines and tangent that the camera works out are accurate. The prover can't
// follow those functions, so this is a condition of the claims that need it.
spec fn Camera.has_true_angles(self) -> Bool {
  opaque
  are_square(@axes()) and 0.008 <= @slopes().y <= 12.0
}

// Returns how near a zoom may come to `point`: the clearance, or a billionth of the largest
// coordinate of that point and of the camera.
spec fn Camera.nearest_to(self, point: Vec3<F64>) -> F64 {
  opaque
  max(@clearance(), max(point.max_abs_component(), @view.position.max_abs_component()) * 1e-9)
}

// Returns the distance that a zoom should leave, from `before`.
spec fn Camera.zoom_goal(self, before: F64, factor: F64, nearest: F64) -> F64 {
  opaque
  farthest = @settings.farthest * max(@scene_size(), @clearance())
  if factor >= 1.0 {
    max(before / factor, nearest)
  } else if factor == 0.0 {
    max(before, farthest)
  } else {
    max(before, min(before / factor, farthest))
  }
}

spec fn Camera.is_sound_perspective(self) -> Bool {
  @view.lens is :perspective and @has_true_angles()
}

// Whether `matrix` draws each point at `seen(point).xy() / (slopes() * scale_at(point))`, where the
// picture runs from -1 to 1. The claims about sizes and edges are in those terms.
spec fn Camera.is_projected_by(self, matrix: Mat4<F64>) -> Bool {
  match @view.lens {
    :perspective => spans(matrix, @slopes()) and has_w_row(matrix, -1.0, 0.0)
    :parallel(distance) => spans(matrix, @slopes() * distance) and has_w_row(matrix, 0.0, 1.0)
  }
}

// Whether `matrix` divides x and y by those of `half`, but for rounding, and adds nothing to them.
spec fn spans(matrix: Mat4<F64>, half: Vec2<F64>) -> Bool {
  [x, y, z, w] = matrix.columns
  is_near(x[0] * half.x, 1.0, 1e-14)
    and y[0] == 0.0
    and z[0] == 0.0
    and w[0] == 0.0
    and is_near(y[1] * half.y, 1.0, 1e-14)
    and x[1] == 0.0
    and z[1] == 0.0
    and w[1] == 0.0
}

spec fn has_w_row(matrix: Mat4<F64>, per_z: F64, constant: F64) -> Bool {
  [x, y, z, w] = matrix.columns
  x[3] == 0.0 and y[3] == 0.0 and z[3] == per_z and w[3] == constant
}

// Returns the distance that sets the size of what's drawn at `point`.
spec fn Camera.scale_at(self, point: Vec3<F64>) -> F64 {
  if @view.lens is :parallel(distance) { distance } else { -@seen(point).z }
}

// Whether the planes are finite, in front of the eye and well apart.
spec fn is_in_order(clip: Clip) -> Bool {
  1e-29 <= clip.near and clip.near * 2.0 <= clip.far <= 1e34
}

// Whether both cameras draw the pivot at the same place and size, but for rounding.
spec fn have_same_subject(perspective: Camera, parallel: Camera) -> Bool {
  opaque
  pivot = parallel.pivot()
  rounding = 1e-11 * parallel.largest_length()
  identical(perspective.slopes(), parallel.slopes())
    and is_near(perspective.scale_at(pivot), parallel.scale_at(pivot), rounding)
    and is_near(perspective.seen(pivot).x, parallel.seen(pivot).x, rounding)
    and is_near(perspective.seen(pivot).y, parallel.seen(pivot).y, rounding)
}

// Returns the largest of the coordinates and distances that a picture is worked out from.
spec fn Camera.largest_length(self) -> F64 {
  opaque
  coordinate = max(@view.position.max_abs_component(), @pivot().max_abs_component())
  max(max(coordinate, magnitude(@scene.union(@view.framed))), max(@scene_size(), @distance()))
}

spec fn Camera.is_unclipped(self, point: Vec3<F64>) -> Bool {
  opaque
  @clip().near < -@seen(point).z < @clip().far
}

// Whether `point` is between the clip planes, and inside the picture by more than rounding.
spec fn Camera.shows(self, point: Vec3<F64>) -> Bool {
  opaque
  @is_unclipped(point)
    and @seen(point).x.abs() <= 0.999 * (@slopes().x * @scale_at(point))
    and @seen(point).y.abs() <= 0.999 * (@slopes().y * @scale_at(point))
}
