// Fits a box in the picture.

part of camera

// Moves the camera, without turning it, to where it just sees all of `box`. The box's center
// becomes the pivot, in the middle of the picture.
pub fn Camera.frame(edit self, box: Bounds<F64>) fails Problem {
  claim identical(@view.orientation, old @view.orientation)

  // Every box that's in range can be framed.
  claim if (old self).has_true_angles() { fails == (Extent.of(box) is none) }

  // All of it is then visible, including its eight corners.
  claim if succeeds and (old self).has_true_angles() {
    every point: Vec3<F64> {
      if box.contains_point(point) { @shows(point) }
    }
  }

  framed = checked_box(box)

  // The padding covers the rounding of the eye. That may be far from the origin, and in a parallel
  // view it stands back by a share of the scene's size, which is 1 even for a single point.
  padding = max(magnitude(@scene.union(framed)), @scene_size()) * 1e-11
  half_size = framed.expand(padding).size() / 2.0

  axes = @axes()
  distance = @distance_to_fit(axes, half_size, @clearance_with(framed))
  proof if @has_true_angles() {
    box_can_fit(self, framed)
    position_is_in_range(framed.center(), axes.z, distance)
  }

  pivot = checked_point(framed.center())
  position = checked_point(pivot + axes.z * distance)
  lens: Lens = if @view.lens is :parallel(_) {
    :parallel(checked_distance(distance))
  } else {
    :perspective
  }

  @view = View { ..@view, position, pivot, lens, framed }
  @stop_glide()
  proof if (old self).has_true_angles() {
    framed_box_is_visible(old self, self, half_size, distance)
  }
}

// Returns how far from a box's center the camera has to be. `axes` are the camera's own.
fn Camera.distance_to_fit(self, axes: Mat3<F64>, half_size: Vec3<F64>, clearance: F64) -> F64 {
  spec can_fit = identical(axes, @axes()) and @can_fit(half_size, clearance)

  claim if can_fit { @has_room(half_size, clearance, result, 8) }

  slopes = @slopes() * @settings.fill
  var distance = clearance
  for i, offset in corners(half_size) {
    invariant if can_fit { @has_room(half_size, clearance, distance, i) }

    proof if can_fit {
      corners_fit(half_size)
      need_is_in_range(self, offset, clearance)
    }

    corner = axes.transpose().apply(offset)
    least_depth = max(corner.x.abs() / slopes.x, corner.y.abs() / slopes.y)
    needed = match @view.lens {
      :perspective => corner.z + max(least_depth, clearance)
      :parallel(_) => least_depth
    }

    distance = max(distance, needed)
  }

  distance
}

fn corners(half_size: Vec3<F64>) -> [Vec3<F64>; 8] {
  Vec3 { x, y, z } = half_size
  [
    vec3(-x, -y, -z),
    vec3(x, -y, -z),
    vec3(-x, y, -z),
    vec3(x, y, -z),
    vec3(-x, -y, z),
    vec3(x, -y, z),
    vec3(-x, y, z),
    vec3(x, y, z),
  ]
}
