// Fits a box in the picture.

part of camera

// Moves the camera, without turning it, to where it just sees all of `box`. The box's center
// becomes the pivot, in the middle of the picture.
pub fn Camera.frame(edit self, box: Bounds<F64>) fails Problem {
  claim identical(@view.orientation, old @view.orientation)

  framed = checked_box(box)
  axes = @axes()
  slopes = @slopes() * @settings.fill
  clearance = @clearance_with(framed)

  // The padding covers the rounding of the eye. That may be far from the origin, and in a parallel
  // view it stands back by a share of the scene's size, which is 1 even for a single point.
  padding = max(magnitude(@scene.union(framed)), @scene_size()) * 1e-12
  half_size = framed.expand(padding).size() / 2.0

  var distance = clearance
  for offset in corners(half_size) {
    corner = axes.transpose().apply(offset)
    least_depth = max(corner.x.abs() / slopes.x, corner.y.abs() / slopes.y)
    needed = match @view.lens {
      :perspective => corner.z + max(least_depth, clearance)
      :parallel(_) => least_depth
    }

    distance = max(distance, needed)
  }

  pivot = checked_point(framed.center())
  position = checked_point(pivot + axes.z * distance)
  lens: Lens = if @view.lens is :parallel(_) {
    :parallel(checked_distance(distance))
  } else {
    :perspective
  }

  @view = View { ..@view, position, pivot, lens, framed }
}

fn corners(half_size: Vec3<F64>) -> [Vec3<F64>; 8] {
  Vec3 { x, y, z } = half_size
  [
    vec3(-x, -y, -z),
    vec3(x, -y, -z),
    vec3(-x, y, -z),
    vec3(x, y, -z),
    vec3(-x, -y, z),
    vec3(x, -y, z),
    vec3(-x, y, z),
    vec3(x, y, z),
  ]
}
