// Flies along the camera's own axes.

part of camera

// Moves by `step`, whose x is right, y is up and z is backward. Its unit is the distance to the
// pivot, which stays where it is. Unlike a zoom, flight passes through surfaces.
pub fn Camera.fly(edit self, step: Vec3<F64>) fails Problem {
  claim identical(@view.orientation, old @view.orientation)

  // With no upper limit, backing away from a surface would speed up without end.
  unit = min(@flight_distance(), @farthest())
  var next = self
  match @view.lens {
    :perspective => {
      forward_unit = max(unit, @settings.shortest_stride * @scene_size())
      next.shift(step * vec3(unit, unit, forward_unit))
    }
    // Moving forward wouldn't change a parallel picture, so it zooms.
    :parallel(_) => {
      next.shift(step * vec3(unit, unit, 0.0))
      next.zoom(@viewport / 2.0, none, (-step.z).exp())
    }
  }

  self = next
  @stop_glide()
}

// In perspective this is the straight line to the pivot, since the pivot's depth falls to 0 as the
// camera passes it. It's never under `distance`, so the camera can leave a pivot that's at the eye.
fn Camera.flight_distance(self) -> F64 {
  match @view.lens {
    :perspective => max((@view.position - @view.pivot).length(), @distance())
    :parallel(distance) => distance
  }
}

// Moves the camera by an offset in its own coordinates.
fn Camera.shift(edit self, offset: Vec3<F64>) fails Problem {
  @view.position = checked_point(@view.position + @axes().apply(offset))
}
