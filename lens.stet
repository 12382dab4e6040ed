// Switches between perspective and parallel views.

part of camera

pub type Projection = perspective | parallel

// A parallel lens draws everything at the scale that a perspective one has at that distance.
type Lens = perspective | parallel(Distance)

pub fn Camera.projection(self) -> Projection {
  if @view.lens is :parallel(_) { :parallel } else { :perspective }
}

// Changes the projection. All that's at the pivot's depth keeps its size and place in the picture.
pub fn Camera.set_projection(edit self, projection: Projection) fails Problem {
  claim if succeeds { @projection() == projection }
  claim if projection == :parallel { identical(@distance(), (old self).distance()) }

  match (@view.lens, projection) {
    (:perspective, :parallel) => @view.lens = :parallel(checked_distance(@distance()))
    (:parallel(distance), :perspective) => {
      back = @axes().z
      depth = (@view.position - @view.pivot).dot(back)
      position = checked_point(@view.position + back * (distance - depth))
      @view = View { ..@view, position, lens: :perspective }
    }
    (:perspective, :perspective) | (:parallel(_), :parallel) => {}
  }
}
