// Switches between perspective and parallel views.

part of camera

pub type Projection = perspective | parallel

// A parallel lens draws everything at the scale that a perspective one has at that distance.
type Lens = perspective | parallel(Distance)

pub fn Camera.projection(self) -> Projection {
  if @view.lens is :parallel(_) { :parallel } else { :perspective }
}

// Changes the projection. All that's at the pivot's depth keeps its size and place in the picture.
// A pivot that's behind a perspective camera, or too near to be drawn, has no size to keep. So a
// switch to parallel first puts it straight ahead, as far away as it was, or at the clearance if
// that's farther.
pub fn Camera.set_projection(edit self, projection: Projection) fails Problem {
  claim if succeeds { @projection() == projection }
  claim if projection == :parallel { identical(@distance(), (old self).distance()) }

  spec is_pivot_replaced = (old self).projection() == :perspective
    and projection == :parallel
    and (old self).pivot_depth() is none

  claim if not is_pivot_replaced { identical(@pivot(), (old self).pivot()) }

  // The pivot is drawn at the same place and size, in both directions.
  spec is_switched = (old self).projection() != projection and (old self).has_true_angles()

  claim if succeeds and is_switched and not is_pivot_replaced {
    if projection == :parallel {
      have_same_subject(old self, self)
    } else {
      have_same_subject(self, old self)
    }
  }

  match (@view.lens, projection) {
    (:perspective, :parallel) => {
      distance = checked_distance(@distance())
      if @pivot_depth() is none { @view.pivot = checked_point(@straight_ahead(distance)) }
      @view.lens = :parallel(distance)
      proof if is_switched and not is_pivot_replaced { subject_is_kept(old self, self) }
    }
    (:parallel(distance), :perspective) => {
      depth = @signed_pivot_depth()

      // The depth of a pivot that was put straight ahead is off by its rounding. For one that's
      // far away, making up that difference would be a jump.
      is_in_place = depth == distance or @view.pivot == @straight_ahead(distance)
      if not is_in_place {
        @view.position = checked_point(@view.position + @axes().z * (distance - depth))
      }

      @view.lens = :perspective
      proof if is_switched { subject_is_kept(self, old self) }
    }
    (:perspective, :perspective) | (:parallel(_), :parallel) => {}
  }

  @stop_glide()
}

fn Camera.straight_ahead(self, distance: F64) -> Vec3<F64> { @view.position - @axes().z * distance }
