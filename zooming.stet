// Approaches the point under the cursor, and backs away from it.

part of camera

// Makes what's under `pixel` look `factor` times as large, and keeps it under that pixel. `depth`
// is that surface's, which becomes the pivot. Over empty space it's none, and the pivot's is used.
pub fn Camera.zoom(edit self, pixel: Vec2<F64>, depth: F64?, factor: F64) fails Problem {
  claim identical(@view.orientation, old @view.orientation)
  claim if not (factor >= 0.0) { fails }
  claim if succeeds and depth is some(before) {
    identical(@pivot(), (old self).ray(pixel).at(before))
  }

  // In perspective, the view matrix then puts the surface within 1% of the depth that it should.
  claim if succeeds and (old self).is_sound_perspective() and depth is some(before) {
    nearest = (old self).nearest_to(@pivot())
    goal = (old self).zoom_goal(before, factor, nearest)
    if before >= nearest { 0.99 * goal <= -@seen(@pivot()).z <= 1.01 * goal }
  }

  // Zooming in never carries the eye up to a surface, or through it.
  claim if succeeds and (old self).is_sound_perspective() and depth is not none and factor >= 1.0 {
    @eye() == (old self).eye() or -@seen(@pivot()).z >= 0.99 * @clearance()
  }

  // A parallel view's scale changes by the factor, within the same limits, wherever it begins.
  claim if succeeds and old @view.lens is :parallel(before) {
    nearest = min(before, (old self).nearest_to((old self).ray(pixel).origin))
    @distance() == (old self).zoom_goal(before, factor, nearest)
  }

  claim if succeeds and old @view.lens is :parallel(before) {
    min(before, (old self).clearance()) <= @distance() <= max(before, (old self).farthest())
  }

  var next = self
  next.grab(pixel, depth)
  ray = next.ray(pixel)
  match @view.lens {
    :perspective => {
      before = depth else next.distance()
      after = @zoom_limits(ray, before).zoom(before, checked_factor(factor))
      next.view.position = checked_point(@view.position + ray.direction * (before - after))
      proof if depth is not none and @has_true_angles() {
        prove identical(next.pivot(), ray.at(before))
        zoom_stops_short(self, next, pixel, ray, before, factor)
      }
    }
    :parallel(before) => {
      after = @zoom_limits(ray, before).zoom(before, checked_factor(factor))
      sideways = @offset_of(pixel)
      next.view.position = checked_point(@view.position + sideways * (before - after))
      next.view.lens = :parallel(checked_distance(after))
      proof scale_is_chosen(self, ray.origin, before, factor)
    }
  }

  self = next
  @stop_glide()
}

// How near a zoom may come to its subject, and how far it may back away.
type ZoomLimits { nearest: F64, farthest: F64 }

// Returns the limits of a zoom or a pinch along `ray`, which starts from `distance`.
fn Camera.zoom_limits(self, ray: Ray, distance: F64) -> ZoomLimits {
  nearest = match @view.lens {
    :perspective => @margin_at(ray.at(distance))
    // This picture is drawn at any scale, so it needs no head start from inside the margin.
    :parallel(_) => min(distance, @margin_at(ray.origin))
  }

  ZoomLimits { nearest, farthest: @farthest() }
}

fn ZoomLimits.zoom(self, distance: F64, factor: Factor) -> F64 {
  zoomed(distance, factor, @nearest, @farthest)
}

// Returns the clearance, or more if rounding would swallow that on a move to `point`.
fn Camera.margin_at(self, point: Vec3<F64>) -> F64 {
  max(@clearance(), safe_gap(max(point.max_abs_component(), @view.position.max_abs_component())))
}

// Returns the distance to a surface after a zoom. Each step covers a share of what's left, which is
// why it slows. A camera that's already past a limit isn't pulled back, since that would be a jump.
fn zoomed(distance: F64, factor: Factor, nearest: F64, farthest: F64) -> F64 {
  spec is_real = 0.0 <= distance <= 1e40 and 0.0 < nearest <= 1e40 and 0.0 < farthest <= 1e40

  claim if is_real and factor >= 1.0 and distance / factor >= nearest {
    result == distance / factor
  }

  // No zoom reaches the surface, or goes the wrong way.
  claim if is_real { result >= min(distance, nearest) }
  claim if is_real {
    if factor >= 1.0 { result <= distance } else { result >= distance }
  }

  claim if is_real { result <= max(distance, farthest) }

  // Only the limit makes a zoom back out less than it's asked to. This multiplies, so that it can't
  // share a mistake with the division. The prover follows rounding only for quotients under 1e60.
  spec is_outward = is_real and distance >= 1e-30 and (factor == 0.0 or 1e-18 <= factor < 1.0)

  claim if is_outward { result >= farthest or result * factor >= 0.999999 * distance }

  if factor >= 1.0 {
    min(distance, max(distance / factor, nearest))
  } else {
    // Starting from `nearest` lets a camera get away from a surface that's too near to be drawn.
    start = if 2.0 * distance < nearest { nearest } else { distance }
    proof if is_outward { division_is_undone(start, factor) }

    // A factor may be -0.
    max(distance, min(start / factor.abs(), farthest))
  }
}
