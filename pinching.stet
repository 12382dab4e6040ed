// Keeps one point between two fingers. They report one at a time, so even a slide zooms out and
// back in. Each move therefore places the camera from where the pinch began, and not from the last.
// A spread is the distance between the fingers, in pixels.

part of camera

internal type Pinch {
  hold: Hold,

  // How its last move left things. `advance` is how far a perspective eye has zoomed forward.
  spread: F64,
  advance: F64,
  stamp: Stamp,
}

// How a pinch began: in this view, on the point at this pixel and depth. It never changes.
type Hold { view: View, pixel: Pixel, depth: F64, spread: F64 }

// Two of these are only ever compared, to tell whether the picture or the pivot has moved.
type Stamp = (View, Viewport)

// Returns a pinch that holds the point which was just grabbed, with this `pixel` and `depth`.
internal fn Camera.pinch_at(self, pixel: Vec2<F64>, depth: F64?, spread: F64) -> Pinch
    fails Problem {
  hold = Hold { view: @view, pixel: checked_pixel(pixel), depth: depth else @distance(), spread }
  Pinch { hold, spread, advance: 0.0, stamp: @stamp() }
}

internal fn Pinch.first_spread(self) -> F64 { @hold.spread }

// Whether nothing else has moved the picture or the pivot since the pinch's last move.
internal fn Camera.is_held_by(self, pinch: Pinch) -> Bool { @stamp() == pinch.stamp }

fn Camera.stamp(self) -> Stamp { (@view, @viewport) }

// Draws the held point at `middle`, at the size that `spread` gives it. `surface` is the depth of
// whatever may slow a perspective zoom.
internal fn Camera.follow_pinch(
  edit self,
  edit pinch: Pinch,
  middle: Vec2<F64>,
  spread: F64,
  surface: F64?,
) fails Problem {
  match @view.lens {
    :perspective => @follow_in_perspective(edit pinch, middle, spread, surface)
    :parallel(_) => @follow_in_parallel(pinch.hold, middle, spread)
  }

  pinch.spread = spread
  pinch.stamp = @stamp()
  @stop_glide()
}

// If the fingers have closed, this puts the camera where it would be at their first spread.
internal fn Camera.undo_zoom_out(edit self, edit pinch: Pinch, middle: Vec2<F64>) fails Problem {
  if pinch.spread < pinch.hold.spread { @follow_pinch(edit pinch, middle, pinch.hold.spread, none) }
  @stop_glide()
}

fn Camera.follow_in_perspective(
  edit self,
  edit pinch: Pinch,
  middle: Vec2<F64>,
  spread: F64,
  surface: F64?,
) fails Problem {
  hold = pinch.hold
  first = @at_start_of(hold)
  first_distance = first.distance()

  // These go across the picture to the held point, from where the camera began and where it ends.
  first_offset = first.offset_of(hold.pixel) * first_distance
  sideways = @offset_of(middle)

  var limits = first.zoom_limits(first.ray(hold.pixel), hold.depth)
  var advance = hold.depth - limits.zoom(hold.depth, hold.factor_at(spread))
  if surface is some(depth) {
    // The eye may pass this surface far to the side of the held point, where rounding is coarser.
    panned = hold.view.position + first_offset - sideways * first_distance
    limits.nearest = max(limits.nearest, first.margin_at(panned))
    advance = min(advance, pinch.advance_toward(checked_depth(depth), spread, limits))
  }

  // A zoom that was slowed only catches up while the fingers open.
  if spread <= pinch.spread { advance = min(advance, pinch.advance) }
  step = first_offset - sideways * (first_distance - advance) - @axes().z * advance
  @view.position = checked_point(hold.view.position + step)
  pinch.advance = advance
}

fn Camera.follow_in_parallel(edit self, hold: Hold, middle: Vec2<F64>, spread: F64) fails Problem {
  first = @at_start_of(hold)
  first_distance = first.distance()
  limits = first.zoom_limits(first.ray(hold.pixel), first_distance)
  distance = checked_distance(limits.zoom(first_distance, hold.factor_at(spread)))
  step = first.offset_of(hold.pixel) * first_distance - @offset_of(middle) * distance
  @view.position = checked_point(hold.view.position + step)
  @view.lens = :parallel(distance)
}

// A Hold can't keep this camera's ray, distance or limits, since a new scene may change them.
fn Camera.at_start_of(self, hold: Hold) -> Camera { Camera { ..self, view: hold.view } }

// Returns the factor of the whole pinch, once the fingers are `spread` apart.
fn Hold.factor_at(self, spread: F64) -> Factor fails Problem { checked_factor(spread / @spread) }

// Returns the advance that a surface allows, if it's now `depth` in front of the eye. That's the
// greater of two zooms toward it: this move's, and the whole pinch's.
fn Pinch.advance_toward(self, depth: Depth, spread: F64, limits: ZoomLimits) -> F64 fails Problem {
  first_depth = depth + @advance
  after_move = limits.zoom(depth, checked_factor(spread / @spread))
  after_pinch = limits.zoom(first_depth, @hold.factor_at(spread))
  first_depth - min(after_move, after_pinch)
}
