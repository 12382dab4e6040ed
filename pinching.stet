// Keeps one point between two fingers. They report one at a time, so even a slide zooms out and
// back in. Each move therefore places the camera from where the pinch began, and not from the last.

part of camera

// What a pinch remembers. A spread is the distance between the fingers, in pixels.
internal type Pinch {
  // The view that it began in, and the point that it holds.
  start: View,
  pixel: Pixel,
  depth: F64,
  pub readonly first_spread: F64,

  // How its last move left things. `advance` is how far a perspective eye has zoomed forward.
  spread: F64,
  advance: F64,
  view: View,
  viewport: Viewport,
}

// Returns a pinch that holds the point which was just grabbed, with this `pixel` and `depth`.
internal fn Camera.pinch_at(self, pixel: Vec2<F64>, depth: F64?, spread: F64) -> Pinch
    fails Problem {
  Pinch {
    start: @view,
    pixel: checked_pixel(pixel),
    depth: depth else @distance(),
    first_spread: spread,
    spread,
    advance: 0.0,
    view: @view,
    viewport: @viewport,
  }
}

// Whether nothing else has moved the picture or the pivot since the pinch's last move.
internal fn Camera.is_held_by(self, pinch: Pinch) -> Bool {
  @view == pinch.view and @viewport == pinch.viewport
}

// Draws the held point at `middle`, at the size that `spread` gives it. `surface` is the depth of
// whatever may slow a perspective zoom.
internal fn Camera.follow_pinch(
  edit self,
  edit pinch: Pinch,
  middle: Vec2<F64>,
  spread: F64,
  surface: F64?,
) fails Problem {
  first = Camera { ..self, view: pinch.start }
  (ray, before) = (first.ray(pinch.pixel), first.distance())
  factor = checked_factor(spread / pinch.first_spread)

  // These go across the picture to the held point, from where the camera began and where it ends.
  from = first.offset_of(pinch.pixel) * before
  sideways = @offset_of(middle)
  match @view.lens {
    :perspective => {
      nearest = first.margin_at(ray.at(pinch.depth))
      var advance = pinch.depth - zoomed(pinch.depth, factor, nearest, @farthest())
      if surface is some(depth) {
        // The eye may pass this surface far to the side of the held point, where rounding is
        // coarser.
        margin = max(nearest, first.margin_at(pinch.start.position + from - sideways * before))
        allowed = pinch.advance_toward(checked_depth(depth), spread, margin, @farthest())
        advance = min(advance, allowed)
      }

      // A zoom that was slowed only catches up while the fingers open.
      if spread <= pinch.spread { advance = min(advance, pinch.advance) }
      step = from - sideways * (before - advance) - @axes().z * advance
      @view.position = checked_point(pinch.start.position + step)
      pinch.advance = advance
    }
    :parallel(_) => {
      nearest = min(before, first.margin_at(ray.origin))
      after = checked_distance(zoomed(before, factor, nearest, @farthest()))
      @view.position = checked_point(pinch.start.position + (from - sideways * after))
      @view.lens = :parallel(after)
    }
  }

  pinch.spread = spread
  pinch.view = @view
  @stop_glide()
}

// Returns the advance that a surface allows, if it's now `depth` in front of the eye. That's the
// greater of two zooms toward it: this move's, and the whole pinch's.
fn Pinch.advance_toward(self, depth: Depth, spread: F64, nearest: F64, farthest: F64) -> F64
    fails Problem {
  first_depth = depth + @advance
  after_move = zoomed(depth, checked_factor(spread / @spread), nearest, farthest)
  after_pinch = zoomed(first_depth, checked_factor(spread / @first_spread), nearest, farthest)
  first_depth - min(after_move, after_pinch)
}
