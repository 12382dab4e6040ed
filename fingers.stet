// Turns the moves of two fingers into a pinch: when one begins, and what it asks about depth.
// pinching.stet works out where that puts the camera.

part of controls

// Where two fingers are. `span` goes from the one that's still to the one that moves.
type Fingers { middle: Vec2<F64>, span: Vec2<F64>, spread: F64 }

fn Fingers.new(still: Pixel, moving: Pixel) -> Fingers {
  span = moving - still
  Fingers { middle: (still + moving) / 2.0, span, spread: span.length() }
}

fn Fingers.are_on_same_pixel(self) -> Bool { @spread < 1.0 }

// Follows one finger of a pinch, while the other is `still`.
fn Controls.move_finger(
  edit self,
  edit camera: Camera,
  still: Pixel,
  from: Pixel,
  to: Pixel,
  depth_at: fn(Probe) -> F64?,
) {
  (before, after) = (Fingers.new(still, from), Fingers.new(still, to))
  if before.are_on_same_pixel() or after.are_on_same_pixel() {
    // They have no spread or direction to compare, so they only pan.
    camera.grab(before.middle, depth_under(camera, before.middle, depth_at))
    camera.pan((to - from) / 2.0)
    @pinch = none
  } else if edit @pinch is some(pinch) and camera.is_held_by(pinch) {
    continue_pinch(edit camera, edit pinch, before, after, depth_at)
  } else {
    @pinch = begin_pinch(edit camera, before, after, depth_at)
  }
}

// Takes hold of what's under the fingers' middle, and makes the first move.
fn begin_pinch(
  edit camera: Camera,
  before: Fingers,
  after: Fingers,
  depth_at: fn(Probe) -> F64?,
) -> Pinch {
  depth = depth_under(camera, before.middle, depth_at)
  camera.grab(before.middle, depth)
  var pinch = camera.pinch_at(before.middle, depth, before.spread)
  twist_and_follow(edit camera, edit pinch, before, after, none)
  pinch
}

// Makes a later move. A surface only slows a perspective zoom beyond the first spread, so no other
// move asks for one.
fn continue_pinch(
  edit camera: Camera,
  edit pinch: Pinch,
  before: Fingers,
  after: Fingers,
  depth_at: fn(Probe) -> F64?,
) {
  var surface: F64? = none
  if after.spread > pinch.first_spread() and camera.projection() is :perspective {
    // A wall that the pinch backed through would hide the surfaces that are really in its way.
    camera.undo_zoom_out(edit pinch, before.middle)
    surface = depth_under(camera, before.middle, depth_at)
  }

  twist_and_follow(edit camera, edit pinch, before, after, surface)
}

fn twist_and_follow(
  edit camera: Camera,
  edit pinch: Pinch,
  before: Fingers,
  after: Fingers,
  surface: F64?,
) {
  camera.twist(before.middle, space.signed_angle_between(before.span, after.span).to_degrees())
  camera.follow_pinch(edit pinch, after.middle, after.spread, surface)
}
