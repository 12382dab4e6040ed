// Rules that take several calls to state, or a particular closure. Nothing calls these functions.

import ./camera { Camera }
import ./controls { Controls }

// Flying over empty space never moves the pivot, whichever keys and pointers are held.
pub fn fly_over_empty_space(edit controls: Controls, edit camera: Camera, elapsed: Duration) {
  claim identical(camera.pivot(), (old camera).pivot())

  controls.handle(edit camera, :tick(elapsed), _ => none)
}
