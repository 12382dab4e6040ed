// Rules that take several calls to state, or a particular closure. Nothing calls these functions.

import vectors { Vec2 }

import ./camera { Camera }
import ./controls { Controls, Drag }

// A press is how a user chooses a pivot. It never shifts the picture, whatever is under it.
pub fn press_anywhere(
  edit controls: Controls,
  edit camera: Camera,
  pointer: Int,
  pixel: Vec2<F64>,
  drag: Drag,
  depth: F64?,
) {
  claim camera.has_picture_of(old camera)

  controls.handle(edit camera, :press(pointer, pixel, drag), _ => depth)
}

// Flying over empty space never moves the pivot, whichever keys and pointers are held.
pub fn fly_over_empty_space(edit controls: Controls, edit camera: Camera, elapsed: Duration) {
  require not camera.is_gliding()

  claim identical(camera.pivot(), (old camera).pivot())

  controls.handle(edit camera, :tick(elapsed), _ => none)
}

// Switching to parallel and straight back leaves the picture as it was, wherever the pivot is.
pub fn switch_to_parallel_and_back(edit camera: Camera) {
  require camera.projection() == :perspective

  claim camera.has_picture_of(old camera)

  camera.set_projection(:parallel)
  camera.set_projection(:perspective)
}
