// Rules that take several calls to state, or a particular closure. These functions are only here
// for their claims, and nothing outside this file calls them.

import vectors { Vec2 }

import ./camera { Camera, Goal, View }
import ./controls { Controls, Drag }
import ./inputs { Extent, Viewport }

// A press is how a user chooses a pivot. It never shifts the picture, whatever is under it.
pub fn press_anywhere(
  edit controls: Controls,
  edit camera: Camera,
  pointer: Int,
  pixel: Vec2<F64>,
  drag: Drag,
  depth: F64?,
) {
  claim camera.has_picture_of(old camera)

  controls.handle(edit camera, :press(pointer, pixel, drag), _ => depth)
}

// Flying over empty space never moves the pivot, whichever keys and pointers are held.
pub fn fly_over_empty_space(edit controls: Controls, edit camera: Camera, elapsed: Duration) {
  require not camera.is_gliding()

  claim identical(camera.pivot(), (old camera).pivot())

  controls.handle(edit camera, :tick(elapsed), _ => none)
}

// From its press to its release, a look never moves a perspective eye, wherever the pointer goes.
pub fn look_around(
  edit controls: Controls,
  edit camera: Camera,
  pointer: Int,
  start: Vec2<F64>,
  path: [Vec2<F64>],
  depth: F64?,
) {
  proved require controls.has_no_pointers()
  require camera.projection() == :perspective

  claim identical(camera.eye(), (old camera).eye())

  controls.handle(edit camera, :press(pointer, start, :look), _ => depth)
  for pixel in path {
    invariant controls.is_looking() and camera.projection() == :perspective
    invariant identical(camera.eye(), (old camera).eye())

    controls.handle(edit camera, :move(pointer, pixel), _ => depth)
  }

  controls.handle(edit camera, :release(pointer), _ => depth)
}

// Looking around over empty space never moves the pivot, from the press to the release.
pub fn look_over_empty_space(
  edit controls: Controls,
  edit camera: Camera,
  pointer: Int,
  start: Vec2<F64>,
  path: [Vec2<F64>],
) {
  proved require controls.has_no_pointers()

  claim identical(camera.pivot(), (old camera).pivot())

  controls.handle(edit camera, :press(pointer, start, :look), _ => none)
  for pixel in path {
    invariant controls.is_looking() and identical(camera.pivot(), (old camera).pivot())

    controls.handle(edit camera, :move(pointer, pixel), _ => none)
  }

  controls.handle(edit camera, :release(pointer), _ => none)
}

// Switching to parallel and straight back leaves the picture as it was, wherever the pivot is.
pub fn switch_to_parallel_and_back(edit camera: Camera) {
  require camera.projection() == :perspective

  claim camera.has_picture_of(old camera)

  camera.set_projection(:parallel)
  camera.set_projection(:perspective)
}

// The tick that reaches or passes a glide's duration arrives, and no earlier one does.
// `glide_and_jump` builds on this claim.
pub fn tick_of_glide(edit controls: Controls, edit camera: Camera, elapsed: Duration, depth: F64?) {
  require camera.is_gliding()

  claim camera.has_settings_of(old camera)
  claim if succeeds { camera.has_advanced(old camera, elapsed) }

  controls.handle(edit camera, :tick(elapsed), _ => depth)
}

// What an app sends for one frame.
pub data Update { viewport: Viewport, scene: Extent, elapsed: Duration }

// A glide that isn't stopped ends as the jump would, whatever the ticks, resizes and new scenes.
// Between turntables, it's a turntable after every tick, with a tilt that's between theirs.
pub fn glide_and_jump(
  edit controls: Controls,
  edit glider: Camera,
  edit jumper: Camera,
  goal: Goal,
  duration: Duration,
  updates: [Update],
  depth: F64?,
) {
  proved require identical(glider, jumper)

  spec start = old glider

  claim if succeeds and not glider.is_gliding() { identical(glider, jumper) }
  claim if succeeds { glider.is_upright_for(start.save(), goal) }

  controls.glide(edit glider, goal, duration)
  spec var time_left = duration
  for update in updates {
    invariant glider.is_on_way(start.save(), goal, time_left)
      or glider.has_arrived(start.save(), goal)
    invariant glider.has_settings_of(start) and glider.is_upright_for(start.save(), goal)

    if not glider.is_gliding() { break }
    glider.resize(update.viewport)
    glider.set_scene(update.scene)
    prove glider.is_on_way(start.save(), goal, time_left)
    tick_of_glide(edit controls, edit glider, update.elapsed, depth)
    spec time_left = time_left - update.elapsed
  }

  // The jump is made from a still camera, in the viewport and scene of the arrival.
  jumper.stop_glide()
  jumper.resize(glider.viewport)
  jumper.set_scene(glider.scene)
  match goal {
    :view(view) => jumper.recall(view)
    :box(box, side) => {
      if side is some(chosen) { jumper.look_from(chosen) }
      jumper.frame(box)
    }
  }
}
