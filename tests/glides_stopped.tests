// What stops a glide, and what leaves it running.

import json
import orbit { Event, Key, View }
import vectors { vec2, vec3 }
import extra/space { Bounds }

import ../helpers { Viewer, center, model, screen }

test "a press stops a glide without shifting the picture" {
  var viewer = Viewer.of_cube()
  viewer.glide(:box(viewer.camera.scene, :back))
  viewer.send([:tick(250ms), :move(0, center), :tick(250ms)])
  before = viewer.camera
  viewer.send([:press(0, center, each(:orbit, :look))])
  expect viewer.camera.view_matrix() == before.view_matrix()
  expect viewer.camera.projection_matrix() == before.projection_matrix()
  expect not viewer.camera.is_gliding()
  viewer.send([:tick(250ms), :tick(5s)])
  expect viewer.has_eye_at(3.6825, 0.0, 0.0)
}

test "a second finger stops a glide that other controls began" {
  var viewer = Viewer.of_cube()
  viewer.send([:press(1, center, :orbit)])
  viewer.camera = Viewer.halfway_to_back().camera
  viewer.send([:press(2, center, :orbit)])
  expect not viewer.camera.is_gliding()
}

test "a recall stops a glide" {
  var viewer = Viewer.halfway_to_back()
  home = Viewer.of_cube().camera
  viewer.camera.recall(home.save())
  viewer.send([:tick(250ms), :tick(5s)])
  expect viewer.camera == home
}

test "a look stops a glide, unless it's refused" {
  var viewer = Viewer.halfway_to_back()
  expect viewer.camera.look(center, vec2(F64.nan(), 300.0)) fails :bad_pixel
  expect viewer.camera.is_gliding()

  viewer.camera.look(center, vec2(700.0, 300.0))
  expect viewer.has_eye_at(3.6825, 0.0, 0.0) and viewer.faces(-0.9239, 0.0, 0.3827)
  stopped = viewer.camera
  viewer.send([:tick(250ms), :tick(5s)])
  expect viewer.camera == stopped and not stopped.is_gliding()
}

test "an event that stops a glide acts as it would on a still camera" {
  var viewer = Viewer.halfway_to_back(), still = Viewer.of_cube()
  still.camera.recall(viewer.camera.save())
  pixel = each(center, vec2(5.0, 5.0))
  first = each(
    Event.press(0, pixel, :pan),
    :wheel(pixel, each(0.0, 2.0)),
    :magnify(pixel, 1.5),
    :key_down(each(Key.all)),
  )

  for event in [first, :move(0, vec2(90.0, 70.0)), :tick(100ms)] {
    viewer.send([event])
    still.send([event])
    expect viewer.camera == still.camera and not viewer.camera.is_gliding()
  }
}

test "a call that can change the view stops a glide, even if it changes nothing" {
  var camera = Viewer.halfway_to_back().camera
  match each(0..13) {
    0 => camera.set_pivot(camera.pivot())
    1 => camera.grab(center, none)
    2 => camera.orbit(0.0, 0.0)
    3 => camera.twist(center, 0.0)
    4 => camera.pan(vec2(0.0, 0.0))
    5 => camera.zoom(center, none, 1.0)
    6 => camera.fly(vec3(0.0, 0.0, 0.0))
    7 => camera.frame(camera.scene)
    8 => camera.look_from(:right)
    9 => camera.set_style(:turntable)
    10 => camera.set_projection(:perspective)
    11 => camera.look(center, center)
    else => camera.recall(camera.save())
  }

  expect not camera.is_gliding() and camera.eye().x.is_near(3.6825, 5e-5)
}

test "a stopped glide keeps the style and projection that it had on the way" {
  var viewer = Viewer.of_cube(), goal = Viewer.of_cube().camera
  goal.set_style(:free)
  viewer.camera.set_projection(:parallel)
  viewer.glide(:view(goal.save()))
  viewer.send([:tick(500ms)])
  eye = viewer.camera.eye()
  viewer.send([:press(0, center, :look), :move(0, screen), :tick(5s)])
  expect viewer.camera.style() == :free and viewer.camera.projection() == :perspective
  expect viewer.camera.eye() == eye
}

test "hovering, releases, a cancel, a resize and a new scene leave a glide running" {
  var viewer = Viewer.halfway_to_back()
  before = viewer.camera
  viewer.send([:move(0, center), :release(0), :key_up(:forward), :cancel])
  viewer.camera.resize(screen)
  viewer.camera.set_scene(before.scene)
  expect viewer.camera == before and viewer.camera.is_gliding()
}

test "anything refused leaves a glide running" {
  var viewer = Viewer.halfway_to_back()
  home = Viewer.of_cube().camera
  expect viewer.glide(:box(Bounds.empty(), none)) fails :bad_box
  expect viewer.glide(:view(home.save()), 0s - 1s) fails :bad_time
  expect viewer.send([:wheel(center, F64.nan())]) fails :bad_factor
  expect viewer.send([:magnify(center, -1.0)]) fails :bad_factor
  expect viewer.send([:tick(0s - 1s)]) fails :bad_time
  expect viewer.camera.orbit(F64.nan(), 0.0) fails :bad_angle
  viewer.send([:tick(499ms)])
  expect viewer.camera.is_gliding()
  viewer.send([:tick(1ms)])
  expect viewer.has_eye_at(0.0, 0.0, -3.6825) and not viewer.camera.is_gliding()

  viewer.send([:key_down(:forward)])
  viewer.glide(:view(home.save()), 0s)
  expect viewer.camera == home
  viewer.send([:tick(1s)])
  expect viewer.camera == home
}

test "a glide that's refused lets go of nothing" {
  var viewer = Viewer.of_cube()
  viewer.send([:press(0, center, :orbit), :key_down(:forward)])
  before = viewer
  expect viewer.glide(:box(model, none), 0s - 1s) fails :bad_time
  expect viewer == before
}

test "a new glide starts from where the old one had got to" {
  var viewer = Viewer.halfway_to_back()
  viewer.glide(:box(viewer.camera.scene, :front), 2s)
  expect viewer.has_eye_at(3.6825, 0.0, 0.0)
  viewer.send([:tick(1s)])
  expect viewer.has_eye_at(2.6039, 0.0, 2.6039)
  viewer.send([:tick(1s)])
  expect viewer.camera == Viewer.of_cube().camera
}

test "a view that's saved on the way is a still one" {
  var viewer = Viewer.halfway_to_back()
  saved = viewer.camera.save()
  viewer.send([:tick(100ms)])
  expect viewer.camera.is_gliding() and viewer.camera.save() != saved
  viewer.camera.recall(json.decode<View>(json.encode(saved)))
  viewer.send([:tick(100ms)])
  expect viewer.camera.save() == saved and not viewer.camera.is_gliding()
}
