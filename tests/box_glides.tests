// Glides to a box. Each starts from the cube framed from the front.

import orbit { Projection, Side, Style }
import vectors { vec2, vec3 }
import extra/space { Bounds }

import ../helpers { Viewer, is_near, model, shows }

const detail: Bounds<F64> = Bounds { low: vec3(0.4, 0.4, 0.8), high: vec3(0.6, 0.6, 1.0) }

test "a glide to the back eases around the right, however the ticks are cut" {
  var viewer = Viewer.of_cube()
  viewer.glide(:box(viewer.camera.scene, :back))
  var in_one_tick = copy viewer
  in_one_tick.send([:tick(500ms)])

  viewer.send(List.filled(25, :tick(10ms)))
  expect viewer.has_eye_at(1.7359, 0.0, 3.2476)
  viewer.send(List.filled(25, :tick(10ms)))
  expect viewer.has_eye_at(3.6825, 0.0, 0.0) and viewer.camera == in_one_tick.camera
  viewer.send([:tick(5s)])
  expect viewer.has_eye_at(0.0, 0.0, -3.6825) and not viewer.camera.is_gliding()
}

test "a glide to a detail keeps it in the picture" {
  var viewer = Viewer.of_cube()
  viewer.glide(:box(detail, none))
  for ticks in 1..=100 {
    viewer.send([:tick(10ms)])
    expect shows(viewer.camera, detail)
    if ticks == 50 {
      expect viewer.camera.distance().is_near(1.1645, 5e-5)
      expect is_near(viewer.camera.pivot(), vec3(0.3799, 0.3799, 0.6838), 5e-5)
      expect viewer.has_eye_at(0.3799, 0.3799, 1.8483)
    }
  }

  expect viewer.has_eye_at(0.5, 0.5, 1.2682)
}

test "a box outside the scene isn't clipped on the way to it, or from it" {
  var viewer = Viewer.of_cube()
  viewer.camera.set_projection(each(Projection.all))
  pole = Bounds { low: vec3(-0.1, -0.1, -50.0), high: vec3(0.1, 0.1, 2.0) }
  for box in [pole, viewer.camera.scene] {
    viewer.glide(:box(box, none))
    for _ in 0..9 {
      viewer.send([:tick(100ms)])
      expect shows(viewer.camera, pole)
    }

    viewer.send([:tick(100ms)])
  }
}

test "a glide ends on the framing for the viewport that it arrives in" {
  var viewer = Viewer.halfway_to_back()
  viewer.camera.resize(vec2(300.0, 600.0))
  expect viewer.camera.is_gliding() and viewer.has_eye_at(3.6825, 0.0, 0.0)
  viewer.send([:tick(500ms)])
  expect viewer.has_eye_at(0.0, 0.0, -6.3649) and shows(viewer.camera, viewer.camera.scene)
}

test "a glide ends as the jump would in the scene that it arrives in" {
  var viewer = Viewer.of_cube()
  viewer.camera.set_style(each(Style.all))
  viewer.camera.set_projection(each(Projection.all))
  viewer.camera.orbit(17.3, 101.9)
  side: Side? = each(none, some(each(Side.all)))

  // This scene's clearance is larger than the detail, so it decides the framing.
  scene = model.expand(1e4)
  var jumped = copy viewer.camera
  jumped.set_scene(scene)
  if side is some(chosen) { jumped.look_from(chosen) }
  jumped.frame(detail)

  viewer.glide(:box(detail, side))
  viewer.send([:tick(300ms)])
  viewer.camera.set_scene(scene)
  viewer.send([:tick(300ms), :tick(400ms)])
  expect viewer.camera == jumped
}

test "a glide is refused if its jump would be" {
  var viewer = Viewer.of_cube()
  expect viewer.glide(:box(Bounds.empty(), each(none, :top)), each(0s, 1s)) fails :bad_box
  viewer.camera.set_pivot(vec3(1e30, 0.0, 0.0))
  expect viewer.camera.look_from(:back) fails :out_of_range
  expect viewer.glide(:box(detail, :back)) fails :out_of_range
}
