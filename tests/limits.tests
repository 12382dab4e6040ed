// The limits that README.md lists, each with what it says an app can do.

import vectors { vec2, vec3 }
import extra/space { Bounds }

import ../camera { Camera, Settings }
import ../helpers { Viewer, drawn_at, model, screen }

test "a pinch can slide under a floor, and a recall undoes that without ending the pinch" {
  floor = Bounds { low: vec3(-10.0, 0.0, -10.0), high: vec3(10.0, 0.0, 10.0) }
  var viewer = Viewer { ..Viewer.new(), camera: Camera.new(screen, floor) }
  viewer.camera.look_from(:front)
  viewer.camera.orbit(0.0, 3.0)
  viewer.send([:press(1, vec2(400.0, 310.0), :orbit), :press(2, vec2(400.0, 290.0), :orbit)])
  before = viewer.camera.save()
  viewer.send([:move(2, vec2(400.0, 100.0))])
  expect viewer.camera.eye().y < 0.0

  viewer.camera.recall(before)
  viewer.send([:move(2, vec2(400.0, 110.0))])
  expect viewer.camera.eye().y > 0.0 and viewer.camera.save() != before
}

test "a larger scene can clip a close-up, and the least zoom out shows it again" {
  var viewer = Viewer.of_cube()
  viewer.send([:magnify(screen / 2.0, F64.infinity())])
  var camera = copy viewer.camera
  (surface, depth) = (camera.pivot(), camera.distance())
  camera.set_scene(camera.scene.expand(9.0))
  expect drawn_at(camera, surface).z < 0.0

  camera.zoom(screen / 2.0, depth, 0.99)
  expect 0.0 < drawn_at(camera, surface).z < 1.0
}

test "a zoom backs out to a huge framed box only if `farthest` allows it" {
  (farthest, share) = each((100.0, 0.5), (1e4, 1.0))
  var camera = Camera.new(screen, model, Settings { farthest })
  camera.frame(model.expand(1000.0))
  framed = camera.distance()
  camera.zoom(screen / 2.0, none, 2.0)
  camera.zoom(screen / 2.0, none, 0.5)
  expect camera.distance().is_near(framed * share, 1e-9)
}

test "a surface on the horizon becomes the pivot, unless the app calls it empty space" {
  var viewer = Viewer.of_cube()
  (far, depth) = (viewer.camera.clip().far, 1e15)
  viewer.controls.handle(edit viewer.camera, :press(0, screen / 2.0, :orbit), _ => {
    if depth <= far { depth } else { none }
  })

  expect viewer.camera.pivot() == vec3(0.0, 0.0, 0.0)

  viewer.controls.handle(edit viewer.camera, :press(0, screen / 2.0, :orbit), _ => depth)
  expect viewer.camera.distance().is_near(depth, 1.0)
}
