// The limits that README.md lists, each with what it says an app can do. The jump of a slowed
// pinch is tested with the other pinches.

import json
import orbit { Camera, Event, Settings, Style, View }
import vectors { vec2, vec3 }
import extra/space { Bounds }

import ../helpers { Viewer, center, drawn_at, model, screen, shows }

const floor = Bounds { low: vec3(-10.0, 0.0, -10.0), high: vec3(10.0, 0.0, 10.0) }

test "a pinch can slide under a floor, and a recall undoes that without ending the pinch" {
  var viewer = Viewer.of(Camera.new(screen, floor))
  viewer.camera.look_from(:front)
  viewer.camera.orbit(0.0, 3.0)
  viewer.send([:press(1, vec2(400.0, 310.0), :orbit), :press(2, vec2(400.0, 290.0), :orbit)])
  before = viewer.camera.save()
  viewer.send([:move(2, vec2(400.0, 100.0))])
  expect viewer.camera.eye().y < 0.0

  viewer.camera.recall(before)
  viewer.send([:move(2, vec2(400.0, 110.0))])
  expect viewer.camera.eye().y > 0.0 and viewer.camera.save() != before
}

test "a larger scene can clip a close-up, and the least zoom out shows it again" {
  var viewer = Viewer.of_cube()
  viewer.send([:magnify(center, F64.infinity())])
  var camera = copy viewer.camera
  (surface, depth) = (camera.pivot(), camera.distance())
  camera.set_scene(camera.scene.expand(9.0))
  expect drawn_at(camera, surface).z < 0.0

  camera.zoom(center, depth, 0.99)
  expect 0.0 < drawn_at(camera, surface).z < 1.0
}

test "a zoom backs out to a huge framed box only if `farthest` allows it" {
  (farthest, share) = each((100.0, 0.5), (1e4, 1.0))
  var camera = Camera.new(screen, model, Settings { farthest })
  camera.frame(model.expand(1000.0))
  framed = camera.distance()
  camera.zoom(center, none, 2.0)
  camera.zoom(center, none, 0.5)
  expect camera.distance().is_near(framed * share, 1e-9)
}

test "a surface on the horizon becomes the pivot, unless the app calls it empty space" {
  var viewer = Viewer.of_cube()
  (far, depth) = (viewer.camera.clip().far, 1e15)
  viewer.send_over(if depth <= far { depth } else { none }, :press(0, center, :orbit))
  expect viewer.camera.pivot() == vec3(0.0, 0.0, 0.0)

  viewer.send_over(depth, :press(0, center, :orbit))
  expect viewer.camera.distance().is_near(depth, 1.0)
}

test "a zoom out passes through a wall, and no zoom gets back in, but a recall does" {
  var viewer = Viewer.in_room()
  inside = viewer.camera.save()
  viewer.send([:wheel(center, -1.0)])
  expect viewer.has_eye_at(0.0, 1.5, 5.8)
  viewer.send([:wheel(center, 1.0)])
  expect viewer.has_eye_at(0.0, 1.5, 5.7)
  viewer.send(List.filled(200, :wheel(center, 1.0)))
  expect viewer.has_eye_at(0.0, 1.5, 5.2015)

  viewer.camera.recall(inside)
  expect viewer.has_eye_at(0.0, 1.5, 4.0)
}

test "a switch to perspective can put the eye inside a tower, unless its roof is the pivot" {
  tower = Bounds { low: vec3(-5.0, -50.0, -5.0), high: vec3(5.0, 50.0, 5.0) }
  var viewer = Viewer.of(Camera.new(screen, tower))
  viewer.camera.set_projection(:parallel)
  viewer.camera.look_from(:top)
  viewer.camera.frame(tower)
  var on_roof = copy viewer

  viewer.camera.set_projection(:perspective)
  expect viewer.has_eye_at(0.0, 13.4123, 0.0)
  viewer.camera.frame(tower)
  expect viewer.has_eye_at(0.0, 63.4123, 0.0)

  on_roof.send([:press(0, center, :orbit)])
  on_roof.camera.set_projection(:perspective)
  expect on_roof.has_eye_at(0.0, 63.4123, 0.0)
}

fn turn_around(edit viewer: Viewer) {
  for _ in 0..8 { viewer.camera.look(center, vec2(700.0, 300.0)) }
}

test "a glide between two views from one spot leaves that spot" {
  var viewer = Viewer.in_room()
  saved = viewer.camera.save()
  turn_around(edit viewer)
  viewer.glide(:view(saved))
  viewer.send([:tick(500ms)])
  expect viewer.has_eye_at(-9.0, 1.5, 4.0) and viewer.faces(1.0, 0.0, 0.0)
  viewer.send([:tick(500ms)])
  expect viewer.has_eye_at(0.0, 1.5, 4.0)
}

test "a glide that turns may crop the model on the way, unless the fill is smaller" {
  var viewer = Viewer.of_cube()
  cube = viewer.camera.scene
  (settings, is_cropped) = each((Settings {}, true), (Settings { fill: 0.7 }, false))
  viewer.camera = Camera.new(screen, cube, settings)
  viewer.glide(:box(cube, :front), 0s)
  viewer.glide(:box(cube, :right))
  viewer.send([:tick(500ms)])
  expect shows(viewer.camera, cube) != is_cropped
  viewer.send([:tick(500ms)])
  expect shows(viewer.camera, cube)
}

test "a standard view faces away from a pivot that's behind the camera, until it's framed" {
  var viewer = Viewer.of_cube()
  turn_around(edit viewer)
  viewer.camera.look_from(:right)
  expect viewer.has_eye_at(-3.6825, 0.0, 0.0) and viewer.faces(-1.0, 0.0, 0.0)
  viewer.camera.frame(viewer.camera.scene)
  expect viewer.has_eye_at(3.6825, 0.0, 0.0)
}

test "far to the side, a slip can turn much farther than the pointer did" {
  var viewer = Viewer.of_cube()
  viewer.camera = Camera.new(screen, viewer.camera.scene, Settings { field_of_view: 170.0 })
  viewer.glide(:box(viewer.camera.scene, :front), 0s)
  viewer.camera.look(vec2(0.0, 295.0), vec2(0.0, 305.0))
  expect viewer.faces(0.0, 0.3677, -0.93)
}

// Returns a view's JSON from a store that keeps only so many significant digits.
fn stored_orbit(style: Style, digits: Int) -> Text {
  var camera = Viewer.of_cube().camera, stored = "", word = ""
  camera.set_style(style)
  camera.orbit(30.0, 40.0)
  for char in json.encode(camera.save()).chars {
    if char is not ',' | ':' | '[' | ']' | '}' {
      word.push_char(char)
      continue
    }

    if word.to_float() is some(number) and number != 0.0 {
      exponent = number.abs().log10().floor().to_int() else panic("the number is finite")
      word = number.to_fixed(digits - 1 - exponent)
    }

    stored.add("{word}{char}")
    word.clear()
  }

  stored
}

test "a free view loads at 15 digits but not at 7, where a turntable's still does" {
  var viewer = Viewer.of_cube()
  viewer.camera.recall(json.decode<View>(stored_orbit(:free, 15)))
  expect viewer.has_eye_at(-1.6926, 2.2567, 2.367)
  expect json.decode<View>(stored_orbit(:free, 7)) fails json.Error { .. }
  viewer.camera.recall(json.decode<View>(stored_orbit(:turntable, 7)))
  expect viewer.has_eye_at(-1.4105, 2.367, 2.443)
}

test "flight takes about 7 s to get through a wall, or 3 s with a longer stride" {
  (settings, seconds) = each((Settings {}, 7), (Settings { shortest_stride: 0.1 }, 3))
  room = Viewer.in_room()
  var viewer = Viewer { ..room, camera: Camera.new(screen, room.camera.scene, settings) }
  viewer.camera.recall(room.camera.save())
  viewer.send([:key_down(:forward)])
  viewer.send(List.filled(50 * (seconds - 1), :tick(20ms)))
  expect viewer.camera.eye().z > -5.2
  viewer.send(List.filled(50, :tick(20ms)))
  expect viewer.camera.eye().z < -5.2
}

test "inside a solid, flight and the wheel crawl, unless the app skips a depth of 0" {
  var viewer = Viewer.of_cube()
  viewer.camera.set_pivot(vec3(0.0, 0.0, -1.0))
  viewer.camera.zoom(center, none, viewer.camera.distance())
  expect viewer.has_eye_at(0.0, 0.0, 0.0)

  viewer.send([:move(0, center), :key_down(:backward)])
  (event, crawl, stride) =
    each((Event.tick(500ms), 0.0173, 0.5), (Event.wheel(center, -1.0), 0.0004, 0.2))

  var skipping = copy viewer
  viewer.send([event])
  expect viewer.has_eye_at(0.0, 0.0, crawl)
  skipping.send_over(none, event)
  expect skipping.has_eye_at(0.0, 0.0, stride)
}

test "at a zoom's limit, the near plane cuts a floor seen at 10 degrees, until it backs out" {
  var viewer = Viewer.of(Camera.new(screen, floor))
  viewer.camera.look_from(:front)
  viewer.camera.orbit(0.0, 10.0)
  viewer.send([:magnify(center, F64.infinity())])
  bottom = vec2(400.0, 600.0)
  expect drawn_at(viewer.camera, viewer.surface_at(center)).z > 0.0
  expect drawn_at(viewer.camera, viewer.surface_at(bottom)).z < 0.0

  viewer.send([:magnify(center, 0.5)])
  expect drawn_at(viewer.camera, viewer.surface_at(bottom)).z > 0.0
}
