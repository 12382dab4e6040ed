// Looking around with a pointer.

import orbit { Camera, Projection, Settings, Style }
import vectors { vec2, vec3 }

import ../helpers { Viewer, center, corners_of, drawn_at, is_near, screen }

const origin = vec3(0.0, 0.0, 0.0)

// A drag that begins over empty space.
const start = vec2(100.0, 100.0)
const end = vec2(600.0, 450.0)

fn has_right(viewer: Viewer, x: F64, y: F64, z: F64) -> Bool {
  (viewer.camera.axes().x - vec3(x, y, z)).max_abs_component() <= 5e-5
}

test "a look keeps the pressed point under the pointer, even outside the viewport" {
  var viewer = Viewer.of_cube()
  viewer.controls.speeds.orbit = each(180.0, 90.0)
  eye = viewer.camera.eye()
  viewer.send([:press(0, center, :look), :move(0, vec2(700.0, 300.0))])
  pivot = viewer.camera.pivot()
  expect viewer.faces(-0.3827, 0.0, -0.9239) and viewer.camera.eye() == eye
  expect is_near(pivot, vec3(0.0, 0.0, 1.0)) and viewer.draws(pivot, vec2(700.0, 300.0))

  viewer.send([:move(0, vec2(1000.0, 300.0))])
  expect viewer.faces(-0.6380, 0.0, -0.7701) and viewer.draws(pivot, vec2(1000.0, 300.0))
}

test "dragging down looks up, with z up" {
  var viewer = Viewer.of_cube()
  viewer.camera = Camera.new(screen, viewer.camera.scene, Settings { up: :z })
  viewer.glide(:box(viewer.camera.scene, :front), 0s)
  eye = viewer.camera.eye()
  expect viewer.has_eye_at(0.0, -3.6825, 0.0)
  viewer.send([:press(0, center, :look), :move(0, vec2(400.0, 600.0))])
  expect viewer.faces(0.0, 0.9239, 0.3827) and viewer.camera.eye() == eye
}

test "a turntable's look over empty space is the same in any steps, and can be undone" {
  var viewer = Viewer.of_cube()
  home = viewer.camera
  steps = each(1, 50)
  viewer.send([:press(0, start, :look)])
  for i in 1..=steps { viewer.send([:move(0, start.mix(end, F64(i) / F64(steps)))]) }
  expect viewer.faces(-0.5524, 0.4468, -0.7037) and has_right(viewer, 0.7866, 0.0, -0.6174)
  expect viewer.camera.pivot() == origin

  viewer.send([:move(0, start)])
  for corner in corners_of(home.scene) {
    expect is_near(drawn_at(viewer.camera, corner), drawn_at(home, corner))
  }
}

test "a free camera's look may roll the picture" {
  var viewer = Viewer.of_cube()
  viewer.camera.set_style(:free)
  viewer.send([:press(0, start, :look), :move(0, end)])
  expect viewer.faces(-0.5822, 0.4117, -0.7011) and has_right(viewer, 0.7993, 0.1324, -0.5861)
}

test "in a parallel view, a look is a pan" {
  var looker = Viewer.of_cube()
  looker.camera.set_style(each(Style.all))
  looker.camera.set_projection(:parallel)
  var panner = copy looker
  to = vec2(500.0, 350.0)
  looker.send([:press(0, center, :look), :move(0, to)])
  panner.send([:press(0, center, :pan), :move(0, to)])
  expect looker.faces(0.0, 0.0, -1.0) and looker.draws(origin, to)
  expect looker.camera == panner.camera
}

test "the finger that's left after a pinch looks on from where it is" {
  var viewer = Viewer.of_cube()
  viewer.send([:press(1, center, :look), :press(2, end, :look), :move(1, start), :release(2)])
  (eye, point) = (viewer.camera.eye(), viewer.camera.ray(start).at(1.0))
  viewer.send([:move(1, end)])
  expect viewer.draws(point, end) and viewer.camera.eye() == eye
}

test "a look steers a flight" {
  var viewer = Viewer.of_cube()
  viewer.send([:key_down(:forward), :press(0, center, :look), :tick(100ms)])
  (eye, pivot) = (viewer.camera.eye(), viewer.camera.pivot())
  viewer.send([:move(0, vec2(700.0, 300.0)), :tick(100ms)])
  expect viewer.faces(-0.3827, 0.0, -0.9239) and viewer.camera.pivot() == pivot
  expect is_near((eye - viewer.camera.eye()).normalize_or_zero(), viewer.camera.axes().z)
}

test "flight slows at a wall while a look is held" {
  var viewer = Viewer.in_room()
  viewer.send([:press(0, center, :look), :move(0, vec2(700.0, 300.0)), :key_down(:forward)])
  for _ in 0..250 { viewer.send([:tick(20ms)]) }
  expect viewer.has_eye_at(-3.7002, 1.5, -4.933)
  expect is_near(viewer.camera.pivot(), vec3(-3.699, 1.5, -5.0), 5e-5)
}

// Seven drags over empty space make a turn of 361 degrees.
fn looked_all_around() -> Viewer {
  var viewer = Viewer.of_cube()
  for _ in 0..7 {
    viewer.send([:press(0, vec2(50.0, 20.0), :look), :move(0, vec2(750.0, 20.0)), :release(0)])
  }

  viewer
}

test "after looking all the way around, a switch to parallel keeps the model's size" {
  var viewer = looked_all_around()
  expect viewer.camera.pivot() == origin
  for projection in [Projection.perspective, :parallel] {
    viewer.camera.set_projection(projection)
    pixel = drawn_at(viewer.camera, vec3(0.0, 1.0, 0.0)).xy()
    expect (pixel - vec2(413.7755, 103.285)).max_abs_component() <= 5e-5
  }
}

test "after looking all the way around, an orbit turns the model where it stands" {
  var viewer = looked_all_around()
  viewer.send([:press(0, start, :orbit), :move(0, vec2(250.0, 100.0))])
  expect viewer.has_eye_at(-2.6039, 0.0, 2.6039)
}

test "any other press over empty space replaces a pivot that's behind the camera" {
  var viewer = Viewer.of_cube()
  viewer.camera.set_pivot(viewer.camera.eye() + vec3(0.0, 0.0, 2.0))
  viewer.send([:press(0, start, each(:orbit, :pan, :zoom))])
  expect is_near(viewer.camera.pivot(), viewer.camera.ray(start).at(2.0))
}

test "a tiny look across a pole barely turns the picture" {
  var viewer = Viewer.of_cube()
  viewer.camera.look_from(:top)
  viewer.send([:press(0, vec2(405.0, 300.0), :look), :move(0, vec2(395.0, 300.0))])
  expect viewer.faces(0.0, -1.0, 0.0) and has_right(viewer, 0.9999, 0.0, 0.0138)
}

test "a push against a pole, just beside it, turns nothing" {
  var viewer = Viewer.of_cube()
  viewer.camera.look_from(:top)
  var camera = copy viewer.camera
  axes = camera.axes()
  camera.look(vec2(401.0, 301.0), vec2(401.0, 300.0))
  expect camera.axes() == axes

  viewer.send([:press(0, vec2(402.0, 500.0), :look)])
  for y in reverse 100..500 {
    viewer.send([:move(0, vec2(402.0, F64(y)))])
    expect viewer.camera.axes() == axes
  }
}

test "a sideways look holds its point at a tilt of 70 degrees, and slips at 80" {
  var held = Viewer.of_cube(), slipped = copy held
  to = vec2(410.0, 300.0)
  held.camera.orbit(0.0, 70.0)
  point = held.camera.ray(center).at(1.0)
  held.camera.look(center, to)
  expect held.draws(point, to) and has_right(held, 0.9992, 0.0, -0.0404)

  slipped.camera.orbit(0.0, 80.0)
  slipped.camera.look(center, to)
  expect slipped.camera.axes().z.y.asin().to_degrees().is_near(80.0, 1e-9)
  expect has_right(slipped, 0.9999, 0.0, -0.0138)
}
