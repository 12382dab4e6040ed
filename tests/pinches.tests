import orbit { Event, Projection, Style }
import vectors { vec2, vec3 }

import ../helpers { Viewer, is_near, model, screen }

const thumb = vec2(380.0, 320.0)
const finger = vec2(460.0, 280.0)

// Both fingers are on the model's front face, which is square on to the camera.
fn pinching(style: Style) -> Viewer {
  var viewer = Viewer.new()
  viewer.camera.set_style(style)
  viewer.camera.set_projection(each(Projection.all))
  viewer.camera.look_from(:front)
  viewer.send([:press(1, thumb, :orbit), :press(2, finger, :orbit)])
  viewer
}

test "in the free style, the model sticks to both fingers" {
  var viewer = pinching(:free)
  under_thumb = viewer.surface_at(thumb)
  under_finger = viewer.surface_at(finger)
  viewer.send([:move(1, vec2(300.0, 250.0)), :move(2, vec2(500.0, 400.0))])
  expect viewer.draws(under_thumb, vec2(300.0, 250.0))
  expect viewer.draws(under_finger, vec2(500.0, 400.0))
}

test "on a turntable, a pinch zooms and pans but doesn't twist" {
  var viewer = pinching(:turntable)
  axes = viewer.camera.axes()
  between = viewer.surface_at((thumb + finger) / 2.0)
  beside = viewer.surface_at((thumb + finger) / 2.0 + vec2(10.0, 0.0))

  // The fingers end twice as far apart, and a quarter turn around.
  viewer.send([:move(1, vec2(260.0, 120.0)), :move(2, vec2(340.0, 280.0))])
  expect viewer.draws(between, vec2(300.0, 200.0)) and viewer.draws(beside, vec2(320.0, 200.0))
  expect viewer.camera.axes() == axes
}

test "a pinch stops short of the surface between the fingers, and not of the old pivot" {
  var viewer = pinching(each(Style.all))
  middle = (thumb + finger) / 2.0
  between = viewer.surface_at(middle)
  viewer.camera.set_pivot(model.low)
  viewer.send([:move(2, thumb + (finger - thumb) * 1e5)])
  expect is_near(viewer.camera.pivot(), between)
  expect viewer.camera.distance().is_near(viewer.camera.clearance(), 1e-9)
  expect viewer.camera.eye().z > model.high.z
}

test "fingers that meet drag the surface between them, and not the old pivot" {
  var viewer = pinching(each(Style.all))
  between = viewer.surface_at((thumb + finger) / 2.0)
  viewer.camera.set_pivot(model.low)
  viewer.send([:move(1, finger)])
  expect viewer.draws(between, finger)
}

test "fingers that are a pixel apart still zoom" {
  var viewer = pinching(:free)
  viewer.send([:press(2, thumb + vec2(1.0, 0.0), :orbit)])
  under_finger = viewer.surface_at(thumb + vec2(1.0, 0.0))
  viewer.send([:move(2, thumb + vec2(3.0, 0.0))])
  expect viewer.draws(under_finger, thumb + vec2(3.0, 0.0))
}

test "fingers that meet and part only pan" {
  var viewer = pinching(each(Style.all))
  between = viewer.surface_at((thumb + finger) / 2.0)
  beside = viewer.surface_at((thumb + finger) / 2.0 + vec2(10.0, 0.0))
  viewer.send([:move(1, finger), :move(1, thumb)])
  expect viewer.draws(between, (thumb + finger) / 2.0)
  expect viewer.draws(beside, (thumb + finger) / 2.0 + vec2(10.0, 0.0))
}

test "a pinch can slide from one end of the pixels' range to the other" {
  var viewer = pinching(each(Style.all))
  viewer.send([:press(1, vec2(-1e9, 0.0), :orbit), :press(2, vec2(-1e9, 100.0), :orbit)])
  var panned = copy viewer.camera
  for _ in 0..2 { panned.pan(vec2(1e9, 0.0)) }
  viewer.send([:move(1, vec2(1e9, 0.0)), :move(2, vec2(1e9, 100.0))])
  expect is_near(viewer.camera.eye(), panned.eye(), 1e-6)
}

test "a third finger waits its turn, and lifting a finger causes no jump" {
  var viewer = pinching(:turntable)
  before = viewer.camera
  viewer.send([:press(3, thumb, :pan), :move(3, screen), :release(1), :release(2)])
  expect viewer.camera == before
  viewer.send([:move(3, screen)])
  expect is_near(viewer.camera.eye(), before.eye())
}

test "a third finger takes no part in the pinch of the first two" {
  var two = pinching(:free), three = copy two
  three.send([:press(3, screen, :pan)])
  moves: List<Event> = [:move(1, vec2(300.0, 250.0)), :move(2, vec2(500.0, 400.0))]
  two.send(moves)
  three.send(moves)
  expect three.camera == two.camera
}

test "the finger that's left goes on with its own drag" {
  var viewer = pinching(:turntable), expected = copy viewer.camera
  expected.orbit(30.0, 0.0)
  viewer.send([:release(1), :move(2, finger + vec2(100.0, 0.0))])
  expect is_near(viewer.camera.eye(), expected.eye())
}

test "a trackpad's pinch stops short of the surface" {
  var viewer = Viewer.new()
  point = viewer.surface_at(finger)
  viewer.send([:magnify(finger, 1e30)])
  expect viewer.draws(point, finger) and not model.contains_point(viewer.camera.eye())
  expect viewer.camera.distance().is_near(viewer.camera.clearance(), 1e-12)
}

test "a pinch over empty space replaces a pivot behind the camera, even if pressed for a look" {
  var viewer = Viewer.of_cube()
  viewer.camera.set_pivot(vec3(0.0, 0.0, 6.0))
  viewer.send([:press(1, vec2(50.0, 100.0), :look), :press(2, vec2(150.0, 100.0), :look)])
  expect viewer.camera.pivot() == vec3(0.0, 0.0, 6.0)

  viewer.send([:move(2, vec2(250.0, 100.0))])
  expect is_near(viewer.camera.pivot(), vec3(-0.96, 0.64, 1.3649), 1e-4)
  expect viewer.has_eye_at(-0.56, 0.32, 2.5237)
}
