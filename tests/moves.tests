import orbit { Camera, Projection, Side, Style }
import vectors { vec2, vec3 }

import ../helpers { center, drawn_at, is_near, model, screen, shows, upper_right }

fn camera_in(style: Style) -> Camera {
  var camera = Camera.new(screen, model)
  camera.set_style(style)
  camera
}

test "grabbing a surface makes it the pivot, and the picture stays" {
  var camera = camera_in(each(Style.all))
  before = drawn_at(camera, model.low)
  camera.grab(vec2(100.0, 450.0), 6.0)
  expect is_near(camera.pivot(), camera.ray(vec2(100.0, 450.0)).at(6.0))
  expect drawn_at(camera, model.low) == before

  // A controller that aims at its pivot would jump here, at the first orbit.
  camera.orbit(0.0, 0.0)
  expect is_near(drawn_at(camera, model.low), before)
}

test "grabbing empty space keeps the pivot, unless it's behind the camera" {
  var camera = camera_in(:turntable)
  camera.grab(vec2(5.0, 5.0), none)
  expect camera.pivot() == model.center()

  camera.set_pivot(camera.eye() + camera.axes().z * 3.0)
  camera.grab(vec2(5.0, 5.0), none)
  expect is_near(camera.pivot(), camera.ray(vec2(5.0, 5.0)).at(3.0))
}

test "an orbit keeps the pivot's pixel and distance" (style: Style, turns: List<(i16, i16)>) {
  var camera = camera_in(style)
  camera.grab(upper_right, 9.0)
  for (right, down) in turns {
    camera.orbit(F64(right), F64(down))
    expect (drawn_at(camera, camera.pivot()).xy() - upper_right).length() < 1e-6
    expect camera.distance().is_near(9.0, 1e-9)
  }
}

test "the model's near side goes the way that it's turned" {
  var camera = camera_in(each(Style.all))
  near_side = camera.pivot() + camera.axes().z
  camera.orbit(10.0, 10.0)
  at = drawn_at(camera, near_side)
  expect at.x > 405.0 and at.y > 305.0
}

test "a pan moves the pivot by as many pixels, at any distance" {
  var camera = camera_in(:turntable)
  camera.grab(vec2(200.0, 100.0), each(0.01, 8.0, 5000.0))
  camera.pan(vec2(35.0, -20.0))
  expect (drawn_at(camera, camera.pivot()).xy() - vec2(235.0, 80.0)).length() < 1e-6
}

test "the model can be framed from each standard side" {
  var camera = camera_in(each(Style.all))
  camera.orbit(33.0, 140.0)
  camera.look_from(each(Side.all))
  camera.frame(model)
  expect shows(camera, model)

  camera.look_from(:right)
  expect is_near(camera.eye(), model.center() + vec3(camera.distance(), 0.0, 0.0))
}

test "changing to a turntable rights a camera that's upside down" {
  var camera = camera_in(:free)
  camera.orbit(0.0, 120.0)
  eye = camera.eye()
  expect camera.axes().y.y < 0.0
  camera.set_style(:turntable)
  expect camera.axes().y.y > 0.0 and is_near(camera.eye(), eye)
}

test "a change of style and a standard view keep the pivot's pixel and distance" (
  turn: (i16, i16),
  roll: i16,
) {
  var camera = camera_in(:free)
  camera.orbit(F64(turn.0), F64(turn.1))
  camera.twist(center, F64(roll))
  camera.grab(upper_right, 9.0)
  camera.set_projection(each(Projection.all))
  if each(true, false) { camera.set_style(:turntable) } else { camera.look_from(:left) }
  expect (drawn_at(camera, camera.pivot()).xy() - upper_right).length() < 1e-6
  expect camera.distance().is_near(9.0, 1e-9)
}

test "in a parallel view, grabbing empty space keeps the pivot wherever it is" {
  var camera = camera_in(:turntable)
  camera.set_projection(:parallel)
  pivot = camera.pivot() + camera.axes().z * 500.0
  camera.set_pivot(pivot)
  camera.grab(vec2(5.0, 5.0), none)
  expect camera.pivot() == pivot
}

test "a turntable that spins past a whole turn doesn't jump" (degrees: i16) {
  var camera = camera_in(:turntable)
  camera.look_from(:front)
  camera.orbit(F64(degrees), 0.0)
  angle = F64(degrees).to_radians()
  expect is_near(camera.axes().z, vec3(-angle.sin(), 0.0, angle.cos()))
}
