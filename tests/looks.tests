// The looks that an app makes itself.

import orbit { Camera, Projection, Side, Style }
import vectors { Vec2, vec2, vec3 }

import ../helpers { Viewer, center, is_near }

fn seen_from(side: Side) -> Viewer {
  var viewer = Viewer.of_cube()
  viewer.camera.look_from(side)
  viewer
}

// Returns the angle of so many pixels from the picture's center, in degrees.
fn angle_of(pixels: F64) -> F64 {
  (pixels / 300.0 * 22.5.to_radians().tan()).atan().to_degrees()
}

fn face_alike(a: Camera, b: Camera) -> Bool {
  is_near(a.axes().x, b.axes().x) and is_near(a.axes().z, b.axes().z)
}

fn look_and_hold(edit viewer: Viewer, from: Vec2<F64>, to: Vec2<F64>) {
  point = viewer.camera.ray(from).at(1.0)
  viewer.camera.look(from, to)
  expect viewer.draws(point, to)
}

test "eight looks turn the camera's back on the pivot" {
  var viewer = Viewer.of_cube()
  eye = viewer.camera.eye()
  for _ in 0..4 { viewer.camera.look(center, vec2(700.0, 300.0)) }
  expect viewer.faces(-1.0, 0.0, 0.0)
  for _ in 0..4 { viewer.camera.look(center, vec2(700.0, 300.0)) }
  expect viewer.faces(0.0, 0.0, 1.0) and viewer.camera.eye() == eye
  expect viewer.camera.pivot() == vec3(0.0, 0.0, 0.0)
}

test "a look from a pixel to itself changes nothing" {
  var camera = seen_from(each(Side.all)).camera
  camera.set_style(each(Style.all))
  camera.set_projection(each(Projection.all))
  before = camera
  pixel = each(center, vec2(517.0, 300.0), vec2(-31.0, 977.0))
  camera.look(pixel, pixel)
  expect camera == before
}

test "looks take a turntable as far as a pole, and straight back" {
  var viewer = Viewer.of_cube()
  up = each(1.0, -1.0)
  for _ in 0..9 { viewer.camera.look(center, center + vec2(0.0, 250.0 * up)) }
  expect viewer.camera.axes().z == vec3(0.0, -up, 0.0)
  expect viewer.camera.axes().x == vec3(1.0, 0.0, 0.0)

  look_and_hold(edit viewer, center, center - vec2(0.0, 300.0 * up))
  expect viewer.faces(0.0, 0.9239 * up, -0.3827)
}

test "a turntable at a pole spins to follow a pointer that circles it widely" {
  (side, down) = each((Side.top, 1.0), (Side.bottom, -1.0))
  step = each(7.0, -7.0, 45.0, 90.0, -90.0).to_radians()
  var offset = vec2(200.0, 200.0)
  for _ in 0..60 {
    next = offset.rotate(vec2(step.cos(), step.sin()))
    var viewer = seen_from(side)
    look_and_hold(edit viewer, center + offset, center + next)

    // On the way to the pole's far side, tilting off the pole may be the smaller turn.
    is_going_beyond = offset.y * down < 0.0 < next.y * down
    expect is_going_beyond or is_near(viewer.camera.axes().z, vec3(0.0, down, 0.0), 1e-7)
    offset = next
  }
}

test "a point beyond a pole is followed by a tilt, though a half turn would do too" {
  var viewer = seen_from(:top)
  look_and_hold(edit viewer, vec2(400.0, 400.0), vec2(400.0, 500.0))
  expect viewer.camera.axes().x == vec3(1.0, 0.0, 0.0)
}

test "a turntable doesn't flip to follow a point that's beyond a pole" {
  (side, down) = each((Side.top, 1.0), (Side.bottom, -1.0))
  var camera = seen_from(side).camera
  before = camera
  from = center + vec2(each(0.0, 3.0, -90.0), 100.0 * down)
  camera.look(from, from - vec2(0.0, each(1.0, 100.0, 150.0, 200.0, 300.0) * down))
  expect camera == before
}

test "a slow push against a pole never turns the picture over, in any column" {
  var camera = seen_from(:top).camera
  before = camera
  x = each(0.0, 300.0, 400.0, 401.0, 650.0)
  for y in reverse 0..600 {
    camera.look(vec2(x, F64(y + 1)), vec2(x, F64(y)))
    if y > 300 or x == 400.0 { expect camera == before }
    expect camera.axes().y.dot(before.axes().y) >= 0.0
  }
}

test "where a turntable can't follow, it turns by the pointer's angles" {
  var camera = seen_from(:top).camera, expected = seen_from(:top).camera

  // The pole is always drawn in the middle column.
  step = vec2(each(1.0, -250.0), each(0.0, 120.0, -120.0))
  camera.look(center, center + step)
  expected.orbit(-angle_of(step.x), -angle_of(step.y))
  expect face_alike(camera, expected)
}
