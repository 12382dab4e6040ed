// Examples of looks, by a drag or by the app's own call. The generated ones are in
// looks_generated.tests, and flying during a look is in flight.tests.

import orbit { Camera, Projection, Settings, Side, Style }
import vectors { Vec2, vec2, vec3 }

import ../helpers { Viewer, center, corners_of, drawn_at, is_near, screen }

const origin = vec3(0.0, 0.0, 0.0)

// A drag that begins over empty space.
const start = vec2(100.0, 100.0)
const end = vec2(600.0, 450.0)

fn seen_from(side: Side) -> Viewer {
  var viewer = Viewer.of_cube()
  viewer.camera.look_from(side)
  viewer
}

// Returns the angle of so many pixels from the picture's center, in degrees.
fn angle_of(pixels: F64) -> F64 {
  (pixels / 300.0 * 22.5.to_radians().tan()).atan().to_degrees()
}

fn face_alike(a: Camera, b: Camera) -> Bool {
  is_near(a.axes().x, b.axes().x) and is_near(a.axes().z, b.axes().z)
}

fn has_right(viewer: Viewer, x: F64, y: F64, z: F64) -> Bool {
  (viewer.camera.axes().x - vec3(x, y, z)).max_abs_component() <= 5e-5
}

fn look_and_hold(edit viewer: Viewer, from: Vec2<F64>, to: Vec2<F64>) {
  point = viewer.camera.ray(from).at(1.0)
  viewer.camera.look(from, to)
  expect viewer.draws(point, to)
}

test "eight looks turn the camera's back on the pivot" {
  var viewer = Viewer.of_cube()
  eye = viewer.camera.eye()
  for _ in 0..4 { viewer.camera.look(center, vec2(700.0, 300.0)) }
  expect viewer.faces(-1.0, 0.0, 0.0)
  for _ in 0..4 { viewer.camera.look(center, vec2(700.0, 300.0)) }
  expect viewer.faces(0.0, 0.0, 1.0) and viewer.camera.eye() == eye
  expect viewer.camera.pivot() == vec3(0.0, 0.0, 0.0)
}

test "a look from a pixel to itself changes nothing" {
  var camera = seen_from(each(Side.all)).camera
  camera.set_style(each(Style.all))
  camera.set_projection(each(Projection.all))
  before = camera
  pixel = each(center, vec2(517.0, 300.0), vec2(-31.0, 977.0))
  camera.look(pixel, pixel)
  expect camera == before
}

test "a look keeps the pressed point under the pointer, even outside the viewport" {
  var viewer = Viewer.of_cube()
  viewer.controls.speeds.orbit = each(180.0, 90.0)
  eye = viewer.camera.eye()
  viewer.send([:press(0, center, :look), :move(0, vec2(700.0, 300.0))])
  pivot = viewer.camera.pivot()
  expect viewer.faces(-0.3827, 0.0, -0.9239) and viewer.camera.eye() == eye
  expect is_near(pivot, vec3(0.0, 0.0, 1.0)) and viewer.draws(pivot, vec2(700.0, 300.0))

  viewer.send([:move(0, vec2(1000.0, 300.0))])
  expect viewer.faces(-0.6380, 0.0, -0.7701) and viewer.draws(pivot, vec2(1000.0, 300.0))
}

test "dragging down looks up, with z up" {
  var viewer = Viewer.of_cube()
  viewer.camera = Camera.new(screen, viewer.camera.scene, Settings { up: :z })
  viewer.glide(:box(viewer.camera.scene, :front), 0s)
  eye = viewer.camera.eye()
  expect viewer.has_eye_at(0.0, -3.6825, 0.0)
  viewer.send([:press(0, center, :look), :move(0, vec2(400.0, 600.0))])
  expect viewer.faces(0.0, 0.9239, 0.3827) and viewer.camera.eye() == eye
}

test "a turntable's look over empty space is the same in any steps, and can be undone" {
  var viewer = Viewer.of_cube()
  home = viewer.camera
  steps = each(1, 50)
  viewer.send([:press(0, start, :look)])
  for i in 1..=steps { viewer.send([:move(0, start.mix(end, F64(i) / F64(steps)))]) }
  expect viewer.faces(-0.5524, 0.4468, -0.7037) and has_right(viewer, 0.7866, 0.0, -0.6174)
  expect viewer.camera.pivot() == origin

  viewer.send([:move(0, start)])
  for corner in corners_of(home.scene) {
    expect is_near(drawn_at(viewer.camera, corner), drawn_at(home, corner))
  }
}

test "a free camera's look may roll the picture" {
  var viewer = Viewer.of_cube()
  viewer.camera.set_style(:free)
  viewer.send([:press(0, start, :look), :move(0, end)])
  expect viewer.faces(-0.5822, 0.4117, -0.7011) and has_right(viewer, 0.7993, 0.1324, -0.5861)
}

test "in a parallel view, a look is a pan" {
  var looker = Viewer.of_cube()
  looker.camera.set_style(each(Style.all))
  looker.camera.set_projection(:parallel)
  var panner = copy looker
  to = vec2(500.0, 350.0)
  looker.send([:press(0, center, :look), :move(0, to)])
  panner.send([:press(0, center, :pan), :move(0, to)])
  expect looker.faces(0.0, 0.0, -1.0) and looker.draws(origin, to)
  expect looker.camera == panner.camera
}

test "the finger that's left after a pinch looks on from where it is" {
  var viewer = Viewer.of_cube()
  viewer.send([:press(1, center, :look), :press(2, end, :look), :move(1, start), :release(2)])
  (eye, point) = (viewer.camera.eye(), viewer.camera.ray(start).at(1.0))
  viewer.send([:move(1, end)])
  expect viewer.draws(point, end) and viewer.camera.eye() == eye
}

// Seven drags over empty space make a turn of 361 degrees.
fn looked_all_around() -> Viewer {
  var viewer = Viewer.of_cube()
  for _ in 0..7 {
    viewer.send([:press(0, vec2(50.0, 20.0), :look), :move(0, vec2(750.0, 20.0)), :release(0)])
  }

  viewer
}

test "after looking all the way around, a switch to parallel keeps the model's size" {
  var viewer = looked_all_around()
  expect viewer.camera.pivot() == origin
  for projection in [Projection.perspective, :parallel] {
    viewer.camera.set_projection(projection)
    pixel = drawn_at(viewer.camera, vec3(0.0, 1.0, 0.0)).xy()
    expect (pixel - vec2(413.7755, 103.285)).max_abs_component() <= 5e-5
  }
}

test "after looking all the way around, an orbit turns the model where it stands" {
  var viewer = looked_all_around()
  viewer.send([:press(0, start, :orbit), :move(0, vec2(250.0, 100.0))])
  expect viewer.has_eye_at(-2.6039, 0.0, 2.6039)
}

// The rest are near a pole, where a turntable may let its point slip.

test "looks take a turntable as far as a pole, and straight back" {
  var viewer = Viewer.of_cube()
  up = each(1.0, -1.0)
  for _ in 0..9 { viewer.camera.look(center, center + vec2(0.0, 250.0 * up)) }
  expect viewer.camera.axes().z == vec3(0.0, -up, 0.0)
  expect viewer.camera.axes().x == vec3(1.0, 0.0, 0.0)

  look_and_hold(edit viewer, center, center - vec2(0.0, 300.0 * up))
  expect viewer.faces(0.0, 0.9239 * up, -0.3827)
}

test "a turntable at a pole spins to follow a pointer that circles it widely" {
  (side, down) = each((Side.top, 1.0), (Side.bottom, -1.0))
  step = each(7.0, -7.0, 45.0, 90.0, -90.0).to_radians()
  var offset = vec2(200.0, 200.0)
  for _ in 0..60 {
    next = offset.rotate(vec2(step.cos(), step.sin()))
    var viewer = seen_from(side)
    look_and_hold(edit viewer, center + offset, center + next)

    // On the way to the pole's far side, tilting off the pole may be the smaller turn.
    is_going_beyond = offset.y * down < 0.0 < next.y * down
    expect is_going_beyond or is_near(viewer.camera.axes().z, vec3(0.0, down, 0.0), 1e-7)
    offset = next
  }
}

test "a point beyond a pole is followed by a tilt, though a half turn would do too" {
  var viewer = seen_from(:top)
  look_and_hold(edit viewer, vec2(400.0, 400.0), vec2(400.0, 500.0))
  expect viewer.camera.axes().x == vec3(1.0, 0.0, 0.0)
}

test "a turntable doesn't flip to follow a point that's beyond a pole" {
  (side, down) = each((Side.top, 1.0), (Side.bottom, -1.0))
  var camera = seen_from(side).camera
  before = camera
  from = center + vec2(each(0.0, 3.0, -90.0), 100.0 * down)
  camera.look(from, from - vec2(0.0, each(1.0, 100.0, 150.0, 200.0, 300.0) * down))
  expect camera == before
}

test "a slow push against a pole never turns the picture over, in any column" {
  var camera = seen_from(:top).camera
  before = camera
  x = each(0.0, 300.0, 400.0, 401.0, 650.0)
  for y in reverse 0..600 {
    camera.look(vec2(x, F64(y + 1)), vec2(x, F64(y)))
    if y > 300 or x == 400.0 { expect camera == before }
    expect camera.axes().y.dot(before.axes().y) >= 0.0
  }
}

test "where a turntable can't follow, it turns by the pointer's angles" {
  var camera = seen_from(:top).camera, expected = seen_from(:top).camera

  // The pole is always drawn in the middle column.
  step = vec2(each(1.0, -250.0), each(0.0, 120.0, -120.0))
  camera.look(center, center + step)
  expected.orbit(-angle_of(step.x), -angle_of(step.y))
  expect face_alike(camera, expected)
}

test "a tiny look across a pole barely turns the picture" {
  var viewer = Viewer.of_cube()
  viewer.camera.look_from(:top)
  viewer.send([:press(0, vec2(405.0, 300.0), :look), :move(0, vec2(395.0, 300.0))])
  expect viewer.faces(0.0, -1.0, 0.0) and has_right(viewer, 0.9999, 0.0, 0.0138)
}

test "a push against a pole, just beside it, turns nothing" {
  var viewer = Viewer.of_cube()
  viewer.camera.look_from(:top)
  var camera = copy viewer.camera
  axes = camera.axes()
  camera.look(vec2(401.0, 301.0), vec2(401.0, 300.0))
  expect camera.axes() == axes

  viewer.send([:press(0, vec2(402.0, 500.0), :look)])
  for y in reverse 100..500 {
    viewer.send([:move(0, vec2(402.0, F64(y)))])
    expect viewer.camera.axes() == axes
  }
}

test "a sideways look holds its point at a tilt of 70 degrees, and slips at 80" {
  var held = Viewer.of_cube(), slipped = copy held
  to = vec2(410.0, 300.0)
  held.camera.orbit(0.0, 70.0)
  point = held.camera.ray(center).at(1.0)
  held.camera.look(center, to)
  expect held.draws(point, to) and has_right(held, 0.9992, 0.0, -0.0404)

  slipped.camera.orbit(0.0, 80.0)
  slipped.camera.look(center, to)
  expect slipped.camera.axes().z.y.asin().to_degrees().is_near(80.0, 1e-9)
  expect has_right(slipped, 0.9999, 0.0, -0.0138)
}
