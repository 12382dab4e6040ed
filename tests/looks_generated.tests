// Tries generated looks, and sweeps of chosen ones, against a plain model of their turns.

import orbit { Camera, FieldOfView, Settings, Style, Up, View, Viewport }
import vectors { Vec2, Vec3, vec2 }
import extra/space

import ../helpers {
  Pixel, Spot, center, has_finite_matrices, is_level_and_upright, is_near, model, screen, sky_of,
}

// With steps of so many pixels, spots cover the viewport and reach well outside it.
const spacing = 7.0

// A tilt of 90 or more is at a pole.
data Viewpoint { up: Up, field_of_view: FieldOfView, heading: i16, tilt: i8 }

fn Viewpoint.camera(self, style: Style) -> Camera {
  var camera = Camera.new(screen, model, Settings { up: @up, field_of_view: @field_of_view })
  camera.set_style(style)
  camera.look_from(:front)
  camera.orbit(F64(@heading), F64(@tilt))
  camera
}

fn seen_at(camera: Camera, pixel: Vec2<F64>) -> Vec3<F64> {
  camera.ray(pixel).direction.normalize() else panic("a ray has a direction")
}

fn angle_between(a: Camera, b: Camera) -> F64 {
  a.pose().turn.inverse().times(b.pose().turn).to_rotation_vector().length()
}

fn degrees_up(camera: Camera, direction: Vec3<F64>) -> F64 {
  direction.dot(camera.axes().y).atan2(-direction.dot(camera.axes().z)).to_degrees()
}

fn degrees_right(camera: Camera, direction: Vec3<F64>) -> F64 {
  direction.dot(camera.axes().x).atan2(-direction.dot(camera.axes().z)).to_degrees()
}

// This is negative for a direction that's beyond a pole.
fn ahead(camera: Camera, sky: Vec3<F64>, direction: Vec3<F64>) -> F64 {
  direction.dot(sky.cross(camera.axes().x))
}

// Returns every turntable that sees `point` at `pixel`. Unlike the real code, this finds the
// heading first, and tries each answer on a camera.
fn turntables_seeing(
  camera: Camera,
  sky: Vec3<F64>,
  point: Vec3<F64>,
  pixel: Vec2<F64>,
) -> List<Camera> {
  bearing = point.dot(camera.axes().x).atan2(ahead(camera, sky, point)).to_degrees()
  sine = seen_at(camera, pixel).dot(camera.axes().x) / point.cross(sky).length()
  if not (sine.abs() <= 1.0) { return [] }

  var found = List<Camera>()
  for wanted in [sine.asin().to_degrees(), 180.0 - sine.asin().to_degrees()] {
    var turned = copy camera
    turned.orbit(bearing - wanted, 0.0)
    turned.orbit(0.0, degrees_up(turned, seen_at(turned, pixel)) - degrees_up(turned, point))
    if is_near(seen_at(turned, pixel), point) { found.push(turned) }
  }

  found
}

fn slipped(camera: Camera, point: Vec3<F64>, pointer: Vec3<F64>) -> Camera {
  var turned = copy camera
  turned.orbit(
    degrees_right(camera, point) - degrees_right(camera, pointer),
    degrees_up(camera, pointer) - degrees_up(camera, point),
  )

  turned
}

fn check_turntable(start: Viewpoint, from: Vec2<F64>, to: Vec2<F64>) {
  (before, sky) = (start.camera(:turntable), sky_of(start.up))
  (point, pointer) = (seen_at(before, from), seen_at(before, to))
  var after = copy before
  after.look(from, to)
  expect is_level_and_upright(after.axes(), start.up)

  is_slip = angle_between(after, slipped(before, point, pointer)) < 1e-9
  choices = turntables_seeing(before, sky, point, to)
  limit = 4.0 * space.angle_between(point, pointer)
  if is_near(seen_at(after, to), point, 1e-6) {
    // Far to the side, a slip can be over the limit, and happen to leave the point under the
    // pointer.
    expect angle_between(before, after) <= limit + 1e-6 or is_slip
    expect choices.all(
      choice => angle_between(before, after) <= angle_between(before, choice) + 1e-6
    )

    // Unless it was the smaller of two, a turn around the pole mustn't be a flip.
    is_around = ahead(before, sky, point) < -1e-6 and ahead(after, sky, point) > 1e-6
    if is_around and choices.size < 2 {
      expect ahead(before, sky, pointer) > -1e-6 and after.axes().x.dot(before.axes().x) > -1e-6
    }

    return
  }

  // The point slipped, so any turn that would have held it has to be over the limit, or a flip.
  for choice in choices {
    if angle_between(before, choice) > limit - 1e-6 { continue }
    expect ahead(before, sky, point) < 0.0 < ahead(choice, sky, point)
    expect ahead(before, sky, pointer) < 0.0 or choice.axes().x.dot(before.axes().x) < 0.0
  }

  expect is_slip
}

test "a turntable takes the smaller turn, or slips by its rule" (
  start: Viewpoint,
  from: Spot,
  to: Spot,
) {
  check_turntable(start, from.pixel(spacing), to.pixel(spacing))
}

test "near a pole, a look between any two pixels of a grid follows the model" {
  start = Viewpoint {
    up: :y,
    field_of_view: each(45.0, 120.0),
    heading: 0,
    tilt: each(90, 80, -65),
  }

  var grid = List<Vec2<F64>>()
  for x in [0.0, 310.0, 400.0, 430.0, 900.0] {
    for y in [-200.0, 40.0, 270.0, 300.0, 390.0, 470.0, 800.0] { grid.push(vec2(x, y)) }
  }

  for from in grid {
    for to in grid { check_turntable(start, from, to) }
  }
}

test "a pointer that circles a pole closely follows the model" {
  start = Viewpoint { up: :y, field_of_view: 45.0, heading: 0, tilt: each(90, -90) }
  step = each(7.0, -7.0, 45.0, 90.0, -90.0).to_radians()
  var offset = vec2(100.0, 100.0)
  for _ in 0..60 {
    next = offset.rotate(vec2(step.cos(), step.sin()))
    check_turntable(start, center + offset, center + next)
    offset = next
  }
}

test "in an ordinary picture, no look turns more than four times as far as the pointer did" (
  up: Up,
  tilt: i8,
  from: Spot,
  step: (i8, i8),
) {
  // The smaller scales keep both pixels near the center, where a camera at a pole draws that pole.
  scale = each(0.01, 0.1, 1.5)
  start = from.pixel(scale)
  end = start + vec2(F64(step.0), F64(step.1)) * scale
  before = Viewpoint { up, field_of_view: 45.0, heading: 0, tilt }.camera(each(Style.all))
  var after = copy before
  after.look(start, end)
  pointer_angle = space.angle_between(seen_at(before, start), seen_at(before, end))
  expect angle_between(before, after) <= 4.0 * pointer_angle + 1e-9
}

test "a free camera makes the shortest rotation" (start: Viewpoint, from: Spot, to: Spot) {
  before = start.camera(:free)
  (point, pointer) = (seen_at(before, from.pixel(spacing)), seen_at(before, to.pixel(spacing)))
  var after = copy before
  after.look(from.pixel(spacing), to.pixel(spacing))
  expect is_near(seen_at(after, to.pixel(spacing)), point)
  expect angle_between(before, after).is_near(space.angle_between(point, pointer), 1e-9)
}

test "a look follows the horizon out to the farthest pixels" {
  start = Viewpoint { up: :y, field_of_view: each(1.0, 45.0, 170.0), heading: 0, tilt: 0 }
  var camera = start.camera(each(Style.all))
  from = vec2(each(-1e9, 0.0, 1e9), 300.0)
  to = vec2(each(-1e9, 0.0, 1e9), each(300.0, 0.0, 1e9))
  before = camera
  (point, pointer) = (seen_at(camera, from), seen_at(camera, to))
  camera.look(from, to)

  // Far to one side, going up to the top row is a small angle, but holding it takes a large tilt.
  is_on_side = from.x != 0.0 or start.field_of_view == 170.0
  is_same_side = (from.x < 400.0) == (to.x < 400.0)
  if camera.style() is :turntable and is_on_side and is_same_side and to.y == 0.0 and to.x != 0.0 {
    expect angle_between(camera, slipped(before, point, pointer)) < 1e-9
  } else {
    expect is_near(seen_at(camera, to), point)
  }
}

test "any view that could be stored can look between any pixels, in perspective" (
  view: View,
  viewport: Viewport,
  from: Pixel,
  to: Pixel,
) {
  var camera = Camera.new(viewport, model)
  camera.recall(view)
  if camera.projection() is :parallel { return }
  before = camera
  camera.look(from, to)
  expect camera.eye() == before.eye() and camera.pivot() == before.pivot()
  expect has_finite_matrices(camera)
  if camera.style() is :free { expect is_near(seen_at(camera, to), seen_at(before, from)) }
}
