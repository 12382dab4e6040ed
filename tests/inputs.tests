// Each limit on input, from both sides and in every coordinate.

import orbit { Camera, Event, Projection, Style }
import vectors { Vec3, vec2, vec3 }
import extra/space { Bounds }

import ../helpers { Viewer, center, cursor, model, screen }

fn any_camera() -> Camera {
  var camera = Camera.new(screen, model)
  camera.set_style(each(Style.all))
  camera.set_projection(each(Projection.all))
  camera
}

// Returns a number that's out of range, for a range that ends at `limit`.
fn beyond(limit: F64) -> F64 {
  each(limit * 1.000001, 1e300, -1e300, limit * F64.infinity(), F64.nan())
}

// Returns a point with one coordinate of that size, and 0 for the others.
fn on_an_axis(size: F64) -> Vec3<F64> {
  each(vec3(size, 0.0, 0.0), vec3(0.0, size, 0.0), vec3(0.0, 0.0, size))
}

test "a viewport's sides are from 1 to 1e6" {
  var camera = Camera.new(screen, model)
  expect camera.resize(vec2(each(1.0, 1e6), each(1.0, 1e6))) succeeds

  before = camera
  bad = each(0.999, 0.0, -1.0, beyond(1e6))
  viewport = each(vec2(bad, 600.0), vec2(800.0, bad))
  expect camera.resize(viewport) fails :bad_viewport
  expect Camera.new(viewport, model) fails :bad_viewport
  expect camera == before
}

test "a pixel is within 1e9 of the corner" {
  var camera = any_camera()
  limit = each(1e9, -1e9)
  expect camera.pan(vec2(limit, limit)) succeeds
  expect camera.look(vec2(limit, 0.0), vec2(0.0, limit)) succeeds

  before = camera
  bad = beyond(limit)
  pixel = each(vec2(bad, 0.0), vec2(0.0, bad))
  expect camera.pan(pixel) fails :bad_pixel
  expect camera.look(pixel, screen) fails :bad_pixel
  expect camera.look(screen, pixel) fails :bad_pixel
  expect camera.look(pixel, pixel) fails :bad_pixel
  expect camera.twist(pixel, 1.0) fails :bad_pixel
  expect camera.grab(pixel, none) fails :bad_pixel
  expect camera.zoom(pixel, none, 2.0) fails :bad_pixel
  expect camera.ray(pixel) fails :bad_pixel
  expect camera.unproject(pixel, 1.0) fails :bad_pixel
  expect camera == before
}

test "a depth is from 0 to 1e30" {
  var camera = any_camera()
  expect camera.grab(center, each(0.0, 1e30)) succeeds

  before = camera
  bad = each(-1e-300, beyond(1e30))
  expect camera.grab(center, bad) fails :bad_depth
  expect camera.zoom(center, bad, 2.0) fails :bad_depth
  expect camera == before
}

test "an angle is within 1e15 degrees" {
  var camera = any_camera()
  limit = each(1e15, -1e15)
  expect camera.orbit(limit, limit) succeeds
  expect camera.twist(screen, limit) succeeds

  before = camera
  bad = beyond(limit)
  good = each(0.0, 1.0)
  expect camera.orbit(bad, good) fails :bad_angle
  expect camera.orbit(good, bad) fails :bad_angle
  expect camera.twist(screen, bad) fails :bad_angle
  expect camera == before
}

test "a pivot is within 1e30 of the origin" {
  var camera = any_camera()
  limit = each(1e30, -1e30)
  expect camera.set_pivot(on_an_axis(limit)) succeeds

  before = camera
  expect camera.set_pivot(on_an_axis(beyond(limit))) fails :out_of_range
  expect camera == before
}

test "both ends of a box are within 1e18 of the origin" {
  var camera = Camera.new(screen, model)
  far = on_an_axis(beyond(1e18))
  box = each(Bounds { low: -far, high: Vec3.zero() }, Bounds { low: Vec3.zero(), high: far })
  expect camera.frame(box) fails :bad_box
  expect camera.set_scene(box) fails :bad_box
}

test "a box that's empty or not finite is refused" {
  var camera = Camera.new(screen, model)
  before = camera
  box = each(
    Bounds<F64>.empty(),
    Bounds { low: model.high, high: model.low },
    Bounds { low: model.low, high: vec3(9.0, F64.nan(), 9.0) },
    Bounds { low: model.low, high: vec3(9.0, 9.0, 2e18) },
  )

  expect camera.frame(box) fails :bad_box
  expect camera.set_scene(box) fails :bad_box
  expect Camera.new(screen, box) fails :bad_box
  expect camera == before
}

test "a zoom by a bad factor doesn't even move the pivot" {
  var camera = Camera.new(screen, model)
  before = camera
  expect camera.zoom(cursor, 3.0, each(-1.0, F64.nan())) fails :bad_factor
  expect camera == before
}

test "a flight that isn't finite is refused" {
  var camera = any_camera()
  expect camera.fly(on_an_axis(each(F64.nan(), F64.infinity()))) fails :out_of_range
}

test "an event with a bad number is refused, even if it would move nothing" {
  var viewer = Viewer.new()
  (nan, nowhere) = (F64.nan(), vec2(F64.nan(), 0.0))
  expect viewer.send([
    each(
      Event.press(0, nowhere, :orbit),
      :move(0, nowhere),
      :wheel(nowhere, 0.0),
      :magnify(nowhere, 1.0),
    ),
  ]) fails :bad_pixel

  expect viewer.send([each(Event.wheel(screen, nan), :magnify(screen, nan))]) fails :bad_factor
  expect viewer.send([:tick(0s - 1s)]) fails :bad_time
  expect viewer.send([:key_down(:up), :tick(0s - 1s)]) fails :bad_time
}

test "a wheel's NaN is refused even if the wheel's speed is 1" {
  var viewer = Viewer.new()
  viewer.controls.speeds.wheel_zoom = 1.0
  expect viewer.send([:wheel(center, F64.nan())]) fails :bad_factor
  expect viewer.camera.pivot() == model.center()
}
