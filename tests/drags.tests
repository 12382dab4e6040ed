import orbit { Camera, Controls, Projection }
import vectors { vec2, vec3 }

import ../helpers { Viewer, cursor, drawn_at, is_near, model, screen }

test "a drag orbits about the point that was pressed" {
  var viewer = Viewer.new()
  point = viewer.surface_at(cursor)
  var expected = copy viewer.camera
  expected.set_pivot(point)
  expected.orbit(30.0, -15.0)

  viewer.send([:press(0, cursor, :orbit), :move(0, cursor + vec2(40.0, 0.0))])
  viewer.send([:move(0, cursor + vec2(100.0, -50.0))])
  expect is_near(viewer.camera.eye(), expected.eye())
  expect viewer.draws(point, cursor)
}

test "a pan keeps the pressed point under the pointer, even outside the viewport" {
  var viewer = Viewer.new()
  viewer.camera.set_projection(each(Projection.all))
  point = viewer.surface_at(cursor)
  viewer.send([:press(0, cursor, :pan)])
  for pixel in [vec2(10.0, 20.0), vec2(-300.0, 900.0)] {
    viewer.send([:move(0, pixel)])
    expect viewer.draws(point, pixel)
  }
}

test "the wheel and an upward drag approach the point under the pointer" {
  var viewer = Viewer.new()
  point = viewer.surface_at(cursor)
  gap = (viewer.camera.eye() - point).length()
  viewer.send([:wheel(cursor, 2.0)])
  expect (viewer.camera.eye() - point).length().is_near(gap / 1.44, 1e-9)

  viewer.send([:press(0, cursor, :zoom), :move(0, cursor - vec2(77.0, 600.0))])
  expect (viewer.camera.eye() - point).length().is_near(gap / 1.44 / 20.0, 1e-9)
  expect viewer.draws(point, cursor)
}

test "a zoom drag approaches the surface where it began, wherever the pointer goes" {
  var viewer = Viewer.new()
  point = viewer.surface_at(cursor)
  viewer.send([:press(0, cursor, :zoom)])

  // The pointer crosses other parts of the model, and then leaves the viewport.
  for i in 1..=40 {
    viewer.send([:move(0, cursor + vec2(-30.0, -60.0) * F64(i))])
    expect is_near(viewer.camera.pivot(), point) and viewer.draws(point, cursor)
    expect not model.contains_point(viewer.camera.eye())
  }

  expect viewer.camera.distance().is_near(viewer.camera.clearance(), 1e-9)
}

test "a pointer that isn't held moves nothing" {
  var viewer = Viewer.new()
  viewer.send([:press(0, cursor, :orbit), if each(true, false) { :release(0) } else { :cancel }])
  before = viewer.camera
  viewer.send([:move(0, screen), :release(7)])
  expect viewer.camera == before
}

test "a second button takes over the drag" {
  var viewer = Viewer.new()
  point = viewer.surface_at(cursor)
  viewer.send([:press(0, cursor, :orbit), :press(0, cursor, :pan), :move(0, screen)])
  expect viewer.draws(point, screen)
}

test "a press over empty space, unless it's for a look, replaces a pivot behind the camera" {
  var viewer = Viewer.of_cube()
  viewer.camera.set_pivot(viewer.camera.eye() + vec3(0.0, 0.0, 2.0))
  empty = vec2(100.0, 100.0)
  viewer.send([:press(0, empty, each(:orbit, :pan, :zoom))])
  expect is_near(viewer.camera.pivot(), viewer.camera.ray(empty).at(2.0))
}

test "a depth buffer that's many events old still stops a zoom" {
  var viewer = Viewer.new()
  drawn = viewer.camera
  buffer_value = drawn_at(drawn, viewer.surface_at(cursor)).z
  point = drawn.unproject(cursor, buffer_value) else panic("it isn't the background")
  for _ in 0..100 {
    viewer.controls.handle(edit viewer.camera, :wheel(cursor, 3.0), probe => probe.depth_of(point))
  }

  expect not model.contains_point(viewer.camera.eye())
  expect viewer.camera.distance().is_near(viewer.camera.clearance(), 1e-9)
}

test "a press with a bad depth starts no drag" {
  var camera = Camera.new(screen, model), controls = Controls.new()
  expect controls.handle(edit camera, :press(0, cursor, :pan), _ => F64.nan()) fails :bad_depth
  controls.handle(edit camera, :move(0, screen), _ => none)
  expect camera == Camera.new(screen, model)
}
