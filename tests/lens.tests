import orbit { Camera, Projection, Settings }
import vectors { vec2, vec3 }

import ../helpers {
  AnyBox, Number, Viewer, corners_of, cursor, drawn_at, is_near, model, screen, shows,
}

fn parallel_camera() -> Camera {
  var camera = Camera.new(screen, model)
  camera.set_projection(:parallel)
  camera
}

test "the subject keeps its size and place, whatever the zoom" (settings: Settings, zoom: u8) {
  var camera = Camera.new(screen, model, settings)
  for projection in [Projection.parallel, :perspective] {
    camera.zoom(cursor, camera.ray(cursor).intersect_bounds(model), (F64(zoom) + 1.0) / 16.0)
    camera.orbit(20.0, 5.0)
    subject = [camera.pivot(), camera.pivot() + camera.axes().x * camera.distance()]
    before = camera
    camera.set_projection(projection)
    for point in subject {
      expect (drawn_at(camera, point).xy() - drawn_at(before, point).xy()).length() < 1e-4
    }
  }
}

test "a switch to perspective keeps the size of a subject at any depth" (ahead: i16) {
  var camera = parallel_camera()
  camera.set_pivot(camera.ray(cursor).at(F64(ahead)))
  before = camera
  camera.set_projection(:perspective)
  for point in [camera.pivot(), camera.pivot() + camera.axes().y] {
    expect (drawn_at(camera, point).xy() - drawn_at(before, point).xy()).length() < 1e-6
  }
}

test "switching there and back leaves the camera as it was" {
  var camera = parallel_camera()
  camera.set_projection(:perspective)
  expect camera == Camera.new(screen, model)
}

test "switching there and back with the pivot behind the camera leaves the eye" {
  var camera = Viewer.of_cube().camera
  camera.set_pivot(vec3(0.0, 0.0, 20.0))
  camera.set_projection(:parallel)
  camera.set_projection(:perspective)
  expect is_near(camera.eye(), vec3(0.0, 0.0, 3.6825), 1e-4)
  expect is_near(camera.pivot(), vec3(0.0, 0.0, -12.6351), 1e-4)
}

test "switching there and back leaves the picture, wherever the pivot is" (
  scene: AnyBox,
  settings: Settings,
  turn: (i16, i16),
  offset: [Number; 3],
) {
  var camera = Camera.new(screen, scene.bounds(), settings)
  camera.orbit(F64(turn.0), F64(turn.1))
  camera.set_pivot(camera.eye() + vec3(offset[0].value(), offset[1].value(), offset[2].value()))
  before = camera
  camera.set_projection(:parallel)
  camera.set_projection(:perspective)
  expect camera.view_matrix() == before.view_matrix()
  expect camera.projection_matrix() == before.projection_matrix()
}

test "a pivot behind the camera still gives a parallel view a scale" {
  var camera = Camera.new(screen, model)
  camera.set_pivot(camera.eye() + camera.axes().z * each(0.0, 20.0))
  camera.set_projection(:parallel)
  expect camera.distance() >= camera.clearance()
}

test "a switch to parallel puts a pivot that can't be drawn straight ahead" {
  var camera = Camera.new(screen, model)
  (eye, axes, clearance) = (camera.eye(), camera.axes(), camera.clearance())

  // These are in the camera's coordinates. The last two are far enough ahead to stay.
  (before, after) = each(
    (vec3(3.0, 0.0, 4.0), vec3(0.0, 0.0, -5.0)),
    (vec3(3.0, 4.0, 0.0), vec3(0.0, 0.0, -5.0)),
    (vec3(0.0, 0.0, 0.0), vec3(0.0, 0.0, -clearance)),
    (vec3(0.0, 0.0, -0.4 * clearance), vec3(0.0, 0.0, -clearance)),
    (vec3(0.0, 0.0, -0.6 * clearance), vec3(0.0, 0.0, -0.6 * clearance)),
    (vec3(30.0, 0.0, -4.0), vec3(30.0, 0.0, -4.0)),
  )

  camera.set_pivot(eye + axes.apply(before))
  camera.set_projection(:parallel)
  expect is_near(camera.pivot(), eye + axes.apply(after))
}

test "a switch that would put the pivot out of range is refused" {
  var camera = Viewer.of_cube().camera
  camera.set_pivot(vec3(1e30, 1e30, 1e30))
  before = camera
  expect camera.set_projection(:parallel) fails :out_of_range
  expect camera == before
}

test "a new pivot doesn't rescale a parallel view" {
  var camera = parallel_camera()
  before = drawn_at(camera, model.low)
  camera.grab(cursor, 0.5)
  expect drawn_at(camera, model.low) == before
}

test "a parallel zoom holds the cursor's point, and never cuts into the model" {
  var camera = parallel_camera()
  depth = camera.ray(cursor).intersect_bounds(model) else panic("the cursor is over the model")
  point = camera.ray(cursor).at(depth)
  beside = camera.ray(cursor + vec2(10.0, 0.0)).at(0.0)
  camera.zoom(cursor, depth, 3.0)
  expect drawn_at(camera, beside).x.is_near(cursor.x + 30.0, 1e-9)

  camera.zoom(cursor, depth, F64.infinity())
  expect (drawn_at(camera, point).xy() - cursor).length() < 1e-6
  expect camera.distance() == camera.clearance() and is_near(camera.pivot(), point)
  expect corners_of(model).all(corner => 0.0 < drawn_at(camera, corner).z < 1.0)
}

test "a parallel pan moves everything by as many pixels" {
  var camera = parallel_camera()
  camera.frame(model)
  before = camera
  camera.pan(vec2(12.0, -7.0))
  expect shows(camera, model)
  for corner in corners_of(model) {
    moved = drawn_at(camera, corner).xy() - drawn_at(before, corner).xy()
    expect (moved - vec2(12.0, -7.0)).length() < 1e-9
  }
}
