import orbit { Camera, Projection, Settings }
import vectors { vec2, vec3 }
import extra/space { Bounds }

import ../helpers {
  AnyBox, AnyCamera, Number, Viewer, center, cursor, drawn_at, model, screen, upper_right,
}

fn depth_of_model(camera: Camera) -> F64 {
  camera.ray(cursor).intersect_bounds(model) else panic("the cursor is over the model")
}

test "the point under the cursor stays there, and grows by the factor" {
  var camera = Camera.new(screen, model)
  depth = depth_of_model(camera)
  point = camera.ray(cursor).at(depth)
  beside = camera.ray(cursor + vec2(10.0, 0.0)).at(depth)
  factor = each(0.25, 1.0, 3.0)
  camera.zoom(cursor, depth, factor)
  expect (drawn_at(camera, point).xy() - cursor).length() < 1e-9
  expect drawn_at(camera, beside).x.is_near(cursor.x + 10.0 * factor, 1e-9)
  expect camera.pivot() == point
}

test "each step toward a surface is shorter, and the last leaves it in view" {
  var camera = Camera.new(screen, model), last_step = F64.infinity()
  for _ in 0..200 {
    eye = camera.eye()
    camera.zoom(cursor, depth_of_model(camera), 1.25)
    step = (camera.eye() - eye).length()
    expect step < last_step or step < 1e-12
    expect not model.contains_point(camera.eye())
    last_step = step
  }

  expect depth_of_model(camera).is_near(camera.clearance(), 1e-12)
  expect 0.0 < drawn_at(camera, camera.pivot()).z < 1.0
}

test "no zoom reaches a surface, at any scale" (
  scene: AnyBox,
  settings: Settings,
  zooms: [Number],
) {
  var camera = Camera.new(screen, scene.bounds(), settings)
  surface = camera.ray(cursor).at(camera.distance())
  for factor in zooms {
    camera.zoom(cursor, (camera.eye() - surface).dot(camera.axes().z), factor.value().abs())
    expect (camera.eye() - surface).dot(camera.axes().z) > camera.clearance() * 0.999
  }
}

test "a zoom from very far away isn't rounded into the surface" {
  var camera = Camera.new(screen, model)
  camera.look_from(:front)
  camera.frame(Bounds { low: vec3(0.0, 0.0, 1e18), high: vec3(0.0, 0.0, 1e18) })
  camera.zoom(center, camera.eye().z - model.high.z, F64.infinity())
  expect camera.eye().z > model.high.z
}

test "a zoom to a surface that's very far away isn't rounded into it" {
  var camera = Camera.new(screen, model)
  camera.look_from(:front)
  camera.zoom(center, 1e18, F64.infinity())
  expect camera.eye().z > camera.pivot().z
}

test "a parallel zoom far from the scene stops while its picture is more than rounding" {
  var camera = Viewer.of_cube().camera
  camera.set_projection(:parallel)
  camera.zoom(center, none, 0.0)
  camera.pan(vec2(-1e9, 0.0))
  camera.zoom(center, none, F64.infinity())
  expect camera.distance() >= camera.eye().x * 1e-9 > camera.clearance()
}

test "over empty space, a zoom stops short of the pivot's depth" {
  var camera = Camera.new(screen, model)
  point = camera.ray(vec2(5.0, 5.0)).at(camera.distance())
  camera.zoom(vec2(5.0, 5.0), none, 1e12)
  expect camera.distance().is_near(camera.clearance(), 1e-12) and camera.pivot() == model.center()
  expect (drawn_at(camera, point).xy() - vec2(5.0, 5.0)).length() < 1e-6
}

test "a zoom over empty space keeps the pivot, and stops short of its depth" (
  start: AnyCamera,
  factors: [Number],
) {
  var camera = start.in_projection(:perspective)
  pivot = camera.pivot()
  for factor in factors {
    camera.zoom(upper_right, none, factor.value().abs())
    expect camera.pivot() == pivot
    expect -camera.view_matrix().transform_point(pivot).z >= 0.99 * camera.clearance()
  }
}

test "zooming out stops at the farthest distance" {
  var camera = Camera.new(screen, model, Settings { farthest: 20.0 })
  camera.set_projection(each(Projection.all))
  for _ in 0..3 { camera.zoom(cursor, none, each(0.0, 0.01)) }
  expect camera.distance().is_near(20.0 * model.size().length(), 1e-9)
}

test "a factor of -0 backs all the way out, as 0 does" {
  var camera = Camera.new(screen, model)
  camera.set_projection(each(Projection.all))
  camera.zoom(cursor, none, -0.0)
  expect camera.distance().is_near(100.0 * model.size().length(), 1e-9)
}

test "a tiny scene that's far from the origin still leaves room to zoom out" {
  speck = Bounds { low: vec3(1e12, 0.0, 0.0), high: vec3(1e12, 1.0, 0.0) }
  var camera = Camera.new(screen, speck)
  camera.set_projection(each(Projection.all))
  camera.zoom(cursor, none, 0.0)
  expect camera.distance().is_near(100.0 * camera.clearance(), 1e-3)
}

test "a camera that's touching a surface can only back away" {
  var camera = Camera.new(screen, model)
  eye = camera.eye()
  camera.zoom(cursor, 0.0, 2.0)
  expect camera.eye() == eye
  camera.zoom(cursor, 0.0, 0.5)
  expect (camera.eye() - eye).dot(camera.axes().z) > camera.clearance()
}

test "a small zoom out doesn't jump after the scene has grown" {
  (projection, growth) = each((Projection.parallel, 1000.0), (Projection.perspective, 1.9))
  var camera = Camera.new(screen, model)
  camera.set_projection(projection)
  camera.zoom(cursor, depth_of_model(camera), F64.infinity())
  before = camera.distance()
  camera.set_scene(Bounds { low: model.low * growth, high: model.high * growth })
  camera.zoom(cursor, none, 0.99)
  expect (camera.distance() / before).is_near(1.0 / 0.99, 1e-9)
}

test "a surface that's drawn shrinks by the factor, however near it is" (gap: u8, share: u8) {
  var camera = Camera.new(screen, model)
  camera.set_scene(model.expand(100.0))
  depth = camera.clip().near * (1.0 + (F64(gap) + 1.0) / 64.0)
  (point, beside) = (camera.ray(cursor).at(depth), camera.ray(cursor + vec2(10.0, 0.0)).at(depth))
  camera.set_pivot(point)
  camera.set_projection(each(Projection.all))

  factor = (F64(share) + 1.0) / 256.0
  surface: F64? = (camera.eye() - point).dot(camera.axes().z)
  camera.zoom(cursor, each(surface, none), factor)
  expect drawn_at(camera, beside).x.is_near(cursor.x + 10.0 * factor, 1e-6)
}
