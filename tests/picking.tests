import orbit { Camera, Projection, Settings }
import vectors { vec2, vec3 }

import ../helpers { center, corners_of, drawn_at, is_near, model, screen }

test "a ray's points are drawn at its pixel and depth" (x: i16, y: i16, settings: Settings) {
  var camera = Camera.new(screen, model, settings)
  camera.set_projection(each(Projection.all))
  pixel = vec2(F64(x), F64(y)) / 4.0
  depth = each(0.05, 0.5, 7.0, 300.0)
  point = camera.ray(pixel).at(depth)
  expect (drawn_at(camera, point).xy() - pixel).length() < 1e-4
  expect camera.pixel_of(point) is some(found) and (found - pixel).length() < 1e-4
  expect camera.view_matrix().transform_point(point).z.is_near(-depth, 1e-9)
}

test "a point behind the eye has no pixel" {
  camera = Camera.new(screen, model)
  expect camera.pixel_of(camera.eye() + camera.axes().z) is none
}

test "a point at infinity has no pixel" {
  expect Camera.new(screen, model).pixel_of(vec3(-F64.infinity(), 0.0, 0.0)) is none
}

test "the depth buffer leads back to the point that was drawn" {
  var camera = Camera.new(screen, model)
  camera.set_projection(each(Projection.all))
  for corner in corners_of(model) {
    at = drawn_at(camera, corner)
    expect camera.unproject(at.xy(), at.z) is some(point) and is_near(point, corner)
  }

  expect camera.unproject(center, 1.0) is none
  expect camera.unproject(center, each(-0.1, 1.1, F64.nan())) fails :bad_depth
}
