import orbit { Camera, DepthRange, Projection, Settings, Up }
import vectors { vec2, vec3 }
import extra/space { Mat4 }

import ../helpers { AnyCamera, corners_of, drawn_at, is_near, model, screen, shows, sky_of }

test "the pose and the view matrix are those of a camera that looks at the pivot" {
  up = each(Up.all)
  var camera = Camera.new(screen, model, Settings { up })
  camera.set_projection(each(Projection.all))
  expected = Mat4.look_at(camera.eye(), camera.pivot(), sky_of(up)) else panic("it isn't at a pole")
  for corner in corners_of(model) {
    in_camera = camera.view_matrix().transform_point(corner)
    expect is_near(in_camera, expected.transform_point(corner))
    expect is_near(camera.pose().transform_point(in_camera), corner)
  }
}

test "the projection matrix's depth runs from the near plane to the far one" (start: AnyCamera) {
  camera = start.in_projection(each(Projection.all))
  (range, nearest) = each((DepthRange.zero_to_one, 0.0), (DepthRange.minus_one_to_one, -1.0))
  for (depth, expected) in [(camera.clip().near, nearest), (camera.clip().far, 1.0)] {
    device = camera.projection_matrix(range).project(vec3(0.0, 0.0, -depth))
    expect device is some(at) and (at.z - expected).abs() < 1e-14
  }
}

test "the clip planes follow the scene, and the picture stays" {
  var camera = Camera.new(screen, model)
  before = camera
  expect camera.clip().far / camera.clip().near < 3.0

  camera.set_scene(model.expand(100.0))
  expect camera.clip().far > 170.0 and camera.clip().near == camera.clearance() / 2.0
  expect drawn_at(camera, model.low).xy() == drawn_at(before, model.low).xy()
  expect shows(camera, model)
}

test "a wider viewport shows more at the sides, at the same scale" {
  var camera = Camera.new(screen, model)
  before = drawn_at(camera, model.high)
  camera.resize(vec2(1000.0, 600.0))
  expect is_near(drawn_at(camera, model.high), before + vec3(100.0, 0.0, 0.0))
}
