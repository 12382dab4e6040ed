// These need a view's private fields.

import ./helpers { AnyBox, Viewer }

test "a glide between any views that could be stored works all the way, and arrives" (
  from: View,
  other: View,
  scene: AnyBox,
  viewport: Viewport,
) {
  to = View { ..other, up: from.up, field_of_view: from.field_of_view }
  sky = if from.up is :y { vec3(0.0, 1.0, 0.0) } else { vec3(0.0, 0.0, 1.0) }
  var viewer = Viewer.of(Camera.new(viewport, scene.bounds()))
  viewer.camera.recall(from)
  viewer.glide(:view(to))
  for time in [1us, 1ms, 299ms, 200ms, 400ms, 99998us] {
    viewer.send([:tick(time)])
    camera = viewer.camera
    expect camera.is_gliding()
    for matrix in [camera.view_matrix(), camera.projection_matrix()] {
      expect matrix.columns.all(column => column.all(x => x.is_finite()))
    }

    if from.orientation.style() is :turntable and to.orientation.style() is :turntable {
      expect camera.axes().x.dot(sky) == 0.0 and camera.axes().y.dot(sky) >= 0.0
    }
  }

  viewer.send([:tick(1us)])
  expect viewer.camera.save() == to and not viewer.camera.is_gliding()
}
