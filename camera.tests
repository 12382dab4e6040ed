// These need a view's private fields.

import ./helpers { AnyBox, Viewer, has_finite_matrices, is_level_and_upright }

test "a glide between any views that could be stored works all the way, and arrives" (
  from: View,
  other: View,
  scene: AnyBox,
  viewport: Viewport,
) {
  to = View { ..other, up: from.up, field_of_view: from.field_of_view }
  var viewer = Viewer.of(Camera.new(viewport, scene.bounds()))
  viewer.camera.recall(from)
  viewer.glide(:view(to))
  for time in [1us, 1ms, 299ms, 200ms, 400ms, 99998us] {
    viewer.send([:tick(time)])
    camera = viewer.camera
    expect camera.is_gliding() and has_finite_matrices(camera)
    if from.orientation.style() is :turntable and to.orientation.style() is :turntable {
      expect is_level_and_upright(camera.axes(), from.up)
    }
  }

  viewer.send([:tick(1us)])
  expect viewer.camera.save() == to and not viewer.camera.is_gliding()
}
