// Each setting and speed, at values other than its default.

import orbit { Camera, Controls, Projection, Settings, Speeds, Style }
import vectors { vec2, vec3 }
import extra/space { Bounds }

import ../helpers { Viewer, drawn_at, is_near, model, screen }

// Views the cube from the front, with the cursor over empty space.
fn viewer_with(speeds: Speeds) -> Viewer {
  var viewer = Viewer.of_cube()
  viewer.controls = Controls.new(speeds)
  viewer.send([:move(0, vec2(5.0, 5.0))])
  viewer
}

test "flight covers the distance to the pivot as often as its speed says" (speeds: Speeds) {
  var viewer = viewer_with(speeds)
  viewer.camera.set_projection(each(Projection.all))
  before = viewer.camera
  viewer.send([:key_down(:up), :tick(250ms)])
  rise = before.distance() * speeds.flight / 4.0
  expect is_near(viewer.camera.eye(), before.eye() + vec3(0.0, rise, 0.0))
}

test "a drag orbits by as many degrees as its speed says" (speeds: Speeds) {
  var viewer = viewer_with(speeds), expected = copy viewer.camera
  expected.orbit(speeds.orbit / 10.0, speeds.orbit / 100.0)
  viewer.send([:press(0, vec2(5.0, 5.0), :orbit), :move(0, vec2(65.0, 11.0))])
  expect is_near(viewer.camera.eye(), expected.eye())
}

test "a zoom drag and the wheel magnify as their speeds say, and a trackpad as it says" (
  speeds: Speeds,
) {
  var viewer = viewer_with(speeds)
  viewer.camera.set_projection(each(Projection.all))
  start = viewer.camera.distance()
  corner = vec2(5.0, 5.0)

  viewer.send([:wheel(corner, 0.25)])
  expect viewer.camera.distance().is_near(start / speeds.wheel_zoom.pow(0.25), 1e-9)
  viewer.send([:wheel(corner, -0.25), :press(0, corner, :zoom), :move(0, vec2(5.0, -145.0))])
  expect viewer.camera.distance().is_near(start / speeds.drag_zoom.pow(0.25), 1e-9)
  viewer.send([:move(0, corner), :magnify(corner, 3.0)])
  expect viewer.camera.distance().is_near(start / 3.0, 1e-9)
}

test "a new camera is an isometric turntable, with the field of view that it's given" (
  settings: Settings,
) {
  camera = Camera.new(screen, model, settings)
  diagonal = vec3(1.0, if settings.up is :y { 1.0 } else { -1.0 }, 1.0) / 3.0.sqrt()
  expect camera.style() == :turntable and camera.projection() == :perspective
  expect is_near(camera.axes().z, diagonal)

  half_angle = (settings.field_of_view / 2.0).to_radians()
  top = camera.eye() + camera.axes().apply(vec3(0.0, half_angle.sin(), -half_angle.cos()))
  expect drawn_at(camera, top).y.is_near(0.0, 1e-6)
}

test "the clearance is a share of the scene's diagonal, at any scale" (settings: Settings) {
  scale = each(1e-15, 1e-4, 1.0, 1e15)
  box = Bounds { low: vec3(0.0, 0.0, 0.0), high: vec3(2.0, 3.0, 6.0) * scale }
  expect (Camera.new(screen, box, settings).clearance() / scale / settings.clearance).is_near(
    7.0,
    1e-9,
  )
}

test "far from the origin, the clearance is a billionth of the largest coordinate" {
  far = Bounds { low: vec3(0.0, -3e12, 0.0), high: vec3(1.0, -3e12, 1.0) }
  (scene, framed) = each((far, model), (model, far))
  var camera = Camera.new(screen, scene)
  camera.frame(framed)
  expect camera.clearance().is_near(3000.0, 1e-9)
}

test "flying forward is no slower than the shortest stride" (settings: Settings) {
  var camera = Camera.new(screen, model, settings)
  before = camera
  camera.set_pivot(camera.eye())
  camera.fly(vec3(0.0, 0.0, -1.0))
  stride = max(settings.shortest_stride, settings.clearance) * model.size().length()
  expect is_near(camera.eye(), before.eye() - before.axes().z * stride)
}

test "a recalled view's up axis is the one that counts, and not the camera's own" {
  var first = Camera.new(screen, model, Settings { up: :z }), second = Camera.new(screen, model)
  first.set_style(each(Style.all))
  second.recall(first.save())
  expect second.pose() == first.pose()

  var cameras = [first, second]
  for edit camera in cameras {
    camera.look_from(:isometric)
    camera.orbit(10.0, 20.0)
    camera.set_style(:free)
    camera.set_style(:turntable)
  }

  expect cameras[1].view_matrix() == cameras[0].view_matrix()
}
