// What the tests share. They judge a camera by its matrices, as a renderer would.

import vectors { Vec2, Vec3, vec2, vec3 }
import extra/space { Bounds, Mat3 }
import extra/space/shapes { Ray }

import ./camera { Camera, Goal, Projection, Settings }
import ./controls { Controls, Event }
import ./inputs
import ./orientation { Style, Up }

pub const screen: Vec2<F64> = vec2(800.0, 600.0)
pub const center: Vec2<F64> = screen / 2.0

// A new camera draws `model` under the first of these pixels. The second is far off center.
pub const cursor: Vec2<F64> = vec2(450.0, 260.0)
pub const upper_right: Vec2<F64> = vec2(650.0, 120.0)

pub const model: Bounds<F64> = Bounds { low: vec3(-2.0, -1.0, -3.0), high: vec3(4.0, 2.0, 1.0) }

pub fn is_near(a: Vec3<F64>, b: Vec3<F64>, tolerance: F64 = 1e-9) -> Bool {
  (a - b).length() <= tolerance
}

pub fn corners_of(box: Bounds<F64>) -> List<Vec3<F64>> {
  var corners = List<Vec3<F64>>()
  for x in [box.low.x, box.high.x] {
    for y in [box.low.y, box.high.y] {
      for z in [box.low.z, box.high.z] { corners.push(vec3(x, y, z)) }
    }
  }

  corners
}

// Returns the pixel where a renderer draws `point`, and as z, what it puts in the depth buffer.
pub fn drawn_at(camera: Camera, point: Vec3<F64>) -> Vec3<F64> {
  in_camera = camera.view_matrix().transform_point(point)
  device = camera.projection_matrix().project(in_camera) else return vec3(0.0, 0.0, 0.0) / 0.0
  size = camera.viewport
  vec3((device.x + 1.0) / 2.0 * size.x, (1.0 - device.y) / 2.0 * size.y, device.z)
}

pub fn shows(camera: Camera, box: Bounds<F64>) -> Bool {
  corners_of(box).all(corner => {
    at = drawn_at(camera, corner)
    0.0 < at.x < camera.viewport.x and 0.0 < at.y < camera.viewport.y and 0.0 < at.z < 1.0
  })
}

pub fn has_finite_matrices(camera: Camera) -> Bool {
  [camera.view_matrix(), camera.projection_matrix()].all(matrix => {
    matrix.columns.all(column => column.all(x => x.is_finite()))
  })
}

pub fn sky_of(up: Up) -> Vec3<F64> {
  if up is :y { vec3(0.0, 1.0, 0.0) } else { vec3(0.0, 0.0, 1.0) }
}

pub fn is_level_and_upright(axes: Mat3<F64>, up: Up) -> Bool {
  axes.x.dot(sky_of(up)) == 0.0 and axes.y.dot(sky_of(up)) >= 0.0
}

// An app that shows solid boxes. If it lists none, its whole scene is one.
pub data Viewer { camera: Camera, controls: Controls, solids: List<Bounds<F64>> = [] }

pub fn Viewer.of(camera: Camera) -> Viewer { Viewer { camera, controls: Controls.new() } }

pub fn Viewer.new() -> Viewer { Viewer.of(Camera.new(screen, model)) }

// Frames a cube from the front, with the cursor over empty space. The eye is at (0, 0, 3.6825).
pub fn Viewer.of_cube() -> Viewer {
  cube = Bounds { low: vec3(-1.0, -1.0, -1.0), high: vec3(1.0, 1.0, 1.0) }
  var viewer = Viewer.of(Camera.new(screen, cube))
  viewer.camera.look_from(:front)
  viewer.camera.frame(cube)
  viewer.send([:move(0, vec2(5.0, 5.0))])
  viewer
}

// Stands at (0, 1.5, 4) between two walls. One is 1 behind, and the pivot is on the other, 9 ahead.
pub fn Viewer.in_room() -> Viewer {
  ahead = Bounds { low: vec3(-5.0, 0.0, -5.2), high: vec3(5.0, 3.0, -5.0) }
  behind = Bounds { low: vec3(-5.0, 0.0, 5.0), high: vec3(5.0, 3.0, 5.2) }
  var camera = Camera.new(screen, ahead.union(behind))
  camera.look_from(:front)
  camera.set_pivot(vec3(0.0, 1.5, -5.0))
  camera.zoom(screen / 2.0, none, camera.distance() / 9.0)
  Viewer { ..Viewer.of(camera), solids: [ahead, behind] }
}

// Is 500 ms into a glide of 1 s from there to the cube's back. The eye is at (3.6825, 0, 0).
pub fn Viewer.halfway_to_back() -> Viewer {
  var viewer = Viewer.of_cube()
  viewer.glide(:box(viewer.camera.scene, :back))
  viewer.send([:tick(500ms)])
  viewer
}

fn Viewer.shown(self) -> List<Bounds<F64>> {
  if @solids.is_empty() { [@camera.scene] } else { @solids }
}

fn nearest_depth(solids: [Bounds<F64>], ray: Ray) -> F64? {
  solids.filter_map(solid => ray.intersect_bounds(solid)).min()
}

pub fn Viewer.send(edit self, events: [Event]) {
  solids = @shown()
  for event in events {
    @controls.handle(edit @camera, event, probe => nearest_depth(solids, probe.ray))
  }
}

// Answers with `depth`, whatever the solids are.
pub fn Viewer.send_over(edit self, depth: F64?, event: Event) {
  @controls.handle(edit @camera, event, _ => depth)
}

pub fn Viewer.glide(edit self, goal: Goal, duration: Duration = 1s) {
  @controls.glide(edit @camera, goal, duration)
}

// The coordinates are rounded to four places.
pub fn Viewer.has_eye_at(self, x: F64, y: F64, z: F64) -> Bool {
  (@camera.eye() - vec3(x, y, z)).max_abs_component() <= 5e-5
}

pub fn Viewer.faces(self, x: F64, y: F64, z: F64) -> Bool {
  (-@camera.axes().z - vec3(x, y, z)).max_abs_component() <= 5e-5
}

pub fn Viewer.surface_at(self, pixel: Vec2<F64>) -> Vec3<F64> {
  ray = @camera.ray(pixel)
  ray.at(nearest_depth(@shown(), ray) else panic("the pixel is over a solid"))
}

pub fn Viewer.draws(self, point: Vec3<F64>, pixel: Vec2<F64>) -> Bool {
  (drawn_at(@camera, point).xy() - pixel).length() < 1e-6
}

// Any pixel that a camera accepts. A test that imports `orbit` can't name the private module.
pub type Pixel = inputs.Pixel

// A generated pixel, which is so many steps from the picture's center.
pub data Spot { x: i8, y: i8 }

pub fn Spot.pixel(self, step: F64) -> Vec2<F64> { center + vec2(F64(@x), F64(@y)) * step }

// Generated tests draw numbers of every size that a box may have, with 0 among them.
pub type Exponent = Int where -20 <= it <= 15
pub data Number { digits: i8, exponent: Exponent }
pub data AnyBox { corner: [Number; 3], size: [Number; 3] }

pub fn Number.value(self) -> F64 { F64(@digits) * 10.0.powi(@exponent) }

pub fn AnyBox.bounds(self) -> Bounds<F64> {
  corner = vec3(@corner[0].value(), @corner[1].value(), @corner[2].value())
  size = vec3(@size[0].value(), @size[1].value(), @size[2].value())
  Bounds.from_points([corner, corner + size])
}

// A camera of any scale, setting and direction.
pub data AnyCamera {
  scene: AnyBox,
  settings: Settings,
  style: Style,
  turn: (i16, i16),
  zoom: Number,
}

pub fn AnyCamera.in_projection(self, projection: Projection) -> Camera {
  var camera = Camera.new(screen, @scene.bounds(), @settings)
  camera.set_style(@style)
  camera.set_projection(projection)
  camera.zoom(upper_right, none, @zoom.value().abs())
  camera.orbit(F64(@turn.0), F64(@turn.1))
  camera
}
