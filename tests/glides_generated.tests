// Tries generated glides against a plain model of their path, and against the rules that must hold.

import orbit { Camera, Goal, Projection, Settings, Style, Up }
import vectors { Vec3, vec2, vec3 }

import ../helpers { Viewer, center, drawn_at, is_near, model, screen }

// One end of a glide. Its pivot may be anywhere, including behind the camera.
data End {
  style: Style,
  projection: Projection,
  turn: (i16, i8),
  zoom: i8,
  pan: (i8, i8),
  pivot: (i8, i8, i8),
}

// A time at which a glide of 1 s is on its way.
type Milliseconds = Int where 1 <= it <= 999

fn End.camera(self, up: Up) -> Camera {
  var camera = Camera.new(screen, model, Settings { up })
  camera.look_from(:front)
  camera.set_style(@style)
  camera.set_projection(@projection)
  camera.orbit(F64(@turn.0), F64(@turn.1))
  camera.zoom(center, none, 1.05.powi(@zoom))
  camera.pan(vec2(F64(@pan.0), F64(@pan.1)) * 3.0)
  camera.set_pivot(vec3(F64(@pivot.0), F64(@pivot.1), F64(@pivot.2)) / 4.0)
  camera
}

fn on_the_way(from: Camera, goal: Goal, time: Milliseconds) -> Camera {
  var viewer = Viewer.of(from)
  viewer.glide(goal)
  viewer.send([:tick(time * 1ms)])
  viewer.camera
}

fn focus_of(camera: Camera) -> Vec3<F64> {
  var parallel = copy camera
  parallel.set_projection(:parallel)
  depth = -parallel.view_matrix().transform_point(parallel.pivot()).z
  parallel.ray(center).at(depth)
}

fn progress_at(time: Milliseconds) -> F64 {
  t = F64(time) / 1000.0
  3.0 * t.powi(2) - 2.0 * t.powi(3)
}

test "the distance and the focus follow the model" (a: End, b: End, up: Up, time: Milliseconds) {
  (from, to, progress) = (a.camera(up), b.camera(up), progress_at(time))
  distance = from.distance() * (to.distance() / from.distance()).pow(progress)
  change = to.distance() - from.distance()
  share = if change.abs() < 1e-9 { progress } else { (distance - from.distance()) / change }
  focus = focus_of(from) + (focus_of(to) - focus_of(from)) * share

  camera = on_the_way(from, :view(to.save()), time)
  expect camera.distance().is_near(distance, 1e-9)
  expect is_near(camera.pivot(), focus, 1e-7) and is_near(focus_of(camera), focus, 1e-7)
  expect camera.style() == if a.style == b.style { a.style } else { :free }
  expect camera.projection()
    == if a.projection == b.projection { a.projection } else { :perspective }
}

test "a turntable's heading and tilt follow the model" (
  a: End,
  b: End,
  up: Up,
  time: Milliseconds,
) {
  (from, to) =
    (End { ..a, style: :turntable }.camera(up), End { ..b, style: :turntable }.camera(up))

  // An orbit to the right takes the camera clockwise, so a half turn is to the left.
  var right = Int(b.turn.0) - Int(a.turn.0)
  while right >= 180 { right -= 360 }
  while right < -180 { right += 360 }
  down = Int(b.turn.1).clamp(-90, 90) - Int(a.turn.1).clamp(-90, 90)
  var expected = copy from
  expected.orbit(F64(right) * progress_at(time), F64(down) * progress_at(time))

  axes = on_the_way(from, :view(to.save()), time).axes()
  expect is_near(axes.x, expected.axes().x) and is_near(axes.y, expected.axes().y)
}

// Whether `point` is in front of the eye, and no more than `slack` pixels outside the picture.
fn is_within_edges(camera: Camera, point: Vec3<F64>, slack: F64) -> Bool {
  at = drawn_at(camera, point)
  (camera.projection() is :parallel or camera.pixel_of(point) is not none)
    and -slack <= at.x <= screen.x + slack
    and -slack <= at.y <= screen.y + slack
}

test "what's in the picture at both ends stays in it, if they face the same way" (
  a: End,
  b: End,
  up: Up,
  time: Milliseconds,
) {
  from = a.camera(up)
  var to = End { ..a, zoom: b.zoom, pan: b.pan, pivot: b.pivot }.camera(up)
  if b.style is :free { to.set_style(:free) }
  camera = on_the_way(from, :view(to.save()), time)

  // The points on an edge at one end have the least room.
  for pixel in [vec2(0.0, 0.0), vec2(800.0, 0.0), vec2(0.0, 600.0), screen] {
    for depth in [0.001, 1.0, 10.0, 100.0, 1e5] {
      for point in [from.ray(pixel).at(depth), to.ray(pixel).at(depth)] {
        if is_within_edges(from, point, 1e-6) and is_within_edges(to, point, 1e-6) {
          expect is_within_edges(camera, point, 1e-5)
        }
      }
    }
  }
}

test "distances that differ by a rounding count as equal" {
  var from = Viewer.of_cube().camera
  from.set_projection(:parallel)
  var to = copy from
  to.zoom(center, none, 1.0 + F64.epsilon() * F64(each(-3..=3)))
  to.pan(vec2(300.0, 0.0))
  expect is_near(on_the_way(from, :view(to.save()), 250).pivot(), focus_of(to) * 0.15625)
}
