// Tries whole generated pinches, with surfaces that come and go under the fingers.

import orbit { Camera, Event, Projection, Settings, Style }
import vectors { Vec2, Vec3, vec2 }

import ../helpers {
  AnyCamera, Number, Spot, Viewer, center, drawn_at, is_near, model, screen, upper_right,
}

type Finger = Int where 0 <= it <= 1

// One finger keeps to even columns and the other to odd ones. If they met, the pinch would end.
fn finger_pixel(finger: Finger, spot: Spot) -> Vec2<F64> {
  center + vec2(F64(2 * Int(spot.x) + finger), F64(spot.y))
}

// A camera, and where two fingers come down on it.
data Touch { style: Style, projection: Projection, turn: (i8, i8), spots: [Spot; 2] }

fn Touch.fingers(self) -> Fingers {
  Fingers { pixels: [finger_pixel(0, @spots[0]), finger_pixel(1, @spots[1])] }
}

// Returns a viewer with both fingers pressed over empty space.
fn Touch.viewer(self, settings: Settings = Settings {}) -> Viewer {
  var viewer = Viewer.of(Camera.new(screen, model, settings))
  viewer.camera.set_style(@style)
  viewer.camera.set_projection(@projection)
  viewer.camera.orbit(F64(@turn.0), F64(@turn.1))
  for finger, pixel in @fingers().pixels { viewer.send_over(none, :press(finger, pixel, :orbit)) }
  viewer
}

data Fingers { pixels: [Vec2<F64>; 2] }

fn Fingers.middle(self) -> Vec2<F64> { (@pixels[0] + @pixels[1]) / 2.0 }

fn Fingers.spread(self) -> F64 { (@pixels[0] - @pixels[1]).length() }

fn depth_of(camera: Camera, point: Vec3<F64>) -> F64 {
  -camera.view_matrix().transform_point(point).z
}

// Sends an event in a world of flat walls. Each goes through one of the points, and faces the eye.
fn send_among(edit viewer: Viewer, walls: [Vec3<F64>], event: Event) {
  back = viewer.camera.axes().z
  viewer.controls.handle(edit viewer.camera, event, probe => {
    walls.map(wall => (probe.ray.origin - wall).dot(back)).filter(depth => depth >= 0.0).min()
  })
}

// The depth may be any at all, from touching the eye to far beyond a zoom's limit.
data WildMove { finger: Finger, to: Spot, depth: Number? }

test "back at their first spread, fingers have only panned, whatever was under them" (
  start: Touch,
  settings: Settings,
  path: List<WildMove>,
  slide: (i8, i8),
  last_depths: [Number?; 2],
) {
  var viewer = start.viewer(settings), panned = copy viewer.camera
  fingers = start.fingers()
  step = vec2(F64(slide.0) * 2.0, F64(slide.1))
  var moves = path.map(move => (move.finger, finger_pixel(move.finger, move.to), move.depth))

  // A turntable's fingers may end at another angle, so these can end upside down.
  var ends = [fingers.pixels[0] + step, fingers.pixels[1] + step]
  if start.style is :turntable and each(false, true) {
    (ends[0].y, ends[1].y) = (ends[1].y, ends[0].y)
  }

  order: [Finger; 2] = each([0, 1], [1, 0])
  for finger in order { moves.push((finger, ends[finger], last_depths[finger])) }

  panned.grab(fingers.middle(), moves[0].2.map(depth => depth.value().abs()))
  scale = panned.eye().length() + panned.distance()
  panned.pan(step)
  for (finger, pixel, depth) in moves {
    viewer.send_over(depth.map(number => number.value().abs()), :move(finger, pixel))
  }

  expect is_near(viewer.camera.eye(), panned.eye(), scale * 1e-11)
  expect viewer.camera.distance().is_near(panned.distance(), scale * 1e-11)
  expect viewer.camera.pivot() == panned.pivot()
}

// The walls are there for this move only. Each is so many 64ths of the held point's first depth
// in front of where the eye began, so they may be behind that, or beyond the point.
data Move { finger: Finger, to: Spot, walls: List<i8> }

test "a pinch holds its point at the size of its spread, unless a nearer surface slows it" (
  start: Touch,
  is_over_surface: Bool,
  first_move: (Finger, Spot),
  moves: List<Move>,
) {
  var viewer = start.viewer(), fingers = start.fingers()
  (first, first_spread) = (viewer.camera, fingers.spread())
  depth = depth_of(first, first.pivot()) * if is_over_surface { 0.75 } else { 1.0 }
  ray = first.ray(fingers.middle())
  (held, beside) = (ray.at(depth), first.ray(fingers.middle() + vec2(1.0, 0.0)).at(depth))
  surfaces: List<Vec3<F64>> = if is_over_surface { [held] } else { [] }
  pivot = if is_over_surface { held } else { first.pivot() }
  distance = if start.projection is :parallel { first.distance() } else { depth }
  smallest = distance / (100.0 * first.scene_size())

  var is_slowed = false
  for move in [Move { finger: first_move.0, to: first_move.1, walls: [] }] + moves {
    (before, last_spread) = (viewer.camera, fingers.spread())
    walls = move.walls.map(share => ray.at(depth * (F64(share) + 0.5) / 64.0))
    fingers.pixels[move.finger] = finger_pixel(move.finger, move.to)
    send_among(edit viewer, walls + surfaces, :move(move.finger, fingers.pixels[move.finger]))

    expect is_near(viewer.camera.pivot(), pivot)
    expect (drawn_at(viewer.camera, held).xy() - fingers.middle()).length() < 1e-6

    // Only walls that are ahead of both the eye and where it began are in a zoom's way.
    in_way = walls.filter(wall => {
      0.0 < depth_of(first, wall) < depth and depth_of(before, wall) > 0.0
    })

    if start.projection is :parallel or fingers.spread() <= first_spread {
      is_slowed = false
    } else if not in_way.is_empty() {
      is_slowed = true
    } else if fingers.spread() > last_spread {
      is_slowed = false
    }

    size = (drawn_at(viewer.camera, beside).xy() - fingers.middle()).length()
    wanted = max(fingers.spread() / first_spread, smallest)
    expect if is_slowed { 1.0 - 1e-6 < size < wanted + 1e-6 } else { size.is_near(wanted, 1e-6) }
    if start.projection is :parallel { continue }

    // No zoom gets to a wall that's in its way, or goes against the fingers.
    for wall in in_way {
      expect depth_of(viewer.camera, wall)
        > 0.999 * min(depth_of(before, wall), viewer.camera.clearance())
    }

    approach = depth_of(before, held) - depth_of(viewer.camera, held)
    if fingers.spread() <= last_spread { expect approach < 1e-9 }
    if fingers.spread() >= last_spread { expect approach > -1e-9 }
  }
}

test "a wall that stays under the fingers is approached by their spread, on any path" (
  start: Touch,
  share: u8,
  moves: List<(Finger, Spot)>,
) {
  var viewer = Touch { ..start, projection: :perspective }.viewer(), fingers = start.fingers()
  (first, first_spread) = (viewer.camera, fingers.spread())
  viewer.send_over(none, :move(0, fingers.pixels[0]))
  gap = first.distance() * (F64(share) + 1.0) / 257.0
  wall = first.ray(center).at(gap)
  for (finger, spot) in moves {
    fingers.pixels[finger] = finger_pixel(finger, spot)
    send_among(edit viewer, [wall], :move(finger, fingers.pixels[finger]))
    if fingers.spread() >= first_spread {
      wanted = max(gap * first_spread / fingers.spread(), viewer.camera.clearance())
      expect depth_of(viewer.camera, wall).is_near(wanted, 1e-9)
    }
  }
}

test "a pinch stops short of its point and of a nearer surface, out to the farthest pixels" (
  start: AnyCamera,
  share: u8,
  columns: [Number],
) {
  var viewer = Viewer.of(start.in_projection(:perspective)), unpinched = copy viewer.camera
  (first_eye, pivot, back) = (unpinched.eye(), unpinched.pivot(), unpinched.axes().z)
  wall = unpinched.ray(upper_right).at(unpinched.distance() * (F64(share) + 1.0) / 256.0)
  finger = upper_right + vec2(1.0, 0.0)
  viewer.send_over(none, :press(1, upper_right, :orbit))
  viewer.send_over(none, :press(2, finger, :orbit))
  viewer.send_over(none, :move(2, finger))
  for column in columns {
    pixel = vec2(min(finger.x + column.value().abs(), 1e9), finger.y)
    before = viewer.camera.eye()
    viewer.controls.handle(
      edit viewer.camera,
      :move(2, pixel),
      probe => max((probe.ray.origin - wall).dot(back), 0.0),
    ) catch :out_of_range {
      // A pan that far would be refused too.
      expect unpinched.pan((pixel - finger) / 2.0) fails :out_of_range
      return
    }

    camera = viewer.camera
    expect camera.pivot() == pivot and (camera.eye() - pivot).dot(back) >= 0.99 * camera.clearance()

    // The eye is outside the zoom's limit, or else has only slid, which rounds as any pan does.
    coordinate = camera.eye().max_abs_component()
    rounding = 1e-14 * max(coordinate, max(before.length(), first_eye.length()))
    expect (camera.eye() - wall).dot(back) >= 0.99 * max(camera.clearance(), 1e-9 * coordinate)
      or (before - camera.eye()).dot(back) <= rounding
  }
}
