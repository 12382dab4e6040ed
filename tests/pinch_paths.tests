// Tries whole generated pinches, with surfaces that come and go under the fingers.

import orbit { Camera, Controls, Projection, Settings, Style }
import vectors { Vec2, Vec3, vec2 }

import ../helpers { Number, drawn_at, is_near, model, screen }

type Finger = Int where 0 <= it <= 1
data Spot { x: i8, y: i8 }

// One finger keeps to even columns and the other to odd ones. If they met, the pinch would end.
fn Spot.pixel(self, finger: Finger) -> Vec2<F64> {
  screen / 2.0 + vec2(F64(2 * Int(@x) + finger), F64(@y))
}

data Start { style: Style, projection: Projection, turn: (i8, i8), spots: [Spot; 2] }
data Hand { camera: Camera, controls: Controls, pixels: [Vec2<F64>; 2] }

fn Hand.new(start: Start, settings: Settings = Settings {}) -> Hand {
  var camera = Camera.new(screen, model, settings), controls = Controls.new()
  camera.set_style(start.style)
  camera.set_projection(start.projection)
  camera.orbit(F64(start.turn.0), F64(start.turn.1))
  pixels = [start.spots[0].pixel(0), start.spots[1].pixel(1)]
  for finger, pixel in pixels {
    controls.handle(edit camera, :press(finger, pixel, :orbit), _ => none)
  }

  Hand { camera, controls, pixels }
}

fn Hand.middle(self) -> Vec2<F64> { (@pixels[0] + @pixels[1]) / 2.0 }

fn Hand.spread(self) -> F64 { (@pixels[0] - @pixels[1]).length() }

fn depth_of(camera: Camera, point: Vec3<F64>) -> F64 {
  -camera.view_matrix().transform_point(point).z
}

// Moves a finger in a world of flat walls. Each goes through one of the points, and faces the eye.
fn Hand.move(edit self, finger: Finger, pixel: Vec2<F64>, walls: [Vec3<F64>]) {
  back = @camera.axes().z
  @controls.handle(edit @camera, :move(finger, pixel), probe => {
    walls.map(wall => (probe.ray.origin - wall).dot(back)).filter(depth => depth >= 0.0).min()
  })

  @pixels[finger] = pixel
}

// The depth may be any at all, from touching the eye to far beyond a zoom's limit.
data WildMove { finger: Finger, to: Spot, depth: Number? }

test "back at their first spread, fingers have only panned, whatever was under them" (
  start: Start,
  settings: Settings,
  path: List<WildMove>,
  slide: (i8, i8),
  last_depths: [Number?; 2],
) {
  var hand = Hand.new(start, settings), panned = copy hand.camera
  step = vec2(F64(slide.0) * 2.0, F64(slide.1))
  var moves = path.map(move => (move.finger, move.to.pixel(move.finger), move.depth))

  // A turntable's fingers may end at another angle, so these can end upside down.
  var ends = [hand.pixels[0] + step, hand.pixels[1] + step]
  if start.style is :turntable and each(false, true) {
    (ends[0].y, ends[1].y) = (ends[1].y, ends[0].y)
  }

  order: [Finger; 2] = each([0, 1], [1, 0])
  for finger in order { moves.push((finger, ends[finger], last_depths[finger])) }

  panned.grab(hand.middle(), moves[0].2.map(depth => depth.value().abs()))
  scale = panned.eye().length() + panned.distance()
  panned.pan(step)
  for (finger, pixel, depth) in moves {
    hand.controls.handle(edit hand.camera, :move(finger, pixel), _ => {
      depth.map(number => number.value().abs())
    })
  }

  expect is_near(hand.camera.eye(), panned.eye(), scale * 1e-11)
  expect hand.camera.distance().is_near(panned.distance(), scale * 1e-11)
  expect hand.camera.pivot() == panned.pivot()
}

// The walls are there for this move only. Each is so many 64ths of the held point's first depth
// in front of where the eye began, so they may be behind that, or beyond the point.
data Move { finger: Finger, to: Spot, walls: List<i8> }

test "a pinch holds its point at the size of its spread, unless a nearer surface slows it" (
  start: Start,
  is_over_surface: Bool,
  first_move: (Finger, Spot),
  moves: List<Move>,
) {
  var hand = Hand.new(start)
  first = hand
  depth = depth_of(first.camera, first.camera.pivot()) * if is_over_surface { 0.75 } else { 1.0 }
  ray = first.camera.ray(first.middle())
  (held, beside) = (ray.at(depth), first.camera.ray(first.middle() + vec2(1.0, 0.0)).at(depth))
  surfaces: List<Vec3<F64>> = if is_over_surface { [held] } else { [] }
  pivot = if is_over_surface { held } else { first.camera.pivot() }
  distance = if start.projection is :parallel { first.camera.distance() } else { depth }
  smallest = distance / (100.0 * first.camera.scene_size())

  var is_slowed = false
  for move in [Move { finger: first_move.0, to: first_move.1, walls: [] }] + moves {
    before = hand
    walls = move.walls.map(share => ray.at(depth * (F64(share) + 0.5) / 64.0))
    hand.move(move.finger, move.to.pixel(move.finger), walls + surfaces)

    expect is_near(hand.camera.pivot(), pivot)
    expect (drawn_at(hand.camera, held).xy() - hand.middle()).length() < 1e-6

    // Only walls that are ahead of both the eye and where it began are in a zoom's way.
    in_way = walls.filter(wall => {
      0.0 < depth_of(first.camera, wall) < depth and depth_of(before.camera, wall) > 0.0
    })

    if start.projection is :parallel or hand.spread() <= first.spread() {
      is_slowed = false
    } else if not in_way.is_empty() {
      is_slowed = true
    } else if hand.spread() > before.spread() {
      is_slowed = false
    }

    size = (drawn_at(hand.camera, beside).xy() - hand.middle()).length()
    wanted = max(hand.spread() / first.spread(), smallest)
    expect if is_slowed { 1.0 - 1e-6 < size < wanted + 1e-6 } else { size.is_near(wanted, 1e-6) }
    if start.projection is :parallel { continue }

    // No zoom gets to a wall that's in its way, or goes against the fingers.
    for wall in in_way {
      expect depth_of(hand.camera, wall)
        > 0.999 * min(depth_of(before.camera, wall), hand.camera.clearance())
    }

    approach = depth_of(before.camera, held) - depth_of(hand.camera, held)
    if hand.spread() <= before.spread() { expect approach < 1e-9 }
    if hand.spread() >= before.spread() { expect approach > -1e-9 }
  }
}

test "a wall that stays under the fingers is approached by their spread, on any path" (
  start: Start,
  share: u8,
  moves: List<(Finger, Spot)>,
) {
  var hand = Hand.new(Start { ..start, projection: :perspective })
  first = hand
  hand.move(0, hand.pixels[0], [])
  gap = first.camera.distance() * (F64(share) + 1.0) / 257.0
  wall = first.camera.ray(screen / 2.0).at(gap)
  for (finger, spot) in moves {
    hand.move(finger, spot.pixel(finger), [wall])
    if hand.spread() >= first.spread() {
      wanted = max(gap * first.spread() / hand.spread(), hand.camera.clearance())
      expect depth_of(hand.camera, wall).is_near(wanted, 1e-9)
    }
  }
}
