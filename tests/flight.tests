import orbit { Drag, Event, FlightSpeed, Key, Projection }
import vectors { Vec3, vec2, vec3 }

import ../helpers { Spot, Viewer, center, drawn_at, is_near, model, screen }

// Where each key flies a camera that faces the front.
const ways: List<(Key, Vec3<F64>)> = [
  (:forward, vec3(0.0, 0.0, -1.0)),
  (:backward, vec3(0.0, 0.0, 1.0)),
  (:left, vec3(-1.0, 0.0, 0.0)),
  (:right, vec3(1.0, 0.0, 0.0)),
  (:up, vec3(0.0, 1.0, 0.0)),
  (:down, vec3(0.0, -1.0, 0.0)),
]

// Faces the model's front, with the cursor over empty space.
fn facing_front() -> Viewer {
  var viewer = Viewer.new()
  viewer.camera.look_from(:front)
  viewer.send([:move(0, vec2(1.0, 1.0))])
  viewer
}

test "each key flies its own way, by a share of the distance" {
  (key, direction) = each(ways)
  var viewer = facing_front()
  viewer.send([:key_down(key), :key_down(key)])
  for (elapsed, share) in [(100ms, 0.1), (150ms, 0.15)] {
    before = viewer.camera
    distance = (before.eye() - before.pivot()).length()
    viewer.send([:tick(elapsed)])
    expect is_near(viewer.camera.eye(), before.eye() + direction * distance * share)
    expect viewer.camera.pivot() == before.pivot()
  }
}

test "two keys are no faster than one" {
  var viewer = facing_front()
  before = viewer.camera
  (key, elapsed, share) = each((Key.forward, 500ms, 0.5), (Key.backward, 1s, 1.0))
  viewer.send([:key_down(key), :key_down(:left), :tick(elapsed)])
  expect (viewer.camera.eye() - before.eye()).length().is_near(before.distance() * share, 1e-9)
}

test "flight stops when the key is let go or opposed" {
  var viewer = facing_front()
  before = viewer.camera
  viewer.send([:key_down(:up), :key_down(:up)])
  expect viewer.controls.is_flying()
  viewer.send([each(:key_up(:up), :key_down(:down), :cancel), :tick(1s)])
  expect viewer.camera == before and not viewer.controls.is_flying()
}

test "letting go of one key leaves the others held" {
  var viewer = facing_front()
  before = viewer.camera
  viewer.send([:key_down(:up), :key_down(:left), :key_up(:left), :tick(1s)])
  expect is_near(viewer.camera.eye(), before.eye() + vec3(0.0, before.distance(), 0.0))
}

test "using the pointer doesn't let go of a key" {
  var viewer = facing_front()
  viewer.send([:key_down(:up), :press(0, center, :orbit), :move(0, screen), :release(0)])
  viewer.send([:wheel(center, 1.0), :magnify(center, 2.0)])
  expect viewer.controls.is_flying()
}

test "flight slows toward the surface under the cursor, and then passes through" {
  var viewer = facing_front()
  gap = viewer.camera.eye().z - model.high.z
  viewer.send([:move(0, center), :key_down(:forward), :tick(500ms), :tick(500ms)])
  expect (viewer.camera.eye().z - model.high.z).is_near(gap / 4.0, 1e-9)
  for _ in 0..60 { viewer.send([:tick(100ms)]) }
  expect model.contains_point(viewer.camera.eye())
}

test "flight's speed is scaled to the straight line to the pivot" {
  var viewer = Viewer.of_cube()
  eye = viewer.camera.eye()
  pivot = eye + each(vec3(3.0, 0.0, -4.0), vec3(3.0, 4.0, 0.0), vec3(0.0, 3.0, 4.0))
  viewer.camera.set_pivot(pivot)
  viewer.send([:key_down(:forward), :tick(100ms)])
  expect is_near(viewer.camera.eye(), eye - vec3(0.0, 0.0, 0.5)) and viewer.camera.pivot() == pivot
}

test "flying past the side of a model doesn't stall" {
  var viewer = Viewer.of_cube()
  viewer.send([:key_down(:right), :tick(1s), :key_up(:right), :key_down(:forward)])
  for _ in 0..50 { viewer.send([:tick(20ms)]) }
  expect viewer.camera.eye().z < 0.0
}

test "flight has a slowest and a fastest speed" {
  var camera = Viewer.of_cube().camera
  eye = camera.eye()
  diagonal = camera.scene_size()

  // These are in diagonals: how far ahead the pivot is, and how far a step of 1 then goes.
  (ahead, sideways, backward) =
    each((0.0, 1e-4, 0.01), (0.6e-4, 0.6e-4, 0.01), (1e6, 100.0, 100.0), (-1e6, 100.0, 100.0))

  camera.set_pivot(eye - vec3(0.0, 0.0, ahead * diagonal))
  camera.fly(vec3(1.0, 0.0, 1.0))
  expect is_near(camera.eye(), eye + vec3(sideways, 0.0, backward) * diagonal)
}

test "in a parallel view, flight's speed doesn't depend on the pivot" {
  var camera = Viewer.of_cube().camera
  camera.set_projection(:parallel)
  camera.set_pivot(vec3(30.0, 0.0, -40.0))
  camera.fly(vec3(1.0, 0.0, 0.0))
  expect camera.eye().x.is_near(3.6825, 1e-4)
}

test "backing away for an hour stays in range" {
  var viewer = facing_front()
  viewer.send([:move(0, center), :key_down(:backward)])
  for _ in 0..3600 { viewer.send([:tick(1s)]) }
  expect viewer.camera.eye().z < 3600.0 * 100.0 * viewer.camera.scene_size()
}

test "in a parallel view, flying forward zooms" {
  var viewer = facing_front()
  viewer.camera.set_projection(:parallel)
  before = drawn_at(viewer.camera, model.high).xy() - center
  viewer.send([:key_down(:forward), :tick(1s)])
  expect viewer.draws(model.high, center + before * 1.0.exp())
}

test "flying in the middle of a drag doesn't take its pivot away" {
  var viewer = facing_front()
  viewer.send([:press(0, center, :orbit), :move(0, vec2(420.0, 300.0))])
  pivot = viewer.camera.pivot()
  viewer.send([:key_down(:forward), :tick(100ms)])
  expect viewer.camera.pivot() == pivot and viewer.draws(pivot, center)
}

fn backed_away_from_cube() -> Viewer {
  var viewer = Viewer.of_cube()
  viewer.send([:key_down(:backward), :tick(1s), :tick(1s), :key_up(:backward)])
  viewer
}

test "after a flight, a switch to parallel keeps the model's size" {
  var viewer = backed_away_from_cube()
  side = vec3(1.0, 0.0, 0.0)
  before = viewer.camera
  viewer.camera.set_projection(:parallel)
  expect viewer.draws(side, drawn_at(before, side).xy())
  expect (drawn_at(before, side).xy() - vec2(449.17, 300.0)).length() < 0.01
  expect is_near(before.eye(), vec3(0.0, 0.0, 14.7298), 1e-4) and before.pivot() == Vec3.zero()
}

test "after a flight, a drag on the background turns the model where it stands" {
  var viewer = backed_away_from_cube()
  viewer.send([:press(0, vec2(100.0, 100.0), :orbit), :move(0, vec2(250.0, 100.0))])
  expect viewer.draws(Vec3.zero(), center)
  expect is_near(viewer.camera.eye(), vec3(-10.4156, 0.0, 10.4156), 1e-4)
}

test "flying at a surface leaves the pivot on it" {
  var viewer = Viewer.of_cube()
  viewer.send([:move(0, center), :key_down(:forward), :tick(500ms)])
  expect is_near(viewer.camera.eye(), vec3(0.0, 0.0, 2.3412), 1e-4)
  expect is_near(viewer.camera.pivot(), vec3(0.0, 0.0, 1.0))
}

test "a late tick doesn't fly through the model" {
  var viewer = Viewer.of_cube()
  viewer.send([:move(0, center), :key_down(:forward), :tick(2s)])
  expect viewer.has_eye_at(0.0, 0.0, 2.3412)
  viewer.send([:tick(2s)])
  expect viewer.has_eye_at(0.0, 0.0, 1.6706)
}

test "a late tick counts in full when flying backward" {
  var viewer = Viewer.of_cube()
  viewer.send([:move(0, center), :key_down(:backward), :tick(2s)])
  expect viewer.has_eye_at(0.0, 0.0, 9.0474)
}

test "flying over empty space keeps a pivot that's behind the camera" {
  var viewer = Viewer.of_cube()
  viewer.camera.set_pivot(vec3(0.0, 0.0, 20.0))
  viewer.send([:key_down(:forward), :tick(100ms)])
  expect is_near(viewer.camera.eye(), vec3(0.0, 0.0, 2.0507), 1e-4)
  expect viewer.camera.pivot() == vec3(0.0, 0.0, 20.0)
}

test "flying across a parallel view leaves the pivot on the model" {
  var viewer = Viewer.of_cube()
  viewer.camera.set_projection(:parallel)
  viewer.send([:key_down(:right), :tick(100ms)])
  expect (drawn_at(viewer.camera, Vec3.zero()).xy() - vec2(327.57, 300.0)).length() < 0.01
  expect viewer.camera.pivot() == Vec3.zero()
}

test "flying after a tap on the background keeps the pivot" {
  var viewer = Viewer.of_cube()
  viewer.send([:move(0, center), :press(1, vec2(5.0, 5.0), :orbit), :release(1)])
  viewer.send([:key_down(:backward), :tick(20ms)])
  expect viewer.camera.pivot() == Vec3.zero()
}

test "flying after a drag that ended outside the viewport keeps the pivot" {
  var viewer = Viewer.of_cube()
  viewer.send([:wheel(center, 10.0), :press(0, center, :zoom)])
  viewer.send([:move(0, vec2(1500.0, 300.0)), :release(0), :key_down(:backward), :tick(20ms)])
  expect is_near(viewer.camera.pivot(), vec3(0.0, 0.0, 1.0))
}

// One tick of flight.
data Leg { key: Key, milliseconds: u8, cursor: Spot }

test "a flight's pivot is the last surface that was under the cursor" (
  projection: Projection,
  legs: List<Leg>,
) {
  var viewer = backed_away_from_cube(), pivot = viewer.camera.pivot()
  viewer.camera.set_projection(projection)
  for leg in legs {
    pixel = leg.cursor.pixel(1.0)
    ray = viewer.camera.ray(pixel)
    if ray.intersect_bounds(viewer.camera.scene) is some(depth) { pivot = ray.at(depth) }

    elapsed = Duration.from_ms(leg.milliseconds)
    viewer.send([:move(0, pixel), :key_down(leg.key), :tick(elapsed), :key_up(leg.key)])
    expect viewer.camera.pivot() == pivot
  }
}

test "a look steers a flight" {
  var viewer = Viewer.of_cube()
  viewer.send([:key_down(:forward), :press(0, center, :look), :tick(100ms)])
  (eye, pivot) = (viewer.camera.eye(), viewer.camera.pivot())
  viewer.send([:move(0, vec2(700.0, 300.0)), :tick(100ms)])
  expect viewer.faces(-0.3827, 0.0, -0.9239) and viewer.camera.pivot() == pivot
  expect is_near((eye - viewer.camera.eye()).normalize_or_zero(), viewer.camera.axes().z)
}

test "flight slows at a wall while a look is held" {
  var viewer = Viewer.in_room()
  viewer.send([:press(0, center, :look), :move(0, vec2(700.0, 300.0)), :key_down(:forward)])
  for _ in 0..250 { viewer.send([:tick(20ms)]) }
  expect viewer.has_eye_at(-3.7002, 1.5, -4.933)
  expect is_near(viewer.camera.pivot(), vec3(-3.699, 1.5, -5.0), 5e-5)
}

test "holding a look makes no difference to a flight" (projection: Projection, legs: List<Leg>) {
  var holding = Viewer.in_room()
  holding.camera.set_projection(projection)
  var from = center
  holding.send([:press(0, from, :look)])
  var hovering = copy holding
  hovering.send([:release(0)])
  for leg in legs {
    // The cursor leaves the viewport at times.
    to = leg.cursor.pixel(4.0)
    hovering.camera.look(from, to)
    from = to

    elapsed = Duration.from_ms(leg.milliseconds)
    events: List<Event> = [:move(0, to), :key_down(leg.key), :tick(elapsed), :key_up(leg.key)]
    holding.send(events)
    hovering.send(events)
    expect holding.camera == hovering.camera
  }
}

test "any other drag, and any pinch, keeps its pivot through a flight" (
  drags: List<Drag>,
  key: Key,
) {
  if drags is [] | [:look] { return }
  var viewer = Viewer.in_room()
  for pointer, drag in drags { viewer.send([:press(pointer, center, drag)]) }
  viewer.camera.set_pivot(vec3(1.0, 1.0, 1.0))
  viewer.send([:key_down(key), :tick(20ms)])
  expect viewer.camera.pivot() == vec3(1.0, 1.0, 1.0)
}

test "no tick covers more than half of the way to the surface ahead, until the last stride" (
  speed: FlightSpeed,
  keys: List<Key>,
  ticks: List<u32>,
) {
  var viewer = Viewer.in_room()
  viewer.controls.speeds.flight = speed
  viewer.send(keys.map(key => Event.key_down(key)) + [:key_down(:forward), :key_up(:backward)])
  stride = 0.01 * viewer.camera.scene_size()
  for milliseconds in ticks {
    gap = viewer.camera.ray(center).intersect_bounds(viewer.solids[0]) else return
    eye = viewer.camera.eye()
    viewer.send([:tick(Duration.from_ms(milliseconds))])
    expect eye.z - viewer.camera.eye().z <= max(gap, stride) / 2.0 + 1e-9
  }
}

test "a tick counts in full, except forward in perspective, where its time is limited" (
  projection: Projection,
  speed: FlightSpeed,
  keys: Set<Key>,
  milliseconds: u16,
) {
  var viewer = Viewer.of_cube()
  viewer.camera.set_projection(projection)
  viewer.controls.speeds.flight = speed
  var expected = copy viewer.camera, direction = Vec3<F64>.zero()
  for (key, way) in ways {
    if keys.has(key) {
      viewer.send([:key_down(key)])
      direction += way
    }
  }

  var seconds = F64(milliseconds) / 1000.0
  if projection is :perspective and direction.z < 0.0 { seconds = min(seconds, 0.5 / speed.abs()) }
  expected.fly(direction.normalize_or_zero() * speed * seconds)
  viewer.send([:tick(Duration.from_ms(milliseconds))])
  expect is_near(viewer.camera.eye(), expected.eye(), 1e-6)
  expect viewer.camera.distance().is_near(expected.distance(), 1e-6)
}
