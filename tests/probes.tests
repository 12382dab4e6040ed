// What each event asks the caller about depth.

import orbit { Drag, Event, Probe, Projection }
import vectors { Vec2, vec2 }

import ../helpers { Viewer, center }

const first = vec2(380.0, 320.0)
const second = vec2(460.0, 280.0)
const third = vec2(300.0, 250.0)

// Returns the pixels that the last of `events` asks about. Each has to come with its own ray.
fn asked_by_last(events: List<Event>) -> List<Vec2<F64>> {
  var viewer = Viewer.new(), probes = List<Probe>()
  viewer.send(events[..events.size - 1])
  before = viewer.camera
  viewer.controls.handle(edit viewer.camera, events[events.size - 1], probe => {
    probes.push(probe)
    5.0
  })

  for probe in probes { expect probe.ray.at(5.0) == before.ray(probe.pixel).at(5.0) }
  probes.map(probe => probe.pixel)
}

test "an event asks once, about the pixel that it acts on" {
  expect asked_by_last([:press(0, first, each(:orbit, :pan, :zoom, :look))]) == [first]
  expect asked_by_last([:move(0, second), :wheel(first, 1.0)]) == [first]
  expect asked_by_last([:move(0, second), :magnify(first, 2.0)]) == [first]
  expect asked_by_last([:press(0, first, :zoom), :move(0, second), :move(0, third)]) == [first]
}

test "a pinch asks once, about the pixel between the fingers" {
  pinch: List<Event> = [:press(1, first, :orbit), :press(2, second, :orbit)]
  expect asked_by_last(pinch + [:move(each(1, 2), each(third, first))]) == [(first + second) / 2.0]
}

test "after its first move, a pinch only asks while it's beyond its first spread" {
  pinch: List<Event> = [:press(1, first, :orbit), :press(2, second, :orbit), :move(1, third)]
  expect asked_by_last(pinch + [:move(1, first - vec2(1.0, 0.0))]) == [(third + second) / 2.0]
  expect asked_by_last(pinch + [:move(1, first + vec2(each(0.0, 1.0), 0.0))]) == []
}

test "flight asks about the cursor, or the picture's center until there is one" {
  expect asked_by_last([:move(0, first), :key_down(:left), :tick(1s)]) == [first]
  expect asked_by_last([:key_down(:left), :tick(1s)]) == [center]
}

// A pointer's use of a pixel. The pixels are 100 apart, and run from outside each edge.
type Gesture = hover | tap(Drag) | wheel | magnify
type GridLine = Int where -1 <= it <= 9
data Visit { gesture: Gesture, x: GridLine, y: GridLine }

test "flight asks about where a pointer last was, if that's in the picture" (visits: List<Visit>) {
  var events = List<Event>(), expected: List<Vec2<F64>> = [center]
  for visit in visits {
    pixel = vec2(F64(visit.x), F64(visit.y)) * 100.0
    match visit.gesture {
      :hover => events.push(:move(0, pixel))
      :tap(drag) => events.extend([:press(0, pixel, drag), :release(0)])
      :wheel => events.push(:wheel(pixel, 0.1))
      :magnify => events.push(:magnify(pixel, 0.9))
    }

    expected = if 0 <= visit.x < 8 and 0 <= visit.y < 6 { [pixel] } else { [] }
  }

  expect asked_by_last(events + [:key_down(:left), :tick(1s)]) == expected
}

test "an event that needs no depth doesn't ask" {
  expect asked_by_last([:press(0, first, each(:orbit, :pan, :look)), :move(0, second)]) == []
  expect asked_by_last([:press(1, first, :orbit), :press(2, second, :orbit)]) == []
  expect asked_by_last([:press(0, first, :orbit), :key_down(:left), :tick(1s)]) == []
  expect asked_by_last([each(:move(0, first), :release(0), :key_down(:up), :tick(1s), :cancel)])
    == []
}

test "a probe gives a point's depth, and 0 for one that's behind the eye" {
  var camera = Viewer.new().camera
  camera.set_projection(each(Projection.all))
  probe = Probe { pixel: third, ray: camera.ray(third) }
  expect probe.depth_of(probe.ray.at(7.0)).is_near(7.0, 1e-9)
  expect probe.depth_of(probe.ray.at(-7.0)) == 0.0
}
