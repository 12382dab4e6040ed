// Examples of pinches. The generated ones are in pinches_generated.tests.

import orbit { Camera, Controls, Drag, Event, Projection, Style }
import vectors { vec2, vec3 }
import extra/space { Bounds }

import ../helpers { Viewer, is_near, model, screen }

const thumb = vec2(380.0, 320.0)
const finger = vec2(460.0, 280.0)

// Both fingers are on the model's front face, which is square on to the camera.
fn pinching(style: Style) -> Viewer {
  var viewer = Viewer.new()
  viewer.camera.set_style(style)
  viewer.camera.set_projection(each(Projection.all))
  viewer.camera.look_from(:front)
  viewer.send([:press(1, thumb, :orbit), :press(2, finger, :orbit)])
  viewer
}

test "in the free style, the model sticks to both fingers" {
  var viewer = pinching(:free)
  under_thumb = viewer.surface_at(thumb)
  under_finger = viewer.surface_at(finger)
  viewer.send([:move(1, vec2(300.0, 250.0)), :move(2, vec2(500.0, 400.0))])
  expect viewer.draws(under_thumb, vec2(300.0, 250.0))
  expect viewer.draws(under_finger, vec2(500.0, 400.0))
}

test "on a turntable, a pinch zooms and pans but doesn't twist" {
  var viewer = pinching(:turntable)
  axes = viewer.camera.axes()
  between = viewer.surface_at((thumb + finger) / 2.0)
  beside = viewer.surface_at((thumb + finger) / 2.0 + vec2(10.0, 0.0))

  // The fingers end twice as far apart, and a quarter turn around.
  viewer.send([:move(1, vec2(260.0, 120.0)), :move(2, vec2(340.0, 280.0))])
  expect viewer.draws(between, vec2(300.0, 200.0)) and viewer.draws(beside, vec2(320.0, 200.0))
  expect viewer.camera.axes() == axes
}

test "a pinch stops short of the surface between the fingers, and not of the old pivot" {
  var viewer = pinching(each(Style.all))
  middle = (thumb + finger) / 2.0
  between = viewer.surface_at(middle)
  viewer.camera.set_pivot(model.low)
  viewer.send([:move(2, thumb + (finger - thumb) * 1e5)])
  expect is_near(viewer.camera.pivot(), between)
  expect viewer.camera.distance().is_near(viewer.camera.clearance(), 1e-9)
  expect viewer.camera.eye().z > model.high.z
}

test "fingers that meet drag the surface between them, and not the old pivot" {
  var viewer = pinching(each(Style.all))
  between = viewer.surface_at((thumb + finger) / 2.0)
  viewer.camera.set_pivot(model.low)
  viewer.send([:move(1, finger)])
  expect viewer.draws(between, finger)
}

test "fingers that are a pixel apart still zoom" {
  var viewer = pinching(:free)
  viewer.send([:press(2, thumb + vec2(1.0, 0.0), :orbit)])
  under_finger = viewer.surface_at(thumb + vec2(1.0, 0.0))
  viewer.send([:move(2, thumb + vec2(3.0, 0.0))])
  expect viewer.draws(under_finger, thumb + vec2(3.0, 0.0))
}

test "fingers that meet and part only pan" {
  var viewer = pinching(each(Style.all))
  between = viewer.surface_at((thumb + finger) / 2.0)
  beside = viewer.surface_at((thumb + finger) / 2.0 + vec2(10.0, 0.0))
  viewer.send([:move(1, finger), :move(1, thumb)])
  expect viewer.draws(between, (thumb + finger) / 2.0)
  expect viewer.draws(beside, (thumb + finger) / 2.0 + vec2(10.0, 0.0))
}

test "a pinch can slide from one end of the pixels' range to the other" {
  var viewer = pinching(each(Style.all))
  viewer.send([:press(1, vec2(-1e9, 0.0), :orbit), :press(2, vec2(-1e9, 100.0), :orbit)])
  var panned = copy viewer.camera
  for _ in 0..2 { panned.pan(vec2(1e9, 0.0)) }
  viewer.send([:move(1, vec2(1e9, 0.0)), :move(2, vec2(1e9, 100.0))])
  expect is_near(viewer.camera.eye(), panned.eye(), 1e-6)
}

test "a third finger waits its turn, and lifting a finger causes no jump" {
  var viewer = pinching(:turntable)
  before = viewer.camera
  viewer.send([:press(3, thumb, :pan), :move(3, screen), :release(1), :release(2)])
  expect viewer.camera == before
  viewer.send([:move(3, screen)])
  expect is_near(viewer.camera.eye(), before.eye())
}

test "a third finger takes no part in the pinch of the first two" {
  var two = pinching(:free), three = copy two
  three.send([:press(3, screen, :pan)])
  moves: List<Event> = [:move(1, vec2(300.0, 250.0)), :move(2, vec2(500.0, 400.0))]
  two.send(moves)
  three.send(moves)
  expect three.camera == two.camera
}

test "the finger that's left goes on with its own drag" {
  var viewer = pinching(:turntable), expected = copy viewer.camera
  expected.orbit(30.0, 0.0)
  viewer.send([:release(1), :move(2, finger + vec2(100.0, 0.0))])
  expect is_near(viewer.camera.eye(), expected.eye())
}

test "a trackpad's pinch stops short of the surface" {
  var viewer = Viewer.new()
  point = viewer.surface_at(finger)
  viewer.send([:magnify(finger, 1e30)])
  expect viewer.draws(point, finger) and not model.contains_point(viewer.camera.eye())
  expect viewer.camera.distance().is_near(viewer.camera.clearance(), 1e-12)
}

test "a pinch over empty space replaces a pivot behind the camera, even if pressed for a look" {
  var viewer = Viewer.of_cube()
  viewer.camera.set_pivot(vec3(0.0, 0.0, 6.0))
  viewer.send([:press(1, vec2(50.0, 100.0), :look), :press(2, vec2(150.0, 100.0), :look)])
  expect viewer.camera.pivot() == vec3(0.0, 0.0, 6.0)

  viewer.send([:move(2, vec2(250.0, 100.0))])
  expect is_near(viewer.camera.pivot(), vec3(-0.96, 0.64, 1.3649), 1e-4)
  expect viewer.has_eye_at(-0.56, 0.32, 2.5237)
}

fn pinched(projection: Projection, drag: Drag) -> Camera {
  var viewer = Viewer.of_cube()
  viewer.camera.set_projection(projection)
  viewer.send([:press(1, vec2(350.0, 300.0), drag), :press(2, vec2(450.0, 300.0), drag)])
  viewer.send([:move(2, vec2(550.0, 300.0))])
  viewer.camera
}

test "two pointers that are pressed for a look pinch" {
  projection = each(Projection.all)
  expect pinched(projection, :look) == pinched(projection, :orbit)
}

// The rest are in a room, where there are surfaces both behind the eye and ahead of it.

const on_wall = vec3(0.0, 1.5, -5.0)
const panel = Bounds { low: vec3(-3.0, 0.0, -0.1), high: vec3(-0.4, 3.0, 0.0) }

fn move(pointer: Int, x: F64) -> Event { :move(pointer, vec2(x, 300.0)) }

fn pinching_in_room() -> Viewer {
  var viewer = Viewer.in_room()
  viewer.camera.set_style(each(Style.all))
  viewer.send([:press(1, vec2(350.0, 300.0), :orbit), :press(2, vec2(450.0, 300.0), :orbit)])
  viewer
}

// The fingers end at 550 and 650, with the panel between them.
fn slid_past_panel() -> Viewer {
  var viewer = pinching_in_room()
  viewer.solids.push(panel)
  order = each([1, 2], [2, 1])
  for step in 1..=10 {
    for pointer in order {
      viewer.send([move(pointer, F64(250 + 100 * pointer + 20 * step))])
    }
  }

  viewer
}

test "a slide is a pan, whichever finger reports first" {
  var viewer = pinching_in_room()
  viewer.send(each([move(1, 370.0), move(2, 470.0)], [move(2, 470.0), move(1, 370.0)]))
  expect viewer.has_eye_at(-0.2485, 1.5, 4.0)
}

test "fingers that open past their first spread come back through the wall, and zoom on" {
  var viewer = pinching_in_room()
  viewer.send([move(1, 370.0), move(2, 480.0)])
  expect viewer.has_eye_at(-0.2824, 1.5, 3.1818)
}

test "a slide past a panel keeps its hold on the wall" {
  viewer = slid_past_panel()
  expect viewer.has_eye_at(-2.4853, 1.5, 4.0) and is_near(viewer.camera.pivot(), on_wall)
}

test "the panel then slows a zoom, which closing the fingers undoes" {
  var viewer = slid_past_panel()
  viewer.send([move(2, 950.0)])
  expect viewer.has_eye_at(-2.8995, 1.5, 1.0) and is_near(viewer.camera.pivot(), on_wall)
  viewer.send([move(2, 650.0)])
  expect viewer.has_eye_at(-2.4853, 1.5, 4.0)
}

test "a wall that the pinch backed through doesn't hide a surface that should slow it" {
  var viewer = slid_past_panel()
  viewer.send([move(1, 600.0)])
  expect viewer.camera.eye().z > 5.2
  viewer.send([move(2, 1000.0)])
  expect viewer.camera.eye().z.is_near(1.0, 1e-9)
}

test "a zoom that stopped short of the panel is undone by the spread" {
  var viewer = slid_past_panel()
  viewer.send([move(2, 1e7)])
  expect viewer.camera.eye().z.is_near(viewer.camera.clearance(), 1e-6)
  viewer.send([move(2, 650.0)])
  expect viewer.has_eye_at(-2.4853, 1.5, 4.0)
}

test "a slide to far away stops a zoom where rounding can't take it through the panel" {
  var viewer = slid_past_panel()
  viewer.send([move(2, 1e9)])
  expect viewer.camera.eye().z >= -1e-9 * viewer.camera.eye().x > viewer.camera.clearance()
  viewer.send([move(2, 650.0)])
  expect viewer.has_eye_at(-2.4853, 1.5, 4.0)
}

test "a slowed zoom catches up when the fingers open with nothing nearer under them" {
  var viewer = slid_past_panel()
  viewer.send([move(2, 950.0)])
  _ = viewer.solids.pop()
  viewer.send([move(2, 950.0), move(2, 900.0)])
  expect viewer.camera.eye().z.is_near(1.0, 1e-9)
  viewer.send([move(2, 950.0)])
  expect viewer.camera.eye().z.is_near(-5.0 + 9.0 / 4.0, 1e-9)
}

test "a third finger's release leaves a pinch its hold, and a new press of its own doesn't" {
  var held = slid_past_panel(), restarted = copy held
  held.send([:press(3, vec2(5.0, 5.0), :orbit), :release(3), move(2, 670.0)])
  expect held.has_eye_at(-2.4162, 1.5, 3.3333) and is_near(held.camera.pivot(), on_wall)

  restarted.send([:release(2), :press(2, vec2(650.0, 300.0), :orbit), move(2, 670.0)])
  expect restarted.has_eye_at(-2.3472, 1.5, 3.3333)
  expect is_near(restarted.camera.pivot(), vec3(-1.3807, 1.5, 0.0), 5e-5)
}

// The fingers have closed to 550 and 640. Their middle is over the panel, so a pinch that started
// afresh would hold that. The left one is over empty space, so a new press of it moves no pivot.
fn closing_over_panel() -> Viewer {
  var viewer = slid_past_panel()
  viewer.solids = [Bounds { ..panel, low: vec3(-1.5, 0.0, -0.1) }]
  viewer.send([move(2, 640.0)])
  expect viewer.surface_at(vec2(595.0, 300.0)).z.is_near(0.0, 1e-9)
  expect viewer.camera.ray(vec2(550.0, 300.0)).intersect_bounds(viewer.solids[0]) is none
  viewer
}

test "a pinch starts afresh when its fingers change or meet, or something else moves the view" {
  var viewer = closing_over_panel()
  (left, right) = (vec2(550.0, 300.0), vec2(640.0, 300.0))
  match each(0..12) {
    0 => viewer.send([:release(1), :press(1, left, :orbit)])
    1 => viewer.send([:press(3, left, :orbit), :release(1)])
    2 => viewer.send([:press(2, right, :orbit)])
    3 => viewer.send([:cancel, :press(1, left, :look), :press(2, right, :look)])
    4 => viewer.send([move(2, 550.0), move(2, 640.0)])
    5 => viewer.send([:wheel(left, 0.1)])
    6 => viewer.send([:key_down(:up), :tick(1ms)])
    7 => viewer.camera.set_pivot(vec3(0.0, 1.0, -5.0))
    8 => viewer.camera.orbit(0.1, 0.0)
    9 => viewer.camera.recall(Viewer.in_room().camera.save())
    10 => viewer.camera.set_projection(:parallel)
    else => viewer.camera.resize(vec2(790.0, 600.0))
  }

  var fresh = Viewer { ..viewer, controls: Controls.new() }
  fresh.send([:press(1, left, :orbit), :press(2, right, :orbit)])
  fresh.camera = viewer.camera
  viewer.send([move(2, 650.0)])
  fresh.send([move(2, 650.0)])
  expect viewer.camera == fresh.camera
}

test "anything else leaves a pinch its hold" {
  var viewer = closing_over_panel()
  match each(0..6) {
    0 => viewer.send([:press(3, vec2(5.0, 5.0), :orbit), move(3, 600.0), :release(3)])
    1 => viewer.send([move(7, 600.0), :release(7)])
    2 => viewer.send([:tick(1s), :key_down(:up), :key_up(:up)])
    3 => viewer.camera.set_scene(viewer.camera.scene.expand(1.0))
    4 => viewer.camera.resize(viewer.camera.viewport)
    else => expect viewer.send([move(2, F64.nan())]) fails :bad_pixel
  }

  viewer.send([move(2, 650.0)])
  expect viewer.has_eye_at(-2.4853, 1.5, 4.0) and is_near(viewer.camera.pivot(), on_wall)
}

test "a bad depth in the middle of a pinch is refused, and changes nothing" {
  var viewer = closing_over_panel()
  before = viewer
  depth = each(-1.0, F64.nan())
  expect viewer.send_over(depth, move(2, 700.0)) fails :bad_depth
  expect viewer == before
}
