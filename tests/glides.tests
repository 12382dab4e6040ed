// A glide's timing, and examples of its path. Each starts from the cube framed from the front.

import orbit { Camera, Projection, Settings, Side, Style, View }
import vectors { Vec3, vec2, vec3 }
import extra/space { Bounds }

import ../helpers { Viewer, center, is_near, model, screen, shows }

fn home() -> Camera { Viewer.of_cube().camera }

fn home_orbited(right: F64) -> View {
  var camera = home()
  camera.orbit(right, 0.0)
  camera.save()
}

test "starting moves nothing, and nor does a tick of no time" {
  var viewer = Viewer.of_cube()
  viewer.camera.set_pivot(vec3(1.0, 1.0, 1.0))
  viewer.camera.set_projection(:parallel)
  before = viewer.camera.save()
  viewer.glide(:view(home_orbited(90.0)))
  expect viewer.camera.save() == before
  viewer.send([:tick(0s)])
  expect viewer.camera.save() == before and viewer.camera.is_gliding()
}

test "starting lets go of pointers and keys" {
  var viewer = Viewer.of_cube()
  viewer.send([:press(0, center, :orbit), :key_down(:forward)])
  viewer.glide(:view(home_orbited(90.0)), each(0s, 1s))
  expect not viewer.controls.is_flying()
  viewer.send([:move(0, vec2(9.0, 9.0)), :tick(2s), :tick(1s)])
  expect viewer.camera.save() == home_orbited(90.0)
}

test "the tick that reaches or passes the duration arrives" {
  forever = Duration.from_seconds(Int.max_value())
  duration = each(1us, 1s, forever)
  var viewer = Viewer.of_cube()
  viewer.glide(:view(home_orbited(90.0)), duration)
  viewer.send([:tick(duration - 1us)])
  expect viewer.camera.is_gliding()
  viewer.send([:tick(each(1us, forever))])
  expect viewer.camera.save() == home_orbited(90.0) and not viewer.camera.is_gliding()
}

test "a glide to another up axis or field of view arrives at once" {
  var viewer = Viewer.of_cube()
  settings = each(Settings { up: :z }, Settings { field_of_view: 46.0 })
  goal = Camera.new(screen, viewer.camera.scene, settings).save()
  expect viewer.glide(:view(goal), 0s - 1us) fails :bad_time
  viewer.glide(:view(goal))
  expect viewer.camera.save() == goal and not viewer.camera.is_gliding()
}

test "the heading takes the shorter way" {
  var viewer = Viewer.of_cube()
  viewer.camera.orbit(-170.0, 0.0)
  viewer.glide(:view(home_orbited(170.0)))
  viewer.send([:tick(500ms)])
  expect viewer.has_eye_at(0.0, 0.0, -3.6825)
}

test "a glide from the top to the bottom passes the front" {
  var viewer = Viewer.of_cube()
  viewer.camera.look_from(:bottom)
  bottom = viewer.camera.save()
  viewer.camera.look_from(:top)
  viewer.glide(:view(bottom))
  viewer.send([:tick(500ms)])
  expect viewer.has_eye_at(0.0, 0.0, 3.6825) and viewer.camera.axes() == home().axes()
}

test "a free camera becomes a turntable only when it arrives" {
  var viewer = Viewer.of_cube()
  viewer.camera.set_style(:free)
  viewer.camera.orbit(0.0, 120.0)
  expect viewer.has_eye_at(0.0, 3.1891, -1.8412)
  viewer.glide(:view(home().save()))
  viewer.send([:tick(500ms)])
  expect viewer.camera.style() == :free and viewer.has_eye_at(0.0, 3.1891, 1.8412)
  viewer.send([:tick(500ms)])
  expect viewer.camera.style() == :turntable and viewer.camera == home()
}

test "a glide between projections travels in perspective" {
  var close = home()
  close.set_projection(:parallel)
  close.zoom(center, none, 2.0)
  expect close.distance().is_near(1.8412, 5e-5)

  (from, to) = each((home(), close), (close, home()))
  var viewer = Viewer.of(from)
  viewer.glide(:view(to.save()))
  viewer.send([:tick(500ms)])
  expect viewer.camera.projection() == :perspective and viewer.has_eye_at(0.0, 0.0, 2.6039)
  viewer.send([:tick(500ms)])
  expect viewer.camera == to
}

test "a parallel view's focus is at its pivot's depth, whatever its distance" {
  var viewer = Viewer.of_cube()
  viewer.camera.set_projection(:parallel)

  // This makes the cube's face the pivot, so the focus has 0.5858 of its way behind it at 500 ms.
  viewer.send([:magnify(center, 2.0)])
  goal = viewer.camera.save()
  viewer.camera.recall(home().save())
  viewer.glide(:view(goal))
  viewer.send([:tick(500ms)])
  expect viewer.has_eye_at(0.0, 0.0, 0.5858 + 2.6039)
}

test "the first tick doesn't jolt the picture, wherever the pivot is" {
  var viewer = Viewer.of_cube()
  eye = viewer.camera.eye()
  (offset, depth) = each(
    (vec3(3.0, 0.0, -4.0), 4.0),
    (vec3(3.0, 0.0, 4.0), 5.0),
    (Vec3<F64>.zero(), viewer.camera.clearance()),
  )

  viewer.camera.set_pivot(eye + offset)
  viewer.glide(:view(home_orbited(90.0)))
  viewer.send([:tick(1us)])
  expect is_near(viewer.camera.eye(), eye)
  expect is_near(viewer.camera.pivot(), eye - vec3(0.0, 0.0, depth))
}

test "a glide from a pivot on the horizon is steady as it arrives" {
  var viewer = Viewer.of_cube()
  home = viewer.camera
  viewer.camera.set_pivot(vec3(0.0, 0.0, -1e15))
  viewer.glide(:view(home.save()))
  viewer.send([:tick(each(80..100) * 10ms)])
  expect is_near(viewer.camera.eye(), home.eye())
}

test "a larger scene doesn't change the path out of a close-up" {
  var viewer = Viewer.of_cube()
  viewer.send([:magnify(center, F64.infinity())])
  viewer.glide(:view(Viewer.of_cube().camera.save()))
  var grown = copy viewer
  grown.camera.set_scene(model.expand(50.0))
  viewer.send([:tick(500ms)])
  grown.send([:tick(500ms)])
  expect grown.camera.save() == viewer.camera.save()
}

test "a glide passes through a surface, and asks for no depths" {
  var viewer = Viewer.of_cube(), beyond = home(), questions = 0
  beyond.fly(vec3(0.0, 0.0, -2.0))
  viewer.send([:move(0, center), :key_down(:forward)])
  viewer.glide(:view(beyond.save()))
  for z in [0.0, -3.6825] {
    viewer.controls.handle(edit viewer.camera, :tick(500ms), _ => {
      questions += 1
      1.0
    })

    expect viewer.has_eye_at(0.0, 0.0, z) and questions == 0
  }
}

test "a glide whose path goes out of range still arrives" {
  var viewer = Viewer.of_cube()
  viewer.camera.set_pivot(vec3(1e30, 1e30, 1e30))
  before = viewer.camera.save()
  viewer.glide(:view(home_orbited(90.0)))
  viewer.send([:tick(1ms)])
  expect viewer.camera.save() == before
  viewer.send(List.filled(999, :tick(1ms)))
  expect viewer.camera.save() == home_orbited(90.0) and not viewer.camera.is_gliding()
}

// The rest are glides to a box.

const detail: Bounds<F64> = Bounds { low: vec3(0.4, 0.4, 0.8), high: vec3(0.6, 0.6, 1.0) }

test "a glide to the back eases around the right, however the ticks are cut" {
  var viewer = Viewer.of_cube()
  viewer.glide(:box(viewer.camera.scene, :back))
  var in_one_tick = copy viewer
  in_one_tick.send([:tick(500ms)])

  viewer.send(List.filled(25, :tick(10ms)))
  expect viewer.has_eye_at(1.7359, 0.0, 3.2476)
  viewer.send(List.filled(25, :tick(10ms)))
  expect viewer.has_eye_at(3.6825, 0.0, 0.0) and viewer.camera == in_one_tick.camera
  viewer.send([:tick(5s)])
  expect viewer.has_eye_at(0.0, 0.0, -3.6825) and not viewer.camera.is_gliding()
}

test "a glide to a detail keeps it in the picture" {
  var viewer = Viewer.of_cube()
  viewer.glide(:box(detail, none))
  for ticks in 1..=100 {
    viewer.send([:tick(10ms)])
    expect shows(viewer.camera, detail)
    if ticks == 50 {
      expect viewer.camera.distance().is_near(1.1645, 5e-5)
      expect is_near(viewer.camera.pivot(), vec3(0.3799, 0.3799, 0.6838), 5e-5)
      expect viewer.has_eye_at(0.3799, 0.3799, 1.8483)
    }
  }

  expect viewer.has_eye_at(0.5, 0.5, 1.2682)
}

test "a box outside the scene isn't clipped on the way to it, or from it" {
  var viewer = Viewer.of_cube()
  viewer.camera.set_projection(each(Projection.all))
  pole = Bounds { low: vec3(-0.1, -0.1, -50.0), high: vec3(0.1, 0.1, 2.0) }
  for box in [pole, viewer.camera.scene] {
    viewer.glide(:box(box, none))
    for _ in 0..9 {
      viewer.send([:tick(100ms)])
      expect shows(viewer.camera, pole)
    }

    viewer.send([:tick(100ms)])
  }
}

test "a glide ends on the framing for the viewport that it arrives in" {
  var viewer = Viewer.halfway_to_back()
  viewer.camera.resize(vec2(300.0, 600.0))
  expect viewer.camera.is_gliding() and viewer.has_eye_at(3.6825, 0.0, 0.0)
  viewer.send([:tick(500ms)])
  expect viewer.has_eye_at(0.0, 0.0, -6.3649) and shows(viewer.camera, viewer.camera.scene)
}

test "a glide ends as the jump would in the scene that it arrives in" {
  var viewer = Viewer.of_cube()
  viewer.camera.set_style(each(Style.all))
  viewer.camera.set_projection(each(Projection.all))
  viewer.camera.orbit(17.3, 101.9)
  side: Side? = each(none, some(each(Side.all)))

  // This scene's clearance is larger than the detail, so it decides the framing.
  scene = model.expand(1e4)
  var jumped = copy viewer.camera
  jumped.set_scene(scene)
  if side is some(chosen) { jumped.look_from(chosen) }
  jumped.frame(detail)

  viewer.glide(:box(detail, side))
  viewer.send([:tick(300ms)])
  viewer.camera.set_scene(scene)
  viewer.send([:tick(300ms), :tick(400ms)])
  expect viewer.camera == jumped
}

test "a glide is refused if its jump would be" {
  var viewer = Viewer.of_cube()
  expect viewer.glide(:box(Bounds.empty(), each(none, :top)), each(0s, 1s)) fails :bad_box
  viewer.camera.set_pivot(vec3(1e30, 0.0, 0.0))
  expect viewer.camera.look_from(:back) fails :out_of_range
  expect viewer.glide(:box(detail, :back)) fails :out_of_range
}
