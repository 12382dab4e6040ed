// Plays generated sessions through the public module, and checks the rules wherever they end up.

import orbit { Camera, Drag, Key, Projection, Settings, Side, Style, View, Viewport }
import vectors { Vec2, vec2, vec3 }

import ../helpers {
  AnyBox, Number, Viewer, cursor, drawn_at, has_finite_matrices, is_level_and_upright, is_near,
  shows,
}

type Finger = Int where 0 <= it <= 2

// These reach much farther outside the viewport than a Spot does.
type WholePixel = (i16, i16)

fn pixel_at(whole: WholePixel) -> Vec2<F64> { vec2(F64(whole.0), F64(whole.1)) }

type Step =
  | press(Finger, WholePixel, Drag)
  | move(Finger, WholePixel)
  | release(Finger)
  | wheel(WholePixel, i8)
  | fly(Key, milliseconds: u16)
  | pivot(Number, Number, Number)
  | look(WholePixel, WholePixel)
  | look_from(Side)
  | style(Style)
  | projection(Projection)
  | frame(AnyBox)
  | glide_home(milliseconds: u16)
  | glide_to_box(AnyBox, Side?, milliseconds: u16)
  | tick(milliseconds: u8)

fn play(edit viewer: Viewer, step: Step, home: View) {
  match step {
    :press(finger, at, drag) => viewer.send([:press(finger, pixel_at(at), drag)])
    :move(finger, at) => viewer.send([:move(finger, pixel_at(at))])
    :release(finger) => viewer.send([:release(finger)])
    :wheel(at, notches) => viewer.send([:wheel(pixel_at(at), F64(notches))])
    :fly(key, milliseconds) =>
      viewer.send([:key_down(key), :tick(milliseconds * 1ms), :key_up(key)])
    :pivot(x, y, z) => viewer.camera.set_pivot(vec3(x.value(), y.value(), z.value()))
    :look(from, to) => viewer.camera.look(pixel_at(from), pixel_at(to))
    :look_from(side) => viewer.camera.look_from(side)
    :style(style) => viewer.camera.set_style(style)
    :projection(projection) => viewer.camera.set_projection(projection)
    :frame(box) => viewer.camera.frame(box.bounds())
    :glide_home(milliseconds) => viewer.glide(:view(home), milliseconds * 1ms)
    :glide_to_box(box, side, milliseconds) =>
      viewer.glide(:box(box.bounds(), side), milliseconds * 1ms)
    :tick(milliseconds) => viewer.send([:tick(milliseconds * 1ms)])
  }
}

test "the rules hold after every step of a session" (
  scene: AnyBox,
  viewport: Viewport,
  settings: Settings,
  steps: List<Step>,
) {
  start = Camera.new(viewport, scene.bounds(), settings)
  var viewer = Viewer.of(start)
  for step in steps {
    // A wild session can run out of room, but nothing else may refuse it.
    play(edit viewer, step, start.save()) catch :out_of_range {}

    var camera = copy viewer.camera
    expect has_finite_matrices(camera) and 0.0 < camera.clip().near < camera.clip().far
    if camera.style() is :turntable { expect is_level_and_upright(camera.axes(), settings.up) }

    expect is_near(camera.pose().turn.rotate(vec3(1.0, 0.0, 0.0)), camera.axes().x)
    expect is_near(camera.pose().turn.rotate(vec3(0.0, 1.0, 0.0)), camera.axes().y)

    camera.frame(scene.bounds())
    expect shows(camera, scene.bounds())

    camera.recall(start.save())
    expect camera.view_matrix() == start.view_matrix()
    expect camera.projection_matrix() == start.projection_matrix()
  }
}

test "any view that could be stored gives a camera that works" (
  view: View,
  scene: AnyBox,
  viewport: Viewport,
) {
  var camera = Camera.new(viewport, scene.bounds())
  camera.recall(view)
  expect has_finite_matrices(camera) and camera.pose().at.is_finite()
  expect camera.ray(vec2(1e9, -1e9)) succeeds
  camera.frame(scene.bounds())
  expect shows(camera, scene.bounds())
}

test "a long drag doesn't drift off its pivot" {
  var viewer = Viewer.new()
  viewer.camera.set_style(each(Style.all))
  viewer.send([:press(0, cursor, :orbit)])
  distance = viewer.camera.distance()
  for i in 0..20_000 {
    viewer.send([:move(0, cursor + vec2((F64(i) / 7.0).sin(), (F64(i) / 11.0).sin()) * 400.0)])
  }

  expect (drawn_at(viewer.camera, viewer.camera.pivot()).xy() - cursor).length() < 1e-6
  expect viewer.camera.distance().is_near(distance, 1e-9)
}
