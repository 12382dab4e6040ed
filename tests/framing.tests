import orbit { Camera, Projection, Settings, Style, Viewport }
import vectors { vec2, vec3 }
import extra/space { Bounds }

import ../helpers { AnyBox, corners_of, drawn_at, is_near, model, screen, shows }

test "a framed box shows all eight corners" (
  scene: AnyBox,
  box: AnyBox,
  viewport: Viewport,
  settings: Settings,
  style: Style,
  turn: (i16, i16),
) {
  var camera = Camera.new(viewport, scene.bounds(), settings)
  expect shows(camera, scene.bounds())
  camera.set_style(style)
  camera.set_projection(each(Projection.all))
  camera.orbit(F64(turn.0), F64(turn.1))
  camera.frame(box.bounds())
  expect shows(camera, box.bounds())
}

test "the most extreme boxes fit the most extreme viewports" {
  far = vec3(1e18, 1e18, 1e18)
  box = each(
    Bounds { low: -far, high: far },
    Bounds { low: far, high: far },
    Bounds { low: vec3(0.0, 0.0, 0.0), high: vec3(0.0, 0.0, 0.0) },
    Bounds { low: vec3(0.0, 0.0, 0.0), high: vec3(1e-300, 0.0, 0.0) },
  )

  settings = Settings { field_of_view: each(1.0, 170.0), clearance: 1e-9, fill: each(0.1, 0.99) }
  var camera = Camera.new(each(vec2(1.0, 1e6), vec2(1e6, 1.0)), each(box, model), settings)
  camera.set_projection(each(Projection.all))
  camera.frame(box)
  expect shows(camera, box)
}

test "a scene that's one point is framed in the narrowest picture, from any direction" {
  point = Bounds { low: vec3(0.0, 0.0, 0.0), high: vec3(0.0, 0.0, 0.0) }
  var camera = Camera.new(vec2(1.0, 1e6), point, Settings { field_of_view: 1.0, clearance: 1e-9 })
  camera.set_style(each(Style.all))
  camera.set_projection(each(Projection.all))
  for _ in 0..200 {
    camera.orbit(7.0, -0.5)
    camera.frame(point)
    expect shows(camera, point)
  }
}

test "a framed box is centered, and as large as the fill allows" {
  var camera = Camera.new(each(screen, vec2(300.0, 900.0)), model, Settings { fill: 0.8 })
  camera.set_projection(each(Projection.all))
  camera.frame(model)
  middle = camera.viewport / 2.0
  expect is_near(camera.pivot(), vec3(1.0, 0.5, -1.0))
  expect (drawn_at(camera, camera.pivot()).xy() - middle).length() < 1e-9

  reaches = corners_of(model).map(corner => (drawn_at(camera, corner).xy() - middle) / middle)
  expect (reaches.map(reach => reach.max_abs_component()).max() else 0.0).is_near(0.8, 1e-9)
}

test "a box that's smaller than the clearance is framed from the clearance" {
  var camera = Camera.new(screen, model)
  camera.set_projection(each(Projection.all))
  camera.frame(Bounds { low: model.high, high: model.high })
  expect camera.distance().is_near(camera.clearance(), 1e-9)
}

test "a needle that's framed end on is no nearer than the clearance" {
  var camera = Camera.new(screen, model)
  camera.look_from(:front)
  camera.frame(Bounds { low: vec3(0.0, 0.0, -3.0), high: vec3(0.0, 0.0, 1.0) })
  expect camera.eye().z.is_near(1.0 + camera.clearance(), 1e-9)
}
