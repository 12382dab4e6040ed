import json
import orbit { Camera, Projection, Settings, Style, View }
import vectors { vec2 }

import ../helpers { AnyCamera, drawn_at, model, screen }

fn wandered(style: Style, projection: Projection) -> Camera {
  var camera = Camera.new(screen, model, Settings { up: :z, field_of_view: 31.0 })
  camera.set_style(style)
  camera.set_projection(projection)
  camera.zoom(vec2(311.0, 207.0), 9.3, 1.7)
  camera.orbit(17.3, 101.9)
  camera
}

test "a recalled view undoes every kind of move" {
  var camera = wandered(each(Style.all), each(Projection.all))
  before = camera
  saved = camera.save()
  camera.set_style(each(Style.all))
  camera.set_projection(each(Projection.all))
  camera.look_from(:bottom)
  camera.frame(model.expand(50.0))
  camera.pan(vec2(40.0, 9.0))
  camera.recall(saved)
  expect camera == before
}

test "a view that went through JSON gives another camera the same picture" {
  first = wandered(each(Style.all), each(Projection.all))
  var second = Camera.new(screen, model)
  second.recall(json.decode<View>(json.encode(first.save())))
  expect second.save() == first.save()
  expect drawn_at(second, model.high) == drawn_at(first, model.high)
}

test "any view comes back from JSON with the same picture" (start: AnyCamera) {
  first = start.in_projection(each(Projection.all))
  var second = Camera.new(screen, first.scene, start.settings)
  second.recall(json.decode<View>(json.encode(first.save())))
  expect second == first
}

const stored = `{"position":{"x":0,"y":0,"z":9},"orientation":{"turntable":[0,0]},"up":"y","pivot":{"x":0,"y":0,"z":0},"field_of_view":45,"lens":{"parallel":9},"framed":{"low":{"x":0,"y":0,"z":0},"high":{"x":1,"y":1,"z":1}}}`

test "the stored form of a view doesn't change" {
  expect json.encode(json.decode<View>(stored)) == stored
}

test "a stored view that no camera could have is refused" {
  (good, bad) = each(
    (`[0,0]`, `[0,91]`),
    (`"turntable":[0,0]`, `"free":{"parts":[0,0,0,0]}`),
    (`"parallel":9`, `"parallel":0`),
    (`"z":9`, `"z":1e300`),
    (`45`, `180`),
    (`"x":1`, `"x":-1`),
  )

  expect json.decode<View>(stored.replace(good, bad)) fails json.Error { .. }
}
