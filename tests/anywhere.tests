// Rules that the proofs stop short of, tried on cameras of every scale, setting and direction.

import json
import orbit { Camera, DepthRange, Projection, Settings, Style, View }
import vectors { vec2, vec3 }

import ../helpers { AnyBox, Number, Viewer, screen, upper_right }

data AnyCamera { scene: AnyBox, settings: Settings, style: Style, turn: (i16, i16), zoom: Number }

fn AnyCamera.in_projection(self, projection: Projection) -> Camera {
  var camera = Camera.new(screen, @scene.bounds(), @settings)
  camera.set_style(@style)
  camera.set_projection(projection)
  camera.zoom(upper_right, none, @zoom.value().abs())
  camera.orbit(F64(@turn.0), F64(@turn.1))
  camera
}

test "the projection matrix's depth runs from the near plane to the far one" (start: AnyCamera) {
  camera = start.in_projection(each(Projection.all))
  (range, nearest) = each((DepthRange.zero_to_one, 0.0), (DepthRange.minus_one_to_one, -1.0))
  for (depth, expected) in [(camera.clip().near, nearest), (camera.clip().far, 1.0)] {
    device = camera.projection_matrix(range).project(vec3(0.0, 0.0, -depth))
    expect device is some(at) and (at.z - expected).abs() < 1e-14
  }
}

test "a zoom over empty space keeps the pivot, and stops short of its depth" (
  start: AnyCamera,
  factors: [Number],
) {
  var camera = start.in_projection(:perspective)
  pivot = camera.pivot()
  for factor in factors {
    camera.zoom(upper_right, none, factor.value().abs())
    expect camera.pivot() == pivot
    expect -camera.view_matrix().transform_point(pivot).z >= 0.99 * camera.clearance()
  }
}

test "a pinch stops short of its point and of a nearer surface, out to the farthest pixels" (
  start: AnyCamera,
  share: u8,
  columns: [Number],
) {
  var viewer = Viewer.of(start.in_projection(:perspective)), unpinched = copy viewer.camera
  (first_eye, pivot, back) = (unpinched.eye(), unpinched.pivot(), unpinched.axes().z)
  wall = unpinched.ray(upper_right).at(unpinched.distance() * (F64(share) + 1.0) / 256.0)
  finger = upper_right + vec2(1.0, 0.0)
  viewer.send_over(none, :press(1, upper_right, :orbit))
  viewer.send_over(none, :press(2, finger, :orbit))
  viewer.send_over(none, :move(2, finger))
  for column in columns {
    pixel = vec2(min(finger.x + column.value().abs(), 1e9), finger.y)
    before = viewer.camera.eye()
    viewer.controls.handle(
      edit viewer.camera,
      :move(2, pixel),
      probe => max((probe.ray.origin - wall).dot(back), 0.0),
    ) catch :out_of_range {
      // A pan that far would be refused too.
      expect unpinched.pan((pixel - finger) / 2.0) fails :out_of_range
      return
    }

    camera = viewer.camera
    expect camera.pivot() == pivot and (camera.eye() - pivot).dot(back) >= 0.99 * camera.clearance()

    // The eye is outside the zoom's limit, or else has only slid, which rounds as any pan does.
    coordinate = camera.eye().max_abs_component()
    rounding = 1e-14 * max(coordinate, max(before.length(), first_eye.length()))
    expect (camera.eye() - wall).dot(back) >= 0.99 * max(camera.clearance(), 1e-9 * coordinate)
      or (before - camera.eye()).dot(back) <= rounding
  }
}

test "any view comes back from JSON with the same picture" (start: AnyCamera) {
  first = start.in_projection(each(Projection.all))
  var second = Camera.new(screen, first.scene, start.settings)
  second.recall(json.decode<View>(json.encode(first.save())))
  expect second == first
}
