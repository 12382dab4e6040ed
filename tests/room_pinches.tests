// Pinches in a room, where there are surfaces both behind the eye and ahead of it.

import orbit { Event, Style }
import vectors { vec2, vec3 }
import extra/space { Bounds }

import ../helpers { Viewer, is_near }

const on_wall = vec3(0.0, 1.5, -5.0)
const panel = Bounds { low: vec3(-3.0, 0.0, -0.1), high: vec3(-0.4, 3.0, 0.0) }

fn move(finger: Int, x: F64) -> Event { :move(finger, vec2(x, 300.0)) }

fn pinching() -> Viewer {
  var viewer = Viewer.in_room()
  viewer.camera.set_style(each(Style.all))
  viewer.send([:press(1, vec2(350.0, 300.0), :orbit), :press(2, vec2(450.0, 300.0), :orbit)])
  viewer
}

// The fingers end at 550 and 650, with the panel between them.
fn slid_past_panel() -> Viewer {
  var viewer = pinching()
  viewer.solids.push(panel)
  fingers = each([1, 2], [2, 1])
  for step in 1..=10 {
    for finger in fingers {
      viewer.send([move(finger, F64(250 + 100 * finger + 20 * step))])
    }
  }

  viewer
}

test "a slide is a pan, whichever finger reports first" {
  var viewer = pinching()
  viewer.send(each([move(1, 370.0), move(2, 470.0)], [move(2, 470.0), move(1, 370.0)]))
  expect viewer.has_eye_at(-0.2485, 1.5, 4.0)
}

test "fingers that open past their first spread come back through the wall, and zoom on" {
  var viewer = pinching()
  viewer.send([move(1, 370.0), move(2, 480.0)])
  expect viewer.has_eye_at(-0.2824, 1.5, 3.1818)
}

test "a slide past a panel keeps its hold on the wall" {
  viewer = slid_past_panel()
  expect viewer.has_eye_at(-2.4853, 1.5, 4.0) and is_near(viewer.camera.pivot(), on_wall)
}

test "the panel then slows a zoom, which closing the fingers undoes" {
  var viewer = slid_past_panel()
  viewer.send([move(2, 950.0)])
  expect viewer.has_eye_at(-2.8995, 1.5, 1.0) and is_near(viewer.camera.pivot(), on_wall)
  viewer.send([move(2, 650.0)])
  expect viewer.has_eye_at(-2.4853, 1.5, 4.0)
}
