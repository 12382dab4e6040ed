// Plays a user's gestures on a little house, and prints what they see as an SVG contact sheet.

import markup
import orbit { Camera, Controls, Event, Probe, Settings }
import vectors { Vec3, vec2, vec3 }
import extra/space { Bounds }

const viewport = vec2(320.0, 240.0)
const sheet_columns = 3

data Block { box: Bounds<F64>, hue: Int }

fn block(low: Vec3<F64>, high: Vec3<F64>, hue: Int) -> Block {
  Block { box: Bounds { low, high }, hue }
}

const house: List<Block> = [
  block(vec3(-6.0, -5.0, -0.4), vec3(6.0, 5.0, 0.0), 120),
  block(vec3(-4.0, -2.0, 0.0), vec3(1.0, 3.0, 6.0), 25),
  block(vec3(1.0, -1.0, 0.0), vec3(5.0, 3.0, 3.0), 210),
  block(vec3(-3.0, 1.0, 6.0), vec3(-2.0, 2.0, 7.5), 0),
]

// This is all that the package needs to know about the model's surfaces.
fn depth_at(probe: Probe) -> F64? {
  house.filter_map(block => probe.ray.intersect_bounds(block.box)).min()
}

fn play(edit camera: Camera, events: [Event]) {
  var controls = Controls.new()
  for event in events { controls.handle(edit camera, event, depth_at) }
}

fn main() {
  var scene = Bounds<F64>.empty()
  for block in house { scene = scene.union(block.box) }

  var camera = Camera.new(viewport, scene, Settings { up: :z })
  home = camera.save()
  var shots: List<Html> = [snapshot(camera, "Framed")]

  play(edit camera, [:press(0, vec2(140.0, 100.0), :orbit), :move(0, vec2(215.0, 85.0))])
  shots.push(snapshot(camera, "Dragged, about the pressed point"))

  play(edit camera, [:wheel(vec2(115.0, 90.0), 4.0)])
  shots.push(snapshot(camera, "Wheeled toward the cursor"))

  camera.set_projection(:parallel)
  shots.push(snapshot(camera, "Parallel, at the same size"))

  camera.look_from(:front)
  camera.frame(scene)
  shots.push(snapshot(camera, "Framed from the front"))

  camera.recall(home)
  shots.push(snapshot(camera, "Recalled"))

  camera.set_style(:free)
  play(edit camera, [
    :press(1, vec2(130.0, 120.0), :orbit),
    :press(2, vec2(190.0, 120.0), :orbit),
    :move(2, vec2(200.0, 160.0)),
  ])
  shots.push(snapshot(camera, "Pinched and twisted"))

  camera.set_style(:turntable)
  shots.push(snapshot(camera, "Level again"))

  play(edit camera, [:key_down(:backward), :key_down(:left), :tick(400ms)])
  shots.push(snapshot(camera, "Flown back and left"))

  Console.print(sheet(shots).text())
}

// Draws the edges of each block, and a dot at the pivot.
fn snapshot(camera: Camera, caption: Str) -> Html {
  var marks = List<Html>()
  for block in house {
    for (from, to) in edges(block.box) {
      // A real renderer would clip an edge that goes behind the eye.
      a = camera.pixel_of(from) else continue
      b = camera.pixel_of(to) else continue
      color = "hsl({block.hue} 60% 40%)"
      marks.push("<line x1='{a.x}' y1='{a.y}' x2='{b.x}' y2='{b.y}' stroke='{color}'/>")
    }
  }

  if camera.pixel_of(camera.pivot()) is some(at) {
    marks.push("<circle cx='{at.x}' cy='{at.y}' r='3'/>")
  }

  "<rect width='100%' height='100%' fill='white' stroke='silver'/>{marks}<text x='8' y='16'>{caption}</text>"
}

fn edges(box: Bounds<F64>) -> List<(Vec3<F64>, Vec3<F64>)> {
  var found = List<(Vec3<F64>, Vec3<F64>)>()
  for (a, b) in [(0.0, 0.0), (0.0, 1.0), (1.0, 0.0), (1.0, 1.0)] {
    found.push((vec3(0.0, a, b), vec3(1.0, a, b)))
    found.push((vec3(a, 0.0, b), vec3(a, 1.0, b)))
    found.push((vec3(a, b, 0.0), vec3(a, b, 1.0)))
  }

  found.map(((from, to)) => (box.low + from * box.size(), box.low + to * box.size()))
}

fn sheet(shots: [Html]) -> Html {
  var cells = List<Html>()
  for index, shot in shots {
    at = viewport * vec2(F64(index % sheet_columns), F64(index / sheet_columns))
    cells.push("<svg x='{at.x}' y='{at.y}' width='{viewport.x}' height='{viewport.y}'>{shot}</svg>")
  }

  size = viewport * vec2(F64(sheet_columns), F64(shots.size.ceil_div(sheet_columns)))
  "<svg xmlns='http://www.w3.org/2000/svg' width='{size.x}' height='{size.y}' font-family='sans-serif' font-size='12'>{cells}</svg>"
}
