import ./helpers { is_level_and_upright, is_near }

fn is_same(a: Mat3<F64>, b: Mat3<F64>) -> Bool {
  is_near(a.x, b.x) and is_near(a.y, b.y) and is_near(a.z, b.z)
}

fn right_and_back(side: Side, up: Up) -> [F64; 6] {
  axes = Orientation.of_side(side, :turntable, up).axes(up)
  [axes.x.x, axes.x.y, axes.x.z, axes.z.x, axes.z.y, axes.z.z]
}

test "each side is seen exactly square on" {
  expect right_and_back(:front, :y) == [1.0, 0.0, 0.0, 0.0, 0.0, 1.0]
  expect right_and_back(:back, :y) == [-1.0, 0.0, 0.0, 0.0, 0.0, -1.0]
  expect right_and_back(:left, :y) == [0.0, 0.0, 1.0, -1.0, 0.0, 0.0]
  expect right_and_back(:right, :y) == [0.0, 0.0, -1.0, 1.0, 0.0, 0.0]
  expect right_and_back(:top, :y) == [1.0, 0.0, 0.0, 0.0, 1.0, 0.0]
  expect right_and_back(:bottom, :y) == [1.0, 0.0, 0.0, 0.0, -1.0, 0.0]
  expect right_and_back(:front, :z) == [1.0, 0.0, 0.0, 0.0, -1.0, 0.0]
  expect right_and_back(:back, :z) == [-1.0, 0.0, 0.0, 0.0, 1.0, 0.0]
  expect right_and_back(:left, :z) == [0.0, -1.0, 0.0, -1.0, 0.0, 0.0]
  expect right_and_back(:right, :z) == [0.0, 1.0, 0.0, 1.0, 0.0, 0.0]
  expect right_and_back(:top, :z) == [1.0, 0.0, 0.0, 0.0, 0.0, 1.0]
  expect right_and_back(:bottom, :z) == [1.0, 0.0, 0.0, 0.0, 0.0, -1.0]
}

test "the isometric view looks along a cube's diagonal" {
  back = Orientation.of_side(:isometric, each(Style.all), :y).axes(:y).z
  expect is_near(back, vec3(1.0, 1.0, 1.0) / 3.0.sqrt(), 1e-15)
}

test "a turntable stays level and upright" (up: Up, turns: List<(Angle, Angle)>) {
  var orientation = Orientation.of_side(:isometric, :turntable, up)
  for (right, down) in turns {
    orientation = orientation.turned(right, down)
    axes = orientation.axes(up)
    expect is_level_and_upright(axes, up)
    expect is_near(axes.x.cross(axes.y), axes.z)
  }
}

test "a turntable stops at a pole, spins there, and comes straight back" {
  at_pole = Orientation.turntable(30.0, 80.0).turned(0.0, 500.0)
  expect at_pole == :turntable(30.0, 90.0)
  expect at_pole.turned(20.0, 0.0) == :turntable(10.0, 90.0)
  expect at_pole.turned(0.0, -1.0) == :turntable(30.0, 89.0)
}

test "the free style rolls over a pole" {
  axes = Orientation.of_side(:front, :free, :y).turned(0.0, 180.0).axes(:y)
  expect is_near(axes.y, vec3(0.0, -1.0, 0.0)) and is_near(axes.z, vec3(0.0, 0.0, -1.0))
}

test "turning the model right and down takes the camera left and up" {
  front = Orientation.of_side(:front, each(Style.all), :y)
  expect is_near(front.turned(90.0, 0.0).axes(:y).z, vec3(-1.0, 0.0, 0.0))
  expect is_near(front.turned(0.0, 90.0).axes(:y).z, vec3(0.0, 1.0, 0.0))
}

test "a level camera is the same in both styles" (up: Up, yaw: Yaw, pitch: Pitch) {
  level = Orientation.turntable(yaw, each(pitch, 90.0, -90.0))
  free = level.in_style(:free, up)
  expect is_same(free.axes(up), level.axes(up))
  expect is_near(free.in_style(:turntable, up).axes(up).x, level.axes(up).x, 1e-6)
}

test "leveling a rolled camera keeps its line of sight" (up: Up, turns: List<(Angle, Angle)>) {
  var free = Orientation.of_side(:top, :free, up)
  for (right, down) in turns { free = free.turned(right, down) }
  expect is_near(free.in_style(:turntable, up).axes(up).z, free.axes(up).z, 1e-8)
}

fn is_square(axes: Mat3<F64>) -> Bool {
  Mat3 { x, y, z } = axes
  errors = [x.dot(x) - 1.0, y.dot(y) - 1.0, z.dot(z) - 1.0, x.dot(y), y.dot(z), z.dot(x)]
  errors.all(error => error.abs() <= 1e-13)
}

// The proofs about what's drawn where suppose that the axes are square to within 1e-13.
test "a turntable's axes are square at every tenth of a degree" (up: Up, pitch: Pitch) {
  for tenths in -3600..=3600 {
    expect is_square(Orientation.turntable(F64(tenths) / 10.0, pitch).axes(up))
  }
}

test "the axes are square for the least accurate rotation that a stored view may have" (
  turn: (Angle, Angle),
  roll: Angle,
) {
  var stored =
    Orientation.of_side(:front, :free, :y).turned(turn.0, turn.1).twisted(roll).rotation(:y)
  stretch = each(1.0 - 4.5e-15, 1.0 + 4.5e-15)
  for edit part in stored.parts { part *= stretch }
  expect Rotation.of(stored) is some(rotation) and is_square(Orientation.free(rotation).axes(:y))
}

test "a heading goes the shorter way, and counterclockwise for a half turn" {
  (from, to, middle) = each(
    (170.0, -170.0, 180.0),
    (-170.0, 170.0, 180.0),
    (350.0, -350.0, 0.0),
    (-360.0, 360.0, 0.0),
    (0.0, 180.0, 90.0),
    (0.0, -180.0, 90.0),
    (180.0, 0.0, 270.0),
    (90.0, -90.0, 180.0),
    (0.0, 180.000002, -89.999999),
  )

  halfway = Orientation.turntable(from, 10.0).toward(:turntable(to, 50.0), 0.5, :y)
  expect is_same(halfway.axes(:y), Orientation.turntable(middle, 30.0).axes(:y))
}

test "an orbit of 180 degrees counts as a half turn from any heading" {
  for tenths in -3600..=3600 by 7 {
    from = Orientation.turntable(F64(tenths) / 10.0, 0.0)
    for right in [180.0, -180.0] {
      halfway = from.toward(from.turned(right, 0.0), 0.5, :y)
      expect is_near(halfway.axes(:y).z, from.axes(:y).x)
    }
  }
}

test "rounding doesn't carry a tilt past a pole" {
  pole = each(90.0, -90.0)
  for tenths in -900..=900 {
    end = Orientation.turntable(0.0, F64(tenths) / 10.0).toward(:turntable(0.0, pole), 1.0, :y)
    expect end is :turntable(_, pitch) and pitch.abs() <= 90.0 and pitch.is_near(pole, 1e-12)
  }
}

fn angle_between(a: Orientation, b: Orientation, up: Up) -> F64 {
  a.rotation(up).inverse().times(b.rotation(up)).to_rotation_vector().length()
}

test "a free end makes one shortest rotation, in step with progress" (
  up: Up,
  other: Orientation,
  turn: (i16, i16, i16),
  progress: Progress,
) {
  front = Orientation.of_side(:front, :free, up)
  free = front.turned(F64(turn.0), F64(turn.1)).twisted(F64(turn.2))
  (from, to) = each((free, other), (other, free), (free, free), (free, free.turned(180.0, 0.0)))
  between = from.toward(to, progress, up)
  whole = angle_between(from, to, up)
  expect between.style() == :free
  expect angle_between(from, between, up).is_near(whole * progress, 1e-9)
  expect angle_between(between, to, up).is_near(whole * (1.0 - progress), 1e-9)
}
