// Which way a camera faces, and how each style of orbit turns it. Angles are in degrees, so that
// quarter turns are exact.

import vectors { Vec3, vec3 }
import extra/space { Mat3, Quat }

import ./looking { Turn, turn_to_follow }

// The axis of the world that points at the sky.
pub type Up = y | z

// A turntable keeps the horizon level. The free style rolls the model like a ball.
pub type Style = turntable | free

// How far the camera has gone around the up axis, counterclockwise from the front.
pub type Yaw = F64 where -360.0 <= it <= 360.0

// How far the camera is above the horizon. A pitch beyond a pole would turn the picture over.
pub type Pitch = F64 where -90.0 <= it <= 90.0

// An amount to turn by. Beyond this range, an F64 can't tell one degree from the next.
pub type Angle = F64 where -1e15 <= it <= 1e15

// How much of a change has been made.
pub type Progress = F64 where 0.0 <= it <= 1.0

pub type Rotation = Quat<F64> where (it.parts.sum(part => part * part) - 1.0).abs() <= 1e-14

// A turntable keeps its angles, and not a rotation, so that it has a heading even at a pole.
pub type Orientation = turntable(Yaw, Pitch) | free(Rotation)

// The standard views, named for the side of the model that they show.
pub table Side | yaw: Yaw | pitch: Pitch {
  front        | 0.0      | 0.0
  back         | 180.0    | 0.0
  left         | -90.0    | 0.0
  right        | 90.0     | 0.0
  top          | 0.0      | 90.0
  bottom       | 0.0      | -90.0
  isometric    | 45.0     | 35.264389682754654
}

// Converts a direction from coordinates in which y is up.
fn Up.to_world(self, v: Vec3<F64>) -> Vec3<F64> {
  match self {
    :y => v
    :z => vec3(v.x, -v.z, v.y)
  }
}

fn Up.from_world(self, v: Vec3<F64>) -> Vec3<F64> {
  match self {
    :y => v
    :z => vec3(v.x, v.z, -v.y)
  }
}

pub fn Orientation.of_side(side: Side, style: Style, up: Up) -> Orientation {
  claim result.style() == style

  Orientation.turntable(side.yaw, side.pitch).in_style(style, up)
}

pub fn Orientation.style(self) -> Style {
  match self {
    :turntable(_, _) => :turntable
    :free(_) => :free
  }
}

// Returns the camera's axes in the world: x is to its right, y is its up and z is behind it.
pub fn Orientation.axes(self, up: Up) -> Mat3<F64> {
  // A turntable is level and upright. This rests on the sign of a cosine, which the prover lacks.
  tested claim if self is :turntable(_, _) {
    up.from_world(result.x).y == 0.0 and up.from_world(result.y).y >= 0.0
  }

  match self {
    :turntable(yaw, pitch) => {
      around = space.direction_from_degrees(yaw)
      above = space.direction_from_degrees(pitch)
      Mat3 {
        x: up.to_world(vec3(around.x, 0.0, -around.y)),
        y: up.to_world(vec3(-around.y * above.y, above.x, -around.x * above.y)),
        z: up.to_world(vec3(around.y * above.x, above.y, around.x * above.x)),
      }
    }
    :free(rotation) => Mat3.from_quat(rotation)
  }
}

pub fn Orientation.rotation(self, up: Up) -> Quat<F64> {
  if self is :free(rotation) { return rotation }
  Quat.from_mat3(@axes(up)) else panic("a turntable's axes are a rotation")
}

// Returns the orientation in which the model's near side has turned `right` and `down` the screen.
pub fn Orientation.turned(self, right: Angle, down: Angle) -> Orientation {
  claim result.style() == @style()

  // A turntable tilts as far as it's asked to, and stops at a pole.
  claim if self is :turntable(_, before) and result is :turntable(_, after) {
    after == max(-90.0, min(before + down, 90.0))
  }

  // It doesn't get over the pole by spinning to the far side, either.
  claim if right == 0.0 and self is :turntable(before, _) and result is :turntable(after, _) {
    after == before
  }

  match self {
    :turntable(yaw, pitch) => turntable_after(yaw, pitch, Turn { yaw: -right, pitch: down })
    :free(rotation) => :free(spun(rotation, vec3(-down, -right, 0.0)))
  }
}

// Returns the orientation in which the picture has turned clockwise. A turntable stays level.
pub fn Orientation.twisted(self, clockwise: Angle) -> Orientation {
  claim result.style() == @style()

  if self is :free(rotation) { :free(spun(rotation, vec3(0.0, 0.0, clockwise))) } else { self }
}

// Returns the orientation in which what was in the direction `from` is in the direction `to`,
// though a turntable may let it slip. Both are in the camera's coordinates, at a depth of 1.
pub fn Orientation.looked(self, from: Vec3<F64>, to: Vec3<F64>) -> Orientation {
  claim result.style() == @style()

  // Otherwise rounding would turn the camera while the pointer is still.
  if from == to { return self }
  match self {
    :turntable(yaw, pitch) => turntable_after(yaw, pitch, turn_to_follow(pitch, from, to))
    :free(rotation) => {
      turn = Quat.rotation_between(to, from) else panic("neither direction is 0")
      :free(normalized(rotation.times(turn)))
    }
  }
}

// Returns the orientation that looks the same way in another style. A turntable loses any roll.
pub fn Orientation.in_style(self, style: Style, up: Up) -> Orientation {
  claim result.style() == style
  claim if @style() == style { identical(result, self) }

  if @style() == style { return self }
  match style {
    :turntable => leveled(@axes(up), up)
    :free => :free(normalized(@rotation(up)))
  }
}

// Returns the orientation that's part of the way to `goal`. It's free unless both are turntables.
pub fn Orientation.toward(self, goal: Orientation, progress: Progress, up: Up) -> Orientation {
  claim result.style() == if @style() == goal.style() { @style() } else { :free }
  claim result.is_tilted_between(self, goal)

  if self is :turntable(yaw, pitch) and goal is :turntable(goal_yaw, goal_pitch) {
    heading = wrapped(yaw + shorter_turn(yaw, goal_yaw) * progress)
    tilt = pitch + (goal_pitch - pitch) * progress

    // Rounding could carry the tilt just past its goal, which may be a pole.
    :turntable(heading, tilt.clamp(min(pitch, goal_pitch), max(pitch, goal_pitch)))
  } else {
    :free(normalized(@rotation(up).slerp(goal.rotation(up), progress)))
  }
}

// Orbits and looks both turn a turntable by this, so both stop at a pole.
fn turntable_after(yaw: Yaw, pitch: Pitch, turn: Turn) -> Orientation {
  claim result is :turntable(_, after) and after == max(-90.0, min(pitch + turn.pitch, 90.0))

  :turntable(wrapped(yaw + turn.yaw), (pitch + turn.pitch).clamp(-90.0, 90.0))
}

// A half turn is counterclockwise, even if rounding has left the headings not quite opposite.
fn shorter_turn(from: Yaw, to: Yaw) -> F64 {
  counterclockwise = (to - from).floor_mod(360.0)
  if counterclockwise <= 180.0 + 1e-12 { counterclockwise } else { counterclockwise - 360.0 }
}

fn leveled(axes: Mat3<F64>, up: Up) -> Orientation {
  back = up.from_world(axes.z)
  right = up.from_world(axes.x)
  across = back.x.hypot(back.z)

  // At a pole the line of sight has no heading but rounding noise, so the right axis gives it.
  yaw = if across > 1e-9 { back.x.atan2(back.z) } else { (-right.z).atan2(right.x) }
  pitch = Pitch.of(back.y.atan2(across).to_degrees()) else panic("`across` isn't negative")
  :turntable(wrapped(yaw.to_degrees()), pitch)
}

fn wrapped(degrees: F64) -> Yaw {
  Yaw.of(degrees) else {
    Yaw.of(degrees.floor_mod(360.0)) else panic("the angle is finite")
  }
}

// Turns a camera about an axis in its own coordinates, whose length is the angle.
fn spun(rotation: Quat<F64>, degrees: Vec3<F64>) -> Rotation {
  turn = Quat.from_rotation_vector(degrees.map(F64.to_radians))
  normalized(rotation.times(turn))
}

fn normalized(rotation: Quat<F64>) -> Rotation {
  unit = rotation.normalize() else panic("a rotation's length is near 1")
  Rotation.of(unit) else panic("a normalized rotation is within a few roundings of length 1")
}

// This is a term of the claims about glides. The others are in terms.stet.

// If `a` and `b` are turntables, this is one too, and is no nearer to either pole than both of
// them.
pub spec fn Orientation.is_tilted_between(self, a: Orientation, b: Orientation) -> Bool {
  if a is :turntable(_, first) and b is :turntable(_, last) {
    self is :turntable(_, pitch) and (first <= pitch <= last or last <= pitch <= first)
  } else {
    true
  }
}
