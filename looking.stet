// Works out how a turntable turns its head, so that a point follows the pointer. Directions are in
// the camera's coordinates, at a depth of 1. Angles are in degrees.

import vectors { Vec3, vec2, vec3 }
import extra/space

import ./orientation { Angle, Pitch }

// What to add to a turntable's angles.
pub data Turn { yaw: Angle, pitch: Angle }

// A turn may end exactly on a limit, as a spin at a pole does. This allows for rounding, which a
// square root can raise to 1e-7 radians.
const angle_tolerance = 1e-5

// The tilt at which a turntable looks straight down or up.
const pole_tilt = 90.0

// A turn around a pole that changes the heading by more than this turns the picture over.
const greatest_spin = 90.0

// How many times as far as the pointer a camera may turn to hold a point.
const greatest_gain = 4.0

// Returns the turn after which what's in the direction `from` is in the direction `to`, or else one
// that lets it slip. A slip isn't limited, so the caller stops it at a pole.
pub fn turn_to_follow(pitch: Pitch, from: Vec3<F64>, to: Vec3<F64>) -> Turn {
  holding_turn(pitch, from, to) else slipping_turn(from, to)
}

// Returns the smallest turn that holds the point, or none in the three cases where it slips.
fn holding_turn(pitch: Pitch, from: Vec3<F64>, to: Vec3<F64>) -> Turn? {
  // 1. No turn would hold it, or none that stops at a pole.
  (direct, around) = try exact_turns(pitch, from, to)
  turn = try smaller_upright_turn(pitch, direct, around)

  // 2. Only the turn around the pole would, and that's a flip.
  if not direct.stays_upright(pitch) and around.is_flip(pitch, from, to) { return none }

  // 3. The turn is out of proportion. Near a pole, a move of one pixel could spin the picture
  // around. If the other turn is upright too, it's no smaller, so it needn't be tried.
  limit = greatest_gain * space.angle_between(from, to).to_degrees()
  if turn.degrees() > limit { return none }
  turn
}

// Returns none if both would tilt past a pole. A tie goes to `direct`.
fn smaller_upright_turn(pitch: Pitch, direct: Turn, around: Turn) -> Turn? {
  match (direct.stays_upright(pitch), around.stays_upright(pitch)) {
    (true, true) => if around.degrees() < direct.degrees() { around } else { direct }
    (true, false) => direct
    (false, true) => around
    (false, false) => none
  }
}

// A turn around the pole is a flip, unless the pointer itself went around, and not over the top.
fn Turn.is_flip(self, pitch: Pitch, from: Vec3<F64>, to: Vec3<F64>) -> Bool {
  has_crossed = is_beyond_pole(untilted(from, pitch)) != is_beyond_pole(untilted(to, pitch))
  not has_crossed or @yaw.abs() > greatest_spin + angle_tolerance
}

// Returns the turn that keeps the point on its own side of the pole, and the one that takes it
// around to the other. Either may tilt too far. Returns none if the point is too near the pole to
// be seen as far to the side as `to`.
fn exact_turns(pitch: Pitch, from: Vec3<F64>, to: Vec3<F64>) -> (Turn, Turn)? {
  before = untilted(from, pitch)

  // Afterward `to` gives the point's x, and its height is the same, which leaves only its z. That
  // comes from the length, in a form that stays accurate when x or y is nearly all of it.
  (x, y) = (to.x * from.length(), before.y * to.length())
  room = before.xz().length_squared() * vec2(to.y, to.z).length_squared()
  z_squared = room - (to.x * before.y).powi(2)

  // The two turns are the same if the pointer ends level with the pole. Rounding mustn't lose them.
  rounding = room * 1e-14
  if z_squared < -rounding { return none }
  reach = if z_squared > rounding { z_squared.sqrt() } else { 0.0 }
  z = if is_beyond_pole(before) { reach } else { -reach }
  rise = angle_up(to) - angle_up(from)
  (turn_between(before, vec3(x, y, z), rise), turn_between(before, vec3(x, y, -z), rise))
}

// Returns the turn that takes a point from one untilted direction to another, while it goes up the
// picture by the angle `rise`.
fn turn_between(before: Vec3<F64>, after: Vec3<F64>, rise: F64) -> Turn {
  yaw = space.signed_angle_between(before.xz(), after.xz()).to_degrees()
  Turn.new(yaw, rise - (angle_up(after) - angle_up(before)))
}

// This turns by the pointer's own angles. Getting the point as near as possible instead would spin
// the picture around whenever the pointer passed a pole.
fn slipping_turn(from: Vec3<F64>, to: Vec3<F64>) -> Turn {
  Turn.new(angle_right(to) - angle_right(from), angle_up(to) - angle_up(from))
}

fn Turn.new(yaw: F64, pitch: F64) -> Turn {
  Turn {
    yaw: Angle.of(yaw) else panic("the directions are finite"),
    pitch: Angle.of(pitch) else panic("the directions are finite"),
  }
}

fn Turn.stays_upright(self, start: Pitch) -> Bool {
  (start + @pitch).abs() <= pole_tilt + angle_tolerance
}

// Returns the angle of the single rotation that makes this turn.
fn Turn.degrees(self) -> F64 {
  half_yaw = space.direction_from_degrees(@yaw / 2.0)
  half_pitch = space.direction_from_degrees(@pitch / 2.0)
  sine = half_yaw.y.hypot(half_yaw.x * half_pitch.y)
  2.0 * sine.atan2((half_yaw.x * half_pitch.x).abs()).to_degrees()
}

// Converts a direction to the coordinates of a camera that has the same heading and no tilt.
fn untilted(direction: Vec3<F64>, pitch: Pitch) -> Vec3<F64> {
  Vec3 { x, y, z } = direction
  above = space.direction_from_degrees(pitch)
  vec3(x, y * above.x + z * above.y, z * above.x - y * above.y)
}

fn is_beyond_pole(untilted_direction: Vec3<F64>) -> Bool { untilted_direction.z > 0.0 }

fn angle_right(direction: Vec3<F64>) -> F64 { direction.x.atan2(-direction.z).to_degrees() }

fn angle_up(direction: Vec3<F64>) -> F64 { direction.y.atan2(-direction.z).to_degrees() }
