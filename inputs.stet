// The numbers that a camera accepts, and why it refuses others. The limits come from floating
// point: within them, nothing that the camera works out can overflow.

import vectors { Vec2, Vec3 }
import extra/space { Bounds }

import ./orientation { Angle }

pub type Problem =
  | bad_viewport
  | bad_box
  | bad_pixel
  | bad_depth
  | bad_angle
  | bad_factor
  | bad_time
  | out_of_range

pub Problem is Shown {
  fn text(self) -> Text {
    match self {
      :bad_viewport => "a viewport's sides must be from 1 to 1e6 pixels"
      :bad_box => "a box can't be empty, and must be within 1e18 of the origin"
      :bad_pixel => "a pixel must be within 1e9 of the viewport's corner"
      :bad_depth => "a depth must be from 0 to 1e30, and a depth buffer's value from 0 to 1"
      :bad_angle => "an angle must be within 1e15 degrees"
      :bad_factor => "a zoom's factor can't be negative or NaN"
      :bad_time => "a tick or a glide can't take less than no time"
      :out_of_range => "the camera and its pivot must stay within 1e30 of the origin"
    }
  }
}

pub type Viewport = Vec2<F64> where 1.0 <= it.x <= 1e6 and 1.0 <= it.y <= 1e6

// A place on the screen, or a step across it. A drag can go on outside the viewport.
pub type Pixel = Vec2<F64> where it.x.abs() <= 1e9 and it.y.abs() <= 1e9

pub type Depth = F64 where 0.0 <= it <= 1e30

// How far the camera is from its subject.
pub type Distance = F64 where 1e-30 <= it <= 1e31

// How many times larger a zoom makes things. 0 and infinity go as far as a zoom can.
pub type Factor = F64 where it >= 0.0

// A place for the camera or its pivot. The range has room to frame any Extent in any Viewport.
pub type Point = Vec3<F64> where is_within(it, 1e30)

pub type Extent = Bounds<F64> where is_extent(it)

fn is_extent(box: Bounds<F64>) -> Bool {
  is_within(box.low, 1e18) and is_within(box.high, 1e18) and not box.is_empty()
}

// This is false if a component is NaN.
fn is_within(v: Vec3<F64>, limit: F64) -> Bool {
  v.x.abs() <= limit and v.y.abs() <= limit and v.z.abs() <= limit
}

pub fn checked_viewport(size: Vec2<F64>) -> Viewport {
  Viewport.of(size) else fail Problem.bad_viewport
}

pub fn checked_point(point: Vec3<F64>) -> Point { Point.of(point) else fail Problem.out_of_range }

pub fn checked_box(box: Bounds<F64>) -> Extent { Extent.of(box) else fail Problem.bad_box }

pub fn checked_pixel(pixel: Vec2<F64>) -> Pixel { Pixel.of(pixel) else fail Problem.bad_pixel }

pub fn checked_depth(depth: F64) -> Depth { Depth.of(depth) else fail Problem.bad_depth }

pub fn checked_angle(degrees: F64) -> Angle { Angle.of(degrees) else fail Problem.bad_angle }

pub fn checked_factor(factor: F64) -> Factor { Factor.of(factor) else fail Problem.bad_factor }

pub fn checked_distance(distance: F64) -> Distance {
  Distance.of(distance) else fail Problem.out_of_range
}
