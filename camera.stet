// A camera's state. Its parts work out the picture that it sees, and change it. A method that
// changes a camera checks everything first, so one that fails leaves it as it was.

part flight, framing, gliding, lens, moves, picking, picture, pinching, terms, zooming
part proofs/clipping, proofs/corners, proofs/fitting, proofs/frames
part proofs/pictures, proofs/planes, proofs/switches, proofs/zooms

import json { Json }
import vectors { Vec2, Vec3, vec3 }
import extra/space { Bounds, Mat3, Mat4, Pose }
import extra/space/shapes { Ray }

import ./inputs {
  Depth, Distance, Extent, Factor, Pixel, Point, Problem, Viewport, checked_angle, checked_box,
  checked_depth, checked_distance, checked_factor, checked_pixel, checked_point, checked_viewport,
}
import ./orientation { Angle, Orientation, Progress, Side, Style, Up }
import ./proofs/rounding {
  along, along_difference, along_is_bounded, are_square, eye_has_room, fits, is_near, is_scale,
  is_unit, largest_bounds, times_nearly_one, slide_across, slide_along, slide_fits,
}

// The angle from the bottom of a perspective picture to its top, in degrees.
pub type FieldOfView = F64 where 1.0 <= it <= 170.0

pub type Clearance = F64 where 1e-9 <= it <= 1.0
pub type Farthest = F64 where 1.0 <= it <= 1e6
pub type Stride = F64 where 0.0 <= it <= 1.0
pub type Fill = F64 where 0.1 <= it <= 0.99

// Lengths here are in diagonals of the scene, so the defaults suit a screw as well as a city.
pub data Settings {
  up: Up = :y,
  field_of_view: FieldOfView = 45.0,

  // How near the camera comes to a surface.
  clearance: Clearance = 1e-4,

  // How far a zoom backs away from a surface.
  farthest: Farthest = 100.0,

  // Flying forward or backward slows no further once a surface is this near, so that it gets past.
  shortest_stride: Stride = 0.01,

  // How much of the way from the picture's center to its edge a framed box may reach.
  fill: Fill = 0.9,
}

// All that decides the picture, apart from the viewport and the scene.
pub type View {
  // This is the eye, except in a parallel view, where it only has to be on the line of sight.
  position: Point,
  orientation: Orientation,
  up: Up,
  pivot: Point,
  field_of_view: FieldOfView,
  lens: Lens,

  // The box that was last framed. The clip planes take it in, even if it's outside the scene.
  framed: Extent,
}

pub View is Json

pub type Camera {
  view: View,
  pub readonly viewport: Viewport,
  pub readonly scene: Extent,
  settings: Settings,
  glide: Glide? = none,
}
  claim every pub method {
    if fails { identical(self, old self) }
  }
  claim every pub method except [recall, set_style, start_glide, advance_glide] {
    @style() == (old self).style()
  }
  claim every pub method except [recall, set_projection, start_glide, advance_glide] {
    @projection() == (old self).projection()
  }
  claim every pub method except [resize, set_scene] { @has_surroundings_of(old self) }
  claim every pub method except [recall, start_glide, advance_glide] {
    @view.up == (old @view.up) and identical(@view.field_of_view, old @view.field_of_view)
  }
  claim every pub method except [frame, recall, start_glide, advance_glide] {
    identical(@view.framed, old @view.framed)
  }
  claim every pub method except [
    frame,
    grab,
    recall,
    set_pivot,
    set_projection,
    zoom,
    start_glide,
    advance_glide,
  ] { identical(@pivot(), (old self).pivot()) }
  // Any other change stops a glide, and that includes any method that's added later.
  claim every pub method except [resize, set_scene, start_glide, advance_glide] {
    if succeeds { not @is_gliding() }
  }

// Makes a turntable camera that frames `scene` from the isometric side. `viewport` is a width and
// a height in pixels, and `scene` is a box around all that will be drawn.
pub fn Camera.new(
  viewport: Vec2<F64>,
  scene: Bounds<F64>,
  settings: Settings = Settings {},
) -> Camera fails Problem {
  box = checked_box(scene)
  view = View {
    position: Vec3.zero(),
    orientation: Orientation.of_side(:isometric, :turntable, settings.up),
    up: settings.up,
    pivot: Vec3.zero(),
    field_of_view: settings.field_of_view,
    lens: :perspective,
    framed: box,
  }

  var camera = Camera { view, viewport: checked_viewport(viewport), scene: box, settings }
  camera.frame(box)
  camera
}

// The picture's height shows what it did before, and a wider viewport shows more at the sides.
pub fn Camera.resize(edit self, viewport: Vec2<F64>) fails Problem {
  claim if succeeds { identical(@viewport, viewport) }
  claim identical(self, Camera { ..old self, viewport: @viewport })

  @viewport = checked_viewport(viewport)
}

// Says that what's drawn has changed. This moves the clip planes, and not the picture.
pub fn Camera.set_scene(edit self, scene: Bounds<F64>) fails Problem {
  claim if succeeds { identical(@scene, scene) }
  claim identical(self, Camera { ..old self, scene: @scene })

  @scene = checked_box(scene)
}

pub fn Camera.save(self) -> View { @view }

// Goes back to a saved view, with its pivot, style and projection. The viewport stays as it is.
pub fn Camera.recall(edit self, view: View) {
  claim identical(@save(), view)
  claim every earlier: Camera {
    if identical(earlier.save(), view) and earlier.has_surroundings_of(old self) {
      identical(self, Camera { ..earlier, glide: none })
    }
  }

  @view = view
  @stop_glide()
}

pub fn Camera.pivot(self) -> Vec3<F64> { @view.pivot }

pub fn Camera.style(self) -> Style { @view.orientation.style() }

// Returns the diagonal of the scene. A scene that's a single point has no scale, so it's given 1.
pub fn Camera.scene_size(self) -> F64 {
  diagonal = @scene.size().length()
  if diagonal < 1e-18 { 1.0 } else { diagonal }
}

// Returns how near the camera comes to a surface, in the world's units.
pub fn Camera.clearance(self) -> F64 { @clearance_with(@view.framed) }

fn Camera.clearance_with(self, framed: Extent) -> F64 {
  max(@settings.clearance * @scene_size(), safe_gap(magnitude(@scene.union(framed))))
}

fn Camera.farthest(self) -> F64 { @settings.farthest * max(@scene_size(), @clearance()) }

// Returns a distance that rounding can't close, among coordinates as large as `magnitude`.
fn safe_gap(magnitude: F64) -> F64 { magnitude * 1e-9 }

fn magnitude(box: Bounds<F64>) -> F64 {
  max(box.low.max_abs_component(), box.high.max_abs_component())
}
