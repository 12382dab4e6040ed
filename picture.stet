// What a camera sees: its pose, its clip planes and its matrices.

part of camera

// The depths between which things are drawn.
pub data Clip { near: F64, far: F64 }

// What a projection matrix makes of the near and far planes. OpenGL and WebGL want the second.
pub type DepthRange = zero_to_one | minus_one_to_one

// Returns the camera's axes in the world: x is to its right, y is its up and z is behind it.
pub fn Camera.axes(self) -> Mat3<F64> { @view.orientation.axes(@view.up) }

// In a parallel view the eye stays just outside the scene, so that no zoom or orbit cuts into it.
pub fn Camera.eye(self) -> Vec3<F64> {
  if @view.lens is :perspective { return @view.position }
  gap = max(@scene_size() / 10.0, @margin_at(@view.position))
  @view.position + @axes().z * (gap - @depths_of_scene(@view.position).near)
}

// Returns the transform from the camera's coordinates to the world's.
pub fn Camera.pose(self) -> Pose<F64> {
  Pose { turn: @view.orientation.rotation(@view.up), at: @eye() }
}

// Returns the matrix from the world's coordinates to the camera's.
pub fn Camera.view_matrix(self) -> Mat4<F64> {
  // The proofs about what's drawn where suppose this, and it should hold of every camera.
  tested claim @has_true_angles()

  linear = @axes().transpose()
  space.Affine { linear, at: -linear.apply(@eye()) }.to_mat4()
}

// Returns the matrix from the camera's coordinates to clip space.
pub fn Camera.projection_matrix(self, range: DepthRange = :zero_to_one) -> Mat4<F64> {
  claim if @has_true_angles() { @is_projected_by(result) }

  clip = @clip()
  var matrix = match @view.lens {
    :perspective => {
      aspect = @viewport.x / @viewport.y
      proof if @has_true_angles() {
        perspective_spans(@view.field_of_view.to_radians(), @viewport, clip)
      }

      Mat4.perspective(@view.field_of_view.to_radians(), aspect, clip.near, clip.far)
    }
    :parallel(distance) => {
      half = @slopes() * distance
      proof if @has_true_angles() { parallel_spans(@slopes().y, @viewport, distance, clip) }
      Mat4.orthographic(-half.x, half.x, -half.y, half.y, clip.near, clip.far)
    }
  }

  if range is :minus_one_to_one {
    for edit column in matrix.columns { column[2] = 2.0 * column[2] - column[3] }
  }

  matrix
}

// Returns planes that hug the scene, so that a depth buffer's precision is spent on it.
pub fn Camera.clip(self) -> Clip {
  claim if @has_true_angles() { is_in_order(result) }

  proof if @has_true_angles() { depths_give_planes(self) }
  depths = @depths_of_scene(@eye())
  near = max(depths.near * 0.9, @clearance() / 2.0)
  Clip { near, far: max(depths.far * 1.1, near * 2.0) }
}

// Returns how far in front of `origin` the scene begins and ends, with the framed box.
fn Camera.depths_of_scene(self, origin: Vec3<F64>) -> Clip {
  box = @scene.union(@view.framed)
  back = @axes().z
  middle = (origin - box.center()).dot(back)
  reach = box.size().dot(back.abs()) / 2.0
  Clip { near: middle - reach, far: middle + reach }
}

// Returns half of the picture's width and height at a depth of 1.
fn Camera.slopes(self) -> Vec2<F64> {
  vertical = (@view.field_of_view.to_radians() / 2.0).tan()
  Vec2 { x: vertical * @viewport.x / @viewport.y, y: vertical }
}

// However it's been moved or zoomed, a parallel view never cuts into the scene.
pub proof fn parallel_view_has_whole_scene(camera: Camera, point: Vec3<F64>) {
  require camera.has_true_angles(), camera.projection() == :parallel
  require camera.scene.contains_point(point)

  claim camera.is_unclipped(point)

  parallel_point_is_unclipped(camera, point)
}
