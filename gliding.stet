// Takes time over a jump, so that the user can see where the camera goes.

part of camera

// Where a glide ends.
pub type Goal =
  // As `recall` would.
  | view(View)
  // As `frame` would, after `look_from` if there's a side.
  | box(Bounds<F64>, Side?)

type Glide {
  start: View,

  // This is kept because a new scene can change whether the start's pivot is drawn.
  from: Aim,
  goal: Goal,
  duration: Duration,
  elapsed: Duration,
} where 0s <= elapsed < duration

// The focus is the point in the middle of the picture, at the pivot's depth.
type Aim { focus: Vec3<F64>, distance: F64 }

// Whether a glide is under way. An app that only draws on demand needs frames until it ends.
pub fn Camera.is_gliding(self) -> Bool { @glide is not none }

internal fn Camera.start_glide(edit self, goal: Goal, duration: Duration) fails Problem {
  claim if duration < 0s { fails }
  claim if goal is :box(box, _) and Extent.of(box) is none { fails }
  claim if goal is :view(_) and duration >= 0s { succeeds }

  spec start = old @view
  spec is_at_once = duration == 0s
    or (goal is :view(view) and (view.up != start.up or view.field_of_view != start.field_of_view))

  claim if succeeds and is_at_once { @has_arrived(start, goal) }
  claim if succeeds and not is_at_once {
    identical(@view, start) and @is_on_way(start, goal, duration)
  }

  if duration < 0s { fail :bad_time }
  end = @jumped(@view, goal)
  if duration == 0s or end.view.up != @view.up or end.view.field_of_view != @view.field_of_view {
    self = end
  } else {
    @glide = Glide { start: @view, from: @aim(), goal, duration, elapsed: 0s }
  }
}

internal fn Camera.advance_glide(edit self, time: Duration) fails Problem {
  require time >= 0s

  claim if old @glide is some(before) and before.goal is :view(_) { succeeds }
  claim if succeeds { @has_advanced(old self, time) }

  glide = @glide else return
  if time == 0s { return }

  // The end is worked out afresh, since it depends on the viewport and the scene.
  end = @jumped(glide.start, glide.goal)
  elapsed = glide.elapsed + time
  if elapsed >= glide.duration {
    self = end
  } else {
    later = Glide { ..glide, elapsed }
    @glide = later

    // Where the path is out of range the camera waits. If the tick failed, it might never arrive.
    if later.view_on_way_to(end) is some(view) { @view = view }
  }
}

// Every method that can change the view ends with this, or the next tick would undo its work.
internal fn Camera.stop_glide(edit self) { @glide = none }

// Returns this camera as a jump from `start` would leave it.
fn Camera.jumped(self, start: View, goal: Goal) -> Camera fails Problem {
  var camera = Camera { ..self, view: start, glide: none }
  match goal {
    :view(view) => camera.recall(view)
    :box(box, side) => {
      if side is some(chosen) { camera.look_from(chosen) }
      camera.frame(box)
    }
  }

  camera
}

// Returns none if the view would be out of range.
fn Glide.view_on_way_to(self, end: Camera) -> View? {
  progress = @progress()
  orientation = @start.orientation.toward(end.view.orientation, progress, @start.up)
  Aim { focus, distance } = @from.toward(end.aim(), progress)
  is_parallel = @start.lens is :parallel(_) and end.view.lens is :parallel(_)
  View {
    ..@start,
    position: try Point.of(focus + orientation.axes(@start.up).z * distance),
    orientation,
    pivot: try Point.of(focus),
    lens: if is_parallel { :parallel(try Distance.of(distance)) } else { :perspective },
    framed: @start.framed.union(end.view.framed),
  }
}

fn Glide.progress(self) -> Progress {
  share = @elapsed.float_seconds() / @duration.float_seconds()
  Progress.of(share * share * (3.0 - 2.0 * share)) else panic("the share is from 0 to 1")
}

fn Camera.aim(self) -> Aim {
  distance = @distance()
  depth = match @view.lens {
    :perspective => distance
    :parallel(_) => @signed_pivot_depth()
  }

  Aim { focus: @straight_ahead(depth), distance }
}

fn Aim.toward(self, goal: Aim, progress: Progress) -> Aim {
  // Measuring from the closer end keeps the other's rounding out of a close-up.
  if @distance <= goal.distance {
    @out_toward(goal, progress)
  } else {
    goal.out_toward(self, 1.0 - progress)
  }
}

// The focus keeps pace with the distance, so a camera that isn't turning moves in a straight line.
// That's why what's in the picture at both ends stays in it.
fn Aim.out_toward(self, far: Aim, progress: F64) -> Aim {
  growth = (far.distance / @distance).ln()

  // Subtracting the distances would leave only rounding, if they're nearly equal.
  share = if growth == 0.0 { progress } else { (growth * progress).expm1() / growth.expm1() }
  Aim { focus: @focus.mix(far.focus, share), distance: @distance * (growth * progress).exp() }
}
