// Turns input events into moves of a camera. The camera can be framed or recalled in the middle of
// a gesture: a drag remembers nothing about the world, and a pinch starts afresh.

part fingers

import vectors { Vec2, Vec3, vec3 }
import extra/space
import extra/space/shapes { Ray }

import ./camera { Camera, Goal, Pinch }
import ./inputs { Pixel, Problem, checked_pixel }

// What dragging one pointer does. The caller chooses, by the button or the modifier keys.
pub type Drag = orbit | pan | zoom | look

// The flight keys. The caller chooses which keys of the keyboard they are.
pub type Key = forward | backward | left | right | up | down

// A pointer is any number that tells the mouse and each finger apart. While two are pressed,
// they pinch.
pub type Event =
  | press(pointer: Int, pixel: Vec2<F64>, drag: Drag)
  | move(pointer: Int, pixel: Vec2<F64>)
  | release(pointer: Int)
  // Notches over 0 zoom in, and needn't be whole.
  | wheel(pixel: Vec2<F64>, notches: F64)
  // A pinch that a trackpad has already turned into a factor, since its last event.
  | magnify(pixel: Vec2<F64>, factor: F64)
  | key_down(Key)
  | key_up(Key)
  // Glides or flies for the time since the last frame.
  | tick(Duration)
  // Lets go of everything. Send it when the window loses the focus.
  | cancel

fn Event.pixel(self) -> Vec2<F64>? {
  match self {
    :press(_, pixel, _) | :move(_, pixel) | :wheel(pixel, _) | :magnify(pixel, _) => pixel
    :release(_) | :key_down(_) | :key_up(_) | :tick(_) | :cancel => none
  }
}

pub type FlightSpeed = F64 where 0.0 <= it <= 1000.0
pub type OrbitSpeed = F64 where -3600.0 <= it <= 3600.0
pub type ZoomSpeed = F64 where 0.001 <= it <= 1000.0

pub data Speeds {
  // The degrees of orbit for a drag as long as the viewport is high.
  orbit: OrbitSpeed = 180.0,

  // The magnification for such a drag upward, and for a notch of the wheel. Under 1, it's reversed.
  drag_zoom: ZoomSpeed = 20.0,
  wheel_zoom: ZoomSpeed = 1.2,

  // How many times in a second flight covers the distance to the pivot.
  flight: FlightSpeed = 1.0,
}

// The share of the distance to the pivot that one tick may cover, flying forward in perspective. A
// tick keeps the speed that it began with, so a late one would otherwise go through the surface.
const longest_approach = 0.5

// A question for the caller: how deep is the surface at this pixel, which is along this ray?
pub data Probe { pixel: Vec2<F64>, ray: Ray }

// Returns the depth of a point that's on the ray, or of the nearest one that is.
pub fn Probe.depth_of(self, point: Vec3<F64>) -> F64 {
  max((point - @ray.origin).dot(@ray.direction) / @ray.direction.length_squared(), 0.0)
}

// A pointer that's pressed.
type Contact { pointer: Int, drag: Drag, start: Pixel, pixel: Pixel }

pub type Controls {
  pub speeds: Speeds,
  contacts: List<Contact> = [],
  keys: Set<Key> = Set(),

  // Where a pointer last was, whether or not it was pressed.
  cursor: Pixel? = none,

  // The pinch of the first two contacts, once one of them has moved.
  pinch: Pinch? = none,
}

pub fn Controls.new(speeds: Speeds = Speeds {}) -> Controls { Controls { speeds } }

// Whether ticks would fly the camera. An app that only draws on demand needs frames until it ends.
pub fn Controls.is_flying(self) -> Bool { @heading() is not none }

// Whether just one pointer is pressed, and that for a look.
internal fn Controls.is_looking(self) -> Bool { @contacts.size == 1 and @contacts[0].drag == :look }

// Starts a glide from where the camera is, and lets go of all pointers and keys. Ticks then move
// the camera until it arrives, or until the user or the app moves it some other way.
pub fn Controls.glide(edit self, edit camera: Camera, goal: Goal, duration: Duration)
    fails Problem {
  claim if fails { identical(self, old self) and identical(camera, old camera) }
  claim if succeeds { @contacts.is_empty() and @keys.is_empty() }

  camera.start_glide(goal, duration)
  @let_go()
}

// Applies an event to the camera. `depth_at` returns the depth of the nearest surface, or none for
// empty space. It's asked at most once, and only if the event needs it.
pub fn Controls.handle(edit self, edit camera: Camera, event: Event, depth_at: fn(Probe) -> F64?)
    fails Problem {
  claim if fails { identical(self, old self) and identical(camera, old camera) }
  claim if event.has_nan() { fails }
  claim (event is :tick(_) and (old camera).is_gliding()) or camera.style() == (old camera).style()

  // Only an event that takes hold of the camera stops a glide.
  claim if succeeds and event is :press(_, _, _) | :wheel(_, _) | :magnify(_, _) | :key_down(_) {
    not camera.is_gliding()
  }

  claim if event is :release(_) | :key_up(_) | :cancel { identical(camera, old camera) }
  claim if event is :move(_, _) and (old @contacts).is_empty() { identical(camera, old camera) }

  claim if event is :move(_, _) and (old self).is_looking() {
    @is_looking() and camera.has_only_looked(old camera)
  }

  // An event may take several moves, and a late one may fail.
  var controls = self, moved = camera
  controls.apply(edit moved, event, depth_at)
  self = controls
  camera = moved
}

fn Controls.apply(edit self, edit camera: Camera, event: Event, depth_at: fn(Probe) -> F64?) {
  if event.pixel() is some(pixel) { @cursor = checked_pixel(pixel) }
  match event {
    :press(pointer, pixel, drag) => {
      start = checked_pixel(pixel)
      camera.stop_glide()
      @release(pointer)
      if @contacts.is_empty() {
        match drag {
          :orbit | :pan | :zoom => camera.grab(start, depth_under(camera, start, depth_at))
          :look => grab_if_on_surface(edit camera, start, depth_at)
        }
      }

      @contacts.push(Contact { pointer, drag, start, pixel: start })
    }
    :move(pointer, pixel) => @move(edit camera, pointer, checked_pixel(pixel), depth_at)
    :release(pointer) => @release(pointer)
    :wheel(pixel, notches) => {
      // 1 to the power of NaN is 1, which the zoom would accept.
      if notches.is_nan() { fail Problem.bad_factor }
      zoom_at(edit camera, pixel, @speeds.wheel_zoom.pow(notches), depth_at)
    }
    :magnify(pixel, factor) => zoom_at(edit camera, pixel, factor, depth_at)
    :key_down(key) => {
      camera.stop_glide()
      @keys.add(key)
    }
    :key_up(key) => _ = @keys.swap_remove(key)
    :tick(elapsed) => {
      if elapsed < 0s { fail Problem.bad_time }
      if camera.is_gliding() {
        camera.advance_glide(elapsed)
      } else {
        @fly(edit camera, elapsed, depth_at)
      }
    }
    :cancel => @let_go()
  }
}

fn Controls.let_go(edit self) {
  @contacts.clear()
  @keys.clear()
  @pinch = none
}

fn Controls.release(edit self, pointer: Int) {
  if @contacts.first_items(2).any(contact => contact.pointer == pointer) { @pinch = none }
  @contacts.retain(contact => contact.pointer != pointer)
}

fn Controls.move(
  edit self,
  edit camera: Camera,
  pointer: Int,
  pixel: Pixel,
  depth_at: fn(Probe) -> F64?,
) {
  index = @contacts.find_where(contact => contact.pointer == pointer) else return
  contact = @contacts[index]
  if @contacts.size == 1 {
    @drag(edit camera, contact, pixel, depth_at)
  } else if index < 2 {
    @move_finger(edit camera, @contacts[1 - index].pixel, contact.pixel, pixel, depth_at)
  }

  @contacts[index].pixel = pixel
}

fn Controls.drag(
  self,
  edit camera: Camera,
  contact: Contact,
  pixel: Pixel,
  depth_at: fn(Probe) -> F64?,
) {
  step = pixel - contact.pixel
  heights = step / camera.viewport.y
  match contact.drag {
    :orbit => camera.orbit(heights.x * @speeds.orbit, heights.y * @speeds.orbit)
    :pan => camera.pan(step)
    :zoom => zoom_at(edit camera, contact.start, @speeds.drag_zoom.pow(-heights.y), depth_at)
    :look => camera.look(contact.pixel, pixel)
  }
}

fn Controls.fly(self, edit camera: Camera, elapsed: Duration, depth_at: fn(Probe) -> F64?) {
  heading = @heading() else return

  // A pinch or a drag keeps the pivot that it began with, except a look, which doesn't use it.
  cursor = @cursor else { camera.viewport / 2.0 }
  is_in_picture = 0.0 <= cursor.x < camera.viewport.x and 0.0 <= cursor.y < camera.viewport.y
  if (@contacts.is_empty() or @is_looking()) and is_in_picture {
    grab_if_on_surface(edit camera, cursor, depth_at)
  }

  share = @speeds.flight * elapsed.float_seconds()
  is_approaching = heading.z < 0.0 and camera.projection() is :perspective
  camera.fly(heading * if is_approaching { min(share, longest_approach) } else { share })
}

// Returns the direction of flight in the camera's coordinates, or none if the keys cancel out.
fn Controls.heading(self) -> Vec3<F64>? {
  vec3(@axis(:right, :left), @axis(:up, :down), @axis(:backward, :forward)).normalize()
}

fn Controls.axis(self, plus: Key, minus: Key) -> F64 {
  if @keys.has(plus) == @keys.has(minus) { 0.0 } else if @keys.has(plus) { 1.0 } else { -1.0 }
}

// Chooses the pivot for a look or a flight. Both leave the model behind the camera as a matter of
// course, so over empty space they keep its pivot, which `grab` would replace.
fn grab_if_on_surface(edit camera: Camera, pixel: Vec2<F64>, depth_at: fn(Probe) -> F64?) {
  if depth_under(camera, pixel, depth_at) is some(depth) { camera.grab(pixel, depth) }
}

fn zoom_at(edit camera: Camera, pixel: Vec2<F64>, factor: F64, depth_at: fn(Probe) -> F64?) {
  camera.zoom(pixel, depth_under(camera, pixel, depth_at), factor)
}

fn depth_under(camera: Camera, pixel: Vec2<F64>, depth_at: fn(Probe) -> F64?) -> F64? {
  depth_at(Probe { pixel, ray: camera.ray(pixel) })
}

// The rest are terms of the claims about events. Those about a camera are in terms.stet.

spec fn Event.has_nan(self) -> Bool {
  match self {
    :press(_, pixel, _) | :move(_, pixel) => pixel.x.is_nan() or pixel.y.is_nan()
    :wheel(pixel, amount) | :magnify(pixel, amount) =>
      pixel.x.is_nan() or pixel.y.is_nan() or amount.is_nan()
    :release(_) | :key_down(_) | :key_up(_) | :tick(_) | :cancel => false
  }
}

internal spec fn Controls.has_no_pointers(self) -> Bool { @contacts.is_empty() }
