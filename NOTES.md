# Notes

## Open questions
1. Should a pinch's slide stop at a surface? Its zoom does, but it also pans, and nothing stops a
   pan. So spreading two fingers on a floor that's seen at a shallow angle takes the eye under the
   floor, if the point between them crosses the floor's horizon. Stopping that needs more from the
   caller than a depth, such as the surface's normal.
2. Should a close-up stay visible when the scene grows? The near plane follows the scene's size. So
   after a zoom all the way in, a `set_scene` of more than twice the size clips that surface until
   the user backs out. A small framed box or a recalled close-up can be clipped in the same way. The
   alternative is for a view to keep its own near plane, which costs depth precision and changes
   the saved form.
3. Should a zoom always be able to back out to where framing put the camera? It stops at 100
   diagonals of the scene. Framing stands farther off for a box that's far larger than the scene, or
   a field of view near 1 degree in a tall window, and after a zoom in only `frame` or `recall` gets
   back there. The alternative is a limit that grows to fit the framed box.
4. Should a very distant surface become the pivot? Any may, even one on the horizon, and then the
   least drag throws the model out of the picture. At 1e15 times the model's distance, rounding
   shifts it even in an orbit by 0 or a change to the free style. The alternative is to treat what's
   beyond the far plane as empty space.

## Rules that must always hold
1. Choosing a new pivot never shifts the picture.
2. A turntable never flips over a pole.
3. Zooming slows near a surface, and stops short of it.
4. Framing a box leaves all eight of its corners visible.
5. Recalling a saved view restores it exactly.
6. Switching between perspective and parallel doesn't change the subject's apparent size. The
   subject is the pivot. README.md gives the limit, for a pivot that can't be drawn.
7. Bad input never spoils the camera: it's refused, and nothing changes.
8. Flying over empty space never moves the pivot.
9. Switching to parallel and straight back leaves the picture as it was, but for rounding, wherever
   the pivot is.

## Other rules
- Pressing or zooming with the pointer over a surface makes that point the pivot. Over empty space
  the pivot stays, unless it's behind a perspective camera, and its depth stands in for the
  surface's. A second finger's press doesn't choose a pivot.
- Flight leaves the pivot where it is in the world, even behind the camera. With the cursor over a
  surface and no drag going on, that point becomes the pivot. Flight passes through surfaces.
- The cursor is at the pixel of the last event that had one, or at the picture's center before any
  has. Outside the viewport, flight takes it to be over empty space.
- In perspective, flight's speed is scaled to the straight-line distance from the eye to the pivot.
  By default that counts as at most 100 diagonals of the scene, and forward or backward as at least
  1/100 of one. For a pivot that's behind the camera or too near to be drawn, it's at least the
  clearance. In a parallel view, the speed follows the picture's scale, up to the same 100 diagonals.
- A zoom stops at the clearance, which by default is 1/10,000 of the scene's diagonal, and backs
  away to 100 diagonals. The clearance is never under a billionth of the largest coordinate.
- Only zooming in is stopped by a surface. An orbit, a pan or a zoom out passes through one.
- A zoom out from a surface that's too near to be drawn starts from the clearance.
- A new camera is a perspective turntable that frames the scene from the isometric side.
- The front is seen from +z if y is up, and from -y if z is up. The right side is seen from +x.
- Framing keeps the orientation, and centers the box. A box smaller than the clearance isn't
  enlarged to fill the picture.
- A standard view swings about the pivot, and doesn't frame anything.
- A turntable can look straight down or up. It ignores a twist. Changing to it levels the picture.
- A parallel view shows the scene's whole depth, so it can't be inside a building. Flying forward
  in one zooms.
- Resizing keeps what the picture's height shows, so a narrower window may crop a framed box.
- A saved view has the pivot, style, projection, up axis and field of view, and not the viewport,
  the scene or the other settings.
- Only the first two fingers pinch. A second press of the same pointer replaces its drag.
- Boxes must be within 1e18 of the origin and the camera within 1e30, and a viewport's sides are 1
  to 1e6 pixels, so that no arithmetic overflows. A switch to parallel is refused if putting the
  pivot straight ahead would take it beyond 1e30.
