# Notes

## Rules that must always hold
1. Choosing a new pivot never shifts the picture.
2. A turntable never flips over a pole.
3. Zooming slows near a surface, and stops short of it.
4. Framing a box leaves all eight of its corners visible.
5. Recalling a saved view restores it exactly.
6. Switching between perspective and parallel doesn't change the subject's apparent size. The
   subject is the pivot. README.md gives the limit, for a pivot that can't be drawn.
7. Bad input never spoils the camera: it's refused, and nothing changes.
8. Flying over empty space never moves the pivot.
9. Switching to parallel and straight back leaves the picture as it was, but for rounding, wherever
   the pivot is.

## Other rules
- Pressing or zooming with the pointer over a surface makes that point the pivot. Over empty space
  the pivot stays, unless it's behind a perspective camera, and its depth stands in for the
  surface's.
- Flight leaves the pivot where it is in the world, even behind the camera. With the cursor over a
  surface and no drag going on, that point becomes the pivot. Flight passes through surfaces.
- The cursor is at the pixel of the last event that had one, or at the picture's center before any
  has. Outside the viewport, flight takes it to be over empty space.
- In perspective, flight's speed is scaled to the straight-line distance from the eye to the pivot.
  By default that counts as at most 100 diagonals of the scene, and forward or backward as at least
  1/100 of one. For a pivot that's behind the camera or too near to be drawn, it's at least the
  clearance. In a parallel view, the speed follows the picture's scale.
- A zoom stops at the clearance, which by default is 1/10,000 of the scene's diagonal, and backs
  away to 100 diagonals. The clearance is never under a billionth of the largest coordinate.
- A zoom out from a surface that's too near to be drawn starts from the clearance.
- A new camera is a perspective turntable that frames the scene from the isometric side.
- The front is seen from +z if y is up, and from -y if z is up. The right side is seen from +x.
- Framing keeps the orientation, and centers the box. A box smaller than the clearance isn't
  enlarged to fill the picture.
- A standard view swings about the pivot, and doesn't frame anything.
- A turntable can look straight down or up. It ignores a twist. Changing to it levels the picture.
- A parallel view shows the scene's whole depth, so it can't be inside a building. Flying forward
  in one zooms.
- Resizing keeps what the picture's height shows, so a narrower window may crop a framed box.
- A saved view has the pivot, style, projection, up axis and field of view, and not the viewport,
  the scene or the other settings.
- Only the first two fingers pinch. A second press of the same pointer replaces its drag.
- Boxes must be within 1e18 of the origin and the camera within 1e30, and a viewport's sides are 1
  to 1e6 pixels, so that no arithmetic overflows. A switch to parallel is refused if putting the
  pivot straight ahead would take it beyond 1e30.
