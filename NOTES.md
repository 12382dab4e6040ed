# Notes

## Rules that must always hold
1. Choosing a new pivot never shifts the picture.
2. A turntable stays level and upright, and never flips over a pole. That includes all of a glide
   between turntables.
3. Zooming slows near a surface, and stops short of it.
4. Framing a box leaves all eight of its corners visible.
5. Recalling a saved view restores it exactly, and a glide that isn't stopped ends on exactly the
   view that its jump would have given.
6. Switching between perspective and parallel keeps the apparent size of the pivot, if it can be
   drawn. Switching to parallel and straight back leaves the picture as it was, but for rounding,
   wherever the pivot is.
7. Bad input never spoils the camera: it's refused, and nothing changes.
8. Flying and looking around only move the pivot by choosing a surface, at a tick of flight or at a
   look's press. Over empty space they never move it, and a look's moves never do.
9. A look never changes the style or the projection, and in perspective it never moves the eye at
   all.
10. A turntable's look never holds a point by turning more than four times as far as the pointer
    did. A slip isn't limited, and is a slip even if it leaves the point under the pointer.
11. With the fingers back at their first spread, a pinch has left the eye where a pan would have,
    but for rounding, whichever finger reported first. In the free style, this is for fingers that
    end at their first angle too.
12. If both ends of a glide face the same way in the same projection, and the viewport and scene
    don't change, any point within the picture's edges at both ends stays within them all the way,
    but for rounding. Facing the same way includes which way is up in the picture.

## Other rules
- Pressing or zooming with the pointer over a surface makes that point the pivot. Over empty space
  the pivot stays, unless it's behind a perspective camera, and its depth stands in for the
  surface's. A look's press leaves it even there. A second finger's press doesn't choose a pivot.
- Flight leaves the pivot where it is in the world, even behind the camera. With the cursor over a
  surface, that point becomes the pivot, except during a pinch or a drag that isn't a look. Flight
  passes through surfaces.
- The cursor is at the pixel of the last event that had one, or at the picture's center before any
  has. Outside the viewport, flight takes it to be over empty space.
- In perspective, flight's speed is scaled to the straight-line distance from the eye to the pivot.
  By default that counts as at most 100 diagonals of the scene, and forward or backward as at least
  1/100 of one. For a pivot that's behind the camera or too near to be drawn, it's at least the
  clearance. In a parallel view, the speed follows the picture's scale, up to the same 100 diagonals.
- A zoom stops at the clearance, which by default is 1/10,000 of the scene's diagonal, and backs
  away to 100 diagonals. The clearance is never under a billionth of the largest coordinate.
- Only zooming in is stopped by a surface. An orbit, a pan, a pinch's slide, a zoom out or a glide
  passes through one, and so does a pinch that's undoing its own zoom out.
- A zoom out from a surface that's too near to be drawn starts from the clearance.
- A new camera is a perspective turntable that frames the scene from the isometric side.
- The front is seen from +z if y is up, and from -y if z is up. The right side is seen from +x.
- Framing keeps the orientation, and centers the box. A box smaller than the clearance isn't
  enlarged to fill the picture.
- A standard view swings about the pivot, and doesn't frame anything.
- A turntable can look straight down or up. It ignores a twist. Changing to it levels the picture.
- A parallel view shows the scene's whole depth, so it can't be inside a building. Flying forward
  in one zooms.
- Resizing keeps what the picture's height shows, so a narrower window may crop a framed box.
- A saved view has the pivot, style, projection, up axis and field of view, and not the viewport,
  the scene or the other settings.
- Only the first two fingers pinch. A second press of the same pointer replaces its drag.
- Boxes must be within 1e18 of the origin and the camera within 1e30, and a viewport's sides are 1
  to 1e6 pixels, so that no arithmetic overflows. A switch to parallel is refused if putting the
  pivot straight ahead would take it beyond 1e30.

## Other rules, of pinches
- The held point is under the middle as it was just before the pinch's first move. Over empty space
  it's at the pivot's depth, and the pivot is treated as a zoom would treat it.
- The surface that slows a pinch is the one under the middle as it was just before that move. If the
  pinch had zoomed out, it's looked for from where the eye is once that has been undone.
- That surface's distance is divided by the change of spread in the move. It's never left farther
  than if it had been under the middle since the first spread.
- Closing the fingers never zooms in, and opening them never zooms out. So a zoom that was slowed
  catches up with the spread all at once, at the first opening move that has nothing nearer under it.
- Fingers less than a pixel apart are on the same pixel. A move to or from there only pans, by what's
  under their middle.
- A resize, or a second press of one of its fingers, starts a pinch afresh. A new scene or a third
  finger doesn't.

## Other rules, of looks
- In perspective, each move of a look turns the camera about its eye, so that what was under the
  pointer stays under it. It asks for no depth, and no speed applies.
- A free camera makes the shortest rotation that does it. A turntable changes its heading and tilt.
  If two turns would do, it takes the one that's the smaller as a single rotation.
- A turn won't do if it's a flip, or a rotation of more than four times the angle between the
  pointer's two directions from the eye. If none would, the point slips: a turntable's heading changes
  by the angle that the pointer moved across the picture, and its tilt by the angle that it moved up
  or down, as far as a pole.
- A point is beyond a pole if it's drawn above the zenith or below the nadir. If the tilt can't
  follow such a point, a turn that brings it around to the pole's near side is a flip, unless the
  pointer crossed to that side too and the heading changes by at most a quarter turn.
- In a parallel view a look is a pan by the step between its pixels, so a step over 1e9 is refused.

## Other rules, of glides
- A glide goes to a saved view, or to a box, optionally from a side. The jump to a box is that
  standard view and then framing, from the view that the glide began with, for the viewport and
  scene on arrival.
- Starting moves nothing, and lets go of held pointers and keys. A negative duration is refused, and
  so is a goal whose jump would be, such as a bad box.
- A glide arrives at once if its duration is 0, or its view has another up axis or field of view.
  Otherwise the tick that reaches or passes the duration arrives. At share t of the duration,
  progress is 3t² − 2t³. A tick of no time moves nothing.
- A view's distance is the one that pans are scaled to. Its focus is the middle of its picture at
  the pivot's depth. A pivot that can't be drawn counts as straight ahead.
- The distance changes by equal factors for equal progress. The focus moves in a straight line, and
  has covered the same share of its way as the distance has of its change, or the progress if the
  distances are equal. The camera looks at the focus from that distance, and the focus is the pivot.
- Between turntables, heading and tilt change in step with progress, and the heading takes the
  shorter way. A half turn, to within 1e-12 degrees of rounding, goes counterclockwise seen from
  above. If either end is free, the camera is free on the way, and makes one shortest rotation.
- If the projections differ, the camera travels in perspective, and switches at the parallel end.
- A glide asks for no depths.
- A press, the wheel, a magnify, a key going down or any call that can change the view stops a glide
  where it is. A new glide starts from there. Hovering, releases, a cancel, a resize, a new scene
  and anything refused leave it running. A view saved on the way is still.
- A call stops a glide even if it happens to change nothing. A stopped glide keeps the style and
  projection that it had on the way.
- If a resize or a new scene changes a glide's end, the next tick is on the path to the new end, so
  the camera may skip.
- On the way, the clip planes take in the framed boxes of both ends. After a stop they still do,
  until the next framing or recall. So the clearance is the larger of the two ends'.
- While its path is beyond 1e30, the camera waits where it is, and the glide still arrives on time.
