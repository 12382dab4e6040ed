# Notes

## Rules that must always hold
1. Choosing a new pivot never shifts the picture.
2. A turntable stays level and upright, and never flips over a pole. That includes all of a glide
   between turntables.
3. Zooming slows near a surface, and stops short of it.
4. Framing a box leaves all eight of its corners visible.
5. Recalling a saved view restores it exactly, and a glide that isn't stopped ends on exactly the
   view that its jump would have given.
6. Switching between perspective and parallel keeps the apparent size of the pivot, if it can be
   drawn. Switching to parallel and straight back leaves the picture as it was, but for rounding,
   wherever the pivot is.
7. Bad input never spoils the camera: it's refused, and nothing changes.
8. Flying and looking around only move the pivot by choosing a surface, at a tick of flight or at a
   look's press. Over empty space they never move it, and a look's moves never do.
9. A look never changes the style or the projection, and in perspective it never moves the eye at
   all.
10. A turntable's look never holds a point by turning more than four times as far as the pointer
    did. A slip isn't limited, and is a slip even if it leaves the point under the pointer.
11. With the fingers back at their first spread, a pinch has left the eye where a pan would have,
    but for rounding, whichever finger reported first. In the free style, this is for fingers that
    end at their first angle too.
12. If both ends of a glide face the same way in the same projection, and the viewport and scene
    don't change, any point within the picture's edges at both ends stays within them all the way,
    but for rounding. Facing the same way includes which way is up in the picture.

## Other rules
These are the ones that neither SPEC.md nor README.md gives.

### The pivot, flight and zooms
- Over empty space, a press, a zoom or a pinch keeps the pivot, and its depth stands in for the
  surface's. But one that's behind a perspective camera, or too near to be drawn, is replaced by a
  point under the pointer. A look's press never does that, though a pinch of fingers that were
  pressed for a look does. A second finger's press doesn't choose a pivot.
- The cursor is at the pixel of the last event that had one, or at the picture's center before any
  has. Outside the viewport, flight takes it to be over empty space.
- In perspective, flight's speed is scaled to the straight-line distance from the eye to the pivot.
  By default that counts as at most 100 diagonals of the scene, and forward or backward as at least
  1/100 of one. For a pivot that's behind the camera or too near to be drawn, it's at least the
  clearance. In a parallel view, the speed follows the picture's scale, up to the same 100 diagonals,
  and flying forward zooms.
- By default the clearance is 1/10,000 of the scene's diagonal. It's never under a billionth of the
  largest coordinate. A zoom out from a surface that's too near to be drawn starts from there.
- Only zooming in is stopped by a surface, so an orbit or a pan passes through one too.

### Views
- The front is seen from +z if y is up, and from -y if z is up. The right side is seen from +x.
- A standard view swings about the pivot. Framing keeps the orientation, and doesn't enlarge a box
  that's smaller than the clearance to fill the picture.
- A turntable can look straight down or up. It ignores a twist. Changing to it levels the picture.
- Resizing keeps what the picture's height shows, so a narrower window may crop a framed box.
- A saved view has the pivot, style, projection, up axis and field of view, and not the viewport,
  the scene or the other settings.
- Boxes must be within 1e18 of the origin and the camera within 1e30, and a viewport's sides are 1
  to 1e6 pixels, so that no arithmetic overflows. A switch to parallel is refused if putting the
  pivot straight ahead would take it beyond 1e30, and so is a parallel look of over 1e9 pixels.

### Pinches and looks
- Only the first two fingers pinch. A second press of the same pointer replaces its drag, and starts
  its pinch afresh. A new scene or a third finger doesn't.
- A pinch looks for its held point, and for a surface that slows it, under the fingers' middle as it
  was just before the move.
- That surface's distance is divided by the change of spread in the move. It's never left farther
  than if it had been under the middle since the first spread.
- Closing the fingers never zooms in, and opening them never zooms out.
- Fingers less than a pixel apart are on the same pixel. A move to or from there only pans, by what's
  under their middle.
- In a look, a point is beyond a pole if it's drawn above the zenith or below the nadir. If the tilt
  can't follow such a point, a turn that brings it around to the pole's near side is a flip, unless
  the pointer crossed to that side too and the heading changes by at most a quarter turn.

### Glides
- A glide's jump is made from the view that it began with, and it's refused if that jump would be.
- At share t of the duration, progress is 3t² − 2t³. A tick of no time moves nothing.
- A view's distance is the one that pans are scaled to. Its focus is the middle of its picture at
  the pivot's depth. A pivot that can't be drawn counts as straight ahead.
- The distance changes by equal factors for equal progress. The focus moves in a straight line, and
  has covered the same share of its way as the distance has of its change, or the progress if the
  distances are equal. The camera looks at the focus from that distance, and the focus is the pivot.
- Between turntables, heading and tilt change in step with progress, and the heading takes the
  shorter way. A half turn, to within 1e-12 degrees of rounding, goes counterclockwise seen from
  above. If either end is free, the camera makes one shortest rotation.
- If a resize or a new scene changes a glide's end, the next tick is on the path to the new end, so
  the camera may skip.
- On the way, the clip planes take in the framed boxes of both ends. After a stop they still do,
  until the next framing or recall. So the clearance is the larger of the two ends'.
- While its path is beyond 1e30, the camera waits where it is, and the glide still arrives on time.
