# Reviews

## 2027-01-08, at 0a6e80d
**No bug found.** The cases under "For the owner" follow NOTES.md or README.md, but could hurt users.

### What I tried
All of it went through callers that aren't committed.
- The ticket's eight cases, README.md's three samples from another project, and its four limits.
- 410,000 random gestures and calls, judged by the matrices: drags, pinches, the wheel, flight,
  framing, switches, glides, bad numbers, and views recalled through JSON. Scenes were five solids,
  some flat, at scales from 1e-4 to 1e5, with fields of view from 1 to 170 degrees.
- 100,000 turntable looks against a separate solver, with many at a pole or between mirrored pixels.
  Each took the smaller turn, or slipped where NOTES.md says that it does.
- 210,000 steps with numbers at their limits. None panicked, or gave a matrix that wasn't finite.
- The last microseconds of very long glides, and a zoom answered from a 24-bit depth buffer.

### For the owner
Worst first. Each starts at the ticket's home: the solid cube, framed from the front, at 800 by 600.

1. **Should looking all the way around lose the pivot?** Make seven look drags from (50, 20) to
   (750, 20), each pressed over empty space. That's a turn of 361 degrees, so the picture is nearly
   home's. But the pivot is now in midair, outside the picture, at (4.67, 1.67, 2.54). A switch to
   parallel makes the cube 3.5 times as large. An orbit drag from (100, 100) to (250, 100), made
   instead, puts the eye inside the cube. NOTES.md lets a press replace a pivot that's behind the
   camera, but the result is much like the fault in "After flying, the model jumps in size".
2. **Should a look slip where a small turn would hold the point?** From the top view, press for a
   look at (650, 300), and drag left to (450, 300), a pixel at a time. The point stays under the
   pointer. Make the same drag one row lower, and it's left at (642, 236), 200 pixels away. A turn
   of 5.4 degrees, tilting away from the pole, would have held it on the first move, and the row
   above made one of 5.1. The ticket allows a slip only if no turn would do. NOTES.md counts this
   turn as a flip, though its open question shows only a half turn.
3. **Should a sideways look turn the picture over?** From the top view, press for a look at
   (405, 300), and move to (395, 300) in one step. The heading turns 180 degrees, and the picture is
   upside down. The ticket asks for that turn, and README.md warns of long spins. Yet NOTES.md
   refuses the same half turn as a flip when the pointer moves up. Decide this, the case above and
   NOTES.md's open question together.
4. **Should a standard view face away from the model?** Make two of the first case's drags, so that
   the pivot is behind the camera. `look_from` then shows an empty picture for all seven sides,
   since the pivot stays behind. Framing afterward brings the model back.
5. **Should a pivot beside the camera set the scale?** Make one of those drags, and a second from
   (50, 20) to (560, 20). A pan of 400 pixels over empty space then moves the eye 0.01, where at home
   it moves 2.03, and a switch to parallel has 200 times home's scale. README.md names this gap.
6. **Should a camera inside a solid crawl?** With the depth closure of README.md's first sample, put
   the cursor at (400, 300) and fly forward in ticks of 20 ms. It takes 5 s to reach the cube, and
   29 s more to reach its center. Backing out from there takes 2,407 notches of the wheel. That
   closure gives a depth of 0 from inside, and NOTES.md starts each such zoom from the clearance.

## 2027-01-08, at 4fb8f69
**One bug found:** a sideways slide of two fingers can throw the camera out of a room.

### What I tried
The review above was mostly about looks and random events. I tried whole gestures in rooms, and
stored views, through a caller that isn't committed.
- Two-finger slides at several speeds, with the fingers' moves in both orders.
- 150,000 steps of sessions, each replayed with z up, 1,000 times the scale, three times the pixels
  and a shifted scene. They agreed, except for which way a free glide makes an exact half turn, which
  NOTES.md leaves open. The pose, both depth ranges and `unproject` matched the matrices throughout.
  Compiled to JavaScript, the run gave the same totals.
- 2,000 stored views, rewritten by Python and jq, and rounded. Also 6,500 that were cut short, all
  refused, and 100,000 with a damaged byte, each refused or giving finite matrices.
- The longest tick and glide, a NaN through `depth_of`, a glide to a new and tiny scene, and the demo.

**The room,** below, is two solid walls: (−5, 0, −5.2) to (5, 3, −5), and (−5, 0, 5) to (5, 3, 5.2).
The scene is their union, at 800 by 600, and the depth is the nearest `intersect_bounds`. Frame it
from the front, `set_pivot` to (0, 1.5, −5), and `zoom` at (400, 300) with no depth, by
`distance() / 9`. The eye is then at (0, 1.5, 4), facing the far wall, with the other 1 behind it.

### The bug
**A two-finger slide moves the eye along its line of sight, and even out through the wall behind it.**
- **Input.** In the room, press pointer 1 at (350, 300) and pointer 2 at (450, 300). Slide both 20
  pixels right: `:move(1, (370, 300))`, and then `:move(2, (470, 300))`.
- **The right answer.** The eye is at (−0.2485, 1.5, 4), and still sees the far wall. The fingers are
  as far apart as they began, and README.md says that a pinch's slide is a pan. A `:pan` drag of 20
  pixels gives that answer, and so do the same two moves in the other order.
- **What it did.** The eye is at (−0.164, 1.5, 6.04), outside the room, and sees only the back of the
  wall that was behind it. That's so in both styles. Sliding back doesn't return it, and nor do 200
  notches of the wheel.

Slower slides do it too: 12 pixels a move from there, or 5 with the wall 0.3 behind. With nothing
behind the eye, sliding past a post that's 10 in front of a wall changed the eye's depth by up to 2,
at 20 pixels a move. It went forward or backward according to which finger's move came first.

Taken alone, each event follows NOTES.md. I count it as a bug because a caller can only send one
finger's move at a time, so an ordinary gesture gets this answer. README.md's limit on pinches is
about a surface in the slide's path, and there's none here.

### For the owner
Worst first. These follow NOTES.md or README.md, but could hurt users.

1. **Should one notch of the wheel lock a user out of a room?** In the room, turn the wheel at
   (400, 300) by −1 and then by 1. The eye backs through the wall, and ends at z = 5.7. No zoom gets
   back in, since a zoom out passes through surfaces and a zoom in doesn't.
2. **Should flight run away while a look is held?** In the room, press for a look at (400, 300), move
   to (700, 300), and hold forward for 5 s in ticks of 20 ms. The eye ends 45 beyond the far wall, and
   is speeding up. With the pointer released first, it slows, and is still 0.07 short of that wall.
   A drag keeps its pivot, but looking while flying is a usual way to walk through a building.
3. **Should a glide between two views from one spot leave that spot?** In the room, save the view,
   look from (400, 300) to (700, 300) eight times, and glide to the saved view. Both ends have the
   same eye, but halfway it's at (−9, 1.5, 4), 9 away and outside the room.
4. **Should a switch to perspective put the eye inside a framed model?** Take a tower from
   (−5, −50, −5) to (5, 50, 5). Frame it from the top in parallel, and switch. The eye is at
   (0, 13.4, 0), 37 under the roof. Framed in perspective and switched to parallel, the roof is 4.7
   times smaller. The size that's kept is that of the box's center, which can't be seen.
5. **Should one late frame fly through the model?** At the ticket's home, hold forward and send one
   tick of 2 s. The eye ends at z = −1.68, with the cube behind it. The review above took 5 s to
   reach it in short ticks. README.md warns of a long first tick for glides, but not for flight.
6. **Should a stored free view survive rounding?** With its JSON's numbers rounded to 14 digits, 76
   of 1,000 free views were refused, and at 7 digits, 929. All of the turntables loaded, and all views
   did at 15 digits. README.md doesn't say that a store has to keep that many.
