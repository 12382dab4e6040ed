# Reviews

## 2027-01-08, at 0a6e80d
**No bug found.** The cases under "For the owner" follow NOTES.md or README.md, but could hurt users.

### What I tried
All of it went through callers that aren't committed.
- The ticket's eight cases, README.md's three samples from another project, and its four limits.
- 410,000 random gestures and calls, judged by the matrices: drags, pinches, the wheel, flight,
  framing, switches, glides, bad numbers, and views recalled through JSON. Scenes were five solids,
  some flat, at scales from 1e-4 to 1e5, with fields of view from 1 to 170 degrees.
- 100,000 turntable looks against a separate solver, with many at a pole or between mirrored pixels.
  Each took the smaller turn, or slipped where NOTES.md says that it does.
- 210,000 steps with numbers at their limits. None panicked, or gave a matrix that wasn't finite.
- The last microseconds of very long glides, and a zoom answered from a 24-bit depth buffer.

### For the owner
Worst first. Each starts at the ticket's home: the solid cube, framed from the front, at 800 by 600.

1. **Should looking all the way around lose the pivot?** Make seven look drags from (50, 20) to
   (750, 20), each pressed over empty space. That's a turn of 361 degrees, so the picture is nearly
   home's. But the pivot is now in midair, outside the picture, at (4.67, 1.67, 2.54). A switch to
   parallel makes the cube 3.5 times as large. An orbit drag from (100, 100) to (250, 100), made
   instead, puts the eye inside the cube. NOTES.md lets a press replace a pivot that's behind the
   camera, but the result is much like the fault in "After flying, the model jumps in size".
2. **Should a look slip where a small turn would hold the point?** From the top view, press for a
   look at (650, 300), and drag left to (450, 300), a pixel at a time. The point stays under the
   pointer. Make the same drag one row lower, and it's left at (642, 236), 200 pixels away. A turn
   of 5.4 degrees, tilting away from the pole, would have held it on the first move, and the row
   above made one of 5.1. The ticket allows a slip only if no turn would do. NOTES.md counts this
   turn as a flip, though its open question shows only a half turn.
3. **Should a sideways look turn the picture over?** From the top view, press for a look at
   (405, 300), and move to (395, 300) in one step. The heading turns 180 degrees, and the picture is
   upside down. The ticket asks for that turn, and README.md warns of long spins. Yet NOTES.md
   refuses the same half turn as a flip when the pointer moves up. Decide this, the case above and
   NOTES.md's open question together.
4. **Should a standard view face away from the model?** Make two of the first case's drags, so that
   the pivot is behind the camera. `look_from` then shows an empty picture for all seven sides,
   since the pivot stays behind. Framing afterward brings the model back.
5. **Should a pivot beside the camera set the scale?** Make one of those drags, and a second from
   (50, 20) to (560, 20). A pan of 400 pixels over empty space then moves the eye 0.01, where at home
   it moves 2.03, and a switch to parallel has 200 times home's scale. README.md names this gap.
6. **Should a camera inside a solid crawl?** With the depth closure of README.md's first sample, put
   the cursor at (400, 300) and fly forward in ticks of 20 ms. It takes 5 s to reach the cube, and
   29 s more to reach its center. Backing out from there takes 2,407 notches of the wheel. That
   closure gives a depth of 0 from inside, and NOTES.md starts each such zoom from the clearance.
