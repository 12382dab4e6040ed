# Notes

## Open questions
- SPEC.md doesn't say where the clip planes go, but a framed box is only visible if it's between
  them. So the caller also gives the camera a box around the whole scene. Is that one extra input
  acceptable?
- "The subject", whose size a switch of projection keeps, is taken to be the pivot. Things nearer or
  farther than it have to change size.
- Only zooming is said to stop short of a surface. Flight passes through, so that a user can get
  inside a building. Should it stop too?

## Rules that must always hold
1. Choosing a new pivot never shifts the picture.
2. A turntable never flips over a pole.
3. Zooming slows near a surface, and stops short of it.
4. Framing a box leaves all eight of its corners visible.
5. Recalling a saved view restores it exactly.
6. Switching between perspective and parallel doesn't change the subject's apparent size.
7. Bad input never spoils the camera: it's refused, and nothing changes.
