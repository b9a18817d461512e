# Notes

## Open questions about the spec
- **Does a statue stay once it's on its pedestal?** Taken as no. It follows her whenever it's
  unseen, so all of them have to be home at the same moment. That wins at once, without waiting
  for dawn.
- **May an unseen statue step into view?** Taken as no, since it would be seen moving. If every
  shortest route begins with a stride into or over a watched cell, it waits. It takes no detour.
- **What does a pool reflect?** Her gaze bounces once off the water's edge, as off a mirror, so a
  pool shows what's behind her or round a hedge. A real pool would show only what lies beyond it.

## Rules that must always hold
1. A statue never moves while I can see any part of it, directly or in a pool.
2. A statue that I can't see comes toward me by a shortest route that its gait allows.
3. The shading on my map always includes the cell where the statue really is.
4. The map shades only cells where the statue could be, and tells me nothing that I couldn't know.
5. Nobody ever stands in a hedge, a pool or a lamp, or in someone else's cell.
6. I win exactly when every statue is on its own pedestal, by dawn.
7. Every garden can be won before dawn, without luck.
