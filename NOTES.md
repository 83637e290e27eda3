# Notes

## Open questions
- **May the turnaround lie between two track points?** Today it's always one of the file's own
  points, since nothing is known of the ground between them. On a track with few points, that can
  be well short of what the daylight allows.
- **What if the sun sets after midnight?** The start and the sunset are taken to be on the same day,
  so a sunset that's earlier than the start means that no point is safe. Reading it as tomorrow's
  would send a late starter into the dark. In the far north, give 23:59.
- **How small can a real hill be?** The spec doesn't say. It's 10 m unless the hiker says otherwise.

## Rules that must always hold
1. If I turn around where and when it says, I'm back with my whole margin left before sunset.
2. It doesn't turn me back early: no later track point is safe. It says that none is safe exactly
   when no point beyond the trailhead is.
3. My way home is timed by itself: what I went down, I have to climb.
4. Jitter in the recorded elevation doesn't add up to hills.
5. A real hill counts, from its foot to its top.
6. Only my track counts, never a waypoint or an extension, and a damaged file is refused instead of
   being read in part.
