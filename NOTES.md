# Notes

## Rules that must always hold
1. If I turn around where and when it says, even between points, and take my rests and my stay as
   planned, I'm back with my whole margin left before sunset. So I am from any row of the timetable,
   if I turn back by its time and rest as planned, counting my walking from 0 there.
2. It doesn't turn me back early: no track point or whole meter beyond the turnaround is safe,
   counting the rests and the stay. It says that none is safe exactly when none that's at least 1 m
   out is.
3. My way home is timed by itself: what I went down, I have to climb.
4. Jitter in the recorded elevation doesn't add up to hills.
5. A real hill counts from its foot to its top, unless its foot is in a dip on a longer climb and
   that dip is smaller than a hill. Such a dip is leveled, and so is such a bump on a longer descent.
6. Only my track counts, never a waypoint or an extension. A damaged file, such as one with a comment
   or a CDATA section that I failed to close, is refused instead of being read in part.
7. Unless I chose the smallest hill, I'm warned whenever counting hills from 3 m would add 10 minutes
   or more of walking to the walk that I was given. Rests aren't counted in that.
8. `--miles` changes neither the coordinates nor any time that's printed.
9. The same text gets the same answer in every accepted encoding, except that eight `ÿ` in a row are
   refused in Latin-1, where they're the same bytes as a wiped block.

## Other rules
### The trail
- The walk starts at the file's first track point. All tracks and segments are walked in the file's
  order, and the gaps between them are crossed in straight lines, with a warning.
- Positions aren't smoothed, so a recording that wanders makes the trail longer.
- A single bad reading that's off by a whole hill counts as a hill. One bad reading can turn the hiker
  back early or late: with the example's point 23 at 1177.4 m, it's 5.519 km in place of 5.450 km.
- Between two points on exactly opposite sides of the Earth, any of the shortest lines may be used.
- The warning of an elevation that never changes compares elevations by their values, to the nearest
  millimeter, and uses the track points' distances rounded up to one. A run carries on across
  segments and tracks, and is named by its first and last points that have an elevation.

### The options and the answer
- The pace must be more than 0. The margin and the times for climb and descent can't be negative.
  The three rates can have up to three decimal places.
- A point that leaves exactly the margin is safe.
- At the same distance, a safe track point wins over a whole meter, and the last of several safe
  track points wins. The last one counts for a timetable's row too, but the turnaround's row is always
  for the turnaround itself.
- With no turnaround, there's no timetable, and the reason given is always that the start leaves no
  time to walk. The sentence names the stay if that's above 0, even when it's only the default.
- "Back at" says `without a rest` whenever the rests and the stay total 0, even with `--rest`.
- The timetable's distances are right-aligned with the last.
- A coordinate that rounds to zero has no minus sign.
- A height is printed to the nearest meter or foot. For those and for miles, an exact half goes to the
  higher number, even below sea level. They're converted from the file's elevations to the nearest
  millimeter, and from the track points' distances rounded up to one.
- A distance in miles is only rounded up if a hiker who goes that far, or to the trail's end if that's
  nearer, keeps the margin both by the plan and by the printed time to turn back.

### The file
- Route points (`<rtept>`) aren't track points, so a file that has only those is refused.
- The refusal of a track that's under 1 m long says that it never leaves its first point.
- An elevation that's neither missing nor a number from -1,000 to 10,000 m gets the file refused, as
  does a position that isn't on the globe. A placeholder goes by its value, so -9999.0 is missing.
- A point with no fix that also holds a bad elevation or other damage is refused for the damage.
- A byte-order mark decides a file's encoding. Without one, a file that declares Latin-1 is read as
  that, even if it was saved as UTF-8. Any other is UTF-8, unless its bad bytes are at least as many
  as its good characters beyond ASCII, and then it's Latin-1.
- A file is refused if its DOCTYPE has declarations, or if a track point's number is written with a
  reference such as `&#46;`.
- A no-break space or a reference isn't blank space in a tag, beside a number or outside `<gpx>`.
- A file with eight bytes in a row that are all 0, or all 0xFF, has been partly wiped, and is
  refused. So is one with a control character anywhere, other than a tab or a line's end.
- Between tracks, segments or points, or the parts of a point, a stray `>` gets a file refused. A
  reference there that isn't blank counts as it's written, so `&#233;` is six of the seven bytes.
- A file is refused if a track, segment or point is out of its place, however deep, or if anything
  else inside a track has a `lat`, apart from a waypoint. Extensions aren't searched for those.
- An element is GPX's own if it's in the namespace of `<gpx>`, in that of GPX 1.0 or 1.1, or in none,
  wherever that's declared. One in any other namespace is an extension.
