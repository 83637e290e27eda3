# Notes

## Open questions
- Should a CDATA section that's left open be refused, as a comment is? The ticket on comments keeps
  every other answer as before. But `<name><![CDATA[a]></name>` in one point hides all the points up
  to the next such name, and rule 6 outranks the ticket. So a section is refused if it holds its own
  element's end tag and then another `<![CDATA[`, though XML allows that.
- Should eight `ÿ` in a row be allowed in Latin-1, as rule 11 asks? They're the same bytes as a wiped
  block, which can hide points, so rule 6 wins and the file is refused.

## Rules that must always hold
1. If I turn around where and when it says, even between points, and take my rests and my stay as
   planned, I'm back with my whole margin left before sunset.
2. It doesn't turn me back early: no track point or whole meter beyond the turnaround is safe,
   counting the rests and the stay. It says that none is safe exactly when none that's at least 1 m
   out is.
3. My way home is timed by itself: what I went down, I have to climb.
4. Jitter in the recorded elevation doesn't add up to hills.
5. A real hill counts, from its foot to its top.
6. Only my track counts, never a waypoint or an extension, and a damaged file is refused instead of
   being read in part.
7. Unless I chose the smallest hill, I'm warned whenever counting hills from 3 m would add 10 minutes
   or more of walking to the walk that I was given. Rests aren't counted in that.
8. From any row of the timetable, if I turn back by its time and rest as planned, counting my walking
   from 0 there, I'm back with my whole margin.
9. `--miles` changes neither the coordinates nor any time that's printed.
10. A comment that I failed to close never loses my points up to the next one.
11. The same text gets the same answer in every accepted encoding.

## Other rules
- The walk starts at the file's first track point. All tracks and segments are walked in the file's
  order, and the gaps between them are crossed in straight lines, with a warning.
- Route points (`<rtept>`) aren't track points, so a file that has only those is refused. So is one
  whose track is under 1 m long, which is told that it never leaves its first point.
- Positions aren't smoothed, so a recording that wanders makes the trail longer.
- A single bad reading that's off by a whole hill counts as a hill, which turns the hiker back early.
- The warning of an elevation that never changes compares elevations by their values, to the nearest
  millimeter, and uses the track points' distances rounded up to one. A run carries on across
  segments and tracks, and is named by its first and last points that have an elevation.
- A point that leaves exactly the margin is safe.
- When there's no turnaround, the reason given is always that the start leaves no time to walk. The
  sentence names the stay if that's above 0, even when it's only the default of one rest.
- "Back at" says `without a rest` whenever the rests and the stay total 0, even with `--rest`.
- At the same distance, a safe track point wins over a whole meter, and the last of several safe
  track points wins.
- Where several track points share the distance of a timetable's row, the last one counts. The
  turnaround's row is always for the turnaround itself.
- The timetable's distances are right-aligned with the last. With no turnaround, there's no timetable.
- With `--miles`, a distance is the nearest hundredth of a mile, and a height the nearest foot, with
  an exact half going to the higher number, even below sea level. They're converted from the file's
  elevations to the nearest millimeter, and from the track points' distances rounded up to one.
- But a distance in miles is only rounded up if a hiker who goes that far, or to the trail's end if
  that's nearer, keeps the margin both by the plan and by the printed time to turn back.
- `--miles` leaves the options' units, the timetable's rows, the warnings, the refusals and the
  sentence for no safe turnaround as they are without it.
- Between two points on exactly opposite sides of the Earth, any of the shortest lines may be used.
- A coordinate is printed to five places, and has no minus sign if that rounds it to zero.
- The pace must be more than 0. The margin and the times for climb and descent can't be negative.
  The three rates can have up to three decimal places.
- An elevation that's neither missing nor a number from -1,000 to 10,000 m gets the file refused, as
  does a position that isn't on the globe. A placeholder goes by its value, so -9999.0 is missing.
- A byte-order mark decides a file's encoding. Without one, a file that declares Latin-1 is read as
  that, even if it was saved as UTF-8. Any other is UTF-8, unless its bad bytes are at least as many
  as its good characters beyond ASCII, and then it's Latin-1.
- A file is refused if its DOCTYPE has declarations, or if a track point's number is written with a
  reference such as `&#46;`.
- A no-break space or a reference isn't blank space in a tag, beside a number or outside `<gpx>`.
- A file with eight bytes in a row that are all 0, or all 0xFF, has been partly wiped, and is
  refused. So is one with a control character anywhere, other than a tab or a line's end.
- Between tracks, segments or points, or the parts of a point, a stray `>` gets a file refused. A
  reference there that isn't blank counts as it's written, so `&#233;` is six of the seven bytes.
- A file is refused if a track, segment or point is out of its place, however deep, or if anything
  else inside a track has a `lat`, apart from a waypoint. Extensions aren't searched for those.
- An element is GPX's own if it's in the namespace of `<gpx>`, in that of GPX 1.0 or 1.1, or in none,
  wherever that's declared. One in any other namespace is an extension.
