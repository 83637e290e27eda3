# Daylight Turnaround Calculator

A command that reads a GPX track, and finds the farthest point where you can turn around and still
be back before sunset, with a margin. It times the way home separately, since what you went down you
have to climb.

    stet build -o tmp/turnaround
    tmp/turnaround example/gorge.gpx --start 13:00 --sunset 16:45 --margin 30 \
      --pace 12 --climb 10 --descent 2

prints

    Turn around at  46.54396, 8.00517, elevation 1142 m (between track points 22 and 23 of 31)
    Distance        5.450 km along the trail
    Reach it at     14:24, after 99 m up and 435 m down
    Turn back by    14:24 at the latest
    Back at         16:15 without a rest, 30 min before sunset

| Option | Meaning |
|-|-|
| `--start`, `--sunset` | 24-hour times on the same day |
| `--margin` | whole minutes to have left before sunset |
| `--pace` | minutes per kilometer on level ground, such as `12.5` for 12 min 30 s |
| `--climb`, `--descent` | minutes added per 100 m of climb, and of descent |
| `--min-hill` | optional: a rise or fall of fewer meters than this is jitter. The default is 10 |

It exits with 0 if it found a point, 1 if it says that none is safe, 2 for a bad option or file, and
3 if the answer couldn't be written.

## Where it turns you around
The turnaround is the farthest safe place among the track points and the whole meters of distance
from the trailhead. It's at least 1 m out, and a shorter track is refused.

The ground between two points is taken as an even slope, even across a gap between segments. Part of
a leg is timed by the filtered heights at its ends, and counts toward the meters up and down. Its
position is on the shortest line on the globe. The elevation that's printed is on an even slope
between the two recorded ones, and is left out if either is missing.

## Elevations
A rise or fall of at least `--min-hill` counts from its foot to its top, however gentle it is.
Smaller ups and downs are leveled, so lower the option for clean data on rolling ground, and raise it
for a noisy recording.

A file can't show whether low humps are real. So if you give no `--min-hill`, the walk to the
turnaround and back is also timed as `--min-hill 3` would time it. If that's at least 10 minutes
longer, a warning gives the difference, rounded up. It changes neither the answer nor the exit code.
Giving any `--min-hill`, even 10, turns it off.

An elevation is missing if it's left out, empty, `NaN` in any letter case, -9999 or -32768. It's
filled in on an even slope between its neighbors, or from the nearest one at either end of the
track, and you get a warning. A track with no elevations at all is refused.

So is a track whose elevations are all 0, apart from missing ones, since some programs write 0 when
they don't know. For a walk that really is at sea level, give `--climb 0 --descent 0`. A 0 among
other heights is real.

## Limits
- A long leg gets no warning. If points are few, or were cut out, the even slope can miss a hill.
- The whole file is the way out. If it already goes out and back, or has its track twice, the
  turnaround can be on the way home.
- Distance is measured as on a map, on a sphere, which is within about 0.6% of the Earth's true
  shape. It can be 2 minutes short in a 10-hour walk, and that comes out of your margin.
- Sunset is on the start's day, so one that's earlier than the start leaves no time to walk. Where
  the sun sets after midnight, give 23:59.
- The turnaround's coordinates are rounded to five places, which can move them by most of a meter.
  Its distance is rounded down.

## What's proved, and what's tested
The proofs run from the track's points to the chosen turnaround. They're about runs that finish, and
don't rule out a crash.

**The profile,** which is the trail's distances and its filtered elevations:
- It has a station for each track point. The distances are the running total of the legs, rounded up
  to a millimeter. They start at 0 and never fall.
- Its elevations are the filter's levels of the recorded ones, at your `--min-hill`, with the missing
  ones filled in as described above.
- Making it fails exactly when the track is under 1 m long or has no elevations.

The length of one leg on the globe is only tested. That it isn't negative is checked at run time for
every leg, and that's why distances never fall.

**The filter** tells jitter from hills by `--min-hill` alone. Noise that spans that much is timed as
hills, and real humps that are lower aren't timed at all.
- Jitter adds nothing. Each step up or down that's left is part of a slope that runs one way, between
  two recorded heights that are at least `--min-hill` apart. So on ground that only rises, readings
  that are off by less than half of that never invent a descent.
- A real hill is a rise of at least `--min-hill` from its lowest point to its highest. Its top keeps
  exactly the recorded height, and it's counted from its foot, or from further back if it's part of
  a longer slope. The same holds downhill.
- Wherever you turn around, the climb so far is at least as much as any one real rise between track
  points that you've passed, and the descent as much as any one real fall.
- It moves no elevation by as much as `--min-hill`, and a track whose elevations all differ by less
  than that comes out level.

**The turnaround,** on that profile and at the pace given:
- The chosen place is a track point or a whole meter of the trail, at least 1 m out. It gets you back
  with the whole margin, even if you wait there until the time to turn back. That time is the last
  minute that does.
- On the way home, what you went down is timed as a climb, and what you climbed as a descent.
- No track point or whole meter beyond it is safe, and none is chosen only if none that's at least
  1 m out is safe.
- The time to reach it is rounded down, and the time back is rounded up, by less than a minute.

**The warning of low hills:** if there's a turnaround and you gave no `--min-hill`, the same walk is
timed on the profile at 3 m. The warning is issued if that's at least 10 minutes longer, and its
number is the exact difference, rounded up.

**The command** hands each step the result of the one before, along with your options as they were
read. It plans no hike on a track whose elevations are all 0, unless `--climb` and `--descent` are
both 0. If it exits with 0, other than for `--help`, it has printed the report on the chosen place.
If it exits with 1, no place was safe, and it has printed the report of that.

**Only tested:**
- Reading the options and the GPX file, and so leaving out waypoints and extensions, and refusing
  damage. Sample files are cut short, wiped and overwritten at every position, and their elements are
  renamed, wrapped and put in other namespaces. Damage that leaves the tags in order can go
  unnoticed: a changed digit, points that were cut out or replaced by spaces, or text written from
  the middle of one point to the same place in another.
- That the units agree with the options' minutes, kilometers and meters.
- The words and numbers in the reports and warnings, including the position and elevation between
  two points. Adding up the climb and descent is proved, but not that it's done as far as the right
  place.
- That a good file gets an answer at all, and that a warning is printed only when it's due.

For those, all that the command prints is compared with a slow model, on drawn tracks that wander,
stand still, jitter and lack elevations. It's also run on a track of a million points.
